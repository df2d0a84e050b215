import ./testing/nights { arrange, arrange_all, expect_all_in_the_room, goes_on, granted, let_pass }

fn close_ring(edit party: Party) {
  for guest in 0..4 { arrange(edit party, guest, :guest((guest + 1) % 4)) }
}

test "every ball starts with different guests, none of them in love" {
  ball = each(Ball.all)
  party = Party(ball, 1)
  expect Set.of(party.roster).size == ball.guest_count
  expect party.hearts.crushes.all(crush => crush is none)
}

test "a second splash replaces the first attachment, and costs a second drop" {
  var party = Party(:vicarage, 1)
  arrange(edit party, 2, :prop(:coat_rack))
  arrange(edit party, 2, :guest(0))
  expect party.hearts.crushes == [none, none, Thing.guest(0), none]
  expect party.drops_left() == 8
}

test "a closed ring is rated by the drops that were wasted" {
  (wasted, rating) = each((0, 3), (1, 2), (2, 2), (3, 1), (6, 1))
  var party = Party(:vicarage, 1)
  for _ in 0..wasted { arrange(edit party, 0, :wallpaper) }
  close_ring(edit party)
  expect party.ending == Ending.ring_closed and party.rating() == rating
}

test "the night ends when the potion is spent" {
  var party = Party(:vicarage, 1)
  for _ in 0..10 { arrange(edit party, 0, :waiter) }
  expect party.ending == Ending.potion_spent and party.rating() == 0
  expect party.splash() is none
}

test "the night ends at dawn" {
  var party = Party(:vicarage, 1)
  let_pass(edit party, 89)
  expect party.ending is none
  let_pass(edit party, 2)
  expect party.ending == Ending.dawn and party.seconds_left() == 0.0
  expect party.splash() is none
}

test "however the potion is spilled, everyone stays in the room" (
  ball: Ball,
  seed: u8,
  pauses: [u8; 8],
) {
  set_time_limit(2m)
  var party = Party(ball, seed)
  for steps in pauses {
    for _ in 0..Int(steps) {
      party.step()
      expect_all_in_the_room(party.floor)
    }

    _ = party.splash()
    expect_all_in_the_room(party.floor)
  }
}

test "a seed gives the guests that it gave before there were wishes" {
  party = Party(:royal, 3)
  expect party.roster[0] == :widow and party.roster[11] == :debutante
}

test "the rosette takes a closed ring and every wish, however many drops are wasted" {
  (ball, splashes, wishes_granted, rating, has_rosette) = each(
    (Ball.vicarage, "AB", [true][..], 0, false),
    (Ball.vicarage, "AB BC CD DA", [true][..], 3, true),
    (Ball.vicarage, "BA AD DC CB", [false][..], 3, false),
    (Ball.vicarage, "AC AB BC CD DA", [true][..], 2, true),
    (Ball.vicarage, "AC AD AC AD AC AD AB BC CD DA", [true][..], 1, true),
    (Ball.vicarage, "AB BA CD DC", [true][..], 0, false),
    (Ball.soiree, "", [false, true][..], 0, false),
    (Ball.soiree, "DA AB BE EF FC", [true, true][..], 0, false),
    (Ball.soiree, "DA AB BE EF FC CD", [true, false][..], 3, false),
    (Ball.soiree, "DA AB BE EC CF FD", [true, true][..], 3, true),
  )
  var party = Party(ball, 1)
  arrange_all(edit party, splashes)
  expect granted(party) == wishes_granted
  expect party.rating() == rating and party.earns_rosette() == has_rosette
}

test "a splash at the tray grants or spoils a wish just when that was said" {
  var party = Party(each(Ball.all), each(0..4))
  while goes_on(edit party) and party.seconds < 40.0 {
    var after = copy party
    splash = after.splash() else break
    gain = granted(after).count(is_so => is_so) - granted(party).count(is_so => is_so)
    is_at_tray = party.rounds.guest_at_tray() == splash.guest
    expect (party.gaze().stake == Effect.grants) == (is_at_tray and gain > 0)
    expect (party.gaze().stake == Effect.spoils) == (is_at_tray and gain < 0)
    if party.gaze().is_gold { party = after }
  }
}
