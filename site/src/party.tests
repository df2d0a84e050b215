import ./floor { floor_radius }

// Rearranges the room so that the next splash lands on `guest`, who's looking at `thing`, and
// splashes.
pub fn arrange(edit party: Party, guest: Int, thing: Thing) {
  for i, edit person in party.floor.guests {
    person.position = Vector { x: F64(i) * 40.0, y: -900.0 }
  }

  target = party.floor.disc_of(thing)?.center else Vector { y: 900.0 }
  party.floor.guests[guest] = Person { position: target + Vector { y: 45.0 }, facing: -pi / 2.0 }
  if thing == :wallpaper { party.floor.guests[guest].facing = pi / 2.0 }
  if thing != :waiter {
    party.floor.waiter.position = target + Vector { x: 40.0, y: 70.0 }
  }

  expect party.splash() == Splash { guest, thing, seconds: party.seconds }
}

pub fn let_pass(edit party: Party, seconds: Int) {
  for _ in 0..seconds * 60 { party.step() }
}

// Takes a step and returns true, unless the night is over. A loop on this can't run on for ever,
// since it fails if the clock stops or dawn is late.
pub fn goes_on(edit party: Party) -> Bool {
  if party.ending is not none { return false }
  before = party.seconds
  party.step()
  expect party.seconds > before + 0.01
  expect party.seconds < party.ball.seconds or party.ending == Ending.dawn
  true
}

// The claims on measuring say nothing of a place outside the room, or a facing that's absurd.
pub fn expect_all_in_the_room(floor: Floor) {
  for person in floor.guests + [floor.waiter] {
    expect person.position.length() < floor_radius and person.facing.abs() < 10_000.0
  }

  for prop, place in floor.props { expect place.length() + prop.radius < floor_radius }
}

fn close_ring(edit party: Party) {
  for guest in 0..4 { arrange(edit party, guest, :guest((guest + 1) % 4)) }
}

test "every ball starts with different guests, none of them in love" {
  ball = each(Ball.all)
  party = Party(ball, 1)
  expect Set.of(party.roster).size == ball.guest_count
  expect party.hearts.crushes.all(crush => crush is none)
}

test "a second splash replaces the first attachment, and costs a second drop" {
  var party = Party(:vicarage, 1)
  arrange(edit party, 2, :prop(:coat_rack))
  arrange(edit party, 2, :guest(0))
  expect party.hearts.crushes == [none, none, Thing.guest(0), none]
  expect party.drops_left() == 8
}

test "a closed ring is rated by the drops that were wasted" {
  (wasted, rating) = each((0, 3), (1, 2), (2, 2), (3, 1), (6, 1))
  var party = Party(:vicarage, 1)
  for _ in 0..wasted { arrange(edit party, 0, :wallpaper) }
  close_ring(edit party)
  expect party.ending == Ending.ring_closed and party.rating() == rating
}

test "the night ends when the potion is spent" {
  var party = Party(:vicarage, 1)
  for _ in 0..10 { arrange(edit party, 0, :waiter) }
  expect party.ending == Ending.potion_spent and party.rating() == 0
  expect party.splash() is none
}

test "the night ends at dawn" {
  var party = Party(:vicarage, 1)
  let_pass(edit party, 89)
  expect party.ending is none
  let_pass(edit party, 2)
  expect party.ending == Ending.dawn and party.seconds_left() == 0.0
  expect party.splash() is none
}

test "however the potion is spilled, everyone stays in the room" (
  ball: Ball,
  seed: u8,
  pauses: [u8; 8],
) {
  set_time_limit(2m)
  var party = Party(ball, seed)
  for steps in pauses {
    for _ in 0..Int(steps) {
      party.step()
      expect_all_in_the_room(party.floor)
    }

    _ = party.splash()
    expect_all_in_the_room(party.floor)
  }
}

// Finds a guest by their letter in the ticket's cases. A and B are the first wish's, and so on
// through the wishes, and then come those who aren't named in any.
pub fn lettered(party: Party, letter: u8) -> Int {
  var order = List<Int>()
  for wish in party.wishes { order.extend([wish.first, wish.second]) }
  for guest in 0..party.roster.size {
    if not order.has(guest) { order.push(guest) }
  }

  order[Int(letter - 'A')]
}

// "AB BC" splashes A while A sees B, and then B while B sees C.
pub fn arrange_all(edit party: Party, splashes: Str) {
  for pair in splashes.words() {
    arrange(edit party, lettered(party, pair[0]), :guest(lettered(party, pair[1])))
  }
}

pub fn granted(party: Party) -> List<Bool> {
  party.wishes.map(wish => wish.is_granted(party.hearts))
}

test "a seed gives the guests that it gave before there were wishes" {
  party = Party(:royal, 3)
  expect party.roster[0] == :widow and party.roster[11] == :debutante
}

test "the rosette takes a closed ring and every wish, however many drops are wasted" {
  (ball, splashes, wishes_granted, rating, has_rosette) = each(
    (Ball.vicarage, "AB", [true][..], 0, false),
    (Ball.vicarage, "AB BC CD DA", [true][..], 3, true),
    (Ball.vicarage, "BA AD DC CB", [false][..], 3, false),
    (Ball.vicarage, "AC AB BC CD DA", [true][..], 2, true),
    (Ball.vicarage, "AC AD AC AD AC AD AB BC CD DA", [true][..], 1, true),
    (Ball.vicarage, "AB BA CD DC", [true][..], 0, false),
    (Ball.soiree, "", [false, true][..], 0, false),
    (Ball.soiree, "DA AB BE EF FC", [true, true][..], 0, false),
    (Ball.soiree, "DA AB BE EF FC CD", [true, false][..], 3, false),
    (Ball.soiree, "DA AB BE EC CF FD", [true, true][..], 3, true),
  )
  var party = Party(ball, 1)
  arrange_all(edit party, splashes)
  expect granted(party) == wishes_granted
  expect party.rating() == rating and party.earns_rosette() == has_rosette
}

test "a splash at the tray grants or spoils a wish just when that was said" {
  var party = Party(each(Ball.all), each(0..4))
  while goes_on(edit party) and party.seconds < 40.0 {
    var after = copy party
    splash = after.splash() else break
    gain = granted(after).count(is_so => is_so) - granted(party).count(is_so => is_so)
    is_at_tray = party.rounds.guest_at_tray() == splash.guest
    expect (party.wish_at_stake() == Effect.grants) == (is_at_tray and gain > 0)
    expect (party.wish_at_stake() == Effect.spoils) == (is_at_tray and gain < 0)
    if party.is_good_moment() { party = after }
  }
}
