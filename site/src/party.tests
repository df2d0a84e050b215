import ./testing/nights {
  arrange, arrange_all, expect_all_in_the_room, goes_on, granted, let_pass, party_at,
}

fn close_ring(edit party: Party) {
  for guest in 0..4 { arrange(edit party, guest, :guest((guest + 1) % 4)) }
}

test "every ball starts with different guests, none of them in love" {
  ball = each(Ball.all)
  party = Party(ball, 1)
  expect Set.of(party.roster).size == ball.guest_count
  expect party.hearts.crushes.all(crush => crush is none)
}

test "a second splash replaces the first attachment, and costs a second drop" {
  var party = Party(:vicarage, 1)
  arrange(edit party, 2, :prop(:coat_rack))
  arrange(edit party, 2, :guest(0))
  expect party.hearts.crushes == [none, none, Thing.guest(0), none]
  expect party.drops_left() == 8
}

test "a closed ring is rated by the drops that were wasted" {
  (wasted, rating) = each((0, 3), (1, 2), (2, 2), (3, 1), (6, 1))
  var party = Party(:vicarage, 1)
  for _ in 0..wasted { arrange(edit party, 0, :wallpaper) }
  close_ring(edit party)
  expect party.ending == Ending.ring_closed and party.rating() == rating
}

test "the night ends when the potion is spent" {
  var party = Party(:vicarage, 1)
  for _ in 0..10 { arrange(edit party, 0, :waiter) }
  expect party.ending == Ending.potion_spent and party.rating() == 0
  expect party.splash() is none
}

test "the night ends at dawn" {
  var party = Party(:vicarage, 1)
  let_pass(edit party, 89)
  expect party.ending is none
  let_pass(edit party, 2)
  expect party.ending == Ending.dawn and party.seconds_left() == 0.0
  expect party.splash() is none
}

test "however the potion is spilled, everyone stays in the room" (
  ball: Ball,
  seed: u8,
  pauses: [u8; 8],
) {
  set_time_limit(2m)
  var party = Party(ball, seed)
  for steps in pauses {
    for _ in 0..Int(steps) {
      party.step()
      expect_all_in_the_room(party.floor)
    }

    _ = party.splash()
    expect_all_in_the_room(party.floor)
  }
}

test "a seed gives the guests that it gave before there were wishes" {
  party = Party(:royal, 3)
  expect party.roster[0] == :widow and party.roster[11] == :debutante
}

test "the rosette takes a closed ring and every wish, however many drops are wasted" {
  (ball, splashes, wishes_granted, rating, has_rosette) = each(
    (Ball.vicarage, "AB", [true][..], 0, false),
    (Ball.vicarage, "AB BC CD DA", [true][..], 3, true),
    (Ball.vicarage, "BA AD DC CB", [false][..], 3, false),
    (Ball.vicarage, "AC AB BC CD DA", [true][..], 2, true),
    (Ball.vicarage, "AC AD AC AD AC AD AB BC CD DA", [true][..], 1, true),
    (Ball.vicarage, "AB BA CD DC", [true][..], 0, false),
    (Ball.soiree, "", [false, true][..], 0, false),
    (Ball.soiree, "DA AB BE EF FC", [true, true][..], 0, false),
    (Ball.soiree, "DA AB BE EF FC CD", [true, false][..], 3, false),
    (Ball.soiree, "DA AB BE EC CF FD", [true, true][..], 3, true),
  )
  var party = Party(ball, 1)
  arrange_all(edit party, splashes)
  expect granted(party) == wishes_granted
  expect party.rating() == rating and party.earns_rosette() == has_rosette
}

test "a splash at the tray grants or spoils a wish just when that was said" {
  var party = Party(each(Ball.all), each(0..4))
  while goes_on(edit party) and party.seconds < 40.0 {
    var after = copy party
    splash = after.splash() else break
    gain = granted(after).count(is_so => is_so) - granted(party).count(is_so => is_so)
    is_at_tray = party.rounds.guest_at_tray() == splash.guest
    expect (party.wish_at_stake() == Effect.grants) == (is_at_tray and gain > 0)
    expect (party.wish_at_stake() == Effect.spoils) == (is_at_tray and gain < 0)
    if party.is_good_moment() { party = after }
  }
}

fn named(party: Party, character: Character) -> Thing {
  :guest(party.roster.find(character) else panic("{character.name} isn't here"))
}

fn in_sight(party: Party) -> Thing { party.floor.first_in_sight(party.floor.nearest_guest()) }

// Presses, and gives what the guest fell for.
fn press(edit party: Party, character: Character) -> Thing {
  splash = party.splash() else panic("the night is over")
  expect party.roster[splash.guest] == character
    and party.hearts.crushes[splash.guest] == splash.thing
  expect in_sight(party) == splash.thing
  splash.thing
}

// With seed 3, the Widow's gold gaze on Mr. Dactyl ends at 2.9.
test "a press up to a quarter of a second late takes the gold gaze, and grants its wish" {
  var party = party_at(:vicarage, 3, each(2.9, 3.1, 3.15))
  expect in_sight(party) == :wallpaper and party.wish_at_stake() is none
  expect not party.is_good_moment()
  expect press(edit party, :widow) == named(party, :poet)
  expect granted(party) == [true] and party.drops_left() == 9
}

test "a press that's any later takes the wallpaper" {
  var party = party_at(:vicarage, 3, each(3.15 + step_seconds, 3.25))
  expect press(edit party, :widow) == :wallpaper and granted(party) == [false]
}

test "a look that wasn't gold isn't forgiven" {
  expect in_sight(party_at(:vicarage, 3, 5.4)) == :prop(:fern)
  var party = party_at(:vicarage, 3, 5.55)
  expect press(edit party, :widow) == :wallpaper
}

test "a late press takes the latest gold gaze, and not the furniture that's in sight" {
  var party = party_at(:vicarage, 3, 7.65)
  expect in_sight(party) == :prop(:coat_rack)
  expect press(edit party, :widow) == named(party, :soprano)
}

test "a gaze that's gold again is taken, even if the one before would have granted a wish" {
  expect party_at(:vicarage, 5, 3.0).wish_at_stake() == Effect.grants
  var party = party_at(:vicarage, 5, 3.2)
  expect party.is_good_moment()
  expect press(edit party, :bishop) == named(party, :widow) and granted(party) == [false]
}

test "a late press spoils the wish that its gaze said it would" {
  expect party_at(:soiree, 33, 2.75).wish_at_stake() == Effect.spoils
  var party = party_at(:soiree, 33, 2.95)
  expect in_sight(party) == :prop(:clock) and granted(party) == [false, true]
  expect press(edit party, :soprano) == named(party, :widow) and granted(party) == [false, false]
}

test "a splash leaves no allowance, whether it was in time or late" {
  var party = party_at(:vicarage, 3, each(2.85, 2.95))
  expect press(edit party, :widow) == named(party, :poet)

  // She'd still be facing him otherwise, and the second press would tell nothing.
  party.floor.guests[party.floor.nearest_guest()].facing += 0.5
  expect press(edit party, :widow) == :wallpaper and party.drops_left() == 8
}

test "after a late press, the guest looks back" {
  var party = party_at(:vicarage, 3, 3.15)
  beloved = press(edit party, :widow)
  for _ in 0..10 { party.step() }
  expect party.floor.first_in_sight(party.splashes[0].guest) == beloved
}

// The cat is 16 from its middle to its edge.
test "one who's partly hidden is forgiven just when their middle is in view" {
  (aside, is_forgiven) = each((16.1, true), (15.9, false), (-15.9, false), (-16.1, true))
  var party = party_at(:vicarage, 3, 3.1)
  poet = named(party, :poet)
  eye = party.floor.guests[party.floor.nearest_guest()].position
  line = (party.floor.disc_of(poet)?.center else eye) - eye
  party.floor.props[:cat] = eye + line * 0.7 + Vector.polar(line.angle() + pi / 2.0, aside)
  expect press(edit party, :widow) == if is_forgiven { poet } else { Thing.wallpaper }
}

test "a press isn't late if the one that the gold gaze was on is now hidden" {
  (ball, seed, seconds, character, seen) = each(
    (Ball.regimental, 12, 2.65, Character.bishop, Thing.prop(:harp)),
    (Ball.royal, 0, 4.6, Character.poet, Thing.waiter),
  )
  var party = party_at(ball, seed, seconds)
  expect in_sight(party) == seen
  expect press(edit party, character) == seen and party.drops_left() == ball.drops - 1
}

test "the allowance ends with the night" {
  var party = party_at(:vicarage, 3, 2.0)
  party.seconds = party.ball.seconds - 0.95
  while goes_on(edit party) and party.is_good_moment() {}
  expect party.ending is none and party.late_match() is not none
  while goes_on(edit party) {}
  expect party.splash() is none and party.drops_left() == 10
}

// What the player was shown at one step.
type Frame { guest: Int, seen: Thing, is_gold: Bool, stake: Effect? }

fn frame(party: Party) -> Frame {
  Frame {
    guest: party.floor.nearest_guest(),
    seen: in_sight(party),
    is_gold: party.is_good_moment(),
    stake: party.wish_at_stake(),
  }
}

// Says whether anything stands on the straight line from a guest toward the middle of a thing.
fn is_hidden(floor: Floor, guest: Int, thing: Thing) -> Bool {
  eye = floor.guests[guest].position
  target = floor.disc_of(thing) else panic("a gold gaze is on a guest")
  line = target.center - eye
  floor.things().any(other => {
    disc = floor.disc_of(other) else panic("it's on the floor")
    along = (disc.center - eye).dot(line.with_length(1.0))
    closest = eye + line.with_length(min(along, line.length() - target.radius))
    other != thing and along > 0.0 and closest.distance_to(disc.center) <= disc.radius
  })
}

// A plain model of the rule. Given each frame since the last splash, and the room as it is now, it
// picks the frame that a press acts on, and says why.
fn frame_taken(frames: [Frame], floor: Floor) -> (Frame, Text) {
  now = frames[frames.size - 1]
  if now.is_gold { return (now, "gold") }
  gold_at = frames.find_last_where(shown => shown.is_gold) else return (now, "no gold")
  steps_since_it_ended = (frames.size - 1) - (gold_at + 1)
  if steps_since_it_ended > 15 { return (now, "too late") }
  if frames[gold_at].guest != now.guest { return (now, "another guest") }
  if now.stake == Effect.grants { return (now, "would grant") }
  if is_hidden(floor, now.guest, frames[gold_at].seen) { return (now, "hidden") }
  (frames[gold_at], "late")
}

test "at every step of a night, a press does what the plain model says" {
  set_time_limit(4m)
  var reasons = Set<Text>()
  for ball in Ball.all {
    for seed in 0..4 {
      var party = Party(ball, seed), frames = List<Frame>(), rng = random.new(seed)
      while goes_on(edit party) and party.ending is none {
        frames.push(frame(party))
        (taken, reason) = frame_taken(frames, party.floor)
        reasons.add(reason)
        var after = copy party, crushes = copy party.hearts.crushes
        _ = after.splash()
        crushes[taken.guest] = taken.seen
        expect after.hearts.crushes == crushes and after.drops_left() == party.drops_left() - 1
        expect in_sight(after) == taken.seen
        if reason == "late" {
          gain = granted(after).count(is_so => is_so) - granted(party).count(is_so => is_so)
          expect (taken.stake == Effect.grants) == (gain > 0)
          expect (taken.stake == Effect.spoils) == (gain < 0)
        }

        // Most of the presses that are kept come on gold or just after it.
        if rng.below(if reason == "gold" or reason == "late" { 100 } else { 1500 }) == 0 {
          party = after
          frames.clear()
        }
      }
    }
  }

  expect reasons.size == 7
}
