// A press that comes just after a gold gaze, first on the rules alone, and then on the page.
import math { pi }
import random
import test_tabs { css, wait }
import ./cast { Character }
import ./floor { Floor }
import ./footwork { step_seconds }
import ./party { Party, set_clock, set_floor }
import ./season { Ball }
import ./testing/nights { goes_on, granted, party_at }
import ./testing/tabs {
  advice, crush_of, open_game, open_on_phone, read_paper, standing, start_ball, take_gold_gazes,
  text_of,
}
import ./things { Thing }
import ./vector { Vector }
import ./wishes { Effect }

fn named(party: Party, character: Character) -> Thing {
  :guest(party.roster.find(character) else panic("{character.name} isn't here"))
}

fn in_sight(party: Party) -> Thing { party.floor.first_in_sight(party.floor.nearest_guest()) }

// Presses, and gives what the guest fell for.
fn press(edit party: Party, character: Character) -> Thing {
  splash = party.splash() else panic("the night is over")
  expect party.roster[splash.guest] == character
    and party.hearts.crushes[splash.guest] == splash.thing
  expect in_sight(party) == splash.thing
  splash.thing
}

// With seed 3, the Widow's gold gaze on Mr. Dactyl ends at 2.9.
test "a press up to a quarter of a second late takes the gold gaze, and grants its wish" {
  var party = party_at(:vicarage, 3, each(2.9, 3.1, 3.15))
  expect in_sight(party) == :wallpaper and party.gaze().stake is none
  expect not party.gaze().is_gold
  expect press(edit party, :widow) == named(party, :poet)
  expect granted(party) == [true] and party.drops_left() == 9
}

test "a press that's any later takes the wallpaper" {
  var party = party_at(:vicarage, 3, each(3.15 + step_seconds, 3.25))
  expect press(edit party, :widow) == :wallpaper and granted(party) == [false]
}

test "a look that wasn't gold isn't forgiven" {
  expect in_sight(party_at(:vicarage, 3, 5.4)) == :prop(:fern)
  var party = party_at(:vicarage, 3, 5.55)
  expect press(edit party, :widow) == :wallpaper
}

test "a late press takes the latest gold gaze, and not the furniture that's in sight" {
  var party = party_at(:vicarage, 3, 7.65)
  expect in_sight(party) == :prop(:coat_rack)
  expect press(edit party, :widow) == named(party, :soprano)
}

test "a gaze that's gold again is taken, even if the one before would have granted a wish" {
  expect party_at(:vicarage, 5, 3.0).gaze().stake == Effect.grants
  var party = party_at(:vicarage, 5, 3.2)
  expect party.gaze().is_gold
  expect press(edit party, :bishop) == named(party, :widow) and granted(party) == [false]
}

test "a late press spoils the wish that its gaze said it would" {
  expect party_at(:soiree, 33, 2.75).gaze().stake == Effect.spoils
  var party = party_at(:soiree, 33, 2.95)
  expect in_sight(party) == :prop(:clock) and granted(party) == [false, true]
  expect press(edit party, :soprano) == named(party, :widow) and granted(party) == [false, false]
}

test "a splash leaves no allowance, whether it was in time or late" {
  var party = party_at(:vicarage, 3, each(2.85, 2.95))
  expect press(edit party, :widow) == named(party, :poet)

  // She'd still be facing him otherwise, and the second press would tell nothing.
  var floor = copy party.floor
  floor.guests[party.floor.nearest_guest()].facing += 0.5
  set_floor(edit party, floor)
  expect press(edit party, :widow) == :wallpaper and party.drops_left() == 8
}

test "after a late press, the guest looks back" {
  var party = party_at(:vicarage, 3, 3.15)
  beloved = press(edit party, :widow)
  for _ in 0..10 { party.step() }
  expect party.floor.first_in_sight(party.splashes[0].guest) == beloved
}

// The cat is 16 from its middle to its edge.
test "one who's partly hidden is forgiven just when their middle is in view" {
  (aside, is_forgiven) = each((16.1, true), (15.9, false), (-15.9, false), (-16.1, true))
  var party = party_at(:vicarage, 3, 3.1)
  poet = named(party, :poet)
  eye = party.floor.guests[party.floor.nearest_guest()].position
  line = (party.floor.disc_of(poet)?.center else eye) - eye
  var floor = copy party.floor
  floor.props[:cat] = eye + line * 0.7 + Vector.polar(line.angle() + pi / 2.0, aside)
  set_floor(edit party, floor)
  expect press(edit party, :widow) == if is_forgiven { poet } else { Thing.wallpaper }
}

test "a press isn't late if the one that the gold gaze was on is now hidden" {
  (ball, seed, seconds, character, seen) = each(
    (Ball.regimental, 12, 2.65, Character.bishop, Thing.prop(:harp)),
    (Ball.royal, 0, 4.6, Character.poet, Thing.waiter),
  )
  var party = party_at(ball, seed, seconds)
  expect in_sight(party) == seen
  expect press(edit party, character) == seen and party.drops_left() == ball.drops - 1
}

test "the allowance ends with the night" {
  var party = party_at(:vicarage, 3, 2.0)
  set_clock(edit party, party.ball.seconds - 0.95)
  while goes_on(edit party) and party.gaze().is_gold {}
  var late = copy party
  expect in_sight(late) == :wallpaper and press(edit late, :widow) == named(party, :poet)
  while goes_on(edit party) {}
  expect party.splash() is none and party.drops_left() == 10
}

// What the player was shown at one step.
type Frame { guest: Int, seen: Thing, is_gold: Bool, stake: Effect? }

fn frame(party: Party) -> Frame {
  Frame {
    guest: party.floor.nearest_guest(),
    seen: in_sight(party),
    is_gold: party.gaze().is_gold,
    stake: party.gaze().stake,
  }
}

// Says whether anything stands on the straight line from a guest toward the middle of a thing.
fn is_hidden(floor: Floor, guest: Int, thing: Thing) -> Bool {
  eye = floor.guests[guest].position
  target = floor.disc_of(thing) else panic("a gold gaze is on a guest")
  line = target.center - eye
  floor.things().any(other => {
    disc = floor.disc_of(other) else panic("it's on the floor")
    along = (disc.center - eye).dot(line.with_length(1.0))
    closest = eye + line.with_length(min(along, line.length() - target.radius))
    other != thing and along > 0.0 and closest.distance_to(disc.center) <= disc.radius
  })
}

// A plain model of the rule. Given each frame since the last splash, and the room as it is now, it
// picks the frame that a press acts on, and says why.
fn frame_taken(frames: [Frame], floor: Floor) -> (Frame, Text) {
  now = frames[frames.size - 1]
  if now.is_gold { return (now, "gold") }
  gold_at = frames.find_last_where(shown => shown.is_gold) else return (now, "no gold")
  steps_since_it_ended = (frames.size - 1) - (gold_at + 1)
  if steps_since_it_ended > 15 { return (now, "too late") }
  if frames[gold_at].guest != now.guest { return (now, "another guest") }
  if now.stake == Effect.grants { return (now, "would grant") }
  if is_hidden(floor, now.guest, frames[gold_at].seen) { return (now, "hidden") }
  (frames[gold_at], "late")
}

test "at every step of a night, a press does what the plain model says" {
  set_time_limit(4m)
  var reasons = Set<Text>()
  for ball in Ball.all {
    for seed in 0..4 {
      var party = Party(ball, seed), frames = List<Frame>(), rng = random.new(seed)
      while goes_on(edit party) and party.ending is none {
        frames.push(frame(party))
        (taken, reason) = frame_taken(frames, party.floor)
        reasons.add(reason)
        var after = copy party, crushes = copy party.hearts.crushes
        _ = after.splash()
        crushes[taken.guest] = taken.seen
        expect after.hearts.crushes == crushes and after.drops_left() == party.drops_left() - 1
        expect in_sight(after) == taken.seen
        if reason == "late" {
          gain = granted(after).count(is_so => is_so) - granted(party).count(is_so => is_so)
          expect (taken.stake == Effect.grants) == (gain > 0)
          expect (taken.stake == Effect.spoils) == (gain < 0)
        }

        // Most of the presses that are kept come on gold or just after it.
        if rng.below(if reason == "gold" or reason == "late" { 100 } else { 1500 }) == 0 {
          party = after
          frames.clear()
        }
      }
    }
  }

  expect reasons.size == 7
}

test "a late press counts for the wish, the hearts, the rosette and the paper" with test_tabs {
  set_time_limit(3m)
  tab = start_ball(open_game(seed: 3, frame_rate: 20), :vicarage, until: 3100ms)
  expect text_of(tab, "#nearest, #seen") == "The Widow Thrice|The wallpaper"
  expect advice(tab) == "Is looking at"
  tab.press("space")
  expect crush_of(tab, "The Widow Thrice") == "Mr. Dactyl" and standing(tab) == "Granted"
  expect text_of(tab, "#drops") == "9 drops"
  take_gold_gazes(tab, 3)
  expect read_paper(tab) == "3 of 3 hearts, Rosette earned, yes"
  [notice] = tab.texts(css(".notices li")).filter(story => story.starts_with("The Widow"))
    else panic("she should have one notice")
  expect notice.contains("Mr. Dactyl") and not notice.contains("wallpaper")
}

test "keys, clicks and taps are all forgiven for a quarter of a second, and no longer"
    with test_tabs {
  set_time_limit(2m)
  way = each("key", "click on the room", "click on Splash", "tap on the room", "tap on Splash")
  (time, crush, wish) =
    each((3100ms, "Mr. Dactyl", "Granted"), (3250ms, "the wallpaper", "Not granted"))
  tab = start_ball(open_on_phone(seed: 3, frame_rate: 20), :vicarage, until: time)
  target = css(if way.ends_with("room") { "#ballroom" } else { "#splash" })
  if way == "key" {
    tab.press("space")
  } else if way.starts_with("click") {
    tab.click(target)
  } else {
    tab.tap(target)
  }

  expect crush_of(tab, "The Widow Thrice") == crush and standing(tab) == wish
  expect text_of(tab, "#drops") == "9 drops"
}

test "a late press that spoils a feud shows on the dance card" with test_tabs {
  set_time_limit(2m)
  tab = start_ball(open_game(seed: 33, frame_rate: 20), :soiree, until: 2950ms)
  expect text_of(tab, "#nearest, #seen") == "Madame Vibrato|The grandfather clock"
  expect advice(tab) == "Is looking at" and standing(tab) == "Not granted|Granted"
  tab.press("space")
  expect crush_of(tab, "Madame Vibrato") == "the Widow Thrice"
  expect standing(tab) == "Not granted|Not granted"
}

test "a press just after a gold gaze takes what the words say, if that one is now hidden"
    with test_tabs {
  set_time_limit(2m)
  tab = start_ball(open_game(seed: 12, frame_rate: 20), :regimental, until: 2650ms)
  expect text_of(tab, "#nearest, #seen") == "The Bishop of Snood|The harp"
  tab.press("space")
  expect crush_of(tab, "The Bishop of Snood") == "the harp"
  expect text_of(tab, "#drops") == "13 drops"
}

test "by the time that presses count after a pause, the quarter second is over" with test_tabs {
  set_time_limit(2m)
  tab = start_ball(open_game(seed: 3, frame_rate: 20), :vicarage, until: 2950ms)
  tab.press("p")
  tab.click("Carry on")
  wait(100ms)
  tab.press("space")
  expect text_of(tab, "#drops") == "10 drops"
  wait(400ms)
  tab.press("space")
  expect crush_of(tab, "The Widow Thrice") == "the waiter" and text_of(tab, "#drops") == "9 drops"
}
