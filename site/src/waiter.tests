import random
import ./matchmaking { splashes_needed }
import ./party { Ending, Party }
import ./season { Ball }
import ./testing/nights {
  arrange, arrange_all, expect_all_in_the_room, goes_on, granted, let_pass, lettered,
}
import ./testing/rings { search_for_ring }
import ./things { Thing }
import ./vector { turn_toward }

// Plays as a person would, who presses a little while after the gaze turns gold. They hold back
// only if it passes soon enough for them to notice. One who `is_choosy` has the rosette in mind.
fn play(edit party: Party, reaction: F64, seed: Int, is_choosy: Bool = false) {
  var rng = random.new(seed), passed_up = Set<List<Thing?>>()
  while goes_on(edit party) {
    if not party.gaze().is_gold { continue }
    if is_choosy {
      var after = copy party
      _ = after.splash()
      if passed_up.has(after.hearts.crushes) or not is_on_course(after) {
        passed_up.add(after.hearts.crushes)
        continue
      }
    }

    var delay = reaction * (0.7 + 0.6 * rng.float())
    while delay > 0.0 and (party.gaze().is_gold or delay < reaction * 0.6) {
      party.step()
      delay -= step_seconds
    }

    if delay <= 0.0 { _ = party.splash() }
  }
}

// Says whether the rosette could be earned in as few more splashes as the ring alone would take.
fn is_on_course(party: Party) -> Bool {
  search_for_ring(party.hearts.crushes, wishes: party.wishes) == splashes_needed(party.hearts)
}

type Score { wins: Int = 0, rosettes: Int = 0 }

// Plays so many nights, each with its own seed. Any `spoilers` are splashes, as for `arrange_all`,
// that begin each night by leaving no wish granted.
fn play_nights(
  ball: Ball,
  count: Int,
  reaction: F64,
  is_choosy: Bool = false,
  spoilers: Str = "",
) -> Score {
  var score = Score {}
  for seed in 0..count {
    var party = Party(ball, seed)
    arrange_all(edit party, spoilers)
    expect spoilers.is_empty() or not granted(party).has(true)
    play(edit party, reaction, seed, is_choosy: is_choosy)
    if party.ending == Ending.ring_closed { score.wins += 1 }
    if party.earns_rosette() { score.rosettes += 1 }
  }

  score
}

test "someone who takes every gold gaze wins 19 nights in 20, though seldom the last rosette" {
  set_time_limit(4m)
  ball = each(Ball.all)
  score = play_nights(ball, 40, 0.25)
  expect score.wins >= 38 and (ball != :royal or score.rosettes <= 2)
}

test "someone who chooses among the gold gazes earns the rosette on 19 nights in 20" {
  set_time_limit(4m)
  expect play_nights(each(Ball.all), 40, 0.25, is_choosy: true).rosettes >= 38
}

test "someone who takes 0.35 to 0.65 seconds to react wins 19 nights in 20" {
  set_time_limit(4m)
  expect play_nights(each(Ball.all), 100, 0.5).wins >= 95
}

test "someone who spoils every wish, and then takes every gold gaze, still wins 19 nights in 20" {
  set_time_limit(4m)
  (ball, spoilers) = each((Ball.soiree, "AC CD"), (Ball.royal, "AC CE EG GH IJ"))
  expect play_nights(ball, 40, 0.5, spoilers: spoilers).wins >= 38
}

test "someone with quick reactions can close the ring at every ball" {
  set_time_limit(2m)
  seed = each(0..6)
  var party = Party(each(Ball.all), seed)
  play(edit party, 0.22, seed)
  expect party.ending == Ending.ring_closed
}

test "someone with slow reactions can still win the first ball" {
  seed = each(0..6)
  var party = Party(:vicarage, seed)
  play(edit party, 0.55, seed)
  expect party.ending == Ending.ring_closed
}

test "pressing without looking doesn't win" {
  var party = Party(:soiree, each(0..6))
  for _ in 0..party.ball.drops {
    let_pass(edit party, 3)
    _ = party.splash()
  }

  expect party.ending == Ending.potion_spent
}

// While everyone is wanted, it's chance whom he hurries past. The next test has only one to find.
test "left alone, the waiter laps the room, and doesn't stay with the same few guests" {
  set_time_limit(4m)
  var laps = List<F64>()
  for seed in 0..100 {
    var party = Party(:soiree, seed), offered = Set<Int>(), turned = 0.0
    var before = party.floor.waiter.position.angle()
    while goes_on(edit party) {
      turned += turn_toward(before, party.floor.waiter.position.angle(), pi) - before
      before = party.floor.waiter.position.angle()
      if party.rounds.guest_at_tray() is some(guest) { offered.add(guest) }
    }

    expect offered.size >= 5
    laps.push(turned / tau)
  }

  expect laps.sum() / 100.0 > 2.05

  // A few long nights mustn't make up for many short ones.
  expect laps.count(count => count > 1.9) >= 95
}

test "he comes back for a guest who's been left courting something" {
  thing =
    each(Thing.prop(:coat_rack), Thing.prop(:swan), Thing.prop(:cat), Thing.waiter, Thing.wallpaper)
  var party = Party(:royal, 2)
  for guest in 1..12 { arrange(edit party, guest, :guest(guest - 1)) }
  arrange(edit party, 0, thing)
  let_pass(edit party, 5)
  play(edit party, 0.1, 0)
  expect party.ending == Ending.ring_closed and party.seconds < 90.0
}

test "a splash on a gold gaze always brings the ring one splash closer" {
  var party = Party(each(Ball.all), each(0..4))
  while goes_on(edit party) {
    // Some wild splashes make rivals and small loops to untangle.
    is_gold = party.gaze().is_gold
    is_wild = party.splashes.size < 4 and party.seconds > F64(party.splashes.size)
    if not is_gold and not is_wild { continue }
    needed = search_for_ring(party.hearts.crushes)
    _ = party.splash()
    if is_gold { expect search_for_ring(party.hearts.crushes) == needed - 1 }
  }
}

test "he stops for an admirer who's running along behind him" {
  var party = Party(:vicarage, 1), offers = 0
  for guest in 1..4 { arrange(edit party, guest, :guest(guest - 1)) }
  arrange(edit party, 0, :waiter)
  var was_walking = true
  while goes_on(edit party) {
    if was_walking and party.rounds.guest_at_tray() == 0 { offers += 1 }
    was_walking = party.rounds.guest_at_tray() is none
  }

  expect offers >= 6
}

test "nobody has to wait half a minute for a gold gaze that's long enough to take" {
  set_time_limit(2m)
  var party = Party(each(Ball.all), each(0..12)), gold_steps = 0
  while goes_on(edit party) {
    gold_steps = if party.gaze().is_gold { gold_steps + 1 } else { 0 }
    if gold_steps == 18 { _ = party.splash() }
    expect_all_in_the_room(party.floor)
    expect party.seconds - (party.splashes.last()?.seconds else 0.0) < 30.0
  }
}

// Lets the party run until the guest at the tray has looked at `thing` for so many seconds, and
// says how long that look lasts in all.
fn time_a_look(edit party: Party, guest: Int, thing: Thing, at_least: F64) -> F64 {
  var seconds = 0.0
  while goes_on(edit party) {
    if party.rounds.guest_at_tray() == guest and party.floor.first_in_sight(guest) == thing {
      seconds += step_seconds
    } else if seconds >= at_least {
      return seconds
    } else {
      seconds = 0.0
    }
  }

  panic("dawn came first")
}

test "he stops again for a guest who adores the wrong one, whose eye rests on the right one" {
  var party = Party(:vicarage, each(0..12))
  (a, b) = (lettered(party, 'A'), lettered(party, 'B'))
  arrange_all(edit party, "AC")
  expect party.good_matches[a].is_empty()
  let_pass(edit party, 5)
  while party.rounds.guest_at_tray() == a { party.step() }
  expect time_a_look(edit party, a, :guest(b), 0.1).is_near(1.6, 0.05)
}

test "at every ball, an eye rests on the intended for two glances, and on other gold for one" {
  ball = each(Ball.all)
  is_admirer = each(true, false)
  var party = Party(ball, each(0..3))
  while goes_on(edit party) {
    guest = party.rounds.guest_at_tray() else continue
    beloved = intended(party.wishes, guest)
    if (beloved is not none) != is_admirer { continue }
    look =
      time_a_look(edit party, guest, :guest(beloved else party.good_matches[guest][0]), ball.glance)

    // It takes a moment more for the eye to slide off them.
    expect -0.02 <= look - (if is_admirer { 2.0 } else { 1.0 }) * ball.glance <= 0.15
    return
  }

  panic("he never stopped for such a guest")
}
