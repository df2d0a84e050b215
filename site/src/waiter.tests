import random
import ./matchmaking { search_for_ring }
import ./party { Ending, Party, arrange, expect_all_in_the_room, goes_on, let_pass }
import ./season { Ball }
import ./things { Thing }
import ./vector { turn_toward }

// Plays as a person would, who presses a little while after the moment looks good. They hold back
// only if it passes soon enough for them to notice.
fn play(edit party: Party, reaction: F64, seed: Int) {
  var rng = random.new(seed)
  while goes_on(edit party) {
    if not party.is_good_moment() { continue }
    var delay = reaction * (0.7 + 0.6 * rng.float())
    while delay > 0.0 and (party.is_good_moment() or delay < reaction * 0.6) {
      party.step()
      delay -= step_seconds
    }

    if delay <= 0.0 { _ = party.splash() }
  }
}

test "someone with quick reactions can close the ring at every ball" {
  set_time_limit(2m)
  seed = each(0..6)
  var party = Party(each(Ball.all), seed)
  play(edit party, 0.22, seed)
  expect party.ending == Ending.ring_closed
}

test "someone with slow reactions can still win the first ball" {
  seed = each(0..6)
  var party = Party(:vicarage, seed)
  play(edit party, 0.55, seed)
  expect party.ending == Ending.ring_closed
}

test "pressing without looking doesn't win" {
  var party = Party(:soiree, each(0..6))
  for _ in 0..party.ball.drops {
    let_pass(edit party, 3)
    _ = party.splash()
  }

  expect party.ending == Ending.potion_spent
}

// While everyone is wanted, it's chance whom he hurries past. The next test has only one to find.
test "left alone, the waiter laps the room, and doesn't stay with the same few guests" {
  var party = Party(:soiree, each(0..3)), offered = Set<Int>(), turned = 0.0
  var before = party.floor.waiter.position.angle()
  while goes_on(edit party) {
    turned += turn_toward(before, party.floor.waiter.position.angle(), pi) - before
    before = party.floor.waiter.position.angle()
    if party.rounds.guest_at_tray() is some(guest) { offered.add(guest) }
  }

  expect offered.size >= 5 and turned > 2.0 * tau
}

test "he comes back for a guest who's been left courting something" {
  thing =
    each(Thing.prop(:coat_rack), Thing.prop(:swan), Thing.prop(:cat), Thing.waiter, Thing.wallpaper)
  var party = Party(:royal, 2)
  for guest in 1..12 { arrange(edit party, guest, :guest(guest - 1)) }
  arrange(edit party, 0, thing)
  let_pass(edit party, 5)
  play(edit party, 0.1, 0)
  expect party.ending == Ending.ring_closed and party.seconds < 90.0
}

test "a splash at a good moment always brings the ring one splash closer" {
  var party = Party(each(Ball.all), each(0..4))
  while goes_on(edit party) {
    // Some wild splashes make rivals and small loops to untangle.
    is_good = party.is_good_moment()
    is_wild = party.splashes.size < 4 and party.seconds > F64(party.splashes.size)
    if not is_good and not is_wild { continue }
    needed = search_for_ring(party.hearts.crushes)
    _ = party.splash()
    if is_good { expect search_for_ring(party.hearts.crushes) == needed - 1 }
  }
}

test "he stops for an admirer who's running along behind him" {
  var party = Party(:vicarage, 1), offers = 0
  for guest in 1..4 { arrange(edit party, guest, :guest(guest - 1)) }
  arrange(edit party, 0, :waiter)
  var was_walking = true
  while goes_on(edit party) {
    if was_walking and party.rounds.guest_at_tray() == 0 { offers += 1 }
    was_walking = party.rounds.guest_at_tray() is none
  }

  expect offers >= 6
}

test "nobody has to wait half a minute for a good moment that's long enough to take" {
  set_time_limit(2m)
  var party = Party(each(Ball.all), each(0..12)), good_steps = 0
  while goes_on(edit party) {
    good_steps = if party.is_good_moment() { good_steps + 1 } else { 0 }
    if good_steps == 18 { _ = party.splash() }
    expect_all_in_the_room(party.floor)
    expect party.seconds - (party.splashes.last()?.seconds else 0.0) < 30.0
  }
}
