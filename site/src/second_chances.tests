// Whoever is owed a second chance gets one soon.
import random
import test_tabs { becomes_true, wait }
import ./cast { Character }
import ./party { Party }
import ./season { Ball }
import ./testing/nights {
  arrange_all, arrange_in_place, expect_all_in_the_room, goes_on, let_pass, lettered, party_at,
}
import ./testing/tabs { crush_of, open_game, standing, start_ball, text_of }
import ./things { Thing }
import ./wishes { Effect }

test "with no gold gaze to offer, he stops only for one who adores their enemy or the wrong guest" {
  (splashes, wanted) = each(("AB CD", "C"), ("AB DC", "D"), ("AE CF", "A"), ("AB CE", ""))
  var party = Party(:soiree, each(0..3)), offered = Set<Int>()
  arrange_all(edit party, splashes)
  while goes_on(edit party) {
    if party.rounds.guest_at_tray() is some(guest) and party.good_matches[guest].is_empty() {
      offered.add(guest)
    }
  }

  expect offered == Set.of(wanted.bytes.map(letter => lettered(party, letter)))
}

test "a guest who's fallen for the wrong one gets a tick within a minute, and a press then grants it" {
  (seed, times, admirer, beloved) = each(
    (9, [1.5, 3.7][..], Character.bishop, Character.colonel),
    (23, [1.6, 3.0][..], Character.duchess, Character.soprano),
    (994, [1.5][..], Character.admiral, Character.poet),
  )
  var party = party_at(:vicarage, seed, times[times.size - 1], presses: times)
  (guest, other) = (lettered(party, 'A'), lettered(party, 'B'))
  expect party.roster[guest] == admirer and party.roster[other] == beloved
  deadline = party.seconds + 60.0
  while party.gaze().stake != Effect.grants {
    expect goes_on(edit party) and party.seconds <= deadline
  }

  expect party.rounds.guest_at_tray() == guest
  expect party.splash()?.thing == Thing.guest(other) and party.wishes[0].is_granted(party.hearts)
}

// Lists those who should adore someone and don't, or who adore their enemy.
fn owed_guests(party: Party) -> List<Int> {
  var owed = List<Int>()
  for wish in party.wishes {
    is_feud = wish.kind == :feud
    adores = party.hearts.crushes[wish.first] == Thing.guest(wish.second)
    if adores == is_feud { owed.push(wish.first) }
    if is_feud and party.hearts.crushes[wish.second] == Thing.guest(wish.first) {
      owed.push(wish.second)
    }
  }

  owed
}

// That's a tick, unless two enemies adore each other. No one splash grants that wish, so there it's
// a look at anything else from the tray.
fn is_second_chance(party: Party) -> Bool {
  if party.gaze().stake == Effect.grants { return true }
  guest = party.rounds.guest_at_tray() else return false
  beloved = party.hearts.sweetheart(guest) else return false
  party.wishes.any(wish => wish.kind == :feud and wish.names(guest) and wish.names(beloved))
    and party.hearts.sweetheart(beloved) == guest
    and party.floor.nearest_guest() == guest
    and party.floor.first_in_sight(guest) != :guest(beloved)
}

type Tally { owed: Int = 0, missed: Int = 0 }

// Lets up to a minute pass with no press. A tick counts only if it lasts long enough to be taken.
fn Tally.wait_for_ticks(edit self, edit party: Party, guests: [Int]) {
  if party.ending is not none or party.seconds_left() < 60.0 { return }
  deadline = party.seconds + 60.0
  var waiting = Set.of(guests), steps_shown = 0
  while not waiting.is_empty() and party.seconds < deadline and goes_on(edit party) {
    steps_shown = if is_second_chance(party) { steps_shown + 1 } else { 0 }
    expect_all_in_the_room(party.floor)
    if steps_shown >= 15 { _ = waiting.swap_remove(party.floor.nearest_guest()) }
  }

  @owed += guests.size
  @missed += waiting.size
}

fn Tally.expect_19_in_20(self) { expect @owed >= 60 and @missed * 20 <= @owed }

fn after_stray_presses(ball: Ball, seed: Int) -> Party {
  var party = Party(ball, seed), rng = random.stream(seed, 2)
  for time in List.filled_by(1 + rng.below(3), _ => 29.0 * rng.float()).sorted() {
    is_blind = rng.below(2) == 0
    while party.seconds < time or not (is_blind or party.gaze().is_gold or party.seconds > 29.0) {
      party.step()
    }

    _ = party.splash()
  }

  party
}

test "after up to three presses, 19 in 20 of those who are owed a tick get it within a minute" {
  set_time_limit(4m)
  ball = each(Ball.all)
  var tally = Tally {}
  for seed in 0..100 {
    var party = after_stray_presses(ball, seed)
    tally.wait_for_ticks(edit party, owed_guests(party))
  }

  tally.expect_19_in_20()
}

type Tangle = behind_his_admirer | one_long_line | every_feud_spoiled | at_random

// Draws who adores what, and half the time lets the party run on for up to half a minute.
fn tangled(ball: Ball, seed: Int, tangle: Tangle) -> Party {
  var party = Party(ball, seed), rng = random.stream(seed, 2)
  things = party.floor.things() + [Thing.wallpaper]
  var crushes = List.filled_by(ball.guest_count, _ => some(things[rng.below(things.size)]))
  match tangle {
    :behind_his_admirer => {
      admirer = lettered(party, 'C' + u8(rng.below(ball.guest_count - 2)))
      crushes.fill(none)
      crushes[admirer] = :waiter
      crushes[lettered(party, 'A')] = :guest(admirer)
    }
    :one_long_line => {
      if seed % 2 == 0 { crushes[0] = :waiter }
      for guest in 1..crushes.size { crushes[guest] = :guest(guest - 1) }
    }
    :every_feud_spoiled => for wish in party.wishes.filter(wish => wish.kind == :feud) {
      crushes[wish.first] = :guest(wish.second)
      if seed % 2 == 0 { crushes[wish.second] = :guest(wish.first) }
    }
    :at_random => {}
  }

  arrange_in_place(edit party, crushes)
  if rng.below(2) == 0 { let_pass(edit party, rng.below(30)) }
  party
}

test "whatever anyone adores, 19 in 20 of those who are owed a tick get it within a minute" {
  set_time_limit(4m)
  (ball, tangle) = (each(Ball.all), each(Tangle.all))
  var tally = Tally {}
  for seed in 0..200 {
    if tally.owed >= 100 { break }
    var party = tangled(ball, seed, tangle)
    tally.wait_for_ticks(edit party, owed_guests(party))
  }

  tally.expect_19_in_20()
}

test "a guest who trails after the waiter's admirer is fetched, and the words show the tick"
    with test_tabs {
  set_time_limit(3m)
  tab = start_ball(open_game(seed: 9, frame_rate: 20), :vicarage, until: 1500ms)
  tab.press("space")
  wait(2200ms)
  tab.press("space")
  expect crush_of(tab, "The Duchess of Crumb") == "the waiter"
  expect crush_of(tab, "The Bishop of Snood") == "the Duchess of Crumb"
  tab.set_frame_rate(10)
  expect becomes_true(60s, () => tab.is_visible("Would grant a wish"))
  expect text_of(tab, "#nearest, #seen") == "The Bishop of Snood|Colonel Bluster"
  tab.press("space")
  expect crush_of(tab, "The Bishop of Snood") == "Colonel Bluster"
  expect standing(tab) == "Granted"
}

test "two enemies who adore each other get no tick for as long as that lasts" {
  var party = party_at(:soiree, 33, 7.0, presses: [2.5, 7.0])
  enemies = party.hearts.ring()
  expect enemies.sorted() == [lettered(party, 'C'), lettered(party, 'D')].sorted()
  while goes_on(edit party) {
    if enemies.has(party.floor.nearest_guest()) { expect party.gaze().stake is none }
  }
}

test "once one of two adoring enemies has been splashed, the other gets a tick" with test_tabs {
  set_time_limit(4m)
  tab = start_ball(open_game(seed: 33), :soiree, until: 2.5s)
  tab.press("space")
  wait(4.5s)
  tab.press("space")
  expect crush_of(tab, "Madame Vibrato") == "the Widow Thrice"
  expect crush_of(tab, "The Widow Thrice") == "Madame Vibrato" and text_of(tab, "#ring") == "2 of 6"
  wait(38s)
  tab.press("space")
  expect crush_of(tab, "The Widow Thrice") == "the wallpaper"
  expect standing(tab) == "Not granted|Not granted"
  wait(31.5s)
  expect text_of(tab, "#nearest, #seen, #stake")
    == "Madame Vibrato|The wallpaper|Would grant a wish"
  tab.press("space")
  expect standing(tab) == "Not granted|Granted"
}
