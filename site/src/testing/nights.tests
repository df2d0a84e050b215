// Helpers for tests that play a night on the rules alone, with no page.
import math { pi }
import ../floor { Floor, Person, floor_radius }
import ../party { Ending, Party, Splash, set_floor }
import ../season { Ball }
import ../things { Thing }
import ../vector { Vector }

// Runs a night up to a time, with a press at each of the times in `presses`.
pub fn party_at(ball: Ball, seed: Int, seconds: F64, presses: [F64] = []) -> Party {
  var party = Party(ball, seed)
  for time in presses {
    run_until(edit party, time)
    _ = party.splash()
  }

  run_until(edit party, seconds)
  party
}

// The thousandth keeps rounding from adding a step.
fn run_until(edit party: Party, seconds: F64) {
  while party.seconds < seconds - 0.001 { party.step() }
}

pub fn let_pass(edit party: Party, seconds: Int) {
  for _ in 0..seconds * 60 { party.step() }
}

// Takes a step and returns true, unless the night is over. A loop on this can't run on for ever,
// since it fails if the clock stops or dawn is late.
pub fn goes_on(edit party: Party) -> Bool {
  if party.ending is not none { return false }
  before = party.seconds
  party.step()
  expect party.seconds > before + 0.01
  expect party.seconds < party.ball.seconds or party.ending == Ending.dawn
  true
}

// Rearranges the room so that the next splash lands on `guest`, who's looking at `thing`, and
// splashes.
pub fn arrange(edit party: Party, guest: Int, thing: Thing) {
  var floor = copy party.floor
  for i, edit person in floor.guests { person.position = Vector { x: F64(i) * 40.0, y: -900.0 } }

  target = floor.disc_of(thing)?.center else Vector { y: 900.0 }
  floor.guests[guest] = Person { position: target + Vector { y: 45.0 }, facing: -pi / 2.0 }
  if thing == :wallpaper { floor.guests[guest].facing = pi / 2.0 }
  if thing != :waiter { floor.waiter.position = target + Vector { x: 40.0, y: 70.0 } }

  set_floor(edit party, floor)
  expect party.splash() == Splash { guest, thing, seconds: party.seconds }
}

// Has each guest fall for their thing, and then puts everyone back where they were.
pub fn arrange_in_place(edit party: Party, crushes: [Thing?]) {
  floor = copy party.floor
  for guest, crush in crushes {
    if crush is some(thing) and thing != :guest(guest) { arrange(edit party, guest, thing) }
  }

  set_floor(edit party, floor)
}

// Finds a guest by their part in the wishes, whatever the seed. A and B are the first wish's, C and
// D the second's, and so on. Then come those who aren't named in any.
pub fn lettered(party: Party, letter: u8) -> Int {
  var order = List<Int>()
  for wish in party.wishes { order.extend([wish.first, wish.second]) }
  for guest in 0..party.roster.size {
    if not order.has(guest) { order.push(guest) }
  }

  order[Int(letter - 'A')]
}

// "AB BC" splashes A while A sees B, and then B while B sees C.
pub fn arrange_all(edit party: Party, splashes: Str) {
  for pair in splashes.words() {
    arrange(edit party, lettered(party, pair[0]), :guest(lettered(party, pair[1])))
  }
}

pub fn granted(party: Party) -> List<Bool> {
  party.wishes.map(wish => wish.is_granted(party.hearts))
}

// The claims on measuring say nothing of a place outside the room, or a facing that's absurd.
pub fn expect_all_in_the_room(floor: Floor) {
  for person in floor.guests + [floor.waiter] {
    expect person.position.length() < floor_radius and person.facing.abs() < 10_000.0
  }

  for prop, place in floor.props { expect place.length() + prop.radius < floor_radius }
}
