// The waiter's rounds. He sweeps past the guests who are well matched, and dawdles by any who
// aren't, or who stand in the way of a wish, to offer them the tray.
import math { pi, tau }
import ./floor { Floor }
import ./footwork { step_seconds, walk }
import ./hearts { Hearts }
import ./offer { Offer }
import ./vector { Vector }
import ./wishes { Wish, intended, is_owed_a_chance }

const brisk_speed = 165.0
const dawdling_speed = 14.0
const widest_lap = 236.0
const narrowest_lap = 110.0

// The scent has to carry to an admirer who is running along behind him.
const scent_distance = 120.0

const hurry_seconds = 1.0
const snub_seconds = 4.0

// A second chance is overdue after this long, which leaves time to give several within a minute.
const overdue_seconds = 35.0

// After an offer he has a `hurry` of so many seconds in which he won't stop, and he `snubs` that
// guest for longer still. So he moves on round the room, and gives the others their turn.
// `waits` says how long each guest who's owed a second chance has been kept from the tray.
pub type Rounds {
  speed: F64 = 0.0,
  offer: Offer? = none,
  hurry: F64 = 0.0,
  snubs: Map<Int, F64> = Map(),
  waits: Map<Int, F64> = Map(),
}

pub fn Rounds.new() -> Rounds { Rounds {} }

pub fn Rounds.guest_at_tray(self) -> Int? { @offer?.guest }

// Says how long the guest at the tray has been looking at the same thing.
pub fn Rounds.seconds_staring(self) -> F64 { @offer?.rested else 0.0 }

// The waits start afresh, so that fetching never holds up a player who's getting on with the ring.
pub fn Rounds.note_splash(edit self, guest: Int) {
  @leave(guest)
  @waits.clear()
}

fn Rounds.leave(edit self, guest: Int) {
  @offer = none
  @hurry = hurry_seconds
  @snubs[guest] = snub_seconds
}

// `good_matches` lists, for each guest, those that it would help for them to fall for.
pub fn Rounds.step(
  edit self,
  edit floor: Floor,
  good_matches: [List<Int>],
  wishes: [Wish],
  hearts: Hearts,
  glance: F64,
) {
  require floor.guests.size == good_matches.size > 0
  claim floor.guests.size == old floor.guests.size

  @count_waits(wishes, hearts)
  is_wanted = List.filled_by(
    good_matches.size,
    guest => not good_matches[guest].is_empty() or @waits.has(guest),
  )
  @hurry -= step_seconds
  if @offer is none { @forget_snubs() }
  @circle(edit floor, is_wanted)
  if @offer is none and @hurry <= 0.0 { @make_offer(floor, is_wanted, wishes) }
  if edit @offer is some(offer) {
    guest = offer.guest
    is_second_chance = offer.was_fetched or good_matches[guest].is_empty()
    offer.step(edit floor, good_matches[guest], glance)
    if offer.is_over(good_matches[guest], glance) or not is_wanted[guest] {
      @leave(guest)

      // Hurrying on from a second chance could take him past the same good match on every lap.
      if is_second_chance { @hurry = 0.0 }
    }
  }
}

fn Rounds.count_waits(edit self, wishes: [Wish], hearts: Hearts) {
  for guest in 0..hearts.crushes.size {
    if not is_owed_a_chance(wishes, hearts, guest) {
      _ = @waits.swap_remove(guest)
    } else if @guest_at_tray() == guest {
      @waits[guest] = 0.0
    } else {
      @waits.get_or_insert(guest, 0.0) += step_seconds
    }
  }
}

// Finds the one who has waited longest for a second chance, if it's overdue.
fn Rounds.overdue_guest(self) -> Int? {
  guest = try @waits.keys().max_by(guest => @waits[guest])
  if @waits[guest] >= overdue_seconds { guest } else { none }
}

// A snub wears off only while he's walking, so two neighbors can't keep him between them.
fn Rounds.forget_snubs(edit self) {
  for _, edit seconds in @snubs { seconds -= step_seconds }
  @snubs.retain((_, seconds) => seconds > 0.0)
}

fn Rounds.make_offer(edit self, floor: Floor, is_wanted: [Bool], wishes: [Wish]) {
  // He might never pass this one, who could be trailing along behind him, so they come to him.
  if @overdue_guest() is some(guest) {
    @offer = Offer(floor, guest, intended(wishes, guest), was_fetched: true)
    return
  }

  var closest = scent_distance
  for guest in 0..floor.guests.size {
    distance = floor.distance_from_waiter(guest)
    if is_wanted[guest] and not @snubs.has(guest) and distance < closest {
      closest = distance
      @offer = Offer(floor, guest, intended(wishes, guest))
    }
  }
}

fn Rounds.circle(edit self, edit floor: Floor, is_wanted: [Bool]) {
  wanted_speed = if @offer is none { brisk_speed } else { dawdling_speed }
  @speed += (wanted_speed - @speed).clamp(-900.0 * step_seconds, 260.0 * step_seconds)
  position = floor.waiter.position
  veer = ((lap_radius(floor, is_wanted) - position.length()) / 60.0).clamp(-0.9, 0.9)
  floor.waiter.facing = position.angle() + pi / 2.0 - veer
  walk(edit floor.waiter, Vector.polar(floor.waiter.facing, @speed))
}

// He cuts in to pass just outside the next guest who's wanted, so that nobody is out of reach.
fn lap_radius(floor: Floor, is_wanted: [Bool]) -> F64 {
  here = floor.waiter.position.angle()
  var radius = widest_lap, soonest = tau
  for guest, person in floor.guests {
    ahead = (person.position.angle() - here + 0.2).floor_mod(tau)
    if is_wanted[guest] and ahead < soonest {
      soonest = ahead
      radius = (person.position.length() + 48.0).clamp(narrowest_lap, widest_lap)
    }
  }

  radius
}
