// The waiter's rounds. He sweeps past the guests who are well matched, and dawdles by any who
// aren't. One sniff of the potion sets such a guest looking all round the room.
import math { pi, tau }
import ./floor { Floor }
import ./footwork { nudged_out, step_seconds, walk }
import ./things { Thing }
import ./vector { Vector, turn_toward }

const brisk_speed = 165.0
const dawdling_speed = 14.0
const widest_lap = 236.0
const narrowest_lap = 110.0

// A guest smells the potion from the first distance, and comes as close as the second. The scent
// has to carry to an admirer who is running along behind him.
const scent_distance = 110.0
const sniffing_distance = 60.0
const elbow_room = 88.0
const aisle_width = 40.0

// This is in radians a second, and is slow enough that no step skips a guest across the room.
const gaze_speed = 3.6
const longest_offer = 9.0
const hurry_seconds = 1.0
const snub_seconds = 4.0

// While the tray is under a guest's nose, their eye has `turned` so far, and has `rested` on what
// they've `seen` for so many seconds.
type Offer { guest: Int, seen: Thing, turned: F64 = 0.0, rested: F64 = 0.0, seconds: F64 = 0.0 }

// After an offer he has a `hurry` of so many seconds in which he won't stop, and he `snubs` that
// guest for longer still. So he moves on round the room, and gives the others their turn.
pub type Rounds {
  speed: F64 = 0.0,
  offer: Offer? = none,
  hurry: F64 = 0.0,
  snubs: Map<Int, F64> = Map(),
}

pub fn Rounds.new() -> Rounds { Rounds {} }

pub fn Rounds.guest_at_tray(self) -> Int? { @offer?.guest }

// Says how long the guest at the tray has been looking at the same thing.
pub fn Rounds.seconds_staring(self) -> F64 { @offer?.rested else 0.0 }

pub fn Rounds.leave(edit self, guest: Int) {
  @offer = none
  @hurry = hurry_seconds
  @snubs[guest] = snub_seconds
}

// `matches` lists, for each guest, those that it would help for them to fall for.
pub fn Rounds.step(edit self, edit floor: Floor, matches: [List<Int>], glance: F64) {
  require floor.guests.size == matches.size > 0
  claim floor.guests.size == old floor.guests.size

  is_wanted = matches.map(others => not others.is_empty())
  @hurry -= step_seconds
  if @offer is none { @forget_snubs() }
  @circle(edit floor, is_wanted)
  if @offer is none and @hurry <= 0.0 { @make_offer(floor, is_wanted) }
  if edit @offer is some(offer) {
    guest = offer.guest
    clear_space(edit floor, guest)
    if matches[guest].first() is some(hopeful) {
      part_the_crowd(edit floor, guest, hopeful)
      peer_round(edit floor, guest, hopeful)
    }

    if floor.nearest_guest() == guest { offer.look_round(edit floor, glance) }
    offer.seconds += step_seconds
    has_seen_all = offer.turned > tau * 1.3 or offer.seconds > longest_offer
    if has_seen_all or not is_wanted[guest] { @leave(guest) }
  }
}

// A snub wears off only while he's walking, so two neighbors can't keep him between them.
fn Rounds.forget_snubs(edit self) {
  for _, edit seconds in @snubs { seconds -= step_seconds }
  @snubs.retain((_, seconds) => seconds > 0.0)
}

fn Rounds.make_offer(edit self, floor: Floor, is_wanted: [Bool]) {
  var closest = scent_distance
  for guest in 0..floor.guests.size {
    distance = floor.distance_from_waiter(guest)
    if is_wanted[guest] and not @snubs.has(guest) and distance < closest {
      closest = distance
      @offer = Offer { guest, seen: floor.first_in_sight(guest) }
    }
  }
}

fn Rounds.circle(edit self, edit floor: Floor, is_wanted: [Bool]) {
  wanted_speed = if @offer is none { brisk_speed } else { dawdling_speed }
  @speed += (wanted_speed - @speed).clamp(-900.0 * step_seconds, 260.0 * step_seconds)
  position = floor.waiter.position
  veer = ((lap_radius(floor, is_wanted) - position.length()) / 60.0).clamp(-0.9, 0.9)
  floor.waiter.facing = position.angle() + pi / 2.0 - veer
  walk(edit floor.waiter, Vector.polar(floor.waiter.facing, @speed))
}

// He cuts in to pass just outside the next guest who's wanted, so that nobody is out of reach.
fn lap_radius(floor: Floor, is_wanted: [Bool]) -> F64 {
  here = floor.waiter.position.angle()
  var radius = widest_lap, soonest = tau
  for guest, person in floor.guests {
    ahead = (person.position.angle() - here + 0.2).floor_mod(tau)
    if is_wanted[guest] and ahead < soonest {
      soonest = ahead
      radius = (person.position.length() + 48.0).clamp(narrowest_lap, widest_lap)
    }
  }

  radius
}

// The guest steps up to the tray and the others stand back, so it's plain who's nearest.
fn clear_space(edit floor: Floor, chosen: Int) {
  tray = floor.waiter.position
  center = floor.guests[chosen].position
  reach = floor.distance_from_waiter(chosen)
  for guest, edit person in floor.guests {
    if guest == chosen {
      walk(edit person, (tray - person.position).with_length((reach - sniffing_distance) * 2.5))
    } else {
      person.position = nudged_out(person.position, tray, reach + 34.0)
      person.position = nudged_out(person.position, center, elbow_room)
    }
  }
}

// The crowd parts between a guest and someone who'd suit them. Otherwise the head of a line could
// seldom see its tail.
fn part_the_crowd(edit floor: Floor, viewer: Int, hopeful: Int) {
  eye = floor.guests[viewer].position
  aisle = floor.guests[hopeful].position - eye
  for guest, edit person in floor.guests {
    if guest == viewer or guest == hopeful { continue }
    along = (person.position - eye).dot(aisle.with_length(1.0))
    if 0.0 < along < aisle.length() {
      person.position = nudged_out(person.position, eye + aisle.with_length(along), aisle_width)
    }
  }
}

// The waiter and the furniture won't make way, so the guest steps aside to see past them.
fn peer_round(edit floor: Floor, viewer: Int, hopeful: Int) {
  eye = floor.guests[viewer].position
  bearing = (floor.guests[hopeful].position - eye).angle()
  facing = replace(edit floor.guests[viewer].facing, bearing)
  obstacle = floor.first_in_sight(viewer)
  floor.guests[viewer].facing = facing
  if obstacle is :guest(_) { return }
  disc = floor.disc_of(obstacle) else return
  aside = Vector.polar(bearing + pi / 2.0)
  walk(edit floor.guests[viewer], aside * F64(70.0).copysign(aside.dot(eye - disc.center)))
}

// The guest's eye rests on each thing for one glance, and then sweeps on to the next.
fn Offer.look_round(edit self, edit floor: Floor, glance: F64) {
  before = floor.guests[@guest].facing
  if @rested < glance and @seen != :wallpaper {
    keep_in_view(edit floor, @guest, @seen)
  } else {
    floor.guests[@guest].facing += gaze_speed * step_seconds
  }

  seen = floor.first_in_sight(@guest)
  @rested = if seen == @seen { @rested + step_seconds } else { 0.0 }
  @seen = seen
  @turned += floor.guests[@guest].facing - before
}

// Turns toward the middle of a thing, unless something nearer hides that part of it.
fn keep_in_view(edit floor: Floor, guest: Int, thing: Thing) {
  disc = floor.disc_of(thing) else return
  before = floor.guests[guest].facing
  wanted = (disc.center - floor.guests[guest].position).angle()
  floor.guests[guest].facing = turn_toward(before, wanted, gaze_speed * step_seconds)
  if floor.first_in_sight(guest) != thing { floor.guests[guest].facing = before }
}
