// A guest at the waiter's tray. One sniff of the potion sets them looking all round the room.
import math { pi, tau }
import ./floor { Floor, Person }
import ./footwork { nudged_out, step_seconds, walk }
import ./things { Thing }
import ./vector { Vector, turn_toward }

const sniffing_distance = 60.0
const widest_clearing = 140.0
const elbow_room = 88.0
const aisle_width = 40.0
const sidestep_speed = 70.0
const longest_offer = 9.0

// This is in radians a second, and is slow enough that no step skips a guest across the room.
const gaze_speed = 3.6

// Why the waiter has stopped:
// - `good_match`: he's passing a guest who could bring the ring closer.
// - `second_chance`: he's passing one who couldn't, but who's owed a second chance.
// - `overdue`: he's fetching one who has waited too long for theirs.
//
// The guest may look round as far as `widest_turn`. That's short when they're overdue, since others
// may be too, and half a turn is enough to look away from an enemy.
pub table Stop  | is_for_a_wish: Bool | is_from_afar: Bool | widest_turn: F64 {
  good_match    | false               | false              | tau * 1.3
  second_chance | true                | false              | tau * 1.3
  overdue       | true                | true               | pi
}

// The guest's eye has `turned` so far, and has `rested` for so many seconds on what they've `seen`.
// One who's wished to adore their `intended` begins by seeking them out.
pub type Offer {
  pub readonly guest: Int,
  pub readonly stop: Stop,
  pub readonly rested: F64 = 0.0,
  seen: Thing,
  intended: Int?,
  is_seeking: Bool,
  passed_over: Set<Thing> = Set(),
  turned: F64 = 0.0,
  seconds: F64 = 0.0,
}

pub fn Offer.new(floor: Floor, guest: Int, stop: Stop, intended: Int?) -> Offer {
  // What they see from across the room doesn't count toward a glance.
  seen = if stop.is_from_afar { Thing.wallpaper } else { floor.first_in_sight(guest) }
  Offer { guest, stop, intended, seen, is_seeking: intended is not none }
}

fn Offer.sees_intended(self) -> Bool { @seen is :guest(other) and @intended == other }

fn Offer.length_of_glance(self, glance: F64) -> F64 {
  if @sees_intended() { 2.0 * glance } else { glance }
}

// The waiter never cuts short a look at the intended, but a stop for a wish ends with that look.
pub fn Offer.is_over(self, glance: F64) -> Bool {
  if @sees_intended() and @rested < @length_of_glance(glance) { return false }
  has_seen_intended = @intended is not none and not @is_seeking
  if @stop.is_for_a_wish and has_seen_intended { return true }
  @turned > @stop.widest_turn or @seconds > longest_offer
}

// `good_matches` lists those that it would help for the guest to fall for.
pub fn Offer.step(edit self, edit floor: Floor, good_matches: [Int], glance: F64) {
  claim floor.guests.size == old floor.guests.size

  clear_space(edit floor, @guest)
  if @hopeful(good_matches, glance) is some(hopeful) {
    part_the_crowd(edit floor, @guest, hopeful)
    peer_round(edit floor, @guest, hopeful)
  }

  if floor.nearest_guest() == @guest {
    if @is_seeking and @intended is some(intended) {
      @seek(edit floor, intended, good_matches, glance)
    } else {
      @look_round(edit floor, good_matches, glance)
    }
  }

  @seconds += step_seconds
}

// Picks the one that the guest should have a clear view of. That's whoever their eye is resting on,
// if it's worth a splash, since a slip onto someone who walked across can cost the rosette.
fn Offer.hopeful(self, good_matches: [Int], glance: F64) -> Int? {
  if @is_lingering(good_matches, glance) and @seen is :guest(other) { return other }
  if @is_seeking { @intended } else { good_matches.first() }
}

// The guest steps up to the tray and the others stand back, so it's plain who's nearest. The
// limit keeps one who's fetched from afar to a run, and from clearing the whole floor.
fn clear_space(edit floor: Floor, chosen: Int) {
  tray = floor.waiter.position
  center = floor.guests[chosen].position
  reach = min(floor.distance_from_waiter(chosen), widest_clearing)
  for guest, edit person in floor.guests {
    if guest == chosen {
      walk(edit person, (tray - person.position).with_length((reach - sniffing_distance) * 2.5))
    } else {
      person.position = nudged_out(person.position, tray, reach + 34.0)
      person.position = nudged_out(person.position, center, elbow_room)
    }
  }
}

// The crowd parts between a guest and someone who'd suit them. Otherwise the head of a line could
// seldom see its tail.
fn part_the_crowd(edit floor: Floor, viewer: Int, hopeful: Int) {
  eye = floor.guests[viewer].position
  aisle = floor.guests[hopeful].position - eye
  for guest, edit person in floor.guests {
    if guest == viewer or guest == hopeful { continue }
    along = (person.position - eye).dot(aisle.with_length(1.0))
    if 0.0 < along < aisle.length() {
      person.position = nudged_out(person.position, eye + aisle.with_length(along), aisle_width)
    }
  }
}

// The waiter and the furniture won't make way, so the guest steps aside to see past them.
fn peer_round(edit floor: Floor, viewer: Int, hopeful: Int) {
  eye = floor.guests[viewer].position
  bearing = (floor.guests[hopeful].position - eye).angle()
  facing = replace(edit floor.guests[viewer].facing, bearing)
  obstacle = floor.first_in_sight(viewer)
  floor.guests[viewer].facing = facing
  if obstacle is :guest(_) { return }
  disc = floor.disc_of(obstacle) else return
  aside = Vector.polar(bearing + pi / 2.0)
  walk(edit floor.guests[viewer], aside * sidestep_speed.copysign(aside.dot(eye - disc.center)))
}

// The guest's eye takes the shorter way to their intended. It still rests on each good match that
// it meets, or their gaze would flash gold too briefly to be taken.
fn Offer.seek(edit self, edit floor: Floor, intended: Int, good_matches: [Int], glance: F64) {
  if @is_lingering(good_matches, glance) {
    keep_in_view(edit floor, @guest, @seen)
  } else {
    turn_to(edit floor.guests[@guest], copy floor.guests[intended].position)
  }

  @take_in(floor)
  if @sees_intended() and @rested >= @length_of_glance(glance) { @is_seeking = false }
}

// The guest's eye rests on each thing for one glance, and then sweeps on to the next. Only a good
// match or the intended gets another, or a neighbor who kept drifting into view would use up the
// offer.
fn Offer.look_round(edit self, edit floor: Floor, good_matches: [Int], glance: F64) {
  before = floor.guests[@guest].facing
  if @rested < @length_of_glance(glance) and @seen != :wallpaper and not @passed_over.has(@seen) {
    keep_in_view(edit floor, @guest, @seen)
  } else {
    if not @is_drawn_to_seen(good_matches) { @passed_over.add(@seen) }
    floor.guests[@guest].facing += gaze_speed * step_seconds
  }

  @take_in(floor)
  @turned += floor.guests[@guest].facing - before
}

fn Offer.is_drawn_to_seen(self, good_matches: [Int]) -> Bool {
  @sees_intended() or (@seen is :guest(other) and good_matches.has(other))
}

fn Offer.is_lingering(self, good_matches: [Int], glance: F64) -> Bool {
  @is_drawn_to_seen(good_matches) and @rested < @length_of_glance(glance)
}

fn Offer.take_in(edit self, floor: Floor) {
  seen = floor.first_in_sight(@guest)
  @rested = if seen == @seen { @rested + step_seconds } else { 0.0 }
  @seen = seen
}

fn turn_to(edit person: Person, place: Vector) {
  wanted = (place - person.position).angle()
  person.facing = turn_toward(person.facing, wanted, gaze_speed * step_seconds)
}

// Turns toward the middle of a thing, unless something nearer hides that part of it.
fn keep_in_view(edit floor: Floor, guest: Int, thing: Thing) {
  disc = floor.disc_of(thing) else return
  before = floor.guests[guest].facing
  turn_to(edit floor.guests[guest], disc.center)
  if floor.first_in_sight(guest) != thing { floor.guests[guest].facing = before }
}
