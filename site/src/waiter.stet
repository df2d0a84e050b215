// The waiter's rounds. He sweeps past the guests who are well matched, and dawdles by any who
// aren't, or who are owed a second chance, to offer them the tray.
import math { pi, tau }
import ./floor { Floor }
import ./footwork { step_seconds, walk }
import ./hearts { Hearts }
import ./offer { Offer, Stop }
import ./vector { Vector }
import ./wishes { Wish, intended, is_owed_a_chance }

const brisk_speed = 165.0
const dawdling_speed = 14.0
const widest_lap = 236.0
const narrowest_lap = 110.0

// The scent has to carry to an admirer who is running along behind him.
const scent_distance = 120.0

const hurry_seconds = 1.0
const snub_seconds = 4.0

// A second chance is overdue after this long, which leaves time to give several within a minute.
const overdue_seconds = 35.0

// After an offer he has a `hurry` of so many seconds in which he won't stop, and he `snubs` that
// guest for longer still. So he moves on round the room, and gives the others their turn.
// `waits` has the seconds since each guest was at the tray, or since the last splash if that's
// less.
pub type Rounds {
  speed: F64 = 0.0,
  offer: Offer? = none,
  hurry: F64 = 0.0,
  snubs: Map<Int, F64> = Map(),
  waits: List<F64>,
}

pub fn Rounds.new(guest_count: Size) -> Rounds { Rounds { waits: List.filled(guest_count, 0.0) } }

pub fn Rounds.guest_at_tray(self) -> Int? { @offer?.guest }

// Says how long the guest at the tray has been looking at the same thing.
pub fn Rounds.seconds_staring(self) -> F64 { @offer?.rested else 0.0 }

// The waits start afresh, so that fetching never holds up a player who's getting on with the ring.
pub fn Rounds.note_splash(edit self, guest: Int) {
  @leave(guest, hurry_seconds)
  @waits.fill(0.0)
}

fn Rounds.leave(edit self, guest: Int, hurry: F64) {
  @offer = none
  @hurry = hurry
  @snubs[guest] = snub_seconds
}

// `good_matches` lists, for each guest, those that it would help for them to fall for.
pub fn Rounds.step(
  edit self,
  edit floor: Floor,
  good_matches: [List<Int>],
  wishes: [Wish],
  hearts: Hearts,
  glance: F64,
) {
  require floor.guests.size == good_matches.size > 0
  claim floor.guests.size == old floor.guests.size

  @count_waits()
  stops = List.filled_by(
    good_matches.size,
    guest => @stop_for(guest, good_matches[guest], is_owed_a_chance(wishes, hearts, guest)),
  )
  @hurry -= step_seconds
  if @offer is none { @forget_snubs() }
  @circle(edit floor, stops)
  if @offer is none and @hurry <= 0.0 { @make_offer(floor, stops, wishes) }
  if edit @offer is some(offer) {
    offer.step(edit floor, good_matches[offer.guest], glance)
    if offer.is_over(glance) {
      // Hurrying on from a second chance could take him past the same good match on every lap.
      @leave(offer.guest, if offer.stop.is_for_a_wish { 0.0 } else { hurry_seconds })
    }
  }
}

fn Rounds.count_waits(edit self) {
  for edit seconds in @waits { seconds += step_seconds }
  if @guest_at_tray() is some(guest) { @waits[guest] = 0.0 }
}

// Says why he'd stop for a guest, if he would.
fn Rounds.stop_for(self, guest: Int, good_matches: [Int], is_owed: Bool) -> Stop? {
  if is_owed and @waits[guest] >= overdue_seconds { return :overdue }
  if not good_matches.is_empty() { return :good_match }
  if is_owed { :second_chance } else { none }
}

// A snub wears off only while he's walking, so two neighbors can't keep him between them.
fn Rounds.forget_snubs(edit self) {
  for _, edit seconds in @snubs { seconds -= step_seconds }
  @snubs.retain((_, seconds) => seconds > 0.0)
}

// He might never pass one who's overdue, who could be trailing along behind him, so they go first.
fn Rounds.make_offer(edit self, floor: Floor, stops: [Stop?], wishes: [Wish]) {
  guest = @most_overdue(stops) else @closest_wanted(floor, stops) else return
  stop = stops[guest] else panic("he has no reason to stop for this guest")
  @offer = Offer(floor, guest, stop, intended(wishes, guest))
}

fn Rounds.most_overdue(self, stops: [Stop?]) -> Int? {
  var found: Int? = none, longest = 0.0
  for guest, seconds in @waits {
    if stops[guest] == Stop.overdue and seconds > longest { (found, longest) = (guest, seconds) }
  }

  found
}

fn Rounds.closest_wanted(self, floor: Floor, stops: [Stop?]) -> Int? {
  var found: Int? = none, closest = scent_distance
  for guest, stop in stops {
    if stop is none or @snubs.has(guest) { continue }
    distance = floor.distance_from_waiter(guest)
    if distance < closest { (found, closest) = (guest, distance) }
  }

  found
}

fn Rounds.circle(edit self, edit floor: Floor, stops: [Stop?]) {
  wanted_speed = if @offer is none { brisk_speed } else { dawdling_speed }
  @speed += (wanted_speed - @speed).clamp(-900.0 * step_seconds, 260.0 * step_seconds)
  position = floor.waiter.position
  veer = ((lap_radius(floor, stops) - position.length()) / 60.0).clamp(-0.9, 0.9)
  floor.waiter.facing = position.angle() + pi / 2.0 - veer
  walk(edit floor.waiter, Vector.polar(floor.waiter.facing, @speed))
}

// He cuts in to pass just outside the next guest who's wanted, so that nobody is out of reach.
fn lap_radius(floor: Floor, stops: [Stop?]) -> F64 {
  here = floor.waiter.position.angle()
  var radius = widest_lap, soonest = tau
  for guest, person in floor.guests {
    ahead = (person.position.angle() - here + 0.2).floor_mod(tau)
    if stops[guest] is not none and ahead < soonest {
      soonest = ahead
      radius = (person.position.length() + 48.0).clamp(narrowest_lap, widest_lap)
    }
  }

  radius
}
