// Where everything stands on the round dance floor, whose center is at zero, and who can see what.
import ./things { Prop, Thing }
import ./vector { Vector }

part proofs/measuring

pub const floor_radius = 330.0
pub const person_radius = 19.0

// A free guest heads for `goal` until their `patience` runs out. `stride` is how far they've
// walked.
pub data Person {
  position: Vector,
  facing: F64 = 0.0,
  goal: Vector = Vector {},
  patience: F64 = 0.0,
  stride: F64 = 0.0,
}

pub data Floor { guests: List<Person>, waiter: Person, props: Map<Prop, Vector> = Map() }

// To someone who's looking at it, each thing is a disc on the floor.
pub data Disc { center: Vector, radius: F64 }

// This is none for a thing that isn't in the room, and for the wallpaper, which is all round it.
pub fn Floor.disc_of(self, thing: Thing) -> Disc? {
  claim (result is not none) == match thing {
    :guest(guest) => 0 <= guest < @guests.size
    :prop(prop) => @props.has(prop)
    :waiter => true
    :wallpaper => false
  }

  claim if result is some(disc) {
    match thing {
      :guest(guest) =>
        identical(disc.center, @guests[guest].position) and disc.radius == person_radius
      :prop(prop) => identical(disc.center, @props[prop]) and disc.radius == prop.radius
      else => identical(disc.center, @waiter.position) and disc.radius == person_radius
    }
  }

  match thing {
    :guest(guest) => Disc { center: (try @guests.get(guest)).position, radius: person_radius }
    :prop(prop) => Disc { center: try @props.get(prop), radius: prop.radius }
    :waiter => Disc { center: @waiter.position, radius: person_radius }
    :wallpaper => none
  }
}

// Lists all that stands on the floor.
pub fn Floor.things(self) -> List<Thing> {
  claim every thing: Thing {
    if @disc_of(thing) is not none { result.has(thing) }
  }

  var things: List<Thing> = [:waiter]
  for guest in 0..@guests.size { things.push(:guest(guest)) }

  for prop, _ in @props {
    invariant things.has(:waiter) and every guest in 0..@guests.size { things.has(:guest(guest)) }

    things.push(:prop(prop))
  }

  things
}

// The claims on measuring cover the square that the room fits in. They compare squared distances,
// and allow this much for rounding, which is far too little to see.
const rounding = 0.001

spec fn is_in_range(place: Vector) -> Bool {
  place.x.abs() <= floor_radius and place.y.abs() <= floor_radius
}

spec fn sum_of_squares(a: F64, b: F64) -> F64 { a * a + b * b }

pub fn Floor.distance_from_waiter(self, guest: Int) -> F64 {
  require 0 <= guest < @guests.size
  spec from = @waiter.position
  spec to = @guests[guest].position
  claim if is_in_range(from) and is_in_range(to) {
    result >= 0.0
      and (result * result - sum_of_squares(to.x - from.x, to.y - from.y)).abs() <= rounding
  }

  @waiter.position.distance_to(@guests[guest].position)
}

// Finds the guest that a splash would land on. A tie goes to the earlier one on the list.
pub fn Floor.nearest_guest(self) -> Int {
  require @guests.size > 0
  claim 0 <= result < @guests.size
  claim not any guest in 0..@guests.size {
    @distance_from_waiter(guest) < @distance_from_waiter(result)
  }

  var nearest = 0
  for guest in 1..@guests.size {
    if @distance_from_waiter(guest) < @distance_from_waiter(nearest) { nearest = guest }
  }

  nearest
}

// Says how far a guest's line of sight runs before it meets a thing, and none if it never does.
pub fn Floor.sight_distance(self, guest: Int, thing: Thing) -> F64? {
  if thing == :guest(guest) { return none }
  viewer = @guests[guest]
  (try @disc_of(thing)).distance_along(viewer.position, Vector.polar(viewer.facing))
}

spec fn is_direction(step: Vector) -> Bool {
  step.x.abs() <= 1.0
    and step.y.abs() <= 1.0
    and (sum_of_squares(step.x, step.y) - 1.0).abs() <= 1e-12
}

// Looks at the point that's so far along a line. This is positive if that's outside the disc, zero
// on its edge, and negative inside.
spec fn Disc.clearance(self, eye: Vector, direction: Vector, along: F64) -> F64 {
  offset = @center - eye
  sum_of_squares(direction.x * along - offset.x, direction.y * along - offset.y) - @radius * @radius
}

// Nothing is too narrow or too wide for the claims on measuring to cover it.
claim 1.0 <= person_radius <= 100.0 and every prop: Prop { 1.0 <= prop.radius <= 100.0 }

spec fn Disc.is_measurable(self, eye: Vector, direction: Vector) -> Bool {
  is_in_range(eye) and is_in_range(@center) and 1.0 <= @radius <= 100.0 and is_direction(direction)
}

fn Disc.distance_along(self, eye: Vector, direction: Vector) -> F64? {
  // The line stops on the disc's edge.
  claim if @is_measurable(eye, direction) and result is some(distance) {
    @clearance(eye, direction, distance).abs() <= rounding
  }

  // From outside the disc, it runs forward and never enters it. No line in the room is 1,000 long.
  claim if @is_measurable(eye, direction) and @clearance(eye, direction, 0.0) > rounding {
    (result else 1000.0) >= 0.0 and every along: F64 {
      if 0.0 <= along <= (result else 1000.0) { @clearance(eye, direction, along) >= -rounding }
    }
  }

  offset = @center - eye
  ahead = offset.dot(direction)
  aside = offset.x * direction.y - offset.y * direction.x
  proof if @is_measurable(eye, direction) { measuring(self, eye, direction, ahead, aside) }
  if ahead <= 0.0 or aside.abs() > @radius { return none }
  ahead - (@radius * @radius - aside * aside).sqrt()
}

// A thing is the first in sight if it's in the line of sight, and nothing else there is nearer. The
// wallpaper is first only when the line meets nothing at all.
pub spec fn Floor.is_first_in_sight(self, guest: Int, thing: Thing) -> Bool {
  if thing == :wallpaper {
    return every other: Thing { @sight_distance(guest, other) is none }
  }

  distance = @sight_distance(guest, thing) else return false
  every other: Thing {
    if @sight_distance(guest, other) is some(rival) { not (rival < distance) }
  }
}

pub fn Floor.first_in_sight(self, guest: Int) -> Thing {
  require 0 <= guest < @guests.size
  claim @is_first_in_sight(guest, result)
  claim if result is :guest(other) { other != guest and 0 <= other < @guests.size }

  var first = Thing.wallpaper, shortest = 0.0
  things = @things()
  for at, thing in things {
    invariant first == :wallpaper or identical(@sight_distance(guest, first), some(shortest))
    invariant every earlier in things[..at] {
      if @sight_distance(guest, earlier) is some(rival) {
        first != :wallpaper and not (rival < shortest)
      }
    }

    distance = @sight_distance(guest, thing) else continue
    if first == :wallpaper or distance < shortest {
      first = thing
      shortest = distance
    }
  }

  first
}

// Gives the room as it would be if one guest turned to face the middle of another.
pub fn Floor.with_look(self, guest: Int, other: Int) -> Floor {
  require 0 <= guest < @guests.size, 0 <= other < @guests.size

  // Nobody moves, and nobody else turns.
  claim identical(result, Floor { ..self, guests: result.guests })
  claim result.guests.size == @guests.size and every i, person in result.guests {
    identical(
      person,
      if i == guest { Person { ..@guests[i], facing: person.facing } } else { @guests[i] },
    )
  }

  var turned = copy self
  turned.guests[guest].facing = (@guests[other].position - @guests[guest].position).angle()
  turned
}

// What a guest falls for is straight ahead of them, and their line of sight ends on its edge.
pub proof fn sight_ends_at_an_edge(floor: Floor, guest: Int) {
  require 0 <= guest < floor.guests.size

  spec eye = floor.guests[guest].position
  spec direction = Vector.polar(floor.guests[guest].facing)
  spec seen = floor.first_in_sight(guest)
  claim if floor.disc_of(seen) is some(disc) and disc.is_measurable(eye, direction) {
    floor.sight_distance(guest, seen) is some(distance)
      and disc.clearance(eye, direction, distance).abs() <= rounding
      and if disc.clearance(eye, direction, 0.0) > rounding { distance >= 0.0 }
  }
}

// Nobody falls for something by looking through something else, however far away that is.
pub proof fn nothing_is_seen_through(floor: Floor, guest: Int, other: Thing, along: F64) {
  require 0 <= guest < floor.guests.size, 0.0 <= along <= 1000.0

  spec eye = floor.guests[guest].position
  spec direction = Vector.polar(floor.guests[guest].facing)

  require along <= (floor.sight_distance(guest, floor.first_in_sight(guest)) else 1000.0)

  claim if other != :guest(guest)
      and floor.disc_of(other) is some(disc)
      and disc.is_measurable(eye, direction) {
    if disc.clearance(eye, direction, 0.0) > rounding {
      disc.clearance(eye, direction, along) >= -rounding
    }
  }

  disc = floor.disc_of(other) else return
  if other == :guest(guest) or not disc.is_measurable(eye, direction) { return }
  if not (disc.clearance(eye, direction, 0.0) > rounding) { return }
  spec reach = disc.distance_along(eye, direction)
  prove identical(floor.sight_distance(guest, other), reach)
}
