// Where everything stands on the round dance floor, whose center is at zero, and who can see what.
import ./things { Prop, Thing }
import ./vector { Vector }

pub const floor_radius = 330.0
pub const person_radius = 19.0

// A free guest heads for `goal` until their `patience` runs out. `stride` is how far they've
// walked.
pub data Person {
  position: Vector,
  facing: F64 = 0.0,
  goal: Vector = Vector {},
  patience: F64 = 0.0,
  stride: F64 = 0.0,
}

pub data Floor { guests: List<Person>, waiter: Person, props: Map<Prop, Vector> = Map() }

// To someone who's looking at it, each thing is a disc on the floor.
pub data Disc { center: Vector, radius: F64 }

// This is none for a thing that isn't in the room, and for the wallpaper, which is all round it.
pub fn Floor.disc_of(self, thing: Thing) -> Disc? {
  match thing {
    :guest(guest) => Disc { center: (try @guests.get(guest)).position, radius: person_radius }
    :prop(prop) => Disc { center: try @props.get(prop), radius: prop.radius }
    :waiter => Disc { center: @waiter.position, radius: person_radius }
    :wallpaper => none
  }
}

// Lists all that stands on the floor.
pub fn Floor.things(self) -> List<Thing> {
  claim every thing: Thing {
    if @disc_of(thing) is not none { result.has(thing) }
  }

  var things: List<Thing> = [:waiter]
  for guest in 0..@guests.size {
    invariant things.has(:waiter) and every earlier in 0..guest { things.has(:guest(earlier)) }

    things.push(:guest(guest))
  }

  for prop, _ in @props {
    invariant things.has(:waiter) and every guest in 0..@guests.size { things.has(:guest(guest)) }

    things.push(:prop(prop))
  }

  things
}

pub fn Floor.distance_from_waiter(self, guest: Int) -> F64 {
  @waiter.position.distance_to(@guests[guest].position)
}

// Finds the guest that a splash would land on. A tie goes to the earlier one on the list.
pub fn Floor.nearest_guest(self) -> Int {
  require @guests.size > 0
  claim 0 <= result < @guests.size
  claim not any guest in 0..@guests.size {
    @distance_from_waiter(guest) < @distance_from_waiter(result)
  }

  var nearest = 0
  for guest in 1..@guests.size {
    if @distance_from_waiter(guest) < @distance_from_waiter(nearest) { nearest = guest }
  }

  nearest
}

// Says how far a guest's line of sight runs before it meets a thing, and none if it never does.
pub fn Floor.sight_distance(self, guest: Int, thing: Thing) -> F64? {
  if thing == :guest(guest) { return none }
  viewer = @guests[guest]
  (try @disc_of(thing)).distance_along(viewer.position, Vector.polar(viewer.facing))
}

fn Disc.distance_along(self, eye: Vector, direction: Vector) -> F64? {
  offset = @center - eye
  ahead = offset.dot(direction)
  aside = offset.x * direction.y - offset.y * direction.x
  if ahead <= 0.0 or aside.abs() > @radius { return none }
  ahead - (@radius * @radius - aside * aside).sqrt()
}

// A thing is the first in sight if it's in the line of sight, and nothing else there is nearer. The
// wallpaper is first only when the line meets nothing at all.
pub spec fn Floor.is_first_in_sight(self, guest: Int, thing: Thing) -> Bool {
  if thing == :wallpaper {
    return every other: Thing { @sight_distance(guest, other) is none }
  }

  distance = @sight_distance(guest, thing) else return false
  every other: Thing {
    if @sight_distance(guest, other) is some(rival) { not (rival < distance) }
  }
}

pub fn Floor.first_in_sight(self, guest: Int) -> Thing {
  require 0 <= guest < @guests.size
  claim @is_first_in_sight(guest, result)
  claim if result is :guest(other) { other != guest and 0 <= other < @guests.size }

  var first = Thing.wallpaper, shortest = 0.0
  things = @things()
  for at, thing in things {
    invariant first == :wallpaper or identical(@sight_distance(guest, first), some(shortest))
    invariant every earlier in things[..at] {
      if @sight_distance(guest, earlier) is some(rival) {
        first != :wallpaper and not (rival < shortest)
      }
    }

    distance = @sight_distance(guest, thing) else continue
    if first == :wallpaper or distance < shortest {
      first = thing
      shortest = distance
    }
  }

  first
}
