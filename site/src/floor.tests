import math { pi, tau }
import random { Rng }

fn person_at(x: F64, y: F64, facing: F64 = 0.0) -> Person {
  Person { position: Vector { x, y }, facing }
}

fn floor_with(guests: [Person]) -> Floor { Floor { guests, waiter: person_at(0.0, 300.0) } }

test "the nearer of two in a line is the one that's seen" {
  floor = floor_with([person_at(0.0, 0.0), person_at(200.0, 0.0), person_at(100.0, 10.0)])
  expect floor.first_in_sight(0) == :guest(2)
}

test "someone who's closer, but behind or off to one side, isn't seen" {
  others = [person_at(-40.0, 0.0), person_at(50.0, 19.5), person_at(250.0, -18.5)]
  expect floor_with([person_at(0.0, 0.0)] + others).first_in_sight(0) == :guest(3)
}

test "the coat rack and the waiter get in the way like anyone else" {
  var floor = floor_with([person_at(0.0, 0.0), person_at(200.0, 0.0)])
  floor.props[:coat_rack] = Vector { x: 120.0, y: 25.0 }
  expect floor.first_in_sight(0) == :prop(:coat_rack)
  floor.waiter = person_at(60.0, 0.0)
  expect floor.first_in_sight(0) == :waiter
}

test "with nothing ahead, a guest sees the wallpaper" {
  expect floor_with([person_at(0.0, 0.0, facing: pi), person_at(99.0, 0.0)]).first_in_sight(0)
    == :wallpaper
}

test "the nearest guest is the nearest to the waiter, and the first of a tie" {
  floor = floor_with([person_at(0.0, 0.0), person_at(-50.0, 250.0), person_at(50.0, 250.0)])
  expect floor.nearest_guest() == 1
}

// This creeps along the line of sight until it's inside something.
fn first_bumped_into(floor: Floor) -> Thing {
  viewer = floor.guests[0]
  for step in 0..3_600 {
    point = viewer.position + Vector.polar(viewer.facing, F64(step) / 10.0)
    for thing in floor.things() {
      disc = floor.disc_of(thing) else continue
      if thing != :guest(0) and point.distance_to(disc.center) <= disc.radius { return thing }
    }
  }

  :wallpaper
}

test "sight agrees with walking forward until you bump into something" {
  turn = each(0..36)
  var floor = floor_with([person_at(10.0, -20.0, facing: F64(turn) / 36.0 * tau)])
  for i in 0..9 {
    floor.guests.push(Person { position: Vector.polar(F64(i) * 2.4, 80.0 + F64(i) * 20.0) })
  }

  for prop in Prop.all {
    floor.props[prop] = Vector.polar(F64(Int(prop)) * 0.8, 290.0)
  }

  expect floor.first_in_sight(0) == first_bumped_into(floor)
}

test "the nearest guest is the nearest as the crow flies" {
  // The second is nearer by the larger of the two sides, and the third by their sum.
  floor = floor_with([person_at(-30.0, 260.0), person_at(36.0, 264.0), person_at(0.0, 249.0)])
  expect floor.distance_from_waiter(0) == 50.0
  expect floor.nearest_guest() == 0
}

test "the nearest thing is the one whose edge is met first, though its middle is farther" {
  var floor = floor_with([person_at(0.0, 0.0), person_at(100.0, 18.0)])
  floor.props[:coat_rack] = Vector { x: 120.0 }
  expect floor.first_in_sight(0) == :prop(:coat_rack)
}

test "a guest who's on top of something sees it only if its middle is ahead" {
  (x, seen) = each((5.0, Thing.prop(:cat)), (0.0, Thing.guest(1)), (-5.0, Thing.guest(1)))
  var floor = floor_with([person_at(0.0, 0.0), person_at(100.0, 0.0)])
  floor.props[:cat] = Vector { x }
  expect floor.first_in_sight(0) == seen
}

// These are written out, so that no test of sight takes its sizes from the code.
table half_width(thing: Thing) -> F64 {
  :prop(:coat_rack)              => 30.0
  :prop(:cake) or :prop(:swan)   => 28.0
  :prop(:fern) or :prop(:harp)   => 26.0
  :prop(:clock) or :prop(:armor) => 24.0
  :prop(:cat)                    => 16.0
  else                           => 19.0
}

fn Floor.put(edit self, thing: Thing, place: Vector) {
  match thing {
    :guest(guest) => @guests[guest].position = place
    :prop(prop) => @props[prop] = place
    else => @waiter.position = place
  }
}

fn props_and_waiter() -> List<Thing> { Prop.all.map(prop => Thing.prop(prop)) + [Thing.waiter] }

test "each thing is seen from right across the room, and blocks just its own width" {
  thing = each(props_and_waiter() + [Thing.guest(1)])
  side = each(1.0, -1.0)
  var floor = floor_with([person_at(-329.0, 0.0), person_at(0.0, -300.0)])
  floor.put(thing, Vector { x: 329.0 })
  expect floor.sight_distance(0, thing) == 658.0 - half_width(thing)
  floor.put(thing, Vector { x: 325.0, y: side * half_width(thing) })
  expect floor.first_in_sight(0) == thing
  floor.put(thing, Vector { x: 325.0, y: side * (half_width(thing) + 0.01) })
  expect floor.first_in_sight(0) == :wallpaper
}

fn gap_to_edge(point: Vector, thing: Thing, place: Vector) -> F64 {
  (point.x - place.x).hypot(point.y - place.y) - half_width(thing)
}

// Walks forward in strides that are each as long as the gap to the closest edge, so that it can't
// step over anything. Returns what it touches, and how far it went.
fn walk_until_touching(viewer: Person, places: [(Thing, Vector)]) -> (Thing, F64) {
  var walked = 0.0
  while walked < 700.0 {
    x = viewer.position.x + viewer.facing.cos() * walked
    y = viewer.position.y + viewer.facing.sin() * walked
    var stride = 700.0
    for (thing, place) in places {
      gap = gap_to_edge(Vector { x, y }, thing, place)
      if gap < 1e-9 { return (thing, walked) }
      stride = min(stride, gap)
    }

    walked += stride
  }

  (:wallpaper, walked)
}

fn anywhere(edit rng: Rng) -> Vector { Vector.polar(rng.float() * tau, rng.float().sqrt() * 330.0) }

test "in any room, a guest sees what they'd walk into, at the distance that they'd walk" (
  seed: u32,
) {
  var rng = random.new(seed), places = List<(Thing, Vector)>()
  viewer = Person { position: anywhere(edit rng), facing: (rng.float() - 0.5) * 400.0 }
  guest = rng.below(12)
  var floor = floor_with(List.filled(12, viewer))
  for thing in props_and_waiter() + List.filled_by(12, other => Thing.guest(other)) {
    if thing == :guest(guest) { continue }
    var place = anywhere(edit rng)
    while gap_to_edge(viewer.position, thing, place) <= 0.0 { place = anywhere(edit rng) }
    floor.put(thing, place)
    places.push((thing, place))
  }

  (touched, walked) = walk_until_touching(viewer, places)
  expect floor.first_in_sight(guest) == touched
  expect (floor.sight_distance(guest, touched) else walked).is_near(walked, 0.001)
}

// The claims on sight take this for granted, since the prover can't follow a sine or a cosine.
// A night's turning comes to far less than this, as `expect_all_in_the_room` checks.
test "whichever way a guest faces, a step that way is one unit long" (turn: i32) {
  claim is_direction(Vector.polar(F64(turn) / 1_000.0))
}
