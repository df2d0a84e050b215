import math { pi, tau }

pub fn person_at(x: F64, y: F64, facing: F64 = 0.0) -> Person {
  Person { position: Vector { x, y }, facing }
}

fn floor_with(guests: [Person]) -> Floor { Floor { guests, waiter: person_at(0.0, 300.0) } }

test "the nearer of two in a line is the one that's seen" {
  floor = floor_with([person_at(0.0, 0.0), person_at(200.0, 0.0), person_at(100.0, 10.0)])
  expect floor.first_in_sight(0) == :guest(2)
}

test "someone who's closer, but behind or off to one side, isn't seen" {
  others = [person_at(-40.0, 0.0), person_at(50.0, 19.5), person_at(250.0, -18.5)]
  expect floor_with([person_at(0.0, 0.0)] + others).first_in_sight(0) == :guest(3)
}

test "the coat rack and the waiter get in the way like anyone else" {
  var floor = floor_with([person_at(0.0, 0.0), person_at(200.0, 0.0)])
  floor.props[:coat_rack] = Vector { x: 120.0, y: 25.0 }
  expect floor.first_in_sight(0) == :prop(:coat_rack)
  floor.waiter = person_at(60.0, 0.0)
  expect floor.first_in_sight(0) == :waiter
}

test "with nothing ahead, a guest sees the wallpaper" {
  expect floor_with([person_at(0.0, 0.0, facing: pi), person_at(99.0, 0.0)]).first_in_sight(0)
    == :wallpaper
}

test "the nearest guest is the nearest to the waiter, and the first of a tie" {
  floor = floor_with([person_at(0.0, 0.0), person_at(-50.0, 250.0), person_at(50.0, 250.0)])
  expect floor.nearest_guest() == 1
}

// This creeps along the line of sight until it's inside something.
fn first_bumped_into(floor: Floor) -> Thing {
  viewer = floor.guests[0]
  for step in 0..3_600 {
    point = viewer.position + Vector.polar(viewer.facing, F64(step) / 10.0)
    for thing in floor.things() {
      disc = floor.disc_of(thing) else continue
      if thing != :guest(0) and point.distance_to(disc.center) <= disc.radius { return thing }
    }
  }

  :wallpaper
}

test "sight agrees with walking forward until you bump into something" {
  turn = each(0..36)
  var floor = floor_with([person_at(10.0, -20.0, facing: F64(turn) / 36.0 * tau)])
  for i in 0..9 {
    floor.guests.push(Person { position: Vector.polar(F64(i) * 2.4, 80.0 + F64(i) * 20.0) })
  }

  for prop in Prop.all {
    floor.props[prop] = Vector.polar(F64(Int(prop)) * 0.8, 290.0)
  }

  expect floor.first_in_sight(0) == first_bumped_into(floor)
}
