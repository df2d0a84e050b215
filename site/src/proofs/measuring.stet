// The geometry behind the claims on `Disc.distance_along`. The disc's middle is so far `ahead`
// along the line of sight, and so far `aside` from it.
part of floor

spec fn edge_distance(ahead: F64, aside: F64, radius: F64) -> F64 {
  ahead - (radius * radius - aside * aside).sqrt()
}

// This is `Disc.clearance` as someone who looks down the line would work it out.
spec fn clearance_on_line(ahead: F64, aside: F64, radius: F64, along: F64) -> F64 {
  sum_of_squares(along - ahead, aside) - radius * radius
}

// By Pythagoras, the two ways of working out the clearance differ only by rounding.
proof fn both_ways_agree(
  disc: Disc,
  eye: Vector,
  direction: Vector,
  ahead: F64,
  aside: F64,
  along: F64,
) {
  spec offset = disc.center - eye

  require disc.is_measurable(eye, direction), along.abs() <= 3000.0
  require identical(ahead, offset.dot(direction)),
    identical(aside, offset.x * direction.y - offset.y * direction.x)

  claim ahead.abs() <= 1400.0 and aside.abs() <= 1400.0
  claim (
    disc.clearance(eye, direction, along) - clearance_on_line(ahead, aside, disc.radius, along)
  ).abs() <= 2e-4
}

// A line that comes within the radius meets the edge, and does so ahead of an eye that's outside.
proof fn meets_edge(ahead: F64, aside: F64, radius: F64) {
  require ahead.abs() <= 1400.0, aside.abs() <= radius, 1.0 <= radius <= 100.0

  spec edge = edge_distance(ahead, aside, radius)
  claim edge.abs() <= 3000.0 and clearance_on_line(ahead, aside, radius, edge).abs() <= 1e-4
  claim if ahead > 0.0 and clearance_on_line(ahead, aside, radius, 0.0) >= 5e-4 { edge >= 0.0 }
}

// The line is clear of the disc until it meets the edge, and all the way if it misses.
proof fn stays_outside(ahead: F64, aside: F64, radius: F64, along: F64) {
  require ahead.abs() <= 1400.0,
    aside.abs() <= 1400.0,
    1.0 <= radius <= 100.0,
    0.0 <= along <= 3000.0
  require clearance_on_line(ahead, aside, radius, 0.0) >= 0.0
  require ahead <= 0.0 or aside.abs() > radius or along <= edge_distance(ahead, aside, radius)
  claim clearance_on_line(ahead, aside, radius, along) >= -5e-4
}

// Puts those together, in the terms that `Disc.distance_along` claims.
proof fn measuring(disc: Disc, eye: Vector, direction: Vector, ahead: F64, aside: F64) {
  spec offset = disc.center - eye

  require disc.is_measurable(eye, direction)
  require identical(ahead, offset.dot(direction)),
    identical(aside, offset.x * direction.y - offset.y * direction.x)

  spec misses = ahead <= 0.0 or aside.abs() > disc.radius
  spec edge = edge_distance(ahead, aside, disc.radius)
  claim misses or disc.clearance(eye, direction, edge).abs() <= rounding
  claim misses or disc.clearance(eye, direction, 0.0) <= rounding or edge >= 0.0
  claim if disc.clearance(eye, direction, 0.0) > rounding {
    every along: F64 {
      if 0.0 <= along <= (if misses { 1000.0 } else { edge }) {
        disc.clearance(eye, direction, along) >= -rounding
      }
    }
  }

  both_ways_agree(disc, eye, direction, ahead, aside, 0.0)
  if not misses {
    meets_edge(ahead, aside, disc.radius)
    both_ways_agree(disc, eye, direction, ahead, aside, edge)
  }

  if disc.clearance(eye, direction, 0.0) > rounding {
    prove every along: F64 {
      if 0.0 <= along <= (if misses { 1000.0 } else { edge }) {
        disc.clearance(eye, direction, along) >= -rounding
      }
    } by {
      both_ways_agree(disc, eye, direction, ahead, aside, along)
      stays_outside(ahead, aside, disc.radius, along)
    }
  }
}
