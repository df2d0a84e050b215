import math { pi, tau }

// A place on the floor or on the screen, or a step across it. Angles run clockwise from the right.
pub data Vector { x: F64 = 0.0, y: F64 = 0.0 }
pub Vector is vector

pub fn Vector.polar(angle: F64, length: F64 = 1.0) -> Vector {
  Vector { x: angle.cos() * length, y: angle.sin() * length }
}

pub fn Vector.length(self) -> F64 { (@x * @x + @y * @y).sqrt() }
pub fn Vector.dot(self, other: Vector) -> F64 { @x * other.x + @y * other.y }
pub fn Vector.angle(self) -> F64 { @y.atan2(@x) }
pub fn Vector.distance_to(self, other: Vector) -> F64 { (other - self).length() }

// A vector of zero has no direction, so it stays zero.
pub fn Vector.with_length(self, length: F64) -> Vector {
  if @length() == 0.0 { self } else { self * (length / @length()) }
}

pub fn Vector.limited_to(self, length: F64) -> Vector {
  if @length() > length { @with_length(length) } else { self }
}

// Turns an angle toward another by the shorter way round, and by no more than `limit`.
pub fn turn_toward(from: F64, to: F64, limit: F64) -> F64 {
  from + ((to - from + pi).floor_mod(tau) - pi).clamp(-limit, limit)
}

expect turn_toward(0.1, tau - 0.1, 1.0).is_near(-0.1, 1e-9)
expect turn_toward(0.0, 3.0, 1.0) == 1.0
