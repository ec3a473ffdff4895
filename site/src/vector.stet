// A position or a velocity in the plane, with y pointing down.
pub data Vector { x: F64 = 0.0, y: F64 = 0.0 }
pub Vector is vector

pub fn at(x: F64, y: F64) -> Vector { Vector { x, y } }

pub fn heading(angle: F64) -> Vector { at(angle.cos(), angle.sin()) }

pub fn Vector.dot(self, other: Vector) -> F64 { @x * other.x + @y * other.y }
pub fn Vector.length(self) -> F64 { @dot(self).sqrt() }
pub fn Vector.distance_to(self, other: Vector) -> F64 { (other - self).length() }
pub fn Vector.angle(self) -> F64 { @y.atan2(@x) }
pub fn Vector.quarter_turn(self) -> Vector { at(-@y, @x) }

pub fn Vector.rotated(self, angle: F64) -> Vector {
  self * angle.cos() + @quarter_turn() * angle.sin()
}

// A vector of zero has no direction, so it stays zero.
pub fn Vector.with_length(self, wanted: F64) -> Vector {
  length = @length()
  if length == 0.0 { self } else { self * (wanted / length) }
}

pub fn Vector.limited_to(self, longest: F64) -> Vector {
  if @dot(self) > longest * longest { @with_length(longest) } else { self }
}

// The point that's this fraction of the way to `other`.
pub fn Vector.toward(self, other: Vector, fraction: F64) -> Vector {
  self + (other - self) * fraction
}

// The point that's this fraction of the way to `end`, along a curve that leans toward `bend`. With
// a `pull` below 1, it's slower to turn for the end.
pub fn Vector.curving(self, bend: Vector, end: Vector, fraction: F64, pull: F64 = 1.0) -> Vector {
  @toward(bend, fraction).toward(bend.toward(end, fraction * pull), fraction)
}
