// A point or a velocity in a plane. Seen from above, x is to the right and y is toward the viewer.
pub data Vector { x: F64 = 0.0, y: F64 = 0.0 }
pub Vector is vector

// A vector of length 1, turned clockwise from the x axis by this many radians.
pub fn heading(angle: F64) -> Vector { Vector { x: angle.cos(), y: angle.sin() } }

pub fn Vector.dot(self, other: Vector) -> F64 { @x * other.x + @y * other.y }

pub fn Vector.length(self) -> F64 { @dot(self).sqrt() }

// A zero vector has no direction of its own, so it's given the x axis.
pub fn Vector.direction(self) -> Vector {
  length = @length()
  if length == 0.0 { heading(0.0) } else { self / length }
}

pub fn Vector.at_most(self, limit: F64) -> Vector {
  if @length() > limit { @direction() * limit } else { self }
}
