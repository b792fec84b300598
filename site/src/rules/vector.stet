// A position or a velocity, with y pointing up. Lengths are in centimeters, and speeds in
// centimeters a second. Angles are in radians, clockwise from straight up.
pub data Vector { x: F64 = 0.0, y: F64 = 0.0 }
pub Vector is vector

pub fn Vector.new(x: F64, y: F64) -> Vector { Vector { x, y } }

pub fn Vector.along(angle: F64) -> Vector { Vector(angle.sin(), angle.cos()) }

pub fn Vector.length(self) -> F64 { (@x * @x + @y * @y).sqrt() }

pub fn Vector.turned(self, angle: F64) -> Vector {
  (sine, cosine) = (angle.sin(), angle.cos())
  Vector(@x * cosine + @y * sine, @y * cosine - @x * sine)
}

// The point that's `share` of the way from here to `other`.
pub fn Vector.toward(self, other: Vector, share: F64) -> Vector { self + (other - self) * share }

// The point that's `distance` nearer to `other`, or `other` itself if it's within that.
pub fn Vector.step_toward(self, other: Vector, distance: F64) -> Vector {
  gap = (other - self).length()
  if gap <= distance { other } else { @toward(other, distance / gap) }
}
