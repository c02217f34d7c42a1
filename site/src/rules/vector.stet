// A point or an offset in the grove, in millimeters, with y pointing down.
pub data Vector { x: F64 = 0.0, y: F64 = 0.0 }
pub Vector is vector

pub fn Vector.new(x: F64, y: F64) -> Vector { Vector { x, y } }

// A heading is in radians, clockwise from straight up.
pub fn toward(heading: F64) -> Vector { Vector(heading.sin(), -heading.cos()) }

pub fn Vector.heading(self) -> F64 { @x.atan2(-@y) }
pub fn Vector.length(self) -> F64 { (@x * @x + @y * @y).sqrt() }
pub fn Vector.distance_to(self, other: Vector) -> F64 { (other - self).length() }

// The claims measure by this, and not by the code above.
pub spec fn mm_between(a: Vector, b: Vector) -> F64 {
  (across, down) = (b.x - a.x, b.y - a.y)
  (across * across + down * down).sqrt()
}

pub fn Vector.mixed_with(self, other: Vector, share: F64) -> Vector {
  self + (other - self) * share
}

pub fn Vector.rotated(self, clockwise: F64) -> Vector {
  (sin, cos) = (clockwise.sin(), clockwise.cos())
  Vector(@x * cos - @y * sin, @x * sin + @y * cos)
}
