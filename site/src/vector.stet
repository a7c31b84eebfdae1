// A position or a direction in the plane, with y pointing down.
pub data Vector { x: F64 = 0.0, y: F64 = 0.0 }
pub Vector is vector

pub fn Vector.length(self) -> F64 { @x.hypot(@y) }
pub fn Vector.distance_to(self, other: Vector) -> F64 { (other - self).length() }
pub fn Vector.toward(self, other: Vector, share: F64) -> Vector { self + (other - self) * share }

// The same direction with a length of 1. A vector of zero has no direction, and points right.
pub fn Vector.unit(self) -> Vector {
  if @length() == 0.0 { Vector { x: 1.0 } } else { self / @length() }
}

// Turns clockwise on the screen, by an angle in radians.
pub fn Vector.turned(self, angle: F64) -> Vector {
  Vector { x: @x * angle.cos() - @y * angle.sin(), y: @x * angle.sin() + @y * angle.cos() }
}

// A quarter turn clockwise.
pub fn Vector.across(self) -> Vector { Vector { x: -@y, y: @x } }
