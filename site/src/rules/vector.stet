// A position or a velocity, measured in tiles, with y pointing down.
pub data Vector { x: F64 = 0.0, y: F64 = 0.0 }
pub Vector is vector

// A vector of length 1. Degrees go clockwise from the top, as on a compass.
pub fn Vector.heading(degrees: Int) -> Vector {
  radians = F64(degrees).to_radians()
  Vector { x: radians.sin(), y: -radians.cos() }
}

// The nearest whole heading, from 0 to 359.
pub fn Vector.degrees(self) -> Int {
  @x.atan2(-@y).to_degrees().round().to_int_clamped(-180, 180).floor_mod(360)
}

pub fn Vector.dot(self, other: Vector) -> F64 { @x * other.x + @y * other.y }
pub fn Vector.length(self) -> F64 { @dot(self).sqrt() }
pub fn Vector.is_zero(self) -> Bool { @x == 0.0 and @y == 0.0 }

// The same direction at another length. A vector of zero has no direction, and stays zero.
pub fn Vector.with_length(self, length: F64) -> Vector {
  if @is_zero() { self } else { self * (length / @length()) }
}

test "a heading reads back as the same degrees" {
  for degrees in 0..360 { expect Vector.heading(degrees).degrees() == degrees }
  expect Vector { x: 2.0 }.degrees() == 90 and Vector { y: -2.0 }.degrees() == 0
}
