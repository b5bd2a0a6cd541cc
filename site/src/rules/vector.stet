// A position or a movement in a plane, for sums that aren't rounded yet.
pub data Vector { x: F64 = 0.0, y: F64 = 0.0 }
pub Vector is vector

pub fn Vector.length(self) -> F64 { (@x * @x + @y * @y).sqrt() }
pub fn Vector.dot(self, other: Vector) -> F64 { @x * other.x + @y * other.y }

pub fn Vector.degrees(self) -> F64 { @y.atan2(@x).to_degrees() }

pub fn Vector.turned(self, degrees: F64) -> Vector {
  (sine, cosine) = (degrees.to_radians().sin(), degrees.to_radians().cos())
  Vector { x: @x * cosine - @y * sine, y: @x * sine + @y * cosine }
}

// The same direction at another length. A vector of zero has no direction, and stays zero.
pub fn Vector.with_length(self, length: F64) -> Vector {
  if @length() == 0.0 { self } else { self * (length / @length()) }
}

// The point that's a share of the way from here to `other`.
pub fn Vector.toward(self, other: Vector, share: F64) -> Vector { self + (other - self) * share }

// Whether this point is on a drawing of that size.
pub fn Vector.is_inside(self, size: Vector) -> Bool { 0.0 <= @x <= size.x and 0.0 <= @y <= size.y }

// As SVG writes a point, in a path or a transform.
pub fn Vector.pair(self) -> Text { "{@x.to_fixed(2)} {@y.to_fixed(2)}" }

expect Vector { x: 3.0, y: 4.0 }.with_length(10.0) == Vector { x: 6.0, y: 8.0 }
expect Vector {}.with_length(10.0) == Vector {}
