import math { pi }
import ../rules/lattice { Point }

// A position or a direction, with y pointing down.
pub data Vector { x: F64 = 0.0, y: F64 = 0.0 }
pub Vector is vector

pub fn Vector.of(point: Point) -> Vector { Vector { x: F64(point.x), y: F64(point.y) } }

pub fn Vector.length(self) -> F64 { @dot(self).sqrt() }
pub fn Vector.dot(self, other: Vector) -> F64 { @x * other.x + @y * other.y }
pub fn Vector.degrees(self) -> F64 { @y.atan2(@x) * 180.0 / pi }
pub fn Vector.toward(self, other: Vector, share: F64) -> Vector { self + (other - self) * share }

pub fn Vector.turned(self, degrees: F64) -> Vector {
  radians = degrees * pi / 180.0
  (sin, cos) = (radians.sin(), radians.cos())
  Vector { x: @x * cos - @y * sin, y: @x * sin + @y * cos }
}

// The position as an SVG path writes it.
pub fn Vector.svg(self) -> Text { "{@x.to_fixed(1)},{@y.to_fixed(1)}" }
