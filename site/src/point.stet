// Points in a plane whose y axis points down, as a canvas's does.

pub data Point { x: F64 = 0.0, y: F64 = 0.0 }

pub fn Point.plus(self, other: Point) -> Point { Point { x: @x + other.x, y: @y + other.y } }

pub fn Point.minus(self, other: Point) -> Point { Point { x: @x - other.x, y: @y - other.y } }

pub fn Point.times(self, factor: F64) -> Point { Point { x: @x * factor, y: @y * factor } }

pub fn Point.length(self) -> F64 { (@x * @x + @y * @y).sqrt() }

pub fn Point.distance_to(self, other: Point) -> F64 { @minus(other).length() }

pub fn Point.halfway_to(self, other: Point) -> Point { @plus(other).times(0.5) }

// Angles are in radians, and go clockwise.
pub fn Point.angle(self) -> F64 { @y.atan2(@x) }

pub fn Point.turned(self, angle: F64) -> Point {
  (sine, cosine) = (angle.sin(), angle.cos())
  Point { x: @x * cosine - @y * sine, y: @x * sine + @y * cosine }
}
