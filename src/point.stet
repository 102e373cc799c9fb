// A position or a direction in the side view of a chair, with x forward and y up.

pub data Point { x: F64, y: F64 }

pub fn Point.new(x: F64, y: F64) -> Point { Point { x, y } }

pub fn Point.plus(self, other: Point) -> Point { Point(@x + other.x, @y + other.y) }

pub fn Point.minus(self, other: Point) -> Point { Point(@x - other.x, @y - other.y) }

pub fn Point.times(self, factor: F64) -> Point { Point(@x * factor, @y * factor) }

pub fn Point.dot(self, other: Point) -> F64 { @x * other.x + @y * other.y }

pub fn Point.length(self) -> F64 { @dot(self).sqrt() }

pub fn Point.quarter_turned(self) -> Point { Point(-@y, @x) }

// Turns anticlockwise by this many radians.
pub fn Point.turned(self, angle: F64) -> Point {
  @times(angle.cos()).plus(@quarter_turned().times(angle.sin()))
}

// Returns the point that's this share of the way to `other`.
pub fn Point.toward(self, other: Point, share: F64) -> Point {
  @plus(other.minus(self).times(share))
}
