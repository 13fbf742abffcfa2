import json { Json }

// A place on a sheet, or the way from one place to another. As in SVG, y grows downward.
pub data Point { x: F64, y: F64 }
Point is Json

pub fn Point.new(x: F64, y: F64) -> Point { Point { x, y } }

pub fn Point.plus(self, other: Point) -> Point { Point(@x + other.x, @y + other.y) }

pub fn Point.minus(self, other: Point) -> Point { Point(@x - other.x, @y - other.y) }

pub fn Point.times(self, factor: F64) -> Point { Point(@x * factor, @y * factor) }

pub fn Point.dot(self, other: Point) -> F64 { @x * other.x + @y * other.y }

// This is positive if `other` points to the right of this direction.
pub fn Point.cross(self, other: Point) -> F64 { @x * other.y - @y * other.x }

pub fn Point.distance(self, other: Point) -> F64 {
  (dx, dy) = (@x - other.x, @y - other.y)
  (dx * dx + dy * dy).sqrt()
}

pub fn Point.toward(self, other: Point, share: F64) -> Point {
  Point(mix(@x, other.x, share), mix(@y, other.y, share))
}

// The same direction with a length of 1. Where there's no direction, it points east.
pub fn Point.unit(self) -> Point {
  length = @dot(self).sqrt()
  if length < 1e-9 { Point(1.0, 0.0) } else { @times(1.0 / length) }
}

// This direction after a quarter turn to the left.
pub fn Point.left(self) -> Point { Point(@y, -@x) }

// How far one turns to face `other`, in degrees, where right is positive.
pub fn Point.turn_to(self, other: Point) -> F64 { @cross(other).atan2(@dot(other)).to_degrees() }

pub fn mix(from: F64, to: F64, share: F64) -> F64 { from + (to - from) * share }

// Rises from 0 to 1 as `share` does, but starts and stops gently.
pub fn ease(share: F64) -> F64 {
  limited = share.clamp(0.0, 1.0)
  limited * limited * (3.0 - 2.0 * limited)
}
