// The paper that everything is drawn on.
import ./point { Point }

pub const width = 640.0
pub const height = 440.0
pub const middle = Point(width / 2.0, height / 2.0)

pub fn has(point: Point) -> Bool { 0.0 <= point.x <= width and 0.0 <= point.y <= height }

// The nearest point that's on the sheet, to a tenth of a unit.
pub fn kept_on(point: Point) -> Point {
  Point(point.x.clamp(0.0, width).round_to(1), point.y.clamp(0.0, height).round_to(1))
}
