// The paper that everything is drawn on.
import ./point { Point }

pub const width = 640.0
pub const height = 440.0
pub const middle = Point(width / 2.0, height / 2.0)

pub fn has(point: Point) -> Bool { 0.0 <= point.x <= width and 0.0 <= point.y <= height }

// The nearest point that's at least `margin` inside the sheet, to a tenth of a unit.
pub fn kept_on(point: Point, margin: F64 = 0.0) -> Point {
  (x, y) = (point.x.clamp(margin, width - margin), point.y.clamp(margin, height - margin))
  Point(x.round_to(1), y.round_to(1))
}
