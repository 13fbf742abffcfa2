// The paper that everything is drawn on.
import ./line { Line }
import ./point { Point }

pub const width = 640.0
pub const height = 440.0
pub const middle = Point(width / 2.0, height / 2.0)

pub fn has(point: Point) -> Bool { 0.0 <= point.x <= width and 0.0 <= point.y <= height }

// The nearest point that's at least `margin` inside the sheet, to a tenth of a unit.
pub fn kept_on(point: Point, margin: F64 = 0.0) -> Point {
  (x, y) = (point.x.clamp(margin, width - margin), point.y.clamp(margin, height - margin))
  Point(x.round_to(1), y.round_to(1))
}

// Where a box can go without any line touching it, given half of its width and height. That's the
// middle of the sheet if it's free, and otherwise by an edge. It's none if the sheet is too full.
pub fn clear_place(lines: [Line], half: Point) -> Point? {
  var places: List<Point> = [middle]
  for x in [middle.x, half.x, width - half.x] {
    for y in [height - half.y, half.y] { places.push(Point(x, y)) }
  }

  places.first_where(
    place => not lines.any(it => may_touch(it, place.minus(half), place.plus(half)))
  )
}

// Whether any segment's own box overlaps the one between these corners.
fn may_touch(points: [Point], low: Point, high: Point) -> Bool {
  for i, to in points {
    from = points[max(i - 1, 0)]
    is_level = min(from.y, to.y) <= high.y and max(from.y, to.y) >= low.y
    if is_level and min(from.x, to.x) <= high.x and max(from.x, to.x) >= low.x { return true }
  }

  false
}
