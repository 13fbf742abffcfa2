// What the page tests do with the pointer, and how they read a drawing back.
import test_tabs { BrowserTab, css }
import ./rules/line { Line }
import ./rules/point { Point }

pub fn start_drawing(tab: BrowserTab, sheet: Str, stroke: [Point]) {
  tab.point_at(css(sheet), stroke[0].x, stroke[0].y)
  tab.pointer_down()
  for place in stroke[1..] { tab.point_at(css(sheet), place.x, place.y) }
}

pub fn draw(tab: BrowserTab, sheet: Str, stroke: [Point]) {
  start_drawing(tab, sheet, stroke)
  tab.pointer_up()
}

// The lines of the one path that matches. A closed one ends with its first point.
pub fn lines_of(tab: BrowserTab, path: Str) -> List<Line> {
  text = tab.attribute(css(path), "d") else panic("that isn't a path")
  var lines = List<Line>()
  for part in text.split('M') {
    if part.is_empty() { continue }
    var points: Line = part.replace("Z", "").split('L').list().map(pair => point_from(pair))
    if part.ends_with("Z") { points.push(points[0]) }
    lines.push(points)
  }

  lines
}

fn point_from(pair: Str) -> Point {
  (x, some(y)) = pair.cut(' ') else panic("a point has two numbers")
  Point(x.to_float() else panic("x"), y.to_float() else panic("y"))
}

pub fn is_near(a: Point, x: Int, y: Int) -> Bool { a.distance(Point(F64(x), F64(y))) < 2.0 }
