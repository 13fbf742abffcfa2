// Lines as the text of an SVG path.
import ./rules/line { Line }

// A line that ends where it starts is drawn as a closed loop.
pub fn path(lines: [Line]) -> Text {
  var text = ""
  for points in lines {
    is_loop = points.size > 2 and points.first() == points.last()
    for i, point in points {
      if is_loop and i == points.size - 1 {
        text.add("Z")
      } else {
        text.add("{if i == 0 { "M" } else { "L" }}{point.x.round_to(1)} {point.y.round_to(1)}")
      }
    }
  }

  text
}
