// Lines as SVG text.
import markup
import ./rules/line { Line }
import ./rules/point { Point }

// A line that ends where it starts is drawn as a closed loop.
pub fn path(lines: [Line]) -> Text {
  var text = ""
  for points in lines {
    is_loop = points.size > 2 and points.first() == points.last()
    for i, point in points {
      if is_loop and i == points.size - 1 {
        text.add("Z")
      } else {
        text.add("{if i == 0 { "M" } else { "L" }}{point.x.round_to(1)} {point.y.round_to(1)}")
      }
    }
  }

  text
}

// A viewBox that holds the points, with a margin on every side.
pub fn box_around(points: [Point], margin: F64) -> Text {
  (low, high) = line.bounds(points)
  box = [
    low.x - margin,
    low.y - margin,
    high.x - low.x + 2.0 * margin,
    high.y - low.y + 2.0 * margin,
  ]
  box.map(number => number.to_fixed(0)).join(" ")
}

// A whole file, of ink on a clear ground.
pub fn document(ink: [Line]) -> Text {
  picture: Html = """
    <svg xmlns="http://www.w3.org/2000/svg"
      viewBox="{box_around(ink.flat_map(it => it), 20.0)}">
      <path fill="none" stroke="#23283f" stroke-width="2.1" stroke-linecap="round"
        stroke-linejoin="round" d="{path(ink)}"/>
    </svg>
    """
  picture.text()
}
