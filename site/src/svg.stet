// Lines as SVG text.
import markup
import ./rules/line { Line }
import ./rules/sheet

// A line that ends where it starts is drawn as a closed loop.
pub fn path(lines: [Line]) -> Text {
  var text = ""
  for points in lines {
    is_loop = points.size > 2 and points.first() == points.last()
    for i, point in points {
      if is_loop and i == points.size - 1 {
        text.add("Z")
      } else {
        text.add("{if i == 0 { "M" } else { "L" }}{point.x.round_to(1)} {point.y.round_to(1)}")
      }
    }
  }

  text
}

// A whole file, of ink on a clear ground. It has a margin, since flourishes can run off the sheet.
pub fn document(ink: [Line]) -> Text {
  margin = 80.0
  picture: Html = """
    <svg xmlns="http://www.w3.org/2000/svg"
      viewBox="{-margin} {-margin} {sheet.width + 2.0 * margin} {sheet.height + 2.0 * margin}">
      <path fill="none" stroke="#23283f" stroke-width="2.1" stroke-linecap="round"
        stroke-linejoin="round" d="{path(ink)}"/>
    </svg>
    """
  picture.text()
}
