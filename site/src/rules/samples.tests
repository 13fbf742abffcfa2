import ./fixtures { track_of }
import ./lesson { Lesson }
import ./shapes { Shape }
import ./sheet
import ./study { Drawing }
import ./work

test "every sample and shape fits on the sheet" {
  lines = Sample.all.flat_map(sample => sample.ink()) + Shape.all.map(shape => shape.stroke())
  for point in lines.flat_map(stroke => stroke) {
    expect 0.0 < point.x < sheet.width and 0.0 < point.y < sheet.height
  }
}

test "every sample's running lines close on every closed shape" {
  example = Drawing { guide: track_of(guide()), ink: each(Sample.all).ink() }
  learned = Lesson(example)
  for shape in [Shape.ring, Shape.frame, Shape.heart] {
    ink = work.decorate(learned, track_of(shape.stroke())).ink()

    // A braid that crosses an odd number of times is one loop that goes round twice.
    long = ink.filter(stroke => line.length(stroke) > 400.0)
    expect 1 <= long.size <= example.ink.count(stroke => line.length(stroke) > 400.0)
    expect long.all(stroke => stroke.first() == stroke.last())
  }
}
