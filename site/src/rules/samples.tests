import ./drawing { Drawing }
import ./fixtures { track_of }
import ./lesson { Lesson }
import ./shapes { Shape }
import ./sheet
import ./work

test "every sample and shape fits on the sheet" {
  lines = Sample.all.flat_map(sample => sample.ink()) + Shape.all.map(shape => shape.stroke())
  for point in lines.flat_map(stroke => stroke) {
    expect 0.0 < point.x < sheet.width and 0.0 < point.y < sheet.height
  }
}

test "every sample's running lines close on every closed shape" {
  example = Drawing(track_of(guide()), each(Sample.all).ink())
  learned = Lesson(example)
  for shape in [Shape.ring, Shape.frame, Shape.heart] {
    ink = work.decorate(learned, track_of(shape.stroke())).ink()
    long = ink.filter(stroke => line.length(stroke) > 400.0)
    expect long.size == example.ink().count(stroke => line.length(stroke) > 400.0)
    expect long.all(stroke => stroke.first() == stroke.last())
  }
}

test "every sample's corner goes on all four corners of the frame, and its bends on the ring" {
  example = Drawing(track_of(guide()), each(Sample.all).ink())
  framed = work.decorate(Lesson(example), track_of(Shape.frame.stroke()))
  for step, origin in framed.origins {
    if framed.guide.stations[step].bend.sharp > 70.0 {
      expect example.guide.stations[origin].bend.terrain() == :corner
    }
  }

  ring = work.decorate(Lesson(example), track_of(Shape.ring.stroke()))
  bends = ring.origins.count(origin => example.guide.stations[origin].bend.broad > 5.0)
  expect bends * 4 > ring.origins.size * 3
}
