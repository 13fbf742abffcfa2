import ./drawing { Drawing }
import ./fixtures { row_of, track_of }
import ./lesson { Lesson }
import ./shapes { Shape }
import ./sheet
import ./work

test "every sample and shape fits on the sheet" {
  lines = Sample.all.flat_map(sample => sample.ink()) + Shape.all.map(shape => shape.stroke())
  for point in lines.flat_map(stroke => stroke) {
    expect 0.0 < point.x < sheet.width and 0.0 < point.y < sheet.height
  }
}

test "every sample's running lines close on every closed shape" {
  example = Drawing(track_of(guide()), each(Sample.all).ink())
  learned = Lesson(example)
  for shape in [Shape.ring, Shape.frame, Shape.heart] {
    ink = work.decorate(learned, track_of(shape.stroke())).ink()
    long = ink.filter(stroke => line.length(stroke) > 400.0)
    expect long.size == example.ink().count(stroke => line.length(stroke) > 400.0)
    expect long.all(stroke => stroke.first() == stroke.last())
  }
}

test "every sample's corner goes on all four corners of the frame, and its bends on the ring" {
  example = Drawing(track_of(guide()), each(Sample.all).ink())
  framed = work.decorate(Lesson(example), track_of(Shape.frame.stroke()))
  for step, origin in framed.origins {
    if framed.guide.stations[step].bend.sharp > 70.0 {
      expect example.guide.stations[origin].bend.terrain() == :corner
    }
  }

  ring = work.decorate(Lesson(example), track_of(Shape.ring.stroke()))
  bends = ring.origins.count(origin => example.guide.stations[origin].bend.broad > 5.0)
  expect bends * 4 > ring.origins.size * 3
}

// These were measured on a page that its owner liked. Almost any change to a frame would move one.
table ink_in_six_frames(sample: Sample) -> List<Int> {
  :curls  => [15655, 21726, 15615, 13215, 18398]
  :zigzag => [13430, 17884, 13388, 11353, 14825]
  :vine   => [18236, 24694, 18542, 15118, 20664]
  :braid  => [16365, 22612, 16355, 13379, 19944]
}

test "the ready-made examples keep their look on the ready-made shapes" {
  set_time_limit(120s)
  sample = each(Sample.all)
  for i, shape in Shape.all {
    ink = row_of(Drawing(track_of(guide()), sample.ink()), [shape.stroke()], 6)
      .flat_map(it => it.showpiece.ink())
    expect ink.sum(it => line.length(it)).is_near(F64(ink_in_six_frames(sample)[i]), 0.5)
  }
}
