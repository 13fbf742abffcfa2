import ./fixtures { ruler, through, track_of, waves_with_a_diamond }
import ./masters_ink
import ./point

test "a stretch is carried to its place, and turned to follow the stroke" {
  source = masters_ink.study(waves_with_a_diamond())
  from = source.steps.find_where(step => step.origin == 40) else panic("no such step")
  downward = track_of(through([(50, 0), (50, 400)]))
  cutting = cut_out(source, Stretch { at: 10, from, length: 20 }, downward)

  // The example's x = 260 goes to y = 40, and what was above the line is now to the east of it.
  expect cutting.pieces().size == 2
  for piece in cutting.pieces() {
    for i, origin in piece.origins {
      expect piece.points[i].distance(point.Point(250.0 - origin.y, origin.x - 220.0)) < 0.01
    }
  }

  [wave, diamond] = cutting.pieces() else panic("there are two pieces")
  expect wave.head is not none and wave.tail is not none
  expect diamond.head is none and diamond.tail is none
}

test "a stretch beside a diamond leaves it behind" {
  cutting = cut_out(
    masters_ink.study(waves_with_a_diamond()),
    Stretch { at: 0, from: 5, length: 20 },
    ruler(),
  )
  expect cutting.pieces().size == 1
}
