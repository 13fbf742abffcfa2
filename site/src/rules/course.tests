import ./fixtures { Style, arc, ruler, track_of, wave }

fn only_goes_forward(positions: [F64]) -> Bool { positions == positions.sorted_by(it => it) }

test "a level line hangs from the places beneath it" {
  positions = of(wave(200, 400, 0.0).map(point => point.plus(Point(0.0, -12.0))), ruler())
  for i, position in positions { expect position.is_near(25.0 + F64(i) / 2.0, 1.0) }
}

test "a curl never takes the course backward, whichever end it was drawn from" (seed: u16) {
  example = Style.curly.example(seed)
  [curls] = example.ink() else panic("one line")
  expect only_goes_forward(of(curls, example.guide))
  expect onward(curls, example.guide) == of(curls, example.guide)
  expect only_goes_forward(of(curls.reversed(), example.guide).reversed())
}

test "a line that's drawn out and back goes out and back" {
  positions = of(wave(100, 500, 10.0) + wave(120, 498, -10.0).reversed(), ruler())
  expect only_goes_forward(positions[..195]) and only_goes_forward(positions[205..].reversed())
  expect positions[200] > 96.0 and positions.last() == 5.0
}

test "a closed line goes a whole number of times round a ring" {
  ring = track_of(arc(100.0, 1.0))
  laps = each(1.0, 2.0, -1.0)
  var ink = arc(112.0, laps)[7..] + arc(112.0, laps)[1..7]
  ink.push(ink[0])
  positions = of(ink, ring)
  expect (positions[ink.size - 1] - positions[0]).is_near(laps * F64(ring.steps()), 1e-5)
}

test "the far part of a large curl hangs from nearly one place" {
  curl = arc(35.0, 1.0).map(point => Point(point.x, 385.0 - point.y))
  ink = wave(100, 298, 0.0) + curl + wave(302, 500, 0.0)
  positions = of(ink, ruler())
  for i, point in ink {
    if point.y < 165.0 { expect positions[i].is_near(50.0, 1.5) }
  }
}
