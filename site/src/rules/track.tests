import ./fixtures { arc, ruler, through, track_of }

test "a straight stroke has a station every four units" {
  straight = ruler()
  expect straight.steps() == 100 and not straight.is_closed
  expect straight.stations[25].point.distance(Point(200.0, 200.0)) < 0.001
  expect straight.stations.all(station => station.bend.terrain() == :straight)
}

test "a dot or a flick is no stroke" {
  expect Track.of([]) is none
  expect Track.of(through([(5, 5), (5, 5)])) is none
  expect Track.of(through([(0, 0), (39, 0)])) is none
  expect Track.of(through([(0, 0), (40, 0)])) is not none
}

test "corners and bends are told apart, and so are left and right" {
  right = track_of(through([(0, 0), (200, 0), (200, 200)])).stations[50].bend
  left = track_of(through([(0, 200), (200, 200), (200, 0)])).stations[50].bend
  expect right.terrain() == :corner and right.sharp > 70.0
  expect left.terrain() == :corner and left.sharp < -70.0
  expect track_of(arc(100.0, 1.0)).stations.all(station => station.bend.terrain() == :bend)
}

test "a ring closes if the hand stops a little short or runs a little over" {
  ring = track_of(arc(100.0, each(0.97, 1.0, 1.08, -0.97, -1.08)))
  expect ring.is_closed and line.is_clockwise(ring.line())
  expect ring.stations[0] == ring.stations[ring.steps()]
  expect 152 <= ring.steps() <= 159
}

test "a horseshoe stays open, and so does a short stroke whose ends are near" {
  expect not would_close(arc(100.0, 0.9))
  expect not would_close(through([(0, 0), (25, 0), (0, 8)]))
}

test "a stroke that's drawn backward runs from left to right" {
  expect track_of(through([(500, 200), (100, 200)])).stations[0].point == Point(100.0, 200.0)
}

test "every station of any stroke has a heading" (corners: List<(u8, u8)>) {
  scribble = Track.of(through(corners.map(((x, y)) => (Int(x), Int(y))))) else return
  for station in scribble.stations {
    expect station.heading.dot(station.heading).is_near(1.0, 0.001)
    expect station.bend.sharp.is_finite() and station.bend.broad.is_finite()
  }
}

test "a stroke closes if it ends near its start, and not if it ends far from it" (
  corners: List<(u8, u8)>,
  miss: u8,
) {
  // It sets off eastward and comes back from the north, so it's nearest to its start at its end.
  way_round = corners.map(((x, y)) => (200 + Int(x), Int(y)))
  stroke = through([(100, 300), (200, 300)] + way_round + [(100, 0), (100, 300 - Int(miss) / 4)])
  found = track_of(stroke)
  expect found.is_closed == (miss / 4 <= 24)
  if found.is_closed {
    expect found.stations[0].point == found.stations[found.steps()].point
  }
}

test "any stroke that goes round to its start is closed, and its stations face forward" (
  size: u8,
  squash: u8,
  is_square: Bool,
) {
  (radius, height) = (5.0 + F64(size) / 8.0, 1.0 - F64(squash) / 512.0)
  round = if is_square { line.resampled(arc(radius, 1.0), 4) } else { arc(radius, 1.0) }
  found = Track.of(round.map(point => Point(point.x, point.y * height))) else return
  expect found.is_closed
  for step in 0..found.steps() {
    (here, next) = (found.stations[step], found.stations[step + 1])
    expect here.heading.dot(next.point.minus(here.point)) > 0.0
  }
}
