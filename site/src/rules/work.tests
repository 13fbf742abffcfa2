import ./fixtures { Dashes, arc, copy_of, ruler, through, track_of, wave, waves }
import ./measures { is_loop, longest_segment }
import ./point { Point }
import ./shapes { Shape }

test "a short example covers a long stroke with one smooth wave, in the same rhythm" {
  example = Drawing(track_of(through([(100, 200), (260, 200)])), [wave(100, 260, 10.0)])

  [ink] = copy_of(example, track_of(through([(0, 50), (600, 50)]))).ink() else panic("one line")
  expect longest_segment(ink) < 4.5
  expect ink.all(point => (point.y - 50.0).abs() <= 10.1)

  var crests = 0
  for i in 1..ink.size {
    if ink[i - 1].y > 42.0 and ink[i].y <= 42.0 { crests += 1 }
  }

  expect 14 <= crests <= 15
}

test "corners are copied from the corner, and the straights between them from straights" {
  guide = track_of(through([(0, 50), (300, 50), (300, 350)]))
  example = Drawing(guide, [through([(0, 40), (310, 40), (310, 350)])])
  square =
    track_of(through([(200, 100), (300, 100), (300, 300), (100, 300), (100, 100), (200, 100)]))
  done = copy_of(example, square)
  for t, origin in done.origins {
    here = square.stations[t].bend
    if here.sharp > 70.0 { expect guide.stations[origin].bend.terrain() == :corner }
    if here.broad.abs() < 1.0 { expect guide.stations[origin].bend.terrain() == :straight }
  }
}

test "a bend to the left is copied from a bend to the left" {
  // The guide goes over a hill, which bends to the right, and then through a valley.
  hill = arc(80.0, 0.5).map(point => Point(380.0 - point.y, 520.0 - point.x))
  valley = hill.map(point => Point(point.x - 160.0, 440.0 - point.y))
  guide = track_of(hill + valley)
  example = Drawing(guide, [guide.line()])
  stroke = track_of(each(hill, valley))
  done = copy_of(example, stroke)
  expect guide.stations[done.origins[30]].bend.difference(stroke.stations[30].bend) < 5.0
}

test "all the ink is a copy of ink in the example" {
  example = waves()
  [shown] = example.ink() else panic("one line")
  for part in copy_of(example, track_of(arc(130.0, 1.0))).patches {
    for piece in part.pieces() {
      for i, origin in piece.origins {
        expect shown.any(point => point.distance(origin) < 2.0)
        height = piece.points[i].distance(Point(300.0, 220.0)) - 130.0
        expect height.is_near(200.0 - origin.y, 3.0)
      }
    }
  }
}

test "a slip is copied whole, about as often as the example has it" {
  (radius, copies) = each((40.0, 1), (64.0, 1), (127.0, 2), (191.0, 3))
  ink = copy_of(fixtures.waves_with_a_diamond(), track_of(arc(radius, 1.0))).ink()
  expect ink.size == 1 + copies
  expect ink.count(it => line.length(it).is_near(33.9, 0.5)) == copies
}

test "a large closed shape beside the line is copied whole" {
  oval = arc(1.0, 1.0).map(it => Point(300.0 + (it.x - 300.0) * 90.0, 170.0 + (it.y - 220.0) * 9.0))
  example = Drawing(ruler(), [wave(100, 500, 6.0), oval[..120] + [oval[0]]])
  ink = copy_of(example, track_of(through([(0, 50), (600, 50)]))).ink()
  ovals = ink.filter(it => is_loop(it))
  expect ink.size == ovals.size + 1 and not ovals.is_empty()
  expect ovals.all(it => line.length(it).is_near(line.length(oval), 2.0))
}

test "two long marks that are far apart are copied as marks" {
  marks = [through([(110, 180), (200, 180)]), through([(390, 225), (490, 225)])]
  stroke = track_of(each(Shape.heart, Shape.ring).stroke())
  ink = copy_of(Drawing(ruler(), marks), stroke).ink()
  expect not ink.is_empty() and ink.all(it => not is_loop(it))
}

test "an example of long marks never leaves a stroke bare" (dashes: Dashes, shape: Shape) {
  set_time_limit(120s)
  if dashes.is_empty() { return }
  example = Drawing(ruler(), dashes.map(it => it.ink()))
  expect not copy_of(example, track_of(shape.stroke())).ink().is_empty()
}

test "a stroke isn't left bare by a line that's single before its gap and double after it" {
  after = through([(325, 185), (403, 185)])
  example = Drawing(ruler(), [after, after, through([(100, 216), (248, 216)])])
  expect not copy_of(example, track_of(Shape.heart.stroke())).ink().is_empty()
}
