import ./fixtures { through }

test "lines are joined whichever way they run, and a stray one is left alone" {
  middle = through([(1, 0), (2, 0)])
  stray = through([(5, 5), (6, 6)])
  expect welded([], [middle, stray, through([(3, 0), (2, 0)]), through([(0, 0), (1, 0)])])
    == [through([(0, 0), (1, 0), (2, 0), (3, 0)]), stray]
}

test "the sides of a triangle make one loop" {
  sides = [through([(0, 0), (4, 0)]), through([(0, 3), (0, 0)]), through([(4, 0), (0, 3)])]
  expect welded([], sides) == [through([(0, 0), (4, 0), (0, 3), (0, 0)])]
}

test "no ink is lost or added" (segments: List<(Bool, Bool, Bool, Bool)>) {
  lines = segments.map(((a, b, c, d)) => through([(Int(a), Int(b)), (Int(c), Int(d))]))
  expect welded([], lines).sum(whole => whole.size - 1) == segments.size
}
