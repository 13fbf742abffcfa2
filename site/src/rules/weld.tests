import ./fixtures { through }

fn knot(n: Int?) -> Knot? { Knot { patch: try n, mark: 0, end: :head } }

fn part(corners: [(Int, Int)], from: Int?, to: Int?) -> Part {
  Part { points: through(corners), course: [], from: knot(from), to: knot(to) }
}

fn lines_of(parts: [Part]) -> List<Line> { welded(parts).map(thread => thread.line()) }

test "parts are joined whatever order they come in, and a stray one is left alone" {
  (middle, stray) = (part([(1, 0), (2, 0)], 1, 2), part([(2, 0), (6, 6)], none, none))
  expect lines_of([middle, stray, part([(3, 0)], 2, none), part([(0, 0)], none, 1)])
    == [through([(0, 0), (1, 0), (2, 0), (3, 0)]), stray.points]
}

test "the sides of a triangle make one loop" {
  sides = [part([(0, 0)], 1, 2), part([(0, 3)], 3, 1), part([(4, 0)], 2, 3)]
  expect lines_of(sides) == [through([(0, 0), (4, 0), (0, 3), (0, 0)])]
}

test "no ink is lost or added" (ends: List<(Bool, Bool)>) {
  parts = ends.map(((from, to)) => part([(0, 0), (1, 1)], Int(from), Int(to)))
  expect lines_of(parts).sum(whole => whole.size - 1) == 2 * parts.size
}
