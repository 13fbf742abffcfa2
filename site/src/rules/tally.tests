import ./point { Point }
import ./ribbon { InkPoint, Step }
import ./track { Bend }

// A ribbon of three steps, with a strand from the middle of one step to that of another.
fn ribbon_with(spans: [(Int, Int)]) -> Ribbon {
  steps = List.filled_by(3, origin => Step { bend: Bend { sharp: 0.0, broad: 0.0 }, origin })
  strands = spans.map(((from, to)) => {
    List.filled_by(to - from + 1, i => {
      InkPoint { at: F64(from + i) + 0.5, along: 0.0, across: 0.0, origin: Point(0.0, 0.0) }
    })
  })

  Ribbon { steps, strands }
}

test "a running line isn't counted, and nor is a mark that no cut goes through" {
  var source = ribbon_with([(-1, 3), (1, 1), (2, 3)])
  counted = tally_up(edit source, [true, true, true])
  expect counted.counts == [0, 0, 0, 1] and counted.plain_steps == [0, 1]
  expect source.strands.size == 3
  expect counted.fits([0, 1, 2], false) and not counted.fits([0, 1, 2], true)
  expect not counted.fits([2, 0], false)
}

test "if a mark begins in every step, the first is left out" {
  var source = ribbon_with([(-1, 3), (0, 3), (1, 3), (2, 3)])
  counted = tally_up(edit source, [true, true, true])
  expect counted.counts == [0, 0, 1, 2] and counted.plain_steps == [0]
  expect source.strands.map(it => it[0].step()) == [-1, 1, 2]
}

test "the plain steps are among those that he may copy" {
  var source = ribbon_with([(-1, 3), (1, 3), (2, 3)])
  counted = tally_up(edit source, [false, true, true])
  expect counted.plain_steps == [1] and source.strands.map(it => it[0].step()) == [-1, 2]
}
