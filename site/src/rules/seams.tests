import ./fixtures { through }
import ./line { Line }
import ./plan { Stretch }

// A patch of level lines from x = `left` to 100 further on, one at each height.
fn rails(left: Int, heights: [Int]) -> Patch {
  pieces = heights.map(y => {
    points = through([(left, y), (left + 50, y), (left + 100, y)])
    Piece { points, origins: points, course: [], head: F64(y), tail: F64(y) }
  })

  Patch { stretch: Stretch { at: 0, from: 0, length: 25 }, marks: pieces }
}

fn stitches_of(patches: [Patch], is_ring: Bool) -> List<Line> {
  sew(patches, is_ring).filter(it => it.from?.end == :tail).map(it => it.points)
}

test "lines are drawn together at a seam without crossing, and stay put away from it" {
  var patches: List<Patch> = [rails(0, [0, 20]), rails(100, [26, 6])]
  draw_together(edit patches, false)
  expect stitches_of(patches, false)
    == [through([(100, 3), (100, 3)]), through([(100, 23), (100, 23)])]
  expect patches[0].marks[1].points[..2] == through([(0, 20), (50, 20)])
}

test "a ring of one patch is sewn to itself" {
  expect stitches_of([rails(0, [7])], true) == [through([(100, 7), (0, 7)])]
}

test "a running line meets itself at a seam, even where another is nearer" {
  var patches = [rails(0, [0, 20]), rails(100, [26, 6])].map(it => {
    Patch { stretch: it.stretch, lines: it.marks }
  })

  draw_together(edit patches, false)
  expect patches[0].lines.map(it => it.points[2]) == through([(100, 13), (100, 13)])
  expect patches[1].lines.map(it => it.points[0]) == through([(100, 13), (100, 13)])
}

test "a line is eased toward a seam, with no jog in it" {
  var patches = [rails(0, [0]), rails(100, [10])].map(it => {
    points = line.resampled(it.marks[0].points, 50)
    Patch { stretch: it.stretch, lines: [Piece { ..it.marks[0], points, origins: points }] }
  })

  draw_together(edit patches, false)
  whole = patches[0].lines[0].points + patches[1].lines[0].points
  for i in 1..whole.size { expect 0.0 <= whole[i].y - whole[i - 1].y < 0.5 }
}
