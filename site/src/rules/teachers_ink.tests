// An heir reads each line and mark of his teacher's as what it was.
import ./enlarge { Zeal }
import ./fixtures { arc, row_of, tapped, through, tiny_stroke, track_of, unsteady_curls }
import ./lesson { Lesson }
import ./line { Line }
import ./measures { is_diamond }
import ./point { Point }
import ./samples { Sample }
import ./shapes { Shape }
import ./work

test "an heir doesn't take a lone leaf on a tiny stroke for a line" {
  masters = Drawing(fixtures.ruler(), [fixtures.diamond()])
  row = row_of(masters, [tiny_stroke(each(true, false), 100), arc(100.0, 1.0)], 2, zeal: 0)
  ink = row[1].showpiece.ink()
  expect ink.size > 1 and ink.all(it => is_diamond(it))
}

// A closed round mark that stands on the middle of the ruler.
fn bead(radius: F64) -> Line {
  round = arc(radius, 1.0).map(point => Point(point.x, point.y - 20.0 - radius))
  round[..120] + [round[0]]
}

test "a bead on a small ring isn't unrolled into a line" {
  masters = Drawing(fixtures.ruler(), [bead(20.0)])
  ink = row_of(masters, [arc(30.0, 1.0), arc(100.0, 1.0)], 2, zeal: 0)[1].showpiece.ink()
  expect ink.size > 1 and ink.all(it => line.length(it).is_near(125.7, 2.0))
}

// What an heir draws on a ring, if the one before him left these marks on the ruler.
fn inherited(marks: List<Line>) -> List<Line> {
  learned = Lesson(Drawing(fixtures.ruler(), marks), is_heir: true)
  work.decorate(learned, track_of(arc(127.0, 1.0))).ink()
}

test "an heir doesn't draw a long mark all the way round, or join dashes up" {
  ink = inherited(each([through([(250, 188), (350, 188)])], List.filled_by(5, i => through([
    (110 + 80 * i, 188),
    (166 + 80 * i, 188),
  ]))))

  expect not ink.is_empty() and ink.all(it => not line.is_loop(it))
}

test "every heir draws just as many running lines as he was shown, on rings of any size" (
  seed: u16,
  has_line: Bool,
  sizes: (u8, u8),
  zeal: Zeal,
) {
  set_time_limit(120s)
  ink = if has_line { unsteady_curls(seed) } else { bead(5.0 + F64(sizes.0) / 12.0) }
  strokes = List.filled(11, tiny_stroke(true, sizes.1)) + [arc(100.0, 1.0)]
  row = row_of(Drawing(fixtures.ruler(), [ink]), strokes, 12, zeal: zeal)
  for pupil in row { expect pupil.showpiece.running_count() == Int(has_line) }
}

test "an heir studies all the marks that he was shown, and no ink between them" (
  length: u8,
  gap: u8,
) {
  (long, pitch) = (10 + Int(length) / 2, 14 + Int(length) / 2 + Int(gap))
  starts = List.filled_by((380 - long) / pitch + 1, i => 110 + pitch * i)
  ink = starts.map(x => through([(x, 188), (x + long, 188)]))
  studied = Lesson(Drawing(fixtures.ruler(), ink), is_heir: true).ribbon
  expect studied.strands.size == ink.size
  expect studied.strands.all(it => it.all(point => 0 <= point.step() < studied.steps.size))
}

test "a slip that touches the next turn of a spiral isn't taken for part of that turn" {
  masters = Drawing(track_of(samples.guide()), Sample.braid.ink())
  last = row_of(masters, [Shape.spiral.stroke()], 6)[5]
  expect last.lesson.ribbon.strands.all(strand => strand.all(point => point.along.abs() < 40.0))
}

test "a grown tendril stays with its own turn of a spiral" {
  set_time_limit(120s)
  row = row_of(tapped(Sample.vine, []), [Shape.spiral.stroke()], 6)
  expect row.map(pupil => pupil.lesson.slips.size) == [1, 1, 2, 3, 4, 5]
}
