// Closed strokes get decoration that closes too, from Pip and from every heir.
import math { tau }
import ./drawing { Drawing }
import ./enlarge { Zeal }
import ./fixtures {
  Dashes, Figure, Style, arc, copy_of, row_of, ruler, through, tiny_stroke, track_of,
  unsteady_curls, wave, wave_round, waves,
}
import ./lesson { Lesson }
import ./line { Line }
import ./measures { is_loop, longest_segment }
import ./point { Point }
import ./row { Apprentice }
import ./samples { Sample }
import ./shapes { Shape, polar }
import ./work { Work }

test "a ring of any size gets one closed loop, with no jump in it" (size: u8) {
  ring = track_of(arc(22.0 + F64(size) * 0.7, 1.0))
  [ink] = copy_of(waves(), ring).ink() else panic("one line")
  expect is_loop(ink) and longest_segment(ink) < 7.0
}

test "two running lines make two loops" {
  example = Drawing(ruler(), [wave(100, 500, 6.0), through([(480, 180), (120, 180)])])

  ink = copy_of(example, track_of(arc(90.0, 1.0))).ink()
  expect ink.size == 2 and ink.all(it => is_loop(it))
}

test "an open stroke's decoration stays open" {
  [ink] = copy_of(waves(), track_of(arc(100.0, 0.9))).ink() else panic("one line")
  expect ink[0].distance(ink[ink.size - 1]) > 40.0
}

// Two zigzags that meet on the guide every `half` units.
fn braid(half: Int) -> Drawing {
  strands = [8, -8].map(height => {
    through(
      List.filled_by(
        800 / half + 1,
        i => (100 + i * half / 2, 200 + [0, height, 0, -height][i % 4]),
      )
    )
  })

  Drawing(ruler(), strands)
}

test "a braid that ends just where its strands cross still closes for the next apprentice" {
  handed = copy_of(braid(16), track_of(through([(0, 50), (108, 50)]))).drawing()
  learned = Lesson(handed, is_heir: each(true, false))
  expect work.decorate(learned, track_of(arc(130.0, 1.0))).ink().all(it => is_loop(it))
}

test "each strand of a braid runs from end to end, wherever it's cut" (extra: u8) {
  end = 100 + 2 * Int(extra)
  ink = copy_of(braid(each(16, 24)), track_of(through([(0, 50), (end, 50)]))).ink()
  expect ink.size == 2
  expect ink.all(it => (it[0].x - it[it.size - 1].x).abs().is_near(F64(end), 8.0))
}

test "a line that goes out and back without a lift makes two loops" {
  back = wave(each(100, 110), 498, -10.0).reversed()
  example = Drawing(ruler(), [wave(100, 500, 10.0) + back])
  ink = copy_of(example, track_of(arc(130.0, 1.0))).ink()
  expect ink.all(it => is_loop(it))
  expect (ink.sum(it => line.length(it)) / line.length(wave(0, 816, 10.0))).is_near(2.0, 0.1)
}

test "a line that doubles back part of the way still makes one loop" (back: u8, size: u8) {
  (turn, height) = (180 + Int(back), 4 + Int(size) % 30)
  hook = through([(turn, 200 - height), (170, 200 - height), (170, 200 + height), (turn, 200)])
  example = Drawing(ruler(), [wave(100, turn, 8.0) + hook + wave(turn, 500, 8.0)])
  [ink] = copy_of(example, track_of(arc(40.0 + F64(size) / 2.0, 1.0))).ink() else panic("scraps")
  expect is_loop(ink)
}

test "a line that runs on past its start, round a closed guide, still makes one loop" (extra: u8) {
  turns = each(1.0, -1.0) * (0.97 + F64(extra) / 700.0)
  ink = List.filled_by(600, i => {
    angle = tau * turns * F64(i) / 599.0
    Point(300.0, 220.0).plus(polar(100.0 + 9.0 * (15.3 * angle).sin(), angle + 1.0))
  })

  example = Drawing(track_of(arc(100.0, 1.0)), [ink])
  [round] = copy_of(example, track_of(arc(150.0, 1.0))).ink() else panic("one line")
  expect is_loop(round)
}

// Whether each end of each line was an end in the example too.
fn ends_only_where_the_pen_did(done: Work, example: Drawing) -> Bool {
  lifts = example.ink().flat_map(it => [it[0], it[it.size - 1]])
  var allowed: Line = []
  for piece in done.patches.flat_map(part => part.pieces()) {
    for i in [0, piece.points.size - 1] {
      if lifts.any(it => it.distance(piece.origins[i]) < 0.01) { allowed.push(piece.points[i]) }
    }
  }

  done.ink().all(it => is_loop(it) or (allowed.has(it[0]) and allowed.has(it[it.size - 1])))
}

test "on a ring, long marks end only where the pen was lifted, and a line among them closes" (
  dashes: Dashes,
  has_line: Bool,
  size: u8,
) {
  set_time_limit(120s)
  lines: List<Line> = if has_line { waves().ink() } else { [] }
  example = Drawing(ruler(), lines + dashes.map(it => it.ink()))
  done = copy_of(example, track_of(arc(22.0 + F64(size) / 2.0, 1.0)))
  expect ends_only_where_the_pen_did(done, example)
  if has_line { expect is_loop(done.ink()[0]) }
}

test "a ring closes even if more and more lines join the example, and none leaves" {
  (spacing, count, length) = each((60, 6, 400), (4, 12, 44))
  ink = List.filled_by(count, i => through([(100 + spacing * i, 200 - 3 * i), (520, 200 - 3 * i)]))
  guide = track_of(through([(100, 200), (100 + length, 200)]))
  done = copy_of(Drawing(guide, ink), track_of(arc(100.0, 1.0)))
  expect not done.ink().is_empty() and ends_only_where_the_pen_did(done, Drawing(guide, ink))
}

test "a circle that's smaller than a coin gets decoration that closes" {
  [ink] = copy_of(waves(), track_of(arc(each(8.0, 18.0), 1.0))).ink() else panic("one line")
  expect is_loop(ink)
}

test "a ring closes when a long mark starts before the example's line does" {
  ink = [wave(each(120, 130, 140), 490, 10.0), through([(100, 155), (200, 155)])]
  drawn = copy_of(Drawing(ruler(), ink), track_of(Shape.ring.stroke())).ink()
  expect drawn.any(it => is_loop(it) and line.length(it) > 900.0)
}

test "a line along most of the guide closes on a ring, whatever marks lie beside it" (
  dashes: Dashes,
  ends: (u8, u8),
) {
  set_time_limit(120s)
  marks =
    dashes.map(dash => dash.ink().map(point => Point(point.x, 130.0 + F64(dash.height) / 16.0)))
  ink = [wave(100 + Int(ends.0) / 6, 500 - Int(ends.1) / 6, 10.0)] + marks
  done = copy_of(Drawing(ruler(), ink), track_of(arc(130.0, 1.0)))
  expect done.patches.all(part => part.lines.any(it => it.origins.all(point => point.y > 180.0)))
}

test "a ring closes when the example's line passes over the start of its closed guide" {
  example = Drawing(track_of(arc(100.0, 1.0)), [wave_round(-0.25, 0.25)])
  [ink] = copy_of(example, track_of(arc(150.0, 1.0))).ink() else panic("scraps")
  expect is_loop(ink)
}

test "a running line still closes after five handings on" {
  set_time_limit(120s)
  masters = Drawing(track_of(samples.guide()), each(Sample.all).ink())
  for pupil in row_of(masters, [each(Shape.ring, Shape.heart).stroke()], 6) {
    long = pupil.showpiece.ink().filter(it => line.length(it) > 600.0)
    expect not long.is_empty() and long.all(it => it.first() == it.last())
  }
}

fn closes_three_times(seed: u16, size: u8) -> Bool {
  masters = Drawing(fixtures.ruler(), [unsteady_curls(seed)])
  row_of(masters, [arc(30.0 + F64(size) / 3.0, 1.0)], 3).all(pupil => {
    ink = pupil.showpiece.ink()
    ink.size == 1 and ink[0].first() == ink[0].last()
  })
}

test "an unsteady hand's line closes on a ring, for the heirs too" (seed: u16, size: u8) {
  set_time_limit(120s)
  expect closes_three_times(seed, size)
}

test "a ring closes when curls lie across the start of the one it was learned from" {
  expect closes_three_times(0, 0)
  expect closes_three_times(16, 41)
}

// He drew one line and nothing else, and it's a loop if the stroke is.
fn is_unbroken(pupil: Apprentice) -> Bool {
  [ink] = pupil.showpiece.ink() else return false
  (ink.first() == ink.last()) == pupil.showpiece.guide.is_closed
}

test "an unbroken line stays one line down the row, and sheds no loops" (
  figure: Figure,
  seed: u16,
  zeal: Zeal,
) {
  set_time_limit(120s)
  style = each(Style.ready_made(:curls), :curly, :wavy)
  for pupil in row_of(style.example(seed), [figure.stroke(seed)], 6, zeal: zeal) {
    expect is_unbroken(pupil)
  }
}

type Figures = List<Figure> where 1 <= it.size <= 4

test "every running line closes on every closed stroke, all down the longest row" (
  style: Style,
  figures: Figures,
  seed: u16,
  zeal: Zeal,
) {
  set_time_limit(120s)
  count = if style == :ready_made(:braid) { 2 } else { 1 }
  strokes = List.filled_by(12, i => figures[i * figures.size / 12].stroke(seed))
  for pupil in row_of(style.example(seed), strokes, 12, zeal: zeal) {
    (ink, guide) = (pupil.showpiece.ink(), pupil.showpiece.guide)
    expect pupil.showpiece.running_count() == count
    for drawn in ink[..count] {
      expect (drawn.first() == drawn.last()) == guide.is_closed
      expect line.length(drawn) > 0.6 * line.length(guide.line())
    }
  }
}

fn survives_a_tiny_stroke(masters: Drawing, tiny: Line) -> Bool {
  ring = arc(100.0, 1.0)
  row_of(masters, [ring, ring, tiny, tiny, tiny, ring], 6, zeal: 40)
    .all(pupil => is_unbroken(pupil))
}

test "a line is still a line after it's been drawn on a tiny ring or dash" (seed: u16, size: u8) {
  set_time_limit(120s)
  masters = Drawing(fixtures.ruler(), [unsteady_curls(seed)])
  expect survives_a_tiny_stroke(masters, tiny_stroke(each(true, false), size))
}

test "a line closes on the very smallest rings, and is still a line after" (seed: u16, size: u8) {
  set_time_limit(120s)
  masters = Drawing(fixtures.ruler(), [unsteady_curls(seed)])
  expect survives_a_tiny_stroke(masters, arc(6.5 + F64(size) / 19.0, 1.0))
}

test "an heir doesn't take large curls on a tiny ring for a line that goes round twice" {
  masters = Drawing(fixtures.ruler(), [unsteady_curls(25)])
  expect survives_a_tiny_stroke(masters, tiny_stroke(true, 0))
}

test "a line that's shrunk to the middle of a tiny ring is still a line" {
  masters = Drawing(fixtures.ruler(), [unsteady_curls(21)])
  expect survives_a_tiny_stroke(masters, tiny_stroke(true, 1))
}

test "a line that's shrunk to a knot on a tiny ring is still a line" {
  masters = Drawing(fixtures.ruler(), [unsteady_curls(280)])
  strokes = List.filled(4, arc(20.0, 1.0)) + [arc(100.0, 1.0)]
  expect row_of(masters, strokes, 5, zeal: 40).all(pupil => is_unbroken(pupil))
}
