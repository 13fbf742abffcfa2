import math { tau }
import random
import ./fixtures {
  Corners, Figure, Pattern, Style, Tangle, arc, beside_the_long_wave, dash, row_of, scrawl, tap_at,
  through, tiny_stroke, track_of, waves, waves_with_a_diamond, with_ink,
}
import ./line { Line }
import ./measures { blot_scale, furthest_from, is_whole_blot, traced_lines }
import ./point { Point }
import ./samples { Sample }
import ./shapes { Shape }
import ./sheet
import ./trace

// The lengths of the diamonds, which are all the lines but the one that goes round the ring.
fn diamonds(pupil: Apprentice) -> List<F64> {
  lengths = pupil.showpiece.ink().map(it => line.length(it))
  expect lengths[0] >= 500.0
  lengths[1..]
}

test "a diamond grows by the zeal at each handing on, and there's one more of it" {
  row = row_of(waves_with_a_diamond(), [arc(127.0, 1.0)], 4, zeal: 20)
  expect row.map(pupil => diamonds(pupil).size) == [2, 3, 4, 5]
  for i, pupil in row {
    expect diamonds(pupil).all(length => length.is_near(33.94 * (1.2).powi(i), 0.5))
  }
}

test "with no zeal, a diamond stays as it was" {
  last = row_of(waves_with_a_diamond(), [arc(127.0, 1.0)], 4, zeal: 0)[3]
  expect diamonds(last).size == 2 and diamonds(last).all(length => length.is_near(33.94, 0.5))
}

test "the ordinary pattern doesn't grow" {
  heights = row_of(waves_with_a_diamond(), [arc(127.0, 1.0)], 3, zeal: 30)[2].lesson.ribbon.strands
    .flat_map(strand => strand.map(point => point.across.abs()))
    .sorted_by(it => it)
  expect heights[heights.size / 2] < 10.0
}

test "a slip stops growing before it leaves the sheet" {
  last = row_of(waves_with_a_diamond(), [arc(127.0, 1.0)], 7, zeal: 40)[6]
  farthest =
    last.showpiece.ink().flat_map(it => it).map(it => it.distance(Point(300.0, 220.0))).max()
  expect 70.0 < (farthest else 0.0) - 127.0 < 82.0
}

test "a slip that one apprentice leaves out is lost to all who come after him" {
  bracket = fixtures.through([(282, 170), (318, 170), (318, 160), (282, 160)])
  masters = with_ink(waves(), [bracket])

  // The slip doesn't fit on the first stroke, though it would on the second.
  row = row_of(masters, [through([(0, 0), (44, 0)]), arc(127.0, 1.0)], 2, zeal: 20)
  expect row.map(pupil => pupil.showpiece.ink().size) == [1, 1]
  expect work.decorate(row[0].lesson, track_of(arc(127.0, 1.0))).ink().size == 3
}

test "a running line still closes after five handings on" {
  set_time_limit(120s)
  masters = Drawing(track_of(samples.guide()), each(Sample.all).ink())
  for pupil in row_of(masters, [each(Shape.ring, Shape.heart).stroke()], 6) {
    long = pupil.showpiece.ink().filter(it => line.length(it) > 600.0)
    expect not long.is_empty() and long.all(it => it.first() == it.last())
  }
}

test "a large double curl is still taken for one slip" {
  masters = Drawing(track_of(samples.guide()), Sample.curls.ink())
  expect row_of(masters, [Shape.ring.stroke()], 6).map(pupil => pupil.lesson.slips.size)
    == [1, 1, 2, 3, 4, 5]
}

test "every sample's slip is copied, and is larger in each frame than in the last" {
  set_time_limit(120s)
  masters = Drawing(track_of(samples.guide()), each(Sample.all).ink())
  ring = Shape.ring.stroke()
  reaches = row_of(masters, [ring], 5)
    .map(pupil => furthest_from(ring, pupil.showpiece.ink().flat_map(it => it)))
  expect 22.0 < reaches[0] < 40.0
  for i in 1..5 { expect 1.1 < reaches[i] / reaches[i - 1] < 1.3 }
}

test "any scrawl can be learned from and handed on" (
  guide: Corners,
  ink: Corners,
  more: Corners,
  stroke: Corners,
) {
  set_time_limit(120s)
  masters = Drawing(Track.of(scrawl(guide)) else return, [scrawl(ink), scrawl(more)])
  if Track.of(scrawl(stroke)) is none { return }
  for pupil in row_of(masters, [scrawl(stroke)], 3, zeal: 40) {
    for point in pupil.showpiece.ink().flat_map(it => it) {
      expect point.distance(Point(64.0, 64.0)) < 600.0
    }
  }
}

// Curls of uneven size and spacing, from one end of the ruler to the other.
fn unsteady_curls(seed: u16) -> Line {
  var rng = random.new(seed), curls: Line = [], x = 100.0, angle = 0.0
  (usual_size, pace) = (4.0 + 22.0 * rng.float(), 1.0 + 3.0 * rng.float())
  var size = usual_size
  while x < 500.0 {
    curls.push(Point(x + size * angle.sin(), 200.0 + size * angle.cos()))
    size += (usual_size - size) * 0.05 + rng.normal() * 0.8
    x += pace * (0.5 + rng.float())
    angle += 0.35
  }

  curls
}

fn closes_three_times(seed: u16, size: u8) -> Bool {
  masters = Drawing(fixtures.ruler(), [unsteady_curls(seed)])
  row_of(masters, [arc(30.0 + F64(size) / 3.0, 1.0)], 3).all(pupil => {
    ink = pupil.showpiece.ink()
    ink.size == 1 and ink[0].first() == ink[0].last()
  })
}

test "an unsteady hand's line closes on a ring, for the heirs too" (seed: u16, size: u8) {
  set_time_limit(120s)
  expect closes_three_times(seed, size)
}

// He drew one line and nothing else, and it's a loop if the stroke is.
fn is_unbroken(pupil: Apprentice) -> Bool {
  [ink] = pupil.showpiece.ink() else return false
  (ink.first() == ink.last()) == pupil.showpiece.guide.is_closed
}

test "an unbroken line stays one line down the row, and sheds no loops" (
  figure: Figure,
  seed: u16,
  zeal: Zeal,
) {
  set_time_limit(120s)
  style = each(Style.ready_made(:curls), :curly, :wavy)
  for pupil in row_of(style.example(seed), [figure.stroke(seed)], 6, zeal: zeal) {
    expect is_unbroken(pupil)
  }
}

type Figures = List<Figure> where 1 <= it.size <= 4

test "every running line closes on every closed stroke, all down the longest row" (
  style: Style,
  figures: Figures,
  seed: u16,
  zeal: Zeal,
) {
  set_time_limit(120s)
  count = if style == :ready_made(:braid) { 2 } else { 1 }
  strokes = List.filled_by(12, i => figures[i * figures.size / 12].stroke(seed))
  for pupil in row_of(style.example(seed), strokes, 12, zeal: zeal) {
    (ink, guide) = (pupil.showpiece.ink(), pupil.showpiece.guide)
    expect pupil.showpiece.running_count() == count
    for drawn in ink[..count] {
      expect (drawn.first() == drawn.last()) == guide.is_closed
      expect line.length(drawn) > 0.6 * line.length(guide.line())
    }
  }
}

fn survives_a_tiny_stroke(masters: Drawing, tiny: Line) -> Bool {
  ring = arc(100.0, 1.0)
  row_of(masters, [ring, ring, tiny, tiny, tiny, ring], 6, zeal: 40)
    .all(pupil => is_unbroken(pupil))
}

test "a line is still a line after it's been drawn on a tiny ring or dash" (seed: u16, size: u8) {
  set_time_limit(120s)
  masters = Drawing(fixtures.ruler(), [unsteady_curls(seed)])
  expect survives_a_tiny_stroke(masters, tiny_stroke(each(true, false), size))
}

test "a line closes on the very smallest rings, and is still a line after" (seed: u16, size: u8) {
  set_time_limit(120s)
  masters = Drawing(fixtures.ruler(), [unsteady_curls(seed)])
  expect survives_a_tiny_stroke(masters, arc(6.5 + F64(size) / 19.0, 1.0))
}

test "an heir doesn't take large curls on a tiny ring for a line that goes round twice" {
  masters = Drawing(fixtures.ruler(), [unsteady_curls(25)])
  expect survives_a_tiny_stroke(masters, tiny_stroke(true, 0))
}

test "a line that's shrunk to the middle of a tiny ring is still a line" {
  masters = Drawing(fixtures.ruler(), [unsteady_curls(21)])
  expect survives_a_tiny_stroke(masters, tiny_stroke(true, 1))
}

test "an heir doesn't take a lone leaf on a tiny stroke for a line" {
  masters = Drawing(fixtures.ruler(), [fixtures.diamond()])
  row = row_of(masters, [tiny_stroke(each(true, false), 100), arc(100.0, 1.0)], 2, zeal: 0)
  ink = row[1].showpiece.ink()
  expect ink.size > 1 and ink.all(it => is_diamond(it))
}

test "a line that's shrunk to a knot on a tiny ring is still a line" {
  masters = Drawing(fixtures.ruler(), [unsteady_curls(280)])
  strokes = List.filled(4, arc(20.0, 1.0)) + [arc(100.0, 1.0)]
  expect row_of(masters, strokes, 5, zeal: 40).all(pupil => is_unbroken(pupil))
}

// A closed round mark that stands on the middle of the ruler.
fn bead(radius: F64) -> Line {
  round = arc(radius, 1.0).map(point => Point(point.x, point.y - 20.0 - radius))
  round[..120] + [round[0]]
}

test "a bead on a small ring isn't unrolled into a line" {
  masters = Drawing(fixtures.ruler(), [bead(20.0)])
  ink = row_of(masters, [arc(30.0, 1.0), arc(100.0, 1.0)], 2, zeal: 0)[1].showpiece.ink()
  expect ink.size > 1 and ink.all(it => line.length(it).is_near(125.7, 2.0))
}

// What an heir draws on a ring, if the one before him left these marks on the ruler.
fn inherited(marks: List<Line>) -> List<Line> {
  learned = Lesson(Drawing(fixtures.ruler(), marks), is_heir: true)
  work.decorate(learned, track_of(arc(127.0, 1.0))).ink()
}

test "an heir doesn't draw a long mark all the way round, or join dashes up" {
  ink = inherited(each([through([(250, 188), (350, 188)])], List.filled_by(5, i => through([
    (110 + 80 * i, 188),
    (166 + 80 * i, 188),
  ]))))

  expect not ink.is_empty() and ink.all(it => not line.is_loop(it))
}

test "every heir draws just as many running lines as he was shown, on rings of any size" (
  seed: u16,
  has_line: Bool,
  sizes: (u8, u8),
  zeal: Zeal,
) {
  set_time_limit(120s)
  ink = if has_line { unsteady_curls(seed) } else { bead(5.0 + F64(sizes.0) / 12.0) }
  strokes = List.filled(11, tiny_stroke(true, sizes.1)) + [arc(100.0, 1.0)]
  row = row_of(Drawing(fixtures.ruler(), [ink]), strokes, 12, zeal: zeal)
  for pupil in row { expect pupil.showpiece.running_count() == Int(has_line) }
}

test "an heir studies all the marks that he was shown, and no ink between them" (
  length: u8,
  gap: u8,
) {
  (long, pitch) = (10 + Int(length) / 2, 14 + Int(length) / 2 + Int(gap))
  starts = List.filled_by((380 - long) / pitch + 1, i => 110 + pitch * i)
  ink = starts.map(x => through([(x, 188), (x + long, 188)]))
  studied = Lesson(Drawing(fixtures.ruler(), ink), is_heir: true).ribbon
  expect studied.strands.size == ink.size
  expect studied.strands.all(it => it.all(point => 0 <= point.step() < studied.steps.size))
}

test "a ring closes when curls lie across the start of the one it was learned from" {
  expect closes_three_times(0, 0)
  expect closes_three_times(16, 41)
}

test "a slip that touches the next turn of a spiral isn't taken for part of that turn" {
  masters = Drawing(track_of(samples.guide()), Sample.braid.ink())
  last = row_of(masters, [Shape.spiral.stroke()], 6)[5]
  expect last.lesson.ribbon.strands.all(strand => strand.all(point => point.along.abs() < 40.0))
}

// A tap beside the samples' guide: how far along it is, and how far to the left.
data Tap { along: u8, across: Across }
type Across = Int where -40 <= it <= 40
type Taps = List<Tap> where 1 <= it.size <= 3

fn Tap.place(self) -> Point {
  guide = track_of(samples.guide())
  (place, heading) = guide.pose(F64(@along) / 255.0 * F64(guide.steps()))
  place.plus(heading.left().times(F64(@across)))
}

fn tapped(sample: Sample, places: [Point]) -> Drawing {
  Drawing(track_of(samples.guide()), sample.ink() + places.map(it => tap_at(it)))
}

// Every line that came from a blot is a whole blot, which is traced to a whole blot in the picture
// before. On a closed stroke, the running lines are loops.
fn keeps_blots_whole(pupil: Apprentice) -> Bool {
  (ink, guide) = (pupil.showpiece.ink(), pupil.showpiece.guide)
  given = pupil.example.ink().filter(it => is_whole_blot(it)).flat_map(it => it)
  var copies = 0
  for part in pupil.showpiece.patches {
    found = trace.follow(pupil.showpiece, part.stretch.at, pupil.example.guide) else return false
    for i, source in found.source {
      if not source.any(point => given.has(point)) { continue }
      if not (is_whole_blot(source) and is_whole_blot(found.copied[i])) { return false }
      if not ink.has(found.copied[i]) { return false }
      copies += 1
    }
  }

  others = ink.filter(it => not is_whole_blot(it))
  running = others.filter(it => line.length(it) > line.length(guide.line()) / 2.0)
  copies == ink.size - others.size
    and not running.is_empty()
    and (not guide.is_closed or running.all(it => it.first() == it.last()))
}

test "blots stay whole and lines close, wherever the taps fall" (
  sample: Sample,
  taps: Taps,
  shape: Shape,
  zeal: Zeal,
) {
  set_time_limit(120s)
  masters = tapped(sample, taps.map(it => it.place()))
  for pupil in row_of(masters, [shape.stroke()], 6, zeal: zeal) { expect keeps_blots_whole(pupil) }
}

test "two blots in the same place stay two blots" {
  set_time_limit(120s)
  masters = tapped(Sample.zigzag, [Point(60.0, 220.0), Point(60.0, 220.0)])
  for pupil in row_of(masters, [Shape.ring.stroke()], 2) { expect keeps_blots_whole(pupil) }
}

test "a tap at the edge of the sheet drops a whole blot" {
  dropped = tap_at(Point(each(0.0, 3.0, 320.0, 640.0), each(0.0, 220.0, 440.0)))
  expect is_whole_blot(dropped) and dropped.all(point => sheet.has(point))
}

test "a small mark that's drawn by hand isn't torn inside a corner either" {
  set_time_limit(120s)
  shift = Point(each(0.0, 30.0), 60.0)
  inside = fixtures.diamond().map(point => point.plus(shift))
  masters = with_ink(waves(), [inside])
  for pupil in row_of(masters, [each(Shape.frame, Shape.heart).stroke()], 6) {
    marks = pupil.showpiece.ink().filter(it => line.length(it) < 600.0)
    expect pupil.showpiece.ink().all(it => it.first() == it.last())
    expect not marks.is_empty() and marks.all(it => is_diamond(it))
  }
}

fn is_diamond(ink: Line) -> Bool {
  corners = line.resampled(ink, 4)
  diagonal = line.length(ink) / 4.0 * (2.0).sqrt()
  [0, 1].all(i => corners[i].distance(corners[i + 2]).is_near(diagonal, 1.0))
}

// Each blot that he drew, with the blot in his example that it's traced to.
fn traced_blots(pupil: Apprentice) -> List<(Line, Line)> {
  traced_lines(pupil).filter(it => is_whole_blot(it.0))
}

// A blot grows by the zeal, but only until its far side is 78 from the guide.
fn due_growth(source: Line, guide: Track, zeal: Zeal) -> F64 {
  foot = guide.line()[..guide.steps()].min_by(it => it.distance(source[0])) else panic("no guide")
  reach = source.map(point => point.distance(foot)).max() else 0.0
  (78.0 / reach).clamp(1.0, 1.0 + F64(zeal) / 100.0)
}

fn hands_blots_down(row: [Apprentice], zeal: Zeal) -> Bool {
  for i, pupil in row {
    pairs = traced_blots(pupil)
    if pairs.is_empty() { return false }
    for (ink, source) in pairs {
      due = due_growth(source, pupil.example.guide, if i == 0 { 0 } else { zeal })
      if not (blot_scale(ink) / blot_scale(source)).is_near(due, 0.01) { return false }
    }
  }

  true
}

test "Pip copies every lone blot, and each frame has one that's grown by the zeal" (
  sample: Sample,
  taps: Taps,
  shapes: (Shape, Shape),
  zeal: Zeal,
) {
  set_time_limit(120s)
  masters = tapped(sample, taps.map(it => it.place()))
  strokes = List.filled(3, shapes.0.stroke()) + List.filled(3, shapes.1.stroke())
  row = row_of(masters, strokes, 6, zeal: zeal)
  sources = traced_blots(row[0]).map(pair => pair.1)
  expect masters.ink().all(it => sources.has(it) or not is_whole_blot(it))
  expect hands_blots_down(row, zeal)
}

test "a blot reaches every frame of a star or a figure of eight too" (
  sample: Sample,
  tap: Tap,
  seed: u16,
  zeal: Zeal,
) {
  set_time_limit(120s)
  stroke = (if seed % 4 == 0 { Figure.eight } else { Figure.star }).stroke(seed)
  row = row_of(tapped(sample, [tap.place()]), [stroke], 6, zeal: zeal)
  expect hands_blots_down(row, zeal) and row.all(pupil => keeps_blots_whole(pupil))
}

test "a blot adds one odd bit, even on top of the example's own slip" {
  set_time_limit(120s)
  place = each(Point(205.0, 100.0), Point(225.0, 70.0), Point(40.0, 300.0), Point(80.0, 110.0))
  expect Lesson(tapped(each(Sample.all), [place])).odd_bits == 2
}

test "a blot on the example's corner goes on all four of a frame's, and on a ring too" {
  masters = tapped(Sample.curls, [Point(65.0, 95.0)])
  blots = traced_blots(row_of(masters, [Shape.frame.stroke()], 1)[0]).map(pair => pair.0[0])
  for corner in Shape.frame.stroke()[1..5] {
    expect blots.count(it => it.distance(corner) < 25.0) == 1
  }

  expect hands_blots_down(row_of(masters, [Shape.ring.stroke()], 2), 25)
}

test "blots never become so many that an heir takes them for the pattern" {
  set_time_limit(120s)
  masters =
    tapped(Sample.zigzag, List.filled(each(1, 3), each(Point(60.0, 220.0), Point(65.0, 95.0))))
  expect hands_blots_down(
    row_of(masters, [each(Shape.ring, Shape.frame).stroke()], 12, zeal: 20),
    20,
  )
}

test "blots are the pattern if there are three, and one for every 100 of the line" {
  (length, count, is_dotted) =
    each((400, 3, false), (400, 4, true), (120, 2, false), (120, 3, true))
  guide = track_of(fixtures.through([(100, 200), (100 + length, 200)]))
  ink = List.filled_by(count, i => tap_at(Point(F64(110 + i * length / count), 180.0)))
  expect Lesson(Drawing(guide, ink)).ribbon.lone_blots().size == if is_dotted { 0 } else { count }
}

test "a grown tendril stays with its own turn of a spiral" {
  set_time_limit(120s)
  row = row_of(tapped(Sample.vine, []), [Shape.spiral.stroke()], 6)
  expect row.map(pupil => pupil.lesson.slips.size) == [1, 1, 2, 3, 4, 5]
}

// A long level mark on the ruler: where it starts, how long it is and how far from the line.
data Rule { start: u8, length: u8, height: u8 }
type Rules = List<Rule> where 1 <= it.size <= 3

fn ruled(rules: [Rule], blot_at: Int) -> Drawing {
  marks = rules.map(rule => {
    (from, y) = (100 + Int(rule.start), 220 + Int(rule.height) / 8)
    through([(from, y), (min(from + 50 + Int(rule.length), 500), y)])
  })

  with_ink(waves(), marks + [tap_at(Point(F64(blot_at), 175.0))])
}

test "Pip copies a blot when a long mark runs beside most of the line" {
  rules = [Rule { start: 29, length: 0, height: 0 }, Rule { start: 138, length: 212, height: 0 }]
  pip = row_of(ruled(rules, 110), [each(Shape.arch, Shape.ring).stroke()], 1)[0]
  expect not pip.showpiece.blots().is_empty()
}

test "a blot reaches every frame, whatever long marks lie beside the line" (
  rules: Rules,
  place: u8,
  shape: Shape,
) {
  set_time_limit(120s)
  row = row_of(ruled(rules, 110 + Int(place) * 3 / 2), [shape.stroke()], 3)

  // A very long mark is a second running line, and Pip says so if the blot is beyond its ends.
  if row[0].showpiece.running_count() > 1 and row[0].lesson.blots_left_out == 1 { return }
  for pupil in row { expect not pupil.showpiece.blots().is_empty() }
}

// What he drew besides his running lines.
fn marks_by(pupil: Apprentice) -> List<Line> {
  pupil.showpiece.ink()[pupil.showpiece.running_count()..]
}

test "a lone long mark is in every frame, however it grows" (
  length: u8,
  place: u8,
  height: u8,
  shape: Shape,
  zeal: Zeal,
) {
  set_time_limit(120s)
  long = 52 + Int(length) * 248 / 255
  from = 90 + Int(place) * (460 - long) / 255
  masters = beside_the_long_wave([dash(from, from + long, 156 + Int(height) / 2)])
  for pupil in row_of(masters, [shape.stroke()], 8, zeal: zeal) {
    expect pupil.showpiece.running_count() == 1
    expect marks_by(pupil).any(it => not line.is_loop(it))
  }
}

// It stops at the first frame that has too many, since the next could take minutes.
fn keeps_its_number(masters: Drawing, stroke: Line, zeal: Zeal) -> Bool {
  onto = Track.of(stroke) else return true
  var row = Row(masters, zeal)
  for i in 0..12 {
    row.take_on(onto)
    if row.apprentices[i].showpiece.ink().size > 2 * row.apprentices[0].showpiece.ink().size {
      return false
    }
  }

  true
}

test "handing on never multiplies the pattern on a stroke that goes over itself" (
  pattern: Pattern,
  tangle: Tangle,
  seed: u16,
  zeal: Zeal,
) {
  set_time_limit(120s)
  expect keeps_its_number(pattern.example(seed), tangle.stroke(seed), zeal)
}

test "nor does it on any other stroke" (pattern: Pattern, figure: Figure, seed: u16, zeal: Zeal) {
  set_time_limit(120s)
  expect keeps_its_number(pattern.example(seed), figure.stroke(seed), zeal)
}

test "hoops don't pile up in the points of a star" {
  set_time_limit(120s)
  hoops = List.filled_by(11, i => fixtures.hoop(95 + 45 * i, 255))
  masters = beside_the_long_wave(hoops)
  expect keeps_its_number(masters, Figure.star.stroke(136), 5)
}

// These were measured on a page that its owner liked. Almost any change to a frame would move one.
table ink_in_six_frames(sample: Sample) -> List<Int> {
  :curls  => [15655, 21726, 15615, 13215, 18398]
  :zigzag => [13430, 17884, 13388, 11353, 14825]
  :vine   => [18236, 24694, 18542, 15118, 20664]
  :braid  => [16365, 22612, 16355, 13379, 19944]
}

test "the ready-made examples keep their look on the ready-made shapes" {
  set_time_limit(120s)
  sample = each(Sample.all)
  for i, shape in Shape.all {
    ink = row_of(tapped(sample, []), [shape.stroke()], 6).flat_map(it => it.showpiece.ink())
    expect ink.sum(it => line.length(it)).is_near(F64(ink_in_six_frames(sample)[i]), 0.5)
  }
}

// A circle that's drawn three times round, with a radius that wanders between 117 and 123.
fn wandering_coil(seed: Int) -> Line {
  var rng = random.new(seed)
  (pace, phase, points) = (0.5 + 12.0 * rng.float(), 6.3 * rng.float(), 120 + rng.below(700))
  List.filled_by(points + 1, i => {
    turns = 3.0 * F64(i) / F64(points)
    radius = 120.0 + 3.0 * (pace * turns + phase).sin()
    sheet.kept_on(sheet.middle.plus(shapes.polar(radius, tau * (turns - 0.25))))
  })
}

fn keeps_half_of_the_dots(stroke: Line) -> Bool {
  dots = List.filled_by(16, i => tap_at(Point(F64(95 + 30 * i), 190.0)))
  row = row_of(beside_the_long_wave(dots), [stroke], 6)
  row.all(pupil => 2 * pupil.showpiece.blots().size >= row[0].showpiece.blots().size)
}

test "dots beside a wave don't dwindle down the row either" {
  set_time_limit(120s)
  expect keeps_half_of_the_dots(wandering_coil(each(100..120)))
}
