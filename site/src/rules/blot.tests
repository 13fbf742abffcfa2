// A blot comes out whole, and a lone one reaches every frame.
import ./drawing { Drawing }
import ./enlarge { Zeal }
import ./fixtures { Across, Figure, row_of, tap_at, tapped, through, track_of, waves, with_ink }
import ./lesson { Lesson }
import ./measures { blot_scale, is_diamond, is_whole_blot, traced_lines }
import ./row { Apprentice }
import ./samples { Sample }
import ./shapes { Shape }
import ./sheet
import ./trace
import ./track { Track }

// A tap beside the samples' guide: how far along it is, and how far to the left.
data Tap { along: u8, across: Across }

type Taps = List<Tap> where 1 <= it.size <= 3

fn Tap.place(self) -> Point {
  guide = track_of(samples.guide())
  (place, heading) = guide.pose(F64(@along) / 255.0 * F64(guide.steps()))
  place.plus(heading.left().times(F64(@across)))
}

// Every line that came from a blot is a whole blot, which is traced to a whole blot in the picture
// before. On a closed stroke, the running lines are loops.
fn keeps_blots_whole(pupil: Apprentice) -> Bool {
  (ink, guide) = (pupil.showpiece.ink(), pupil.showpiece.guide)
  given = pupil.example.ink().filter(it => is_whole_blot(it)).flat_map(it => it)
  var copies = 0
  for part in pupil.showpiece.patches {
    found = trace.follow(pupil.showpiece, part.stretch.at, pupil.example.guide) else return false
    for i, source in found.source {
      if not source.any(point => given.has(point)) { continue }
      if not (is_whole_blot(source) and is_whole_blot(found.copied[i])) { return false }
      if not ink.has(found.copied[i]) { return false }
      copies += 1
    }
  }

  others = ink.filter(it => not is_whole_blot(it))
  running = others.filter(it => line.length(it) > line.length(guide.line()) / 2.0)
  copies == ink.size - others.size
    and not running.is_empty()
    and (not guide.is_closed or running.all(it => it.first() == it.last()))
}

test "blots stay whole and lines close, wherever the taps fall" (
  sample: Sample,
  taps: Taps,
  shape: Shape,
  zeal: Zeal,
) {
  set_time_limit(120s)
  masters = tapped(sample, taps.map(it => it.place()))
  for pupil in row_of(masters, [shape.stroke()], 6, zeal: zeal) { expect keeps_blots_whole(pupil) }
}

test "two blots in the same place stay two blots" {
  set_time_limit(120s)
  masters = tapped(Sample.zigzag, [Point(60.0, 220.0), Point(60.0, 220.0)])
  for pupil in row_of(masters, [Shape.ring.stroke()], 2) { expect keeps_blots_whole(pupil) }
}

test "a tap at the edge of the sheet drops a whole blot" {
  dropped = tap_at(Point(each(0.0, 3.0, 320.0, 640.0), each(0.0, 220.0, 440.0)))
  expect is_whole_blot(dropped) and dropped.all(point => sheet.has(point))
}

test "a diamond isn't torn inside a corner, any more than a blot is" {
  set_time_limit(120s)
  shift = Point(each(0.0, 30.0), 60.0)
  inside = fixtures.diamond().map(point => point.plus(shift))
  masters = with_ink(waves(), [inside])
  for pupil in row_of(masters, [each(Shape.frame, Shape.heart).stroke()], 6) {
    marks = pupil.showpiece.ink().filter(it => line.length(it) < 600.0)
    expect pupil.showpiece.ink().all(it => it.first() == it.last())
    expect not marks.is_empty() and marks.all(it => is_diamond(it))
  }
}

// Each blot that he drew, with the blot in his example that it's traced to.
fn traced_blots(pupil: Apprentice) -> List<(Line, Line)> {
  traced_lines(pupil).filter(it => is_whole_blot(it.0))
}

// A blot grows by the zeal, but only until its far side is 78 from the guide.
fn due_growth(source: Line, guide: Track, zeal: Zeal) -> F64 {
  foot = guide.line()[..guide.steps()].min_by(it => it.distance(source[0])) else panic("no guide")
  reach = source.map(point => point.distance(foot)).max() else 0.0
  (78.0 / reach).clamp(1.0, 1.0 + F64(zeal) / 100.0)
}

fn hands_blots_down(row: [Apprentice], zeal: Zeal) -> Bool {
  for i, pupil in row {
    pairs = traced_blots(pupil)
    if pairs.is_empty() { return false }
    for (ink, source) in pairs {
      due = due_growth(source, pupil.example.guide, if i == 0 { 0 } else { zeal })
      if not (blot_scale(ink) / blot_scale(source)).is_near(due, 0.01) { return false }
    }
  }

  true
}

test "Pip copies every lone blot, and each frame has one that's grown by the zeal" (
  sample: Sample,
  taps: Taps,
  shapes: (Shape, Shape),
  zeal: Zeal,
) {
  set_time_limit(120s)
  masters = tapped(sample, taps.map(it => it.place()))
  strokes = List.filled(3, shapes.0.stroke()) + List.filled(3, shapes.1.stroke())
  row = row_of(masters, strokes, 6, zeal: zeal)
  sources = traced_blots(row[0]).map(pair => pair.1)
  expect masters.ink().all(it => sources.has(it) or not is_whole_blot(it))
  expect hands_blots_down(row, zeal)
}

test "a blot reaches every frame of a star or a figure of eight" (
  sample: Sample,
  tap: Tap,
  seed: u16,
  zeal: Zeal,
) {
  set_time_limit(120s)
  stroke = (if seed % 4 == 0 { Figure.eight } else { Figure.star }).stroke(seed)
  row = row_of(tapped(sample, [tap.place()]), [stroke], 6, zeal: zeal)
  expect hands_blots_down(row, zeal) and row.all(pupil => keeps_blots_whole(pupil))
}

test "a blot adds one odd bit, even on top of the example's own slip" {
  set_time_limit(120s)
  place = each(Point(205.0, 100.0), Point(225.0, 70.0), Point(40.0, 300.0), Point(80.0, 110.0))
  expect Lesson(tapped(each(Sample.all), [place])).odd_bits == 2
}

test "a blot on the example's corner goes on all four of a frame's, and on a ring too" {
  masters = tapped(Sample.curls, [Point(65.0, 95.0)])
  blots = traced_blots(row_of(masters, [Shape.frame.stroke()], 1)[0]).map(pair => pair.0[0])
  for corner in Shape.frame.stroke()[1..5] {
    expect blots.count(it => it.distance(corner) < 25.0) == 1
  }

  expect hands_blots_down(row_of(masters, [Shape.ring.stroke()], 2), 25)
}

test "blots never become so many that an heir takes them for the pattern" {
  set_time_limit(120s)
  masters =
    tapped(Sample.zigzag, List.filled(each(1, 3), each(Point(60.0, 220.0), Point(65.0, 95.0))))
  expect hands_blots_down(
    row_of(masters, [each(Shape.ring, Shape.frame).stroke()], 12, zeal: 20),
    20,
  )
}

// A long level mark on the ruler: where it starts, how long it is and how far from the line.
data Rule { start: u8, length: u8, height: u8 }

type Rules = List<Rule> where 1 <= it.size <= 3

fn ruled(rules: [Rule], blot_at: Int) -> Drawing {
  marks = rules.map(rule => {
    (from, y) = (100 + Int(rule.start), 220 + Int(rule.height) / 8)
    through([(from, y), (min(from + 50 + Int(rule.length), 500), y)])
  })

  with_ink(waves(), marks + [tap_at(Point(F64(blot_at), 175.0))])
}

test "Pip copies a blot when a long mark runs beside most of the line" {
  rules = [Rule { start: 29, length: 0, height: 0 }, Rule { start: 138, length: 212, height: 0 }]
  pip = row_of(ruled(rules, 110), [each(Shape.arch, Shape.ring).stroke()], 1)[0]
  expect not pip.showpiece.blots().is_empty()
}

test "a blot reaches every frame, whatever long marks lie beside the line" (
  rules: Rules,
  place: u8,
  shape: Shape,
) {
  set_time_limit(120s)
  row = row_of(ruled(rules, 110 + Int(place) * 3 / 2), [shape.stroke()], 3)

  // A very long mark is a second running line, and Pip says so if the blot is beyond its ends.
  if row[0].showpiece.running_count() > 1 and row[0].lesson.blots_left_out == 1 { return }
  for pupil in row { expect not pupil.showpiece.blots().is_empty() }
}
