import math { tau }
import ./fixtures { Style, arc, ruler, through, track_of, wave, waves }
import ./point { Point }
import ./shapes { Shape, polar }

fn copy_of(example: Drawing, stroke: Track) -> Work { decorate(Lesson(example), stroke) }

fn is_loop(ink: Line) -> Bool { ink.size > 2 and ink.first() == ink.last() }

fn longest_segment(ink: Line) -> F64 {
  List.filled_by(ink.size - 1, i => ink[i].distance(ink[i + 1])).max() else 0.0
}

test "a short example covers a long stroke with one smooth wave, in the same rhythm" {
  example = Drawing(track_of(through([(100, 200), (260, 200)])), [wave(100, 260, 10.0)])

  [ink] = copy_of(example, track_of(through([(0, 50), (600, 50)]))).ink() else panic("one line")
  expect longest_segment(ink) < 4.5
  expect ink.all(point => (point.y - 50.0).abs() <= 10.1)

  var crests = 0
  for i in 1..ink.size {
    if ink[i - 1].y > 42.0 and ink[i].y <= 42.0 { crests += 1 }
  }

  expect 14 <= crests <= 15
}

test "a ring of any size gets one closed loop, with no jump in it" (size: u8) {
  ring = track_of(arc(22.0 + F64(size) * 0.7, 1.0))
  [ink] = copy_of(waves(), ring).ink() else panic("one line")
  expect is_loop(ink) and longest_segment(ink) < 7.0
}

test "two running lines make two loops" {
  example = Drawing(ruler(), [wave(100, 500, 6.0), through([(480, 180), (120, 180)])])

  ink = copy_of(example, track_of(arc(90.0, 1.0))).ink()
  expect ink.size == 2 and ink.all(it => is_loop(it))
}

test "an open stroke's decoration stays open" {
  [ink] = copy_of(waves(), track_of(arc(100.0, 0.9))).ink() else panic("one line")
  expect ink[0].distance(ink[ink.size - 1]) > 40.0
}

test "corners are copied from the corner, and the straights between them from straights" {
  guide = track_of(through([(0, 50), (300, 50), (300, 350)]))
  example = Drawing(guide, [through([(0, 40), (310, 40), (310, 350)])])
  square =
    track_of(through([(200, 100), (300, 100), (300, 300), (100, 300), (100, 100), (200, 100)]))
  done = copy_of(example, square)
  for t, origin in done.origins {
    here = square.stations[t].bend
    if here.sharp > 70.0 { expect guide.stations[origin].bend.terrain() == :corner }
    if here.broad.abs() < 1.0 { expect guide.stations[origin].bend.terrain() == :straight }
  }
}

test "a bend to the left is copied from a bend to the left" {
  // The guide goes over a hill, which bends to the right, and then through a valley.
  hill = arc(80.0, 0.5).map(point => Point(380.0 - point.y, 520.0 - point.x))
  valley = hill.map(point => Point(point.x - 160.0, 440.0 - point.y))
  guide = track_of(hill + valley)
  example = Drawing(guide, [guide.line()])
  stroke = track_of(each(hill, valley))
  done = copy_of(example, stroke)
  expect guide.stations[done.origins[30]].bend.difference(stroke.stations[30].bend) < 5.0
}

test "all the ink is a copy of ink in the example" {
  example = waves()
  [shown] = example.ink() else panic("one line")
  for part in copy_of(example, track_of(arc(130.0, 1.0))).patches {
    for piece in part.pieces() {
      for i, origin in piece.origins {
        expect shown.any(point => point.distance(origin) < 2.0)
        height = piece.points[i].distance(Point(300.0, 220.0)) - 130.0
        expect height.is_near(200.0 - origin.y, 3.0)
      }
    }
  }
}

test "a slip is copied whole, about as often as the example has it" {
  (radius, copies) = each((40.0, 1), (64.0, 1), (127.0, 2), (191.0, 3))
  ink = copy_of(fixtures.waves_with_a_diamond(), track_of(arc(radius, 1.0))).ink()
  expect ink.size == 1 + copies
  expect ink.count(it => line.length(it).is_near(33.9, 0.5)) == copies
}

test "a flourish at the example's corner goes on every corner, and not on a ring" {
  guide = track_of(through([(0, 50), (300, 50), (300, 350)]))
  flourish = through([(312, 38), (330, 30), (320, 20), (312, 38)])
  example = Drawing(guide, [through([(0, 44), (306, 44), (306, 350)]), flourish])
  square = through([(200, 100), (300, 100), (300, 300), (100, 300), (100, 100), (200, 100)])
  expect copy_of(example, track_of(square)).ink().size == 5
  expect copy_of(example, track_of(arc(130.0, 1.0))).ink().size == 1
}

test "a ring closes even if the pen was lifted in the middle of the example" {
  second = wave(each(290, 300, 316), 500, 10.0)
  ink = [wave(100, 300, 10.0), if each(true, false) { second } else { second.reversed() }]
  [round] = copy_of(Drawing(ruler(), ink), track_of(arc(130.0, 1.0))).ink() else panic("one line")
  expect is_loop(round)
}

// Two zigzags that meet on the guide every `half` units.
fn braid(half: Int) -> Drawing {
  strands = [8, -8].map(height => {
    through(
      List.filled_by(
        800 / half + 1,
        i => (100 + i * half / 2, 200 + [0, height, 0, -height][i % 4]),
      )
    )
  })

  Drawing(ruler(), strands)
}

test "a braid that ends just where its strands cross still closes for the next apprentice" {
  handed = copy_of(braid(16), track_of(through([(0, 50), (108, 50)]))).drawing()
  learned = Lesson(handed, is_heir: each(true, false))
  expect decorate(learned, track_of(arc(130.0, 1.0))).ink().all(it => is_loop(it))
}

test "each strand of a braid runs from end to end, wherever it's cut" (extra: u8) {
  end = 100 + 2 * Int(extra)
  ink = copy_of(braid(each(16, 24)), track_of(through([(0, 50), (end, 50)]))).ink()
  expect ink.size == 2
  expect ink.all(it => (it[0].x - it[it.size - 1].x).abs().is_near(F64(end), 8.0))
}

test "a line that goes out and back without a lift makes two loops" {
  back = wave(each(100, 110), 498, -10.0).reversed()
  example = Drawing(ruler(), [wave(100, 500, 10.0) + back])
  ink = copy_of(example, track_of(arc(130.0, 1.0))).ink()
  expect ink.all(it => is_loop(it))
  expect (ink.sum(it => line.length(it)) / line.length(wave(0, 816, 10.0))).is_near(2.0, 0.1)
}

test "a line that doubles back part of the way still makes one loop" (back: u8, size: u8) {
  (turn, height) = (180 + Int(back), 4 + Int(size) % 30)
  hook = through([(turn, 200 - height), (170, 200 - height), (170, 200 + height), (turn, 200)])
  example = Drawing(ruler(), [wave(100, turn, 8.0) + hook + wave(turn, 500, 8.0)])
  [ink] = copy_of(example, track_of(arc(40.0 + F64(size) / 2.0, 1.0))).ink() else panic("scraps")
  expect is_loop(ink)
}

test "a line that runs on past its start, round a closed guide, still makes one loop" (extra: u8) {
  turns = each(1.0, -1.0) * (0.97 + F64(extra) / 700.0)
  ink = List.filled_by(600, i => {
    angle = tau * turns * F64(i) / 599.0
    Point(300.0, 220.0).plus(polar(100.0 + 9.0 * (15.3 * angle).sin(), angle + 1.0))
  })

  example = Drawing(track_of(arc(100.0, 1.0)), [ink])
  [round] = copy_of(example, track_of(arc(150.0, 1.0))).ink() else panic("one line")
  expect is_loop(round)
}

test "a large closed shape beside the line is copied whole" {
  oval = arc(1.0, 1.0).map(it => Point(300.0 + (it.x - 300.0) * 90.0, 170.0 + (it.y - 220.0) * 9.0))
  example = Drawing(ruler(), [wave(100, 500, 6.0), oval[..120] + [oval[0]]])
  ink = copy_of(example, track_of(through([(0, 50), (600, 50)]))).ink()
  ovals = ink.filter(it => is_loop(it))
  expect ink.size == ovals.size + 1 and not ovals.is_empty()
  expect ovals.all(it => line.length(it).is_near(line.length(oval), 2.0))
}

// A level dash that starts so far along the ruler, and is so long and so high.
data Dash { start: u8, length: u8, height: u8 }
type Dashes = List<Dash> where it.size <= 8

fn Dash.ink(self) -> Line {
  (from, y) = (100 + Int(@start) * 3 / 2, 160 + Int(@height) / 3)
  through([(from, y), (min(from + 20 + Int(@length), 500), y)])
}

// Whether each end of each line was an end in the example too.
fn ends_only_where_the_pen_did(done: Work, example: Drawing) -> Bool {
  lifts = example.ink().flat_map(it => [it[0], it[it.size - 1]])
  var allowed: Line = []
  for piece in done.patches.flat_map(part => part.pieces()) {
    for i in [0, piece.points.size - 1] {
      if lifts.any(it => it.distance(piece.origins[i]) < 0.01) { allowed.push(piece.points[i]) }
    }
  }

  done.ink().all(it => is_loop(it) or (allowed.has(it[0]) and allowed.has(it[it.size - 1])))
}

test "on a ring, long marks end only where the pen was lifted, and a line among them closes" (
  dashes: Dashes,
  has_line: Bool,
  size: u8,
) {
  set_time_limit(120s)
  lines: List<Line> = if has_line { waves().ink() } else { [] }
  example = Drawing(ruler(), lines + dashes.map(it => it.ink()))
  done = copy_of(example, track_of(arc(22.0 + F64(size) / 2.0, 1.0)))
  expect ends_only_where_the_pen_did(done, example)
  if has_line { expect is_loop(done.ink()[0]) }
}

test "a ring closes even if more and more lines join the example, and none leaves" {
  (spacing, count, length) = each((60, 6, 400), (4, 12, 44))
  ink = List.filled_by(count, i => through([(100 + spacing * i, 200 - 3 * i), (520, 200 - 3 * i)]))
  guide = track_of(through([(100, 200), (100 + length, 200)]))
  done = copy_of(Drawing(guide, ink), track_of(arc(100.0, 1.0)))
  expect not done.ink().is_empty() and ends_only_where_the_pen_did(done, Drawing(guide, ink))
}

test "a circle that's smaller than a coin gets decoration that closes" {
  [ink] = copy_of(waves(), track_of(arc(each(8.0, 18.0), 1.0))).ink() else panic("one line")
  expect is_loop(ink)
}

test "two long marks that are far apart are copied as marks" {
  marks = [through([(110, 180), (200, 180)]), through([(390, 225), (490, 225)])]
  stroke = track_of(each(Shape.heart, Shape.ring).stroke())
  ink = copy_of(Drawing(ruler(), marks), stroke).ink()
  expect not ink.is_empty() and ink.all(it => not is_loop(it))
}

test "a ring closes when a long mark starts before the example's line does" {
  ink = [wave(each(120, 130, 140), 490, 10.0), through([(100, 155), (200, 155)])]
  drawn = copy_of(Drawing(ruler(), ink), track_of(Shape.ring.stroke())).ink()
  expect drawn.any(it => is_loop(it) and line.length(it) > 900.0)
}

test "an example of long marks never leaves a stroke bare" (dashes: Dashes, shape: Shape) {
  set_time_limit(120s)
  if dashes.is_empty() { return }
  example = Drawing(ruler(), dashes.map(it => it.ink()))
  expect not copy_of(example, track_of(shape.stroke())).ink().is_empty()
}

test "a stroke isn't left bare by a line that's single before its gap and double after it" {
  after = through([(325, 185), (403, 185)])
  example = Drawing(ruler(), [after, after, through([(100, 216), (248, 216)])])
  expect not copy_of(example, track_of(Shape.heart.stroke())).ink().is_empty()
}

test "a line along most of the guide closes on a ring, whatever marks lie beside it" (
  dashes: Dashes,
  ends: (u8, u8),
) {
  set_time_limit(120s)
  marks =
    dashes.map(dash => dash.ink().map(point => Point(point.x, 130.0 + F64(dash.height) / 16.0)))
  ink = [wave(100 + Int(ends.0) / 6, 500 - Int(ends.1) / 6, 10.0)] + marks
  done = copy_of(Drawing(ruler(), ink), track_of(arc(130.0, 1.0)))
  expect done.patches.all(part => part.lines.any(it => it.origins.all(point => point.y > 180.0)))
}

// A wavy line round the ring of radius 100, from one share of the way round to another.
fn wave_round(from: F64, to: F64) -> Line {
  List.filled_by(400, i => {
    angle = tau * (from + (to - from) * F64(i) / 399.0)
    Point(300.0, 220.0).plus(polar(100.0 + 8.0 * (15.0 * angle).sin(), angle - tau / 4.0))
  })
}

test "a ring closes when the example's line passes over the start of its closed guide" {
  example = Drawing(track_of(arc(100.0, 1.0)), [wave_round(-0.25, 0.25)])
  [ink] = copy_of(example, track_of(arc(150.0, 1.0))).ink() else panic("scraps")
  expect is_loop(ink)
}

test "a mark at the start of a closed guide is one odd bit" {
  mark = through([(285, 100), (300, 75), (315, 100), (300, 108), (285, 100)])
  example = Drawing(track_of(arc(100.0, 1.0)), [wave_round(0.5, 1.5), mark])
  expect Lesson(example).odd_bits == 1
}

test "it doesn't matter where on a closed guide the pencil went down" (start: u8, share: u8) {
  set_time_limit(120s)
  round = arc(100.0, 1.0)
  from = Int(start) % 120
  guide = track_of(round[from..] + round[1..from + 1])
  inked = if share < 192 { 0.4 + F64(share) / 400.0 } else { 1.0 }
  mark = fixtures.diamond().map(point => point.plus(Point(0.0, -78.0)))
  learned = Lesson(Drawing(guide, [wave_round(-inked / 2.0, inked / 2.0), mark]))
  expect learned.odd_bits == 1

  done = decorate(learned, track_of(arc(150.0, 1.0)))
  expect done.running_count() == 1 and done.ink().size > 1

  // Each stretch is still traced to the right part of the guide.
  for part in done.patches {
    expect guide.stations[done.origins[part.stretch.at]].point.distance(part.lines[0].origins[0])
      < 12.0
  }
}

test "a ring closes even if the pen was lifted twice, close together" {
  ink = [wave(100, 280, 10.0), wave(280, 320, 10.0), wave(320, 500, 10.0)]
  [round] = copy_of(Drawing(ruler(), ink), track_of(arc(130.0, 1.0))).ink() else panic("scraps")
  expect is_loop(round)
}

// How many points the pen draws before it's lifted, and how far off it is when it comes down again.
data Lift { after: u8, miss: (i8, i8) }

test "a line closes on a ring however often the pen was lifted from it" (
  lifts: List<Lift>,
  seed: u16,
) {
  set_time_limit(120s)
  whole = each(Style.curly, :wavy).example(seed)
  var rest = if seed % 2 == 0 { whole.ink()[0] } else { whole.ink()[0].reversed() }
  var ink = List<Line>()
  for lift in lifts {
    drawn = 6 + Int(lift.after) / 4
    if drawn + 6 > rest.size { break }
    ink.push(rest[..drawn + 1])
    rest = rest[drawn..]
    rest[0] = rest[0].plus(Point(F64(lift.miss.0), F64(lift.miss.1)).times(1.0 / 32.0))
  }

  example = Drawing(whole.guide, ink + [rest])
  [round] = copy_of(example, track_of(arc(130.0, 1.0))).ink() else panic("scraps")
  expect is_loop(round)
}

test "ticks that are drawn side by side aren't joined up" (gap: u8) {
  ink = List.filled_by(60, i => through([
    (110 + i * (3 + Int(gap) % 4), 180),
    (110 + i * (3 + Int(gap) % 4), 195),
  ]))
  expect Lesson(Drawing(ruler(), ink)).ribbon.strands.size == 60
}
