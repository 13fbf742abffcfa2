import math { tau }
import ./drawing { Drawing }
import ./fixtures {
  Style, arc, copy_of, dash, long_wave, on_the_long_guide, ruler, through, track_of, wave,
}
import ./lesson { Lesson }
import ./line { Line }
import ./masters_ink
import ./measures { is_loop }
import ./point { Point }
import ./shapes { polar }

// Bends the long guide's 500 into a ring about (300, 220).
fn wrapped(stroke: [Point]) -> Line {
  stroke.map(it => Point(300.0, 220.0).plus(polar(300.0 - it.y, tau * (it.x - 70.0) / 500.0)))
}

fn ends_of(stroke: [Point]) -> Line { [stroke[0], stroke[stroke.size - 1]] }

// The dash starts near where the pen was lifted, or stops near where it came down again.
test "a line is carried on by the nearest stroke, wherever a dash is and whenever it was drawn" (
  lift: u8,
  width: u8,
  place: (u8, u8),
  order: u8,
  is_ahead: Bool,
  is_round: Bool,
) {
  set_time_limit(120s)
  from = 200 + 2 * (Int(lift) / 3)
  to = from + 8 + 2 * (Int(width) % 10)
  (before, after) = (long_wave(70, from), long_wave(to, 570))
  (x, y) = (Int(place.0) % 41 - 20, 180 + Int(place.1) % 81)
  mark = if is_ahead { dash(from + x, from + x + 80, y) } else { dash(to + x - 80, to + x, y) }
  (lifted, resumed) = (before[before.size - 1], after[0])
  gap = lifted.distance(resumed)
  rival = if is_ahead { mark[0].distance(lifted) } else { mark[mark.size - 1].distance(resumed) }
  if gap > 34.0 or rival < gap + 2.0 { return }

  var ink: List<Line> = [before, after]
  ink.insert(Int(order) % 3, mark)
  if order >= 128 { ink = ink.map(it => it.reversed()) }
  example = if is_round {
    Drawing(track_of(arc(80.0, 1.0)), ink.map(it => wrapped(it)))
  } else {
    on_the_long_guide(ink)
  }

  learned = masters_ink.study(example)
  expect learned.running_count() == 1
  [kept] = learned.strands.filter(it => ribbon.lies_within(it, learned.steps.size))
    else panic("there's one mark")
  drawn = ends_of(if is_round { wrapped(mark) } else { mark })
  expect [drawn, drawn.reversed()].has(ends_of(kept.map(it => it.origin)))
}

test "a ring closes even if the pen was lifted in the middle of the example" {
  second = wave(each(290, 300, 316), 500, 10.0)
  ink = [wave(100, 300, 10.0), if each(true, false) { second } else { second.reversed() }]
  [round] = copy_of(Drawing(ruler(), ink), track_of(arc(130.0, 1.0))).ink() else panic("one line")
  expect is_loop(round)
}

test "a ring closes even if the pen was lifted twice, close together" {
  ink = [wave(100, 280, 10.0), wave(280, 320, 10.0), wave(320, 500, 10.0)]
  [round] = copy_of(Drawing(ruler(), ink), track_of(arc(130.0, 1.0))).ink() else panic("scraps")
  expect is_loop(round)
}

// How many points the pen draws before it's lifted, and how far off it is when it comes down again.
data Lift { after: u8, miss: (i8, i8) }

test "a line closes on a ring however often the pen was lifted from it" (
  lifts: List<Lift>,
  seed: u16,
) {
  set_time_limit(120s)
  whole = each(Style.curly, :wavy).example(seed)
  var rest = if seed % 2 == 0 { whole.ink()[0] } else { whole.ink()[0].reversed() }
  var ink = List<Line>()
  for lift in lifts {
    drawn = 6 + Int(lift.after) / 4
    if drawn + 6 > rest.size { break }
    ink.push(rest[..drawn + 1])
    rest = rest[drawn..]
    rest[0] = rest[0].plus(Point(F64(lift.miss.0), F64(lift.miss.1)).times(1.0 / 32.0))
  }

  example = Drawing(whole.guide, ink + [rest])
  [round] = copy_of(example, track_of(arc(130.0, 1.0))).ink() else panic("scraps")
  expect is_loop(round)
}

test "ticks that are drawn side by side aren't joined up" (gap: u8) {
  ink = List.filled_by(60, i => through([
    (110 + i * (3 + Int(gap) % 4), 180),
    (110 + i * (3 + Int(gap) % 4), 195),
  ]))
  expect Lesson(Drawing(ruler(), ink)).ribbon.strands.size == 60
}
