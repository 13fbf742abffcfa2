// What counts as the ordinary pattern, and that handing on never multiplies it.
import math { tau }
import random
import ./drawing { Drawing }
import ./enlarge { Zeal }
import ./fixtures { Figure, Pattern, Tangle, beside_the_long_wave, row_of, tap_at, track_of }
import ./lesson { Lesson }
import ./line { Line }
import ./point { Point }
import ./row { Row }
import ./shapes
import ./sheet
import ./track { Track }

test "blots are the pattern if there are three, and one for every 100 of the line" {
  (length, count, is_dotted) =
    each((400, 3, false), (400, 4, true), (120, 2, false), (120, 3, true))
  guide = track_of(fixtures.through([(100, 200), (100 + length, 200)]))
  ink = List.filled_by(count, i => tap_at(Point(F64(110 + i * length / count), 180.0)))
  expect Lesson(Drawing(guide, ink)).ribbon.lone_blots().size == if is_dotted { 0 } else { count }
}

// It stops at the first frame that has too many, since the next could take minutes.
fn keeps_its_number(masters: Drawing, stroke: Line, zeal: Zeal) -> Bool {
  onto = Track.of(stroke) else return true
  var row = Row(masters, zeal)
  for i in 0..12 {
    row.take_on(onto)
    if row.apprentices[i].showpiece.ink().size > 2 * row.apprentices[0].showpiece.ink().size {
      return false
    }
  }

  true
}

test "handing on never multiplies the pattern on a stroke that goes over itself" (
  pattern: Pattern,
  tangle: Tangle,
  seed: u16,
  zeal: Zeal,
) {
  set_time_limit(120s)
  expect keeps_its_number(pattern.example(seed), tangle.stroke(seed), zeal)
}

test "handing on never multiplies the pattern on a shape or a figure" (
  pattern: Pattern,
  figure: Figure,
  seed: u16,
  zeal: Zeal,
) {
  set_time_limit(120s)
  expect keeps_its_number(pattern.example(seed), figure.stroke(seed), zeal)
}

test "hoops don't pile up in the points of a star" {
  set_time_limit(120s)
  hoops = List.filled_by(11, i => fixtures.hoop(95 + 45 * i, 255))
  masters = beside_the_long_wave(hoops)
  expect keeps_its_number(masters, Figure.star.stroke(136), 5)
}

// A circle that's drawn three times round, with a radius that wanders between 117 and 123.
fn wandering_coil(seed: Int) -> Line {
  var rng = random.new(seed)
  (pace, phase, points) = (0.5 + 12.0 * rng.float(), 6.3 * rng.float(), 120 + rng.below(700))
  List.filled_by(points + 1, i => {
    turns = 3.0 * F64(i) / F64(points)
    radius = 120.0 + 3.0 * (pace * turns + phase).sin()
    sheet.kept_on(sheet.middle.plus(shapes.polar(radius, tau * (turns - 0.25))))
  })
}

fn keeps_half_of_the_dots(stroke: Line) -> Bool {
  dots = List.filled_by(16, i => tap_at(Point(F64(95 + 30 * i), 190.0)))
  row = row_of(beside_the_long_wave(dots), [stroke], 6)
  row.all(pupil => 2 * pupil.showpiece.blots().size >= row[0].showpiece.blots().size)
}

test "dots beside a wave don't dwindle down the row" {
  set_time_limit(120s)
  expect keeps_half_of_the_dots(wandering_coil(each(100..120)))
}
