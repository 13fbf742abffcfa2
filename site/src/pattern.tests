// Dots are a pattern, and handing on never multiplies a pattern.
import math { tau }
import test_tabs { wait }
import ./hands {
  draw, frames, ink_in, open_fresh, open_saved, open_with_a_level_guide, press, remark, tap,
}
import ./rules/fixtures { long_guide, long_wave, tap_at, through }
import ./rules/line
import ./rules/measures { is_whole_blot }
import ./rules/point { Point }
import ./rules/shapes { polar }
import ./rules/sheet
import ./rules/workshop { Workshop }

with test_tabs

test "a dotted example makes a dotted ring" {
  set_time_limit(120s)
  tab = open_with_a_level_guide()
  for x in 120..=480 by 40 { tap(tab, x, 180) }
  wait(1s)
  expect remark(tab) == "“Not a flaw in it! I'll keep it just so.”"
  dots = ink_in(tab, "#sheet")
  expect 22 <= dots.size <= 26 and dots.all(it => is_whole_blot(it))
  for i, dot in dots { expect dot[0].distance(dots[(i + 1) % dots.size][0]) <= 50.0 }
}

fn are_like_the_first(counts: [Int]) -> Bool {
  counts.all(count => counts[0] <= 2 * count and count <= 2 * counts[0])
}

test "a vine that goes out and back twice has about as many leaves in all twelve frames" {
  set_time_limit(180s)
  tab = open_fresh()
  press(tab, "Vine")
  draw(tab, "#sheet", through([(120, 220), (520, 220), (120, 220), (520, 220), (120, 220)]))
  press(tab, "Hand it on")
  counts = frames(tab).map(ink => ink.size)
  expect 60 <= counts[0] <= 70 and are_like_the_first(counts)

  press(tab, "Seat Giles at the desk")
  for _ in 0..6 { press(tab, "Hand it on") }
  row = frames(tab, count: 12)
  expect are_like_the_first(row.map(ink => ink.size))

  tab.reload()
  wait(1s)
  expect frames(tab, count: 12) == row
}

test "dots on a circle that's drawn three times round are about as many in every frame" {
  set_time_limit(120s)
  dots = List.filled_by(16, i => tap_at(Point(F64(95 + 30 * i), 190.0)))
  coil = List.filled_by(361, i => {
    turns = F64(i) / 120.0
    sheet.middle.plus(polar(120.0 + 3.0 * (4.4 * turns).sin(), tau * (turns - 0.25)))
  })

  ink = [long_wave(70, 570)] + dots
  tab = open_saved(Workshop { ..Workshop(), guide: long_guide, ink, strokes: [coil] })
  press(tab, "Hand it on")
  row = frames(tab)
  counts = row.map(drawn => drawn.count(it => is_whole_blot(it)))
  expect 67 <= counts[0] <= 77 and are_like_the_first(counts)
  for i, drawn in row {
    expect line.is_loop(drawn[0]) and drawn.size == 1 + counts[i]
  }
}
