// A lone mark is whole in every frame, beside blots and praise.
import test_tabs { BrowserTab }
import ./hands {
  draw, frame, frames, hand_on, judge_at, open_fresh, open_saved, open_with_example, press, remark,
  standings,
}
import ./rules/fixtures { dash, long_guide, long_wave, through }
import ./rules/line { Line }
import ./rules/measures { beside_one_loop, dashes_beside_one_line, is_whole_blot }
import ./rules/point { Point }
import ./rules/workshop { Workshop }

with test_tabs

test "a dash is in every frame, and it grows" {
  set_time_limit(120s)
  (from, shape) = each((280, "Ring"), (150, "Frame"))
  tab = open_with_example(long_guide, [long_wave(70, 570), dash(from, from + 60, 185)])
  hand_on(tab, shape)
  frames = List.filled_by(6, apprentice => beside_one_loop(frame(tab, apprentice)))
  expect frames.map(dashes => dashes.any(it => not line.is_loop(it))) == List.filled(6, true)
  longest = frames.map(dashes => dashes.map(it => line.length(it)).max() else 0.0)
  expect longest[1] > longest[0] * 1.2
}

fn zigzag_with(from: (Int, Int), to: (Int, Int)) -> BrowserTab {
  tab = open_fresh()
  press(tab, "Zigzag")
  draw(tab, "#example", through([from, to]))
  tab
}

// A dash is shorter on the inside of a bend, but a scrap of one is shorter still.
fn has_a_blot_and_a_dash(ink: [Line], is_closed: Bool) -> Bool {
  dashes = dashes_beside_one_line(ink, is_closed)
  ink.any(it => is_whole_blot(it)) and dashes.any(length => length > 45.0)
}

test "a dash beside the Zigzag is in every frame of the Frame and of the Spiral" {
  set_time_limit(120s)
  (from, to, shape) = each(((240, 150), (320, 150), "Frame"), ((350, 180), (350, 280), "Spiral"))
  tab = zigzag_with(from, to)
  for label in [shape, "Hand it on"] { press(tab, label) }
  expect frames(tab).map(ink => has_a_blot_and_a_dash(ink, shape == "Frame"))
    == List.filled(6, true)
}

test "copies of a blot don't crowd a dash out of twelve Rings" {
  set_time_limit(180s)
  tab = zigzag_with((420, 360), (520, 360))
  press(tab, "Seat Giles at the desk")
  for _ in 0..6 { press(tab, "Hand it on") }
  expect frames(tab, count: 12).map(ink => has_a_blot_and_a_dash(ink, true))
    == List.filled(12, true)
}

test "a long dash stays whole when the wave near it is praised" {
  set_time_limit(120s)
  ink = [long_wave(70, 570), dash(170, 450, 185)]
  tab = open_saved(Workshop { ..Workshop(), guide: long_guide, ink })
  press(tab, "Show odd bits")
  draw(tab, "#example", [long_wave(70, 570)[(each(520, 485) - 70) / 2]])
  press(tab, "Praise")
  for drawn in frames(tab) {
    dashes = dashes_beside_one_line(drawn, true)
    expect not dashes.is_empty() and dashes.all(length => length >= 280.0)
  }

  for heir in ["Odo", "Wat", "Hob", "Ned", "Giles"] {
    press(tab, "Seat {heir} at the desk")
    expect remark(tab).contains("praised bit")
  }
}

test "a long dash stays whole in every frame, beside a praised wave" {
  set_time_limit(180s)
  tab = open_fresh()
  press(tab, "Draw your own")
  for stroke in [long_guide, fixtures.long_wave(70, 570), fixtures.dash(200, 400, 185)] {
    draw(tab, "#example", stroke)
  }

  press(tab, "Show odd bits")
  judge_at(tab, Point(435.0, 213.0), "Praise")
  expect standings(tab) == ["unjudged", "praised"]
  for ink in frames(tab) {
    expect line.is_loop(ink[0]) and ink.size >= 2
    expect ink[1..].all(dash => not line.is_loop(dash) and line.length(dash) >= 200.0)
  }
}
