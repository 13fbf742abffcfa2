// A dash that Pip promises to keep is in every frame.
import test_tabs { BrowserTab }
import ./hands { draw, frames, open_fresh, open_saved, press }
import ./rules/fixtures { dash, long_guide, long_wave, through }
import ./rules/line { Line }
import ./rules/measures { is_whole_blot }
import ./rules/workshop { Workshop }

with test_tabs

// Expects the rest to be blots and open lines, and returns the lengths of those lines.
fn dashes_beside_one_line(ink: [Line], is_closed: Bool) -> List<F64> {
  expect line.is_loop(ink[0]) == is_closed and line.length(ink[0]) > 900.0
  dashes = ink[1..].filter(it => not is_whole_blot(it))
  expect dashes.all(it => not line.is_loop(it))
  dashes.map(it => line.length(it))
}

fn zigzag_with(from: (Int, Int), to: (Int, Int)) -> BrowserTab {
  tab = open_fresh()
  press(tab, "Zigzag")
  draw(tab, "#example", through([from, to]))
  tab
}

// A dash is shorter on the inside of a bend, but a scrap of one is shorter still.
fn has_a_blot_and_a_dash(ink: [Line], is_closed: Bool) -> Bool {
  dashes = dashes_beside_one_line(ink, is_closed)
  ink.any(it => is_whole_blot(it)) and dashes.any(length => length > 45.0)
}

test "a dash beside the Zigzag is in every frame of the Frame and of the Spiral" {
  set_time_limit(120s)
  (from, to, shape) = each(((240, 150), (320, 150), "Frame"), ((350, 180), (350, 280), "Spiral"))
  tab = zigzag_with(from, to)
  for label in [shape, "Hand it on"] { press(tab, label) }
  expect frames(tab).map(ink => has_a_blot_and_a_dash(ink, shape == "Frame"))
    == List.filled(6, true)
}

test "copies of a blot don't crowd a dash out of twelve Rings" {
  set_time_limit(180s)
  tab = zigzag_with((420, 360), (520, 360))
  press(tab, "Seat Giles at the desk")
  for _ in 0..6 { press(tab, "Hand it on") }
  expect frames(tab, count: 12).map(ink => has_a_blot_and_a_dash(ink, true))
    == List.filled(12, true)
}

test "a long dash stays whole when the wave near it is praised" {
  set_time_limit(120s)
  ink = [long_wave(70, 570), dash(170, 450, 185)]
  tab = open_saved(Workshop { ..Workshop(), guide: long_guide, ink })
  press(tab, "Show odd bits")
  draw(tab, "#example", [long_wave(70, 570)[(each(520, 485) - 70) / 2]])
  press(tab, "Praise")
  for drawn in frames(tab) {
    dashes = dashes_beside_one_line(drawn, true)
    expect not dashes.is_empty() and dashes.all(length => length >= 280.0)
  }

  for heir in ["Odo", "Wat", "Hob", "Ned", "Giles"] {
    press(tab, "Seat {heir} at the desk")
    expect hands.remark(tab).contains("praised bit")
  }
}

test "a dash beside a lift of the pen is left out of the wave, which closes" {
  set_time_limit(120s)
  (before, after, mark) = (long_wave(70, 300), long_wave(320, 570), dash(300, 420, 185))
  ink: List<Line> = each([before, after, mark], [before, mark, after])
  for drawn in frames(open_saved(Workshop { ..Workshop(), guide: long_guide, ink })) {
    dashes = dashes_beside_one_line(drawn, true)
    expect not dashes.is_empty() and dashes.all(length => length >= 120.0)
  }
}
