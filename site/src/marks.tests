// What becomes of a mark that's drawn beside the example's line, and what Pip says of it.
import json
import test_tabs { BrowserTab, open_blank_tab, wait }
import ./hands { frame, hand_on }
import ./rules/fixtures { dash, long_guide, long_wave }
import ./rules/line { Line }
import ./rules/workshop { Workshop }

with test_tabs

// Opens the page with this example already drawn, since a wave takes the test's pointer a while.
fn open_with(guide: Line, ink: List<Line>) -> BrowserTab {
  tab = open_blank_tab()
  tab.store(:local, "workshop", json.encode(Workshop { ..Workshop(), guide, ink }))
  tab.visit("/")
  wait(1s)
  tab
}

// Expects the first line to be a closed one that goes right round the stroke, and returns the rest.
fn beside_one_loop(ink: [Line]) -> List<Line> {
  expect line.is_loop(ink[0]) and line.length(ink[0]) > 900.0
  expect ink[1..].all(it => line.length(it) < 400.0)
  ink[1..]
}

test "a dash is in every frame, and it grows" {
  set_time_limit(120s)
  (from, shape) = each((280, "Ring"), (150, "Frame"))
  tab = open_with(long_guide, [long_wave(70, 570), dash(from, from + 60, 185)])
  hand_on(tab, shape)
  frames = List.filled_by(6, apprentice => beside_one_loop(frame(tab, apprentice)))
  expect frames.map(dashes => dashes.any(it => not line.is_loop(it))) == List.filled(6, true)
  longest = frames.map(dashes => dashes.map(it => line.length(it)).max() else 0.0)
  expect longest[1] > longest[0] * 1.2
}
