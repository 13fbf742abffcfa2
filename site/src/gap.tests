// An example whose guide doesn't quite close.
import test_tabs { css }
import ./hands { frames, lines_of, open_saved, press }
import ./rules/fixtures { nearly_closed, once_round, tap_at, wave_round_it }
import ./rules/line
import ./rules/measures { furthest_from }
import ./rules/point { Point }
import ./rules/shapes { Shape }
import ./rules/workshop { Workshop }

with test_tabs

test "a wave round a nearly closed guide is one wave in every frame, wherever it starts" {
  set_time_limit(120s)
  (from, short) = each((once_round / 2.0, 9.0), (0.0, 0.0))
  ink = [wave_round_it(from, from + once_round - short)]
  row = frames(open_saved(Workshop { ..Workshop(), guide: nearly_closed(35.0), ink }))
  expect row.all(drawn => drawn.size == 1 and line.is_loop(drawn[0]))
  expect furthest_from(Shape.ring.stroke(), row[0][0]) < 20.0
}

test "the pencil line keeps its gap, even when a signed stroke is traced to it" {
  set_time_limit(120s)
  ink = [wave_round_it(400.0, 390.0 + once_round), tap_at(Point(320.0, 390.0))]
  tab = open_saved(Workshop { ..Workshop(), guide: nearly_closed(35.0), ink })
  [pencil] = lines_of(tab, "#example .pencil") else panic("one guide")
  expect pencil[0].distance(pencil[pencil.size - 1]).is_near(35.0, 1.0)

  for label in ["Sign it", "Seat Odo at the desk", "Show odd bits"] { press(tab, label) }
  expect line.is_loop(lines_of(tab, "#example .pencil")[0]) and tab.count(css(".odd-bit")) > 0

  // Odo's outlines would fall on the wrong ink.
  tab.type("Trace", "40")
  expect tab.is_visible("Pip's example") and lines_of(tab, "#example .pencil") == [pencil]
  expect tab.count(css(".odd-bit")) == 0
}
