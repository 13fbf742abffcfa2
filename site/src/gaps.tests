// An example whose guide doesn't quite close.
import test_tabs
import ./hands { frames, open_saved }
import ./rules/fixtures { nearly_closed, once_round, wave_round_it }
import ./rules/line
import ./rules/measures { furthest_from }
import ./rules/shapes { Shape }
import ./rules/workshop { Workshop }

with test_tabs

test "a wave round a nearly closed guide is one wave in every frame, wherever it starts" {
  set_time_limit(120s)
  (from, short) = each((once_round / 2.0, 9.0), (0.0, 0.0))
  ink = [wave_round_it(from, from + once_round - short)]
  row = frames(open_saved(Workshop { ..Workshop(), guide: nearly_closed(35.0), ink }))
  expect row.all(drawn => drawn.size == 1 and line.is_loop(drawn[0]))
  expect furthest_from(Shape.ring.stroke(), row[0][0]) < 20.0
}
