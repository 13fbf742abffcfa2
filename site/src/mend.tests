// A lift of the pen in the middle of a line.
import test_tabs
import ./hands { frames, open_saved }
import ./rules/fixtures { dash, long_guide, long_wave }
import ./rules/line { Line }
import ./rules/measures { dashes_beside_one_line }
import ./rules/workshop { Workshop }

with test_tabs

test "a dash beside a lift of the pen is left out of the wave, which closes" {
  set_time_limit(120s)
  (before, after, mark) = (long_wave(70, 300), long_wave(320, 570), dash(300, 420, 185))
  ink: List<Line> = each([before, after, mark], [before, mark, after])
  for drawn in frames(open_saved(Workshop { ..Workshop(), guide: long_guide, ink })) {
    dashes = dashes_beside_one_line(drawn, true)
    expect not dashes.is_empty() and dashes.all(length => length >= 120.0)
  }
}
