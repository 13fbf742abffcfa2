// Seeing the odd bits on an example, and praising and scolding them.
import test_tabs { BrowserTab, css, open_tab, wait }
import ./hands { draw, frame, lines_of, remark }
import ./rules/fixtures { is_inside, through }
import ./rules/line { Line }
import ./rules/point { Point }

with test_tabs

fn open_fresh() -> BrowserTab {
  tab = open_tab("/")
  wait(1s)
  tab
}

fn press(tab: BrowserTab, label: Str) {
  tab.click(label)
  wait(1s)
}

fn tap(tab: BrowserTab, x: Int, y: Int) {
  draw(tab, "#example", through([(x, y)]))
  wait(1s)
}

fn frames(tab: BrowserTab) -> List<List<Line>> { List.filled_by(6, i => frame(tab, i)) }

// The outlines on the example, in the order of their numbers.
fn outlines(tab: BrowserTab) -> List<Line> {
  count = tab.count(css("#example .odd-bit"))
  expect tab.texts(css("#example .odd-bit text")) == List.filled_by(count, i => "{i + 1}")
  List.filled_by(count, i => lines_of(tab, "#example g:nth-child({i + 1} of .odd-bit) .outline")[0])
}

// The number of the outline that a place is in.
fn number_at(tab: BrowserTab, x: Int, y: Int) -> Int? {
  outlines(tab).find_where(it => is_inside(Point(F64(x), F64(y)), it)).map(i => i + 1)
}

// The points of a picture's running line that are over 20 from its guide. Of the curls, only the
// double ones get that far.
fn far_ink(ink: [Line], guide: Line) -> Line {
  ink[0].filter(point => guide.all(it => it.distance(point) > 20.0))
}

test "the switch outlines the odd bits, and meanwhile the example takes no ink" {
  set_time_limit(120s)
  tab = open_fresh()
  (ink, before) = (lines_of(tab, "#example .ink"), frames(tab))
  expect not tab.is_checked("Show odd bits") and outlines(tab).is_empty()
  press(tab, "Show odd bits")
  expect outlines(tab).size == 1 and number_at(tab, 205, 95) == 1

  draw(tab, "#example", through([(100, 300), (300, 250), (500, 300)]))
  tap(tab, 300, 380)
  expect lines_of(tab, "#example .ink") == ink and frames(tab) == before
  expect tab.is_disabled("Undo")

  press(tab, "Seat Wat at the desk")
  expect remark(tab).contains("Those 2 odd bits")
  [first, second] = outlines(tab) else panic("two outlines")
  curls = far_ink(lines_of(tab, "#example .ink"), lines_of(tab, "#example .pencil")[0])
  expect curls.all(point => is_inside(point, first) != is_inside(point, second))
  expect [first, second].all(it => curls.any(point => is_inside(point, it)))
}
