// Seeing the odd bits on an example, and praising and scolding them.
import test_tabs { BrowserTab, css, open_blank_tab, wait }
import ./hands {
  draw, draw_your_own, frame, frames, ink_in, judge_at, lines_of, open_fresh, outlines, press,
  press_by_keyboard, remark, standings, tap,
}
import ./rules/fixtures { long_guide, long_wave, through }
import ./rules/line { Line }
import ./rules/measures { furthest_from, is_inside, is_leaf, is_whole_blot, middle_of }
import ./rules/point { Point }
import ./rules/shapes { Shape }

with test_tabs

// The number of the outline that a place is in.
fn number_at(tab: BrowserTab, x: Int, y: Int) -> Int? {
  outlines(tab).find_where(it => is_inside(Point(F64(x), F64(y)), it)).map(i => i + 1)
}

// The points of a picture's running line that are over 20 from its guide. Of the curls, only the
// double ones get that far.
fn far_ink(ink: [Line], guide: Line) -> Line {
  ink[0].filter(point => guide.all(it => it.distance(point) > 20.0))
}

test "the switch outlines the odd bits, and meanwhile the example takes no ink" {
  set_time_limit(120s)
  tab = open_fresh()
  (ink, before) = (lines_of(tab, "#example .ink"), frames(tab))
  expect not tab.is_checked("Show odd bits") and outlines(tab).is_empty()
  press(tab, "Show odd bits")
  expect outlines(tab).size == 1 and number_at(tab, 205, 95) == 1

  draw(tab, "#example", through([(100, 300), (300, 250), (500, 300)]))
  tap(tab, 300, 380)
  wait(1s)
  expect lines_of(tab, "#example .ink") == ink and frames(tab) == before
  expect tab.is_disabled("Undo")

  press(tab, "Seat Wat at the desk")
  expect remark(tab).contains("Those 2 odd bits")
  [first, second] = outlines(tab) else panic("two outlines")
  curls = far_ink(lines_of(tab, "#example .ink"), lines_of(tab, "#example .pencil")[0])
  expect curls.all(point => is_inside(point, first) != is_inside(point, second))
  expect [first, second].all(it => curls.any(point => is_inside(point, it)))
}

const blot = Point(160.0, 260.0)
const double_curl = Point(205.0, 95.0)

fn open_with_a_blot() -> BrowserTab {
  tab = open_fresh()
  tap(tab, 160, 260)
  wait(1s)
  press(tab, "Show odd bits")
  tab
}

fn has_blot(ink: [Line]) -> Bool { ink.any(it => is_whole_blot(it)) }

const ring = line.resampled(Shape.ring.stroke(), 600)

fn expect_a_growing_double_curl_and_a_blot(tab: BrowserTab) {
  all = frames(tab)
  for ink in all {
    expect line.is_loop(ink[0]) and ink.size > 1 and ink[1..].all(it => is_whole_blot(it))
  }

  reaches = all.map(ink => furthest_from(Shape.ring.stroke(), ink[0]))
  expect reaches.all(it => it > 25.0) and reaches[0].is_near(27.0, 1.5) and reaches[5] >= 65.0
}

test "a praised double curl reaches every frame beside a blot, and its copies show as praised" {
  set_time_limit(120s)
  tab = open_with_a_blot()
  expect number_at(tab, 160, 260) == 1 and number_at(tab, 205, 95) == 2
  expect furthest_from(Shape.ring.stroke(), frame(tab, 1)[0]) < 20.0 and tab.is_disabled("Praise")
  press(tab, "Odd bit 2, unjudged")
  press(tab, "Praise")
  expect remark(tab)
    == "“The praised bit is my favorite. I'll be sure to keep it in.” “I'll keep one more odd bit too.”"
  expect_a_growing_double_curl_and_a_blot(tab)

  press(tab, "Seat Odo at the desk")
  (around, stands, ink) = (outlines(tab), standings(tab), lines_of(tab, "#example .ink"))
  praised = List.filled_by(around.size, i => i).filter(i => stands[i] == "praised")
  expect far_ink(ink, ring).all(point => praised.any(i => is_inside(point, around[i])))
  expect ink[1..].all(dab => not praised.any(i => is_inside(dab[0], around[i])))
  expect remark(tab)
    == "“The praised bit is my favorite. It wants to be bigger.” “I've noticed one more odd bit too.”"
}

// Whether tracing any step of the stroke on his sheet lights up ink inside these outlines.
fn traces_into(tab: BrowserTab, around: [Line]) -> Bool {
  last = tab.attribute(css(".tracer input[type=range]"), "max")?.to_int() else panic("no slider")
  for step in 1..=last by 3 {
    tab.type("Trace", "{step}")
    lit = lines_of(tab, "#example .traced").flat_map(it => it)
    if lit.any(point => around.any(it => is_inside(point, it))) { return true }
  }

  false
}

test "scolded bits are left out, keep their outlines, and come back when that's taken back" {
  set_time_limit(180s)
  tab = open_with_a_blot()
  (before, around) = (frames(tab), outlines(tab))
  expect traces_into(tab, around)
  judge_at(tab, blot, "Scold")
  expect remark(tab)
    == "“That one odd bit is my favorite. I'll be sure to keep it in.” “I'm leaving out the one scolded bit.”"
  expect has_blot(lines_of(tab, "#example .ink"))
  expect frames(tab)
    .all(ink => not has_blot(ink) and furthest_from(Shape.ring.stroke(), ink[0]) > 25.0)

  judge_at(tab, double_curl, "Scold")
  expect remark(tab) == "“I'm leaving out the 2 scolded bits.”"
  expect outlines(tab) == around and standings(tab) == ["scolded", "scolded"]
  for shape in ["Ring", "Frame", "Heart"] {
    press(tab, shape)
    [ink] = ink_in(tab, "#sheet") else panic("one line")
    expect line.is_loop(ink) and not traces_into(tab, around)
  }

  for place in [blot, double_curl] { judge_at(tab, place, "Take back") }
  expect frames(tab) == before and standings(tab) == ["unjudged", "unjudged"]
}

test "an heir's verdicts change no earlier frame, and a change of zeal clears them until it's undone" {
  set_time_limit(120s)
  tab = open_fresh()
  for label in ["Zigzag", "Seat Wat at the desk", "Show odd bits"] { press(tab, label) }
  before = frames(tab)
  [first, second] = lines_of(tab, "#example .ink")[1..] else panic("two blots")
  judge_at(tab, first[0], "Scold")
  expect frames(tab).all(ink => has_blot(ink))

  judge_at(tab, second[0], "Scold")
  expect frames(tab)[..2] == before[..2] and not frames(tab)[2..].any(ink => has_blot(ink))
  expect not tab.has_text(css("body"), "were cleared")

  tab.type("Zeal", "30")
  wait(1s)
  expect tab.is_visible("Wat's verdicts were cleared. Undo brings them back.")
  expect frames(tab).all(ink => has_blot(ink))

  press(tab, "Undo")
  expect tab.is_visible("slips grow 25%") and standings(tab) == ["scolded", "scolded"]
  expect not frames(tab)[2..].any(ink => has_blot(ink))
}

test "a verdict redoes only the frames from its own on, and clears later heirs' verdicts" {
  set_time_limit(120s)
  tab = open_fresh()
  for label in ["Show odd bits", "Seat Hob at the desk", "Odd bit 1, unjudged"] {
    press(tab, label)
  }

  always(() => tab.count(css("li:nth-child(-n+3) .outdated")) == 0, () => press(tab, "Praise"))

  for label in ["Seat Wat at the desk", "Odd bit 2, unjudged", "Scold"] { press(tab, label) }
  expect tab.is_visible("Hob's verdicts were cleared. Undo brings them back.")

  // Saying it again takes no step.
  for label in ["Scold", "Undo"] { press(tab, label) }
  expect standings(tab) == ["unjudged", "unjudged"]
  press(tab, "Seat Hob at the desk")
  expect standings(tab) == ["praised", "unjudged", "unjudged"]
}

test "scolding the only ink is refused, and takes no step" {
  set_time_limit(120s)
  tab = open_fresh()
  press(tab, "Draw your own")
  draw(tab, "#example", long_guide)
  tap(tab, 320, 190)
  wait(1s)
  press(tab, "Show odd bits")
  judge_at(tab, Point(320.0, 190.0), "Scold")
  expect tab.has_text(css(".toast"), "That would leave him too little to decorate with.")
  expect standings(tab) == ["unjudged"] and frames(tab).all(ink => has_blot(ink))
  press(tab, "Undo")
  expect lines_of(tab, "#example .ink").is_empty()
}

test "a keyboard can praise, and the verdict outlasts new ink and a reload, until a new example" {
  set_time_limit(120s)
  tab = open_fresh()
  fresh = frames(tab)
  press_by_keyboard(tab, "Show odd bits", "space")
  press_by_keyboard(tab, "Odd bit 1, unjudged", "enter")
  press_by_keyboard(tab, "Praise", "enter")
  expect tab.is_focused("Praise")
  press_by_keyboard(tab, "Show odd bits", "space")
  tap(tab, 160, 260)
  wait(1s)
  tab.reload()
  wait(1s)
  expect_a_growing_double_curl_and_a_blot(tab)

  press(tab, "Show odd bits")
  expect standings(tab) == ["unjudged", "praised"] and tab.count(css(".frame .odd-bit")) == 0
  press(tab, "Save his sheet")
  [file] = tab.downloads() else panic("one file")
  expect file.body.count(it => it == '<') == 3

  press(tab, "Curls")
  expect standings(tab) == ["unjudged"] and frames(tab) == fresh
}

test "an ordinary leaf can be praised and grows, until another praise replaces it" {
  set_time_limit(120s)
  tab = open_fresh()
  for label in ["Vine", "Show odd bits"] { press(tab, label) }
  place = Point(69.0, 279.0)
  leaf = lines_of(tab, "#example .ink")[1..].min_by(it => middle_of(it).distance(place))
    else panic("no leaf")
  tap(tab, 69, 279)
  wait(1s)
  expect outlines(tab).size == 1 and tab.is_disabled("Scold")
  press(tab, "Praise")
  expect standings(tab) == ["praised", "unjudged"] and number_at(tab, 205, 90) == 2
  expect leaf.all(point => is_inside(point, outlines(tab)[0]))
  expect frames(tab).all(vine => line.is_loop(vine[0]))
  expect frame(tab, 5)[1..].any(it => {
    is_leaf(it)
      and line.length(it) >= 2.0 * line.length(leaf)
      and not is_inside(middle_of(it), ring)
  })

  // It's only an odd bit while it's praised.
  press(tab, "Take back")
  expect standings(tab) == ["unjudged"] and tab.is_focused("Praise")
  press(tab, "Praise")
  expect standings(tab) == ["praised", "unjudged"]

  judge_at(tab, Point(205.0, 90.0), "Praise")
  expect standings(tab) == ["praised"] and number_at(tab, 205, 90) == 1
}

test "on a phone, a finger picks an outline, and nothing runs off the screen" {
  set_time_limit(120s)
  tab = open_blank_tab()
  tab.add_touch_screen()
  tab.resize(360, 740)
  tab.visit("/")
  wait(1s)
  tab.tap("Show odd bits")
  tab.finger_down(css("#example"), 205.0, 95.0)
  tab.finger_move(css("#example"), 213.0, 95.0)
  tab.finger_up()
  tab.tap("Scold")
  wait(1s)
  expect standings(tab) == ["scolded"] and not tab.overflows_horizontally(css("html"))
}

test "inherited praise can be scolded but not taken back, and one notice names both heirs" {
  set_time_limit(120s)
  tab = open_fresh()
  for label in ["Show odd bits", "Seat Odo at the desk", "Odd bit 1, unjudged", "Praise"] {
    press(tab, label)
  }

  for label in ["Seat Wat at the desk", "Odd bit 1, praised"] { press(tab, label) }
  expect tab.is_visible("Inherited praise.") and tab.is_disabled("Take back")
  expect remark(tab) == "“The 2 praised bits are my favorites. They want to be bigger.”"

  press(tab, "Scold")
  expect remark(tab)
    == "“The praised bit is my favorite. It wants to be bigger.” “I'm leaving out the one scolded bit.”"

  tab.type("Zeal", "10")
  wait(1s)
  expect tab.is_visible("Odo's and Wat's verdicts were cleared. Undo brings them back.")
}

test "Pip and Odo count the praised bits apart from the others" {
  set_time_limit(120s)
  tab = open_fresh()
  draw_your_own(tab, long_guide, [long_wave(70, 570)])
  for x in [150, 490] { tap(tab, x, 185) }
  wait(1s)
  press(tab, "Show odd bits")
  judge_at(tab, long_wave(320, 320)[0], "Praise")
  expect remark(tab)
    == "“The praised bit is my favorite. I'll be sure to keep it in.” “I'll keep 2 more odd bits too.”"

  press(tab, "Seat Odo at the desk")
  expect remark(tab)
    == "“The 4 praised bits are my favorites. They want to be bigger.” “I've noticed 2 more odd bits too.”"
}

test "the page says when there are no odd bits, and that a blank example takes no ink" {
  set_time_limit(120s)
  tab = open_fresh()
  draw_your_own(tab, long_guide, [long_wave(70, 570)])
  press(tab, "Show odd bits")
  expect tab.is_visible("No odd bits. Tap any ink.")
  expect remark(tab) == "“Not a flaw in it! I'll keep it just so.”"

  press(tab, "Draw your own")
  expect tab.texts(css("#example text")) == ["Switch off “Show odd bits” to draw"]
}
