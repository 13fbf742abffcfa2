// What the page tests do with the pointer, and how they read a drawing back.
import json
import test_tabs { BrowserTab, css, open_blank_tab, open_tab, wait }
import ./rules/fixtures { through }
import ./rules/line { Line }
import ./rules/point { Point }
import ./rules/workshop { Workshop }

pub fn start_drawing(tab: BrowserTab, sheet: Str, stroke: [Point]) {
  tab.point_at(css(sheet), stroke[0].x, stroke[0].y)
  tab.pointer_down()
  for place in stroke[1..] { tab.point_at(css(sheet), place.x, place.y) }
}

pub fn draw(tab: BrowserTab, sheet: Str, stroke: [Point]) {
  start_drawing(tab, sheet, stroke)
  tab.pointer_up()
}

pub fn tap(tab: BrowserTab, x: Int, y: Int) { draw(tab, "#example", through([(x, y)])) }

// The lines of the one path that matches. A closed one ends with its first point.
pub fn lines_of(tab: BrowserTab, path: Str) -> List<Line> {
  text = tab.attribute(css(path), "d") else panic("that isn't a path")
  var lines = List<Line>()
  for part in text.split('M') {
    if part.is_empty() { continue }
    var points: Line = part.replace("Z", "").split('L').list().map(pair => point_from(pair))
    if part.ends_with("Z") { points.push(points[0]) }
    lines.push(points)
  }

  lines
}

fn point_from(pair: Str) -> Point {
  (x, some(y)) = pair.cut(' ') else panic("a point has two numbers")
  Point(x.to_float() else panic("x"), y.to_float() else panic("y"))
}

pub fn is_near(a: Point, x: Int, y: Int) -> Bool { a.distance(Point(F64(x), F64(y))) < 2.0 }

// The lines of ink that an apprentice has drawn, on a sheet with one stroke.
pub fn ink_in(tab: BrowserTab, sheet: Str) -> List<Line> {
  var lines = List<Line>()
  for n in 1..=tab.count(css("{sheet} .fresh")) {
    lines.append(lines_of(tab, "{sheet} path:nth-child({n} of .fresh)"))
  }

  lines
}

pub fn frame(tab: BrowserTab, apprentice: Int) -> List<Line> {
  lines_of(tab, "#frame-{apprentice} .ink")
}

pub fn hand_on(tab: BrowserTab, shape: Str) {
  tab.click(shape)
  wait(1s)
  tab.click("Hand it on")
  wait(1s)
}

pub fn remark(tab: BrowserTab) -> Text { tab.texts(css(".remark")).join("") }

// What the page says of the stretch that's being traced.
pub fn caption(tab: BrowserTab) -> Text { tab.texts(css(".tracer p")).join("") }

// Opens the page, and draws an example whose ink is a level line 15 above its guide.
pub fn teach_a_rail() -> BrowserTab {
  tab = open_tab("/")
  tab.click("Draw your own")
  draw(tab, "#example", through([(100, 200), (500, 200)]))
  draw(tab, "#example", through([(100, 185), (500, 185)]))
  wait(1s)
  tab
}

pub fn open_fresh() -> BrowserTab {
  tab = open_tab("/")
  wait(1s)
  tab
}

// Opens the page with this workshop saved, since a long stroke takes the test's pointer a while.
pub fn open_saved(shop: Workshop) -> BrowserTab {
  tab = open_blank_tab()
  tab.store(:local, "workshop", json.encode(shop))
  tab.visit("/")
  wait(1s)
  tab
}

// The same, with this example and so many apprentices, and the rest as on a fresh page.
pub fn open_with_example(guide: Line, ink: List<Line>, apprentices: Size = 6) -> BrowserTab {
  open_saved(Workshop { ..Workshop(), guide, ink, handed: Workshop().handed[..apprentices] })
}

pub fn press(tab: BrowserTab, label: Str) {
  tab.click(label)
  wait(1s)
}

pub fn frames(tab: BrowserTab, count: Size = 6) -> List<List<Line>> {
  List.filled_by(count, i => frame(tab, i))
}

pub fn press_by_keyboard(tab: BrowserTab, label: Str, key: Str) {
  for _ in 0..60 {
    if not tab.is_focused(label) { tab.press("tab") }
  }

  expect tab.is_focused(label)
  tab.press(key)
  wait(1s)
}

// Presses Draw your own, and draws the guide and then each line of the ink.
pub fn draw_your_own(tab: BrowserTab, guide: Line, ink: [Line]) {
  press(tab, "Draw your own")
  draw(tab, "#example", guide)
  for stroke in ink { draw(tab, "#example", stroke) }
  wait(1s)
}

// What Pip says of an example with one slip.
pub const promise = "“That one odd bit is my favorite. I'll be sure to keep it in.”"

pub fn open_with_a_level_guide() -> BrowserTab {
  tab = open_tab("/")
  tab.click("Draw your own")
  draw(tab, "#example", through([(100, 200), (500, 200)]))
  tab
}

// The outlines on the example, in the order of their numbers.
pub fn outlines(tab: BrowserTab) -> List<Line> {
  count = tab.count(css("#example .odd-bit"))
  expect tab.texts(css("#example .odd-bit text")) == List.filled_by(count, i => "{i + 1}")
  List.filled_by(count, i => lines_of(tab, "#example g:nth-child({i + 1} of .odd-bit) .outline")[0])
}

// How each outline stands, in the order of their numbers.
pub fn standings(tab: BrowserTab) -> List<Text> {
  List.filled_by(outlines(tab).size, i => {
    classes = tab.attribute(css("#example g:nth-child({i + 1} of .odd-bit)"), "class") else ""
    ["unjudged", "praised", "scolded"].filter(it => classes.contains(it)).join(" ")
  })
}

pub fn judge_at(tab: BrowserTab, place: Point, verdict: Str) {
  draw(tab, "#example", [place])
  press(tab, verdict)
}
