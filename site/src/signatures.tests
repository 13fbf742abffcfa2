// Signing a stroke, so that one apprentice decorates it whoever is at the desk.
import json
import math { tau }
import test_tabs { BrowserTab, css, open_blank_tab, wait }
import ./hands {
  caption, draw, frame, frames, ink_in, lines_of, open_fresh, open_saved, press, press_by_keyboard,
}
import ./rules/fixtures { through }
import ./rules/line { Line }
import ./rules/measures { furthest_from, is_whole_blot }
import ./rules/point { Point }
import ./rules/workshop { Workshop }
import ./svg

with test_tabs

// It's 160 wide and 220 tall, and goes clockwise from the top.
fn oval(x: F64) -> Line {
  List.filled_by(61, i => {
    angle = tau * F64(i) / 60.0
    Point(x + 80.0 * angle.sin(), 220.0 - 110.0 * angle.cos())
  })
}

const left = 165.0
const right = 475.0

fn ink_on(tab: BrowserTab, x: F64) -> List<Line> {
  ink_in(tab, "#sheet g:nth-child({if x == left { 1 } else { 2 }} of .stroke)")
}

// Whether the ink on an oval gets about this far from it. It has to be one closed line.
fn reaches(tab: BrowserTab, x: F64, distance: F64) -> Bool {
  [ink] = ink_on(tab, x) else panic("one line")
  expect line.is_loop(ink)
  furthest_from(oval(x), ink).is_near(distance, 3.0)
}

fn reaches_are(tab: BrowserTab, on_the_left: F64, on_the_right: F64) -> Bool {
  reaches(tab, left, on_the_left) and reaches(tab, right, on_the_right)
}

fn seat(tab: BrowserTab, name: Str) { press(tab, "Seat {name} at the desk") }

// Opens the page with both ovals already drawn, which spares a test the use of Chromium.
fn open_with_ovals(take tab: BrowserTab) -> BrowserTab {
  shop = Workshop { ..Workshop(), strokes: [oval(left), oval(right)] }
  tab.store(:local, "workshop", json.encode(shop))
  tab.visit("/")
  wait(1s)
  tab
}

// Giles has signed the right oval, and Pip is at the desk.
fn set_up() -> BrowserTab {
  tab = open_with_ovals(open_blank_tab())
  seat(tab, "Giles")
  press(tab, "Sign it")
  seat(tab, "Pip")
  tab
}

test "signing changes no ink, and the signed stroke keeps its ink whoever is seated" {
  set_time_limit(180s)
  tab = open_fresh()
  press(tab, "Clear")
  for x in [left, right] { draw(tab, "#sheet", oval(x)) }
  seat(tab, "Giles")
  (unsigned, signed, row) = (ink_on(tab, left), ink_on(tab, right), frames(tab))
  press(tab, "Sign it")
  expect tab.is_visible("Signed by Giles") and not tab.is_visible("Sign it")
  expect ink_on(tab, left) == unsigned and ink_on(tab, right) == signed and frames(tab) == row

  for (name, modest) in [("Pip", 27.0), ("Wat", 42.0)] {
    seat(tab, name)
    expect reaches_are(tab, modest, 78.0) and ink_on(tab, right) == signed
  }
}

test "signing and unsigning are each one step of Undo" {
  set_time_limit(120s)
  tab = set_up()
  by_giles = ink_on(tab, right)
  press(tab, "Signed by Giles")
  by_pip = ink_on(tab, right)
  expect reaches_are(tab, 27.0, 27.0) and tab.is_visible("Sign it")
  press(tab, "Undo")
  expect ink_on(tab, right) == by_giles and tab.is_visible("Signed by Giles")
  press(tab, "Undo")
  expect ink_on(tab, right) == by_pip and tab.is_disabled("Undo")
}

test "a signed stroke follows the zeal and the example" {
  set_time_limit(120s)
  tab = set_up()
  tab.type("Zeal", "0")
  wait(1s)
  expect reaches_are(tab, 27.0, 27.0)
  for label in ["Undo", "Zigzag"] { press(tab, label) }
  expect [left, right].map(x => ink_on(tab, x).count(it => is_whole_blot(it))) == [1, 5]
  expect tab.is_visible("Signed by Giles")
}

test "a signed stroke follows the verdicts, and signing clears none" {
  set_time_limit(120s)
  tab = set_up()
  for label in ["Zigzag", "Show odd bits", "Seat Odo at the desk", "Odd bit 1, unjudged", "Scold"] {
    press(tab, label)
  }

  expect not ink_on(tab, right).any(it => is_whole_blot(it))
  row = frames(tab)
  for label in ["Seat Pip at the desk", "Signed by Giles", "Sign it", "Seat Odo at the desk"] {
    press(tab, label)
  }

  expect tab.is_visible("Odd bit 1, scolded") and frames(tab) == row
  expect ink_on(tab, right).count(it => is_whole_blot(it)) == 1
}

test "the saved sheet has each stroke as it's seen and no name, and a reload keeps the signature" {
  set_time_limit(120s)
  tab = set_up()
  expect reaches_are(tab, 27.0, 78.0)
  seen = ink_on(tab, left) + ink_on(tab, right)
  press(tab, "Save his sheet")
  [file] = tab.downloads() else panic("one file")
  expect file.body.contains(` d="` + svg.path(seen) + `"`)
  expect file.body.count(it => it == '<') == 3 and not file.body.contains("Giles")

  tab.reload()
  wait(1s)
  expect ink_on(tab, left) + ink_on(tab, right) == seen and tab.is_visible("Signed by Giles")
}

test "signing changes nothing about what's handed on, and a shape that replaces it is unsigned" {
  set_time_limit(180s)
  tab = open_fresh()
  for label in ["Heart", "Hand it on"] { press(tab, label) }
  unsigned = frames(tab)
  for label in ["Start over", "Heart", "Sign it", "Hand it on"] { press(tab, label) }
  expect tab.is_visible("Odo's sheet") and frames(tab) == unsigned
  expect ink_in(tab, "#sheet") == frame(tab, 0) and tab.is_visible("Signed by Pip")

  press(tab, "Frame")
  expect tab.count(css("#sheet .stroke")) == 1 and tab.is_visible("Sign it")
  shown = ink_in(tab, "#sheet")
  press(tab, "Hand it on")
  expect frame(tab, 1) == shown
}

test "a signed stroke is handed on as it stands, by its signer" {
  set_time_limit(120s)
  tab = set_up()
  (signed, row) = (ink_on(tab, right), frames(tab))
  press(tab, "Hand it on")
  expect tab.is_visible("Col's sheet") and lines_of(tab, "#example .ink") == signed
  expect frames(tab) == row[..5] + [signed] and ink_on(tab, right) == signed
}

test "a keyboard can sign, and the signature waits while there's no example" {
  set_time_limit(180s)
  tab = open_fresh()
  by_wat = frame(tab, 2)
  press_by_keyboard(tab, "Seat Wat at the desk", "enter")
  press_by_keyboard(tab, "Sign it", "space")
  expect tab.is_focused("Signed by Wat")
  press_by_keyboard(tab, "Seat Pip at the desk", "enter")
  expect tab.is_visible("Pip's sheet") and ink_in(tab, "#sheet") == by_wat

  press_by_keyboard(tab, "Draw your own", "enter")
  expect ink_in(tab, "#sheet").is_empty() and tab.is_disabled("Signed by Wat")
  expect tab.is_disabled("Save his sheet")
  press_by_keyboard(tab, "Curls", "enter")
  expect ink_in(tab, "#sheet") == by_wat
  press_by_keyboard(tab, "Clear", "enter")
  expect tab.is_disabled("Sign it")
}

fn open_on_a_phone() -> BrowserTab {
  tab = open_blank_tab()
  tab.add_touch_screen()
  tab.resize(360, 740)
  open_with_ovals(tab)
}

// Taps the top of an oval.
fn touch(tab: BrowserTab, x: F64) {
  tab.finger_down(css("#sheet"), x, 110.0)
  tab.finger_up()
}

test "on a phone, a finger picks a stroke and signs it" {
  set_time_limit(120s)
  tab = open_on_a_phone()
  tab.tap("Seat Giles at the desk")
  touch(tab, left)
  tab.tap("Sign it")
  tab.tap("Seat Pip at the desk")
  wait(1s)
  expect reaches_are(tab, 78.0, 27.0) and tab.is_visible("Signed by Giles")
  expect not tab.overflows_horizontally(css("html"))

  touch(tab, right)
  expect tab.is_visible("Sign it")
}

// All that shows where the traced stretch came from.
fn trace_shown(tab: BrowserTab) -> (Text, List<List<Line>>, List<Text?>) {
  paths = ["#sheet .traced", "#example .traced", "#example .ink:not(.traced)"]
  markers = List.filled_by(tab.count(css(".frame .marker")), i => {
    tab.attribute(css("#frame-{i} .marker"), "cx")
  })

  (caption(tab), paths.map(path => lines_of(tab, path)), markers)
}

test "a signed stroke is traced just as it would be with its signer seated" {
  set_time_limit(120s)
  (signer, other, source) =
    each(("Giles", "Pip", "a bend in Ned's work"), ("Pip", "Wat", "a straight in your example"))
  tab = open_with_ovals(open_blank_tab())
  seat(tab, other)
  own_example = lines_of(tab, "#example .ink")
  seat(tab, signer)
  press(tab, "Sign it")
  tab.type("Trace", "40")
  seated = trace_shown(tab)
  expect caption(tab).ends_with("{signer} copied {source}.")
  expect tab.count(css(".borrowed")) == 0

  seat(tab, other)
  expect lines_of(tab, "#example .ink") == own_example
  tab.type("Trace", "40")
  expect trace_shown(tab) == seated and tab.is_visible("{signer}'s example")
  tab.focus("Clear")
  expect lines_of(tab, "#example .ink") == own_example
}

test "a signer's example moves nothing on a phone, takes no ink, and is easily put away" {
  set_time_limit(120s)
  tab = open_on_a_phone()
  for label in ["Seat Giles at the desk", "Sign it", "Seat Pip at the desk"] { tab.tap(label) }
  (own_example, size) = (lines_of(tab, "#example .ink"), tab.bounding_box(css(".desks")).height)
  for target in [css("#example"), css(".odd-bits-switch input"), css("li:nth-child(2) .frame")] {
    touch(tab, right)
    expect tab.is_visible("Giles's example") and not tab.overflows_horizontally(css("html"))
    if tab.count(css(".bench")) == 0 { expect tab.bounding_box(css(".desks")).height == size }
    tab.tap(target)
    expect not tab.is_visible("Giles's example")
  }

  tab.tap("Seat Pip at the desk")
  expect lines_of(tab, "#example .ink") == own_example
}

test "signing moves no button, even for the longest name" {
  set_time_limit(120s)
  tab = open_saved(Workshop { ..Workshop(), handed: List.filled(8, oval(left)) })
  tab.resize(each(360, 1100), 740)
  seat(tab, "Perkin")
  before = tab.bounding_box("Sign it")
  press(tab, "Sign it")
  after = tab.bounding_box("Signed by Perkin")
  expect (after.x, after.width) == (before.x, before.width)
}

// Whether the example is colored, and then the first stroke and the second.
fn colored(tab: BrowserTab) -> List<Bool> {
  ["#example", "#sheet g:nth-child(1 of .stroke)", "#sheet g:nth-child(2 of .stroke)"].map(
    within => tab.count(css("{within} .band")) > 0
  )
}

fn color_advice(tab: BrowserTab) -> Text { tab.texts(css(".uncolored")).join("") }

test "only the strokes that were learned from the example on show are colored" {
  set_time_limit(120s)
  tab = set_up()
  expect color_advice(tab) == ""
  press(tab, "Color by source")
  expect colored(tab) == [true, true, false]
  expect color_advice(tab)
    == "Giles learned from another example. To see his colors, point at his stroke or seat him."

  (place, sheet) = (ink_on(tab, right)[0][0], tab.bounding_box(css("#sheet")))
  tab.point_at(css("#sheet"), place.x, place.y)
  expect tab.is_visible("Giles's example") and colored(tab) == [true, false, true]
  expect color_advice(tab).starts_with("Pip learned from another example.")
  expect tab.bounding_box(css("#sheet")) == sheet

  seat(tab, "Giles")
  expect colored(tab) == [true, true, true] and color_advice(tab) == ""
}

test "the page names each signer whose stroke has no colors" {
  set_time_limit(120s)
  tab = open_fresh()
  seat(tab, "Wat")
  press(tab, "Sign it")
  draw(tab, "#sheet", through([(100, 400), (540, 400)]))
  seat(tab, "Giles")
  press(tab, "Sign it")
  seat(tab, "Pip")
  press(tab, "Color by source")
  expect colored(tab) == [true, false, false]
  expect color_advice(tab)
    == "Wat and Giles learned from other examples. To see one's colors, point at his stroke or seat him."

  seat(tab, "Wat")
  expect colored(tab) == [true, true, false]
  expect color_advice(tab)
    == "Giles learned from another example. To see his colors, point at his stroke or seat him."
}

test "whoever signed, is seated or is traced, a stroke has colors just if its example is on show" {
  set_time_limit(180s)
  (names, signatures) = (["Pip", "Odo", "Wat"], [none, some(Size(0)), some(Size(2))])
  signers = [each(signatures), each(signatures)]
  var shop = Workshop { ..Workshop(), strokes: [oval(left), oval(right)] }
  shop.handed.truncate(names.size)
  for stroke, signer in signers { shop.sign(stroke, signer) }
  tab = open_saved(shop)
  examples = [lines_of(tab, "#example .ink"), frame(tab, 0), frame(tab, 1)]
  press(tab, "Color by source")
  for seated, name in names {
    seat(tab, name)
    for is_traced in [false, true] {
      if is_traced { tab.type("Trace", "{40 + seated}") } else { tab.focus("Clear") }
      shown = lines_of(tab, "#example .ink:not(.traced)")
      due = signers.map(signer => examples[signer else seated] == shown)
      expect colored(tab) == [true, due[0], due[1]]
      expect color_advice(tab).is_empty() == due.all(it => it)
    }
  }
}
