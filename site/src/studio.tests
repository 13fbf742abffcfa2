import test_tabs { BrowserTab, css, open_blank_tab, open_tab, wait }
import ./hands { draw, lines_of, open_fresh, press, tap }
import ./rules/fixtures { through }
import ./rules/measures { is_whole_blot }

with test_tabs

fn blank_tab() -> BrowserTab {
  tab = open_tab("/")
  tab.click("Draw your own")
  tab
}

test "each change can be undone and redone, by button or by key" {
  tab = blank_tab()
  tab.click("Clear")
  tab.click("Undo")
  expect tab.count(css("#sheet .stroke")) == 1 and tab.is_visible("Draw a plain line here")
  tab.press("control+z")
  expect tab.count(css("#example .ink")) == 1 and tab.is_disabled("Undo")
  tab.press("control+shift+z")
  tab.click("Redo")
  expect tab.count(css("#sheet .stroke")) == 0 and tab.is_disabled("Redo")
}

test "a press that changes nothing leaves nothing to undo" {
  tab = open_tab("/")
  tab.click("Curls")
  tab.click("Ring")
  expect tab.is_disabled("Undo")
}

test "undoing a new apprentice gives the desk to the last one who's left" {
  set_time_limit(120s)
  tab = open_tab("/")
  wait(1s)
  tab.click("Seat Giles at the desk")
  tab.click("Hand it on")
  expect tab.is_visible("Col's sheet")
  tab.click("Undo")
  expect tab.is_visible("Giles's sheet") and tab.count(css(".frame")) == 6
}

test "the workshop is still there after a reload, until you start over" {
  tab = blank_tab()
  tab.type("Zeal", "40")
  tab.reload()
  expect tab.is_visible("Draw a plain line here") and tab.is_visible("slips grow 40%")
  tab.click("Start over")
  expect tab.count(css("#example .ink")) == 1 and tab.is_visible("slips grow 25%")
}

test "another tab's change shows here, and can't be undone from here" {
  tab = blank_tab()
  open_tab("/").click("Clear")
  wait(100ms)
  expect tab.count(css("#sheet .stroke")) == 0 and tab.is_disabled("Undo")
}

test "the page opens even if what was saved is damaged" {
  tab = open_blank_tab()
  tab.store(:local, "workshop", `{"guide":[],"ink":[],"strokes":[],"handed":[],"zeal":10}`)
  tab.visit("/")
  expect tab.count(css(".frame")) == 6 and tab.is_visible("slips grow 25%")
}

test "the page goes on working when the browser's storage is full" {
  tab = blank_tab()
  tab.set_storage_full(true)
  tab.click("Zigzag")
  expect tab.count(css("#example .ink")) == 1
}

test "pressing things at random breaks nothing" {
  set_time_limit(120s)
  tab = open_tab("/")
  tab.run_random_steps(40)
  expect tab.count(css(".frame")) >= 6
}

test "undoing the example brings you back to its sheet, and you stay there as you make another" {
  set_time_limit(120s)
  tab = blank_tab()
  expect tab.is_disabled("Seat Wat at the desk")
  tab.click("Braid")
  tab.click("Seat Wat at the desk")
  tab.click("Undo")
  expect tab.texts(css(".desk h2")) == ["Your example", "Pip's sheet"]
  tab.click("Vine")
  expect tab.texts(css(".desk h2")) == ["Your example", "Pip's sheet"]
}

test "the sheet takes 16 strokes, and a full one can still swap its shape" {
  set_time_limit(180s)
  tab = open_fresh()
  lines = List.filled_by(16, i => through([(100, 40 + 22 * i), (200, 40 + 22 * i)]))
  for stroke in lines[..15] { draw(tab, "#sheet", stroke) }
  expect tab.count(css(".toast")) == 0 and tab.count(css("#sheet .stroke")) == 16

  draw(tab, "#sheet", lines[15])
  expect tab.is_visible("The sheet is full. Clear it to draw more.")
  expect tab.count(css("#sheet .stroke")) == 16

  press(tab, "Heart")
  expect tab.count(css("#sheet .stroke")) == 16
  for _ in 0..2 { press(tab, "Undo") }
  expect tab.count(css("#sheet .stroke")) == 15
}

test "a stroke that the inkwell can't finish is dropped whole, and a blot still fits" {
  set_time_limit(180s)
  tab = open_fresh()
  press(tab, "Wipe the ink")
  for (y, passes) in [(120, 10), (200, 10), (280, 10), (360, 3)] {
    expect tab.count(css(".toast")) == 0
    draw(tab, "#example", through(List.filled_by(passes + 1, i => (70 + i % 2 * 500, y + 4 * i))))
  }

  expect tab.is_visible("The inkwell is dry. Wipe the ink to start again.")
  expect lines_of(tab, "#example .ink").size == 3

  tap(tab, 320, 60)
  drawn = lines_of(tab, "#example .ink")
  expect drawn.size == 4 and is_whole_blot(drawn[3])
}
