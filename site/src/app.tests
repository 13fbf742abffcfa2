import test_tabs { BrowserTab, css, open_tab, wait }
import ./hands { draw, ink_in, is_near, lines_of, open_saved, start_drawing, tap, teach_a_rail }
import ./rules/fixtures { through }
import ./rules/point { Point }
import ./rules/shapes { Shape }
import ./rules/workshop { Workshop }

with test_tabs

const level = through([(100, 200), (300, 200), (500, 200)])

test "your own example is a pencil line, then ink, and a tap drops a blot" {
  set_time_limit(120s)
  tab = open_tab("/")
  tab.click("Draw your own")
  expect tab.is_visible("Draw a plain line here") and tab.is_disabled("Wipe the ink")
  draw(tab, "#example", level)
  [guide] = lines_of(tab, "#example .pencil") else panic("one guide")
  expect is_near(guide[0], 100, 200) and is_near(guide[guide.size - 1], 500, 200)

  draw(tab, "#example", through([(100, 190), (300, 150), (500, 190)]))
  tap(tab, 400, 100)
  [peak, blot] = lines_of(tab, "#example .ink") else panic("two strokes of ink")
  expect is_near(peak[1], 300, 150) and is_near(blot[0], 400, 100)

  tab.click("Wipe the ink")
  expect lines_of(tab, "#example .ink").is_empty() and lines_of(tab, "#example .pencil") == [guide]
}

test "a tap or a flick on a blank example gets advice, and draws nothing" {
  set_time_limit(120s)
  tab = open_tab("/")
  tab.click("Draw your own")
  tap(tab, 100, 100)
  expect tab.is_visible("Draw a plain line first, by dragging across the sheet.")
  draw(tab, "#example", through([(100, 100), (120, 100)]))
  expect tab.is_visible("That line is too short to decorate. Try a longer one.")
  expect tab.is_visible("Draw a plain line here")
}

test "Escape drops a stroke that's half drawn" {
  set_time_limit(120s)
  tab = open_tab("/")
  start_drawing(tab, "#example", level)
  expect tab.count(css(".wet")) == 1
  tab.press("escape")
  expect tab.count(css(".wet")) == 0
  tab.pointer_up()
  expect lines_of(tab, "#example .ink").size == 1
}

test "a second finger doesn't disturb the first one's stroke" {
  set_time_limit(120s)
  tab = test_tabs.open_blank_tab()
  tab.add_touch_screen()
  tab.visit("/")
  tab.click("Wipe the ink")
  tab.finger_down(css("#example"), 50.0, 100.0)
  tab.finger_down(css("#example"), 50.0, 250.0, finger: 2)
  tab.finger_move(css("#example"), 200.0, 250.0, finger: 2)
  tab.finger_up(finger: 2)
  tab.finger_move(css("#example"), 300.0, 100.0)
  tab.finger_up()
  [stroke] = lines_of(tab, "#example .ink") else panic("one stroke")
  expect stroke.size > 2 and stroke.all(point => point.y == stroke[0].y)
}

test "a new stroke is decorated like the example, whichever way it's drawn" {
  set_time_limit(120s)
  tab = teach_a_rail()
  tab.click("Clear")
  stroke = through([(150, 300), (450, 300)])
  draw(tab, "#sheet", if each(true, false) { stroke } else { stroke.reversed() })
  [rail] = ink_in(tab, "#sheet") else panic("one line")
  expect rail.all(point => point.y.is_near(285.0, 1.0))
  expect rail[0].x.is_near(150.0, 5.0) and rail[rail.size - 1].x.is_near(450.0, 5.0)
  expect tab.texts(css(".remark")) == ["“Not a flaw in it! I'll keep it just so.”"]
}

test "a stroke that comes back near its start shows that it will close, and its decoration closes" {
  set_time_limit(120s)
  tab = teach_a_rail()
  tab.click("Clear")
  start_drawing(tab, "#sheet", through([
    (300, 100), (400, 100), (400, 300), (200, 300), (200, 100),
  ]))
  expect tab.count(css(".closing")) == 0
  tab.point_at(css("#sheet"), 285.0, 104.0)
  expect tab.count(css(".closing")) == 1
  tab.pointer_up()
  [loop_of_ink] = ink_in(tab, "#sheet") else panic("one line")
  expect loop_of_ink.first() == loop_of_ink.last()
  expect (loop_of_ink.map(point => point.y).max() else 0.0).is_near(315.0, 1.5)
}

test "the apprentice waits for ink, and then decorates what's already on his sheet" {
  set_time_limit(120s)
  tab = open_tab("/")
  tab.click("Wipe the ink")
  tab.click("Heart")
  wait(1s)
  expect tab.is_visible("“I can't start until you've inked an example.”")
  expect ink_in(tab, "#sheet").is_empty() and tab.count(css("#sheet .stroke")) == 1
  tab.click("Zigzag")
  wait(1s)
  expect tab.is_visible("“That one odd bit is my favorite. I'll be sure to keep it in.”")

  // There's the zigzag, and one blot.
  expect ink_in(tab, "#sheet").size == 2
}

test "the saved file has the ink that's on the seated apprentice's sheet" {
  tab = open_tab("/")
  wait(1s)
  tab.click("Seat Odo at the desk")
  tab.click("Save his sheet")
  [file] = tab.downloads() else panic("one file")
  shown = tab.attribute(css("#sheet .fresh"), "d") else panic("no ink")
  expect file.name == "ornament-by-odo.svg" and file.body.contains(`d="` + shown + `"`)
  tab.click("Clear")
  expect tab.is_disabled("Save his sheet")
}

test "an Undo that takes the guide away drops the ink that's being drawn over it" {
  set_time_limit(120s)
  tab = open_tab("/")
  tab.click("Draw your own")
  draw(tab, "#example", level)
  start_drawing(tab, "#example", level)
  tab.press("control+z")
  tab.pointer_up()
  expect tab.is_visible("Draw a plain line here")
}

test "the page fits a phone" {
  set_time_limit(120s)
  tab = open_tab("/")
  tab.resize(360, 740)
  expect not tab.overflows_horizontally(css("html"))
}

// Whether the words on the apprentice's sheet, if there are any, lie over his ink.
fn words_cover_ink(tab: BrowserTab) -> Bool {
  if tab.count(css("#sheet text")) == 0 { return false }
  (paper, words) = (tab.bounding_box(css("#sheet")), tab.bounding_box(css("#sheet text")))
  expect paper.x <= words.x and words.x + words.width <= paper.x + paper.width
  expect paper.y <= words.y and words.y + words.height <= paper.y + paper.height
  ink_in(tab, "#sheet").flat_map(it => it).any(point => {
    place = point.times(paper.width / 640.0).plus(Point(paper.x - words.x, paper.y - words.y))
    -2.0 < place.x < words.width + 2.0 and -2.0 < place.y < words.height + 2.0
  })
}

test "the page invites you to draw, in words that cover no ink" {
  set_time_limit(120s)
  tab = open_tab("/")
  wait(1s)
  for button in ["Ring", "Spiral", "Hand it on"] {
    tab.click(button)
    wait(1s)
    expect tab.is_visible("Draw any stroke here") and not words_cover_ink(tab)
  }

  expect tab.is_visible("Odo's sheet")
  draw(tab, "#sheet", level)
  expect not tab.is_visible("Draw any stroke here")
}

test "no words lie over the ink, on any shape and however far from it the ink is" {
  set_time_limit(120s)
  y = each(125, 200, 265, 330)
  shop = Workshop {
    ..Workshop(),
    guide: level,
    ink: [through([(100, y), (500, y)]), through([(100, 160), (500, 160)])],
    strokes: [each(Shape.all).stroke()],
    handed: Workshop().handed[..1],
  }

  tab = open_saved(shop)
  expect not ink_in(tab, "#sheet").is_empty() and not words_cover_ink(tab)
}
