import test_tabs { css, open_tab }
import ./hands { draw, is_near, lines_of, start_drawing }
import ./rules/fixtures { through }

with test_tabs

const level = through([(100, 200), (300, 200), (500, 200)])

test "your own example is a pencil line, then ink, and a tap drops a blot" {
  tab = open_tab("/")
  tab.click("Draw your own")
  expect tab.is_visible("Draw a plain line here") and tab.is_disabled("Wipe the ink")
  draw(tab, "#example", level)
  [guide] = lines_of(tab, "#example .pencil") else panic("one guide")
  expect is_near(guide[0], 100, 200) and is_near(guide[guide.size - 1], 500, 200)

  draw(tab, "#example", through([(100, 190), (300, 150), (500, 190)]))
  draw(tab, "#example", through([(400, 100)]))
  [peak, blot] = lines_of(tab, "#example .ink") else panic("two strokes of ink")
  expect is_near(peak[1], 300, 150) and is_near(blot[0], 400, 100)

  tab.click("Wipe the ink")
  expect lines_of(tab, "#example .ink").is_empty() and lines_of(tab, "#example .pencil") == [guide]
}

test "a tap or a flick on a blank example gets advice, and draws nothing" {
  tab = open_tab("/")
  tab.click("Draw your own")
  draw(tab, "#example", through([(100, 100)]))
  expect tab.is_visible("Draw a plain line first, by dragging across the sheet.")
  draw(tab, "#example", through([(100, 100), (120, 100)]))
  expect tab.is_visible("That line is too short to decorate. Try a longer one.")
  expect tab.is_visible("Draw a plain line here")
}

test "Escape drops a stroke that's half drawn" {
  tab = open_tab("/")
  start_drawing(tab, "#example", level)
  expect tab.count(css(".wet")) == 1
  tab.press("escape")
  expect tab.count(css(".wet")) == 0
  tab.pointer_up()
  expect lines_of(tab, "#example .ink").size == 1
}

test "a second finger doesn't disturb the first one's stroke" {
  tab = test_tabs.open_blank_tab()
  tab.add_touch_screen()
  tab.visit("/")
  tab.click("Wipe the ink")
  tab.finger_down(css("#example"), 50.0, 100.0)
  tab.finger_down(css("#example"), 50.0, 250.0, finger: 2)
  tab.finger_move(css("#example"), 200.0, 250.0, finger: 2)
  tab.finger_up(finger: 2)
  tab.finger_move(css("#example"), 300.0, 100.0)
  tab.finger_up()
  [stroke] = lines_of(tab, "#example .ink") else panic("one stroke")
  expect stroke.size > 2 and stroke.all(point => point.y == stroke[0].y)
}
