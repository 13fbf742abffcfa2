import test_tabs { BrowserTab, css, open_tab, wait }
import ../hands { caption, ink_in, is_near, lines_of }
import ../rules/point { Point }

with test_tabs

fn marker(tab: BrowserTab, within: Str) -> Point {
  (x, y) =
    (tab.attribute(css("{within} .marker"), "cx"), tab.attribute(css("{within} .marker"), "cy"))
  Point((x else "").to_float() else panic("no x"), (y else "").to_float() else panic("no y"))
}

// The corners of the ready-made frame are 215 across and 130 down from the middle of the sheet.
fn is_at_a_corner(point: Point) -> Bool {
  Point((point.x - 320.0).abs(), (point.y - 220.0).abs()).distance(Point(215.0, 130.0)) < 5.0
}

fn open_with(sample: Str, shape: Str) -> BrowserTab {
  tab = open_tab("/")
  tab.click(sample)
  tab.click(shape)
  wait(1s)
  tab
}

test "pointing at a frame's corner lights up the example's corner, until the pointer leaves" {
  set_time_limit(120s)
  tab = open_with("Braid", "Frame")
  tab.point_at(css("#sheet"), 535.0, 350.0)
  expect caption(tab).ends_with("For a corner here, Pip copied a corner in your example.")
  expect marker(tab, "#sheet").distance(Point(535.0, 350.0)) < 5.0
  expect marker(tab, "#example").distance(Point(80.0, 110.0)) < 10.0

  for sheet in ["#sheet", "#example"] {
    lit = lines_of(tab, "{sheet} .traced").flat_map(it => it)
    place = marker(tab, sheet)
    expect lit.any(point => point.distance(place) < 12.0)
  }

  // What's lit in the example is as much ink as what's lit on the sheet.
  source = lines_of(tab, "#example .traced").sum(it => line.length(it))
  expect (lines_of(tab, "#sheet .traced").sum(it => line.length(it)) / source).is_near(1.0, 0.1)

  tab.hover(css("h1"))
  expect tab.count(css(".marker")) == 0 and caption(tab).starts_with("Point at his decoration")
}

test "a late apprentice's blot is traced back through every frame" {
  set_time_limit(120s)
  tab = open_with("Zigzag", "Ring")
  tab.click("Seat Wat at the desk")

  // Wat has three blots, and one is at the bottom of the ring, where Pip's only blot is.
  tab.point_at(css("#sheet"), 320.0, 385.0)
  expect caption(tab).ends_with("Wat copied a bend in Odo's work.")
  expect marker(tab, "#frame-1") == marker(tab, "#example")
  expect (marker(tab, "#frame-1").x - 320.0).abs() > 155.0
  expect marker(tab, "#frame-0").distance(Point(320.0, 355.0)) < 12.0
  expect tab.count(css(".frame .marker")) == 2
}

test "pointing at the far side of a grown slip lights up that very ink" {
  set_time_limit(120s)
  tab = open_with("Curls", "Ring")
  tab.click("Seat Giles at the desk")
  ring = lines_of(tab, "#sheet .pencil")[0]
  far = ink_in(tab, "#sheet")[0].filter(point => ring.all(it => it.distance(point) > 62.0))
  expect far.size > 20
  for i in 0..far.size by far.size / 6 {
    tab.point_at(css("#sheet"), far[i].x, far[i].y)
    expect tab.count(css("#sheet .traced")) == 1
    expect lines_of(tab, "#sheet .traced")[0].any(point => point.distance(far[i]) < 1.0)
  }
}

test "the slider traces without a pointer, and a trace ends when its stroke is cleared" {
  set_time_limit(120s)
  tab = open_with("Braid", "Arch")
  tab.type("Trace", "10")
  expect is_near(marker(tab, "#sheet"), 190, 360)
  expect caption(tab).starts_with("Stretch 1 of ")
  expect caption(tab).ends_with("For a straight here, Pip copied a straight in your example.")
  tab.click("Clear")
  expect tab.count(css(".marker")) == 0 and tab.is_disabled("Trace")
}

test "each part of the work has the color of its source" {
  set_time_limit(120s)
  tab = open_with("Braid", "Frame")
  expect tab.count(css(".band")) == 0
  tab.click("Color by source")
  expect tab.count(css("#example .band")) == 8

  // The example's corner is a quarter of the way along it, at the edge of its second band.
  corner_colors = [2, 3].map(n => tab.attribute(css("#example :nth-child({n} of .band)"), "stroke"))
  for n in 1..=tab.count(css("#sheet .band")) {
    band = "#sheet :nth-child({n} of .band)"
    if lines_of(tab, band)[0].any(point => is_at_a_corner(point)) {
      expect corner_colors.has(tab.attribute(css(band), "stroke"))
    }
  }
}

test "the caption owns up when the example had no bend to copy" {
  set_time_limit(120s)
  tab = hands.teach_a_rail()
  tab.point_at(css("#sheet"), 485.0, 220.0)
  expect caption(tab).ends_with("For a bend here, Pip copied a straight in your example.")
  expect marker(tab, "#example").y.is_near(200.0, 1.0)
}
