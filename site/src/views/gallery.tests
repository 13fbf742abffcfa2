import test_tabs { BrowserTab, css, open_tab, wait }
import ../hands {
  draw, frame, hand_on, ink_in, lines_of, open_saved, press, remark, tap, teach_a_rail,
}
import ../rules/fixtures { pentacle, through }
import ../rules/line { Line }
import ../rules/measures { is_leaf, is_whole_blot, least_leaf_gap, longest_bare_run }
import ../rules/samples { Sample }
import ../rules/shapes { Shape }
import ../rules/workshop { Workshop }

with test_tabs

// Expects all but the zigzag to be whole blots, and returns their lengths.
fn blot_lengths(ink: [Line]) -> List<F64> {
  expect line.length(ink[0]) >= 600.0 and ink[1..].all(it => is_whole_blot(it))
  ink[1..].map(it => line.length(it))
}

fn open_zigzag() -> BrowserTab {
  tab = open_tab("/")
  tab.click("Zigzag")
  wait(1s)
  tab
}

// This is README.md's first try.
test "along the row, one small blot becomes many large ones" {
  set_time_limit(120s)
  tab = open_zigzag()
  expect List.filled_by(6, i => blot_lengths(frame(tab, i)).size) == [1, 2, 3, 4, 5, 7]
  first = blot_lengths(frame(tab, 0))[0]
  expect blot_lengths(frame(tab, 1)).all(length => (length / first).is_near(1.25, 0.03))
  expect blot_lengths(frame(tab, 5)).all(length => length / first > 2.5)

  press(tab, "Seat Giles at the desk")
  expect remark(tab) == "“Those 5 odd bits must be the point. They want to be bigger.”"
}

test "with no zeal, the last frame has the same blot as the first" {
  set_time_limit(120s)
  tab = open_zigzag()
  tab.type("Zeal", "0")
  wait(1s)
  expect tab.is_visible("slips grow 0%")
  [last] = blot_lengths(frame(tab, 5)) else panic("one blot")
  expect last.is_near(blot_lengths(frame(tab, 0))[0], 2.0)
}

test "a seated apprentice's example is the frame before his, and his sheet matches his own frame" {
  set_time_limit(120s)
  tab = open_zigzag()
  tab.click("Seat Hob at the desk")
  expect tab.texts(css(".desk h2")) == ["Hob's only example", "Hob's sheet"]
  expect tab.is_visible("Wat drew this. Hob has never seen yours.")
  expect tab.is_visible("“Those 3 odd bits must be the point. They want to be bigger.”")
  expect lines_of(tab, "#example .ink") == frame(tab, 2)
  expect ink_in(tab, "#sheet") == frame(tab, 3)
}

test "a handed example can't be drawn on" {
  set_time_limit(120s)
  tab = teach_a_rail()
  tab.click("Seat Odo at the desk")
  draw(tab, "#example", through([(100, 100), (300, 100)]))
  tab.click("Back to your example")
  expect lines_of(tab, "#example .ink").size == 1
}

test "the tapped stroke is handed on, and the frames before the giver keep their pictures" {
  set_time_limit(120s)
  tab = teach_a_rail()
  draw(tab, "#sheet", through([(100, 40), (400, 40)]))
  draw(tab, "#sheet", through([(100, 420), (400, 420)]))
  draw(tab, "#sheet", through([(200, 45)]))
  expect lines_of(tab, "#sheet .chosen")[0][0].y.is_near(40.0, 1.0)

  before = frame(tab, 0)
  tab.click("Seat Odo at the desk")
  tab.click("Hand it on")
  wait(1s)
  expect tab.texts(css(".desk h2")) == ["Wat's only example", "Wat's sheet"]
  expect frame(tab, 0) == before
  for apprentice in 1..6 {
    expect frame(tab, apprentice)[0].all(point => point.y.is_near(25.0, 1.0))
  }
}

test "the last apprentice hands on to a new one, until the workshop is full" {
  set_time_limit(120s)
  tab = teach_a_rail()
  draw(tab, "#sheet", through([(100, 40), (200, 40)]))
  for _ in 0..11 {
    tab.click("Hand it on")
    wait(300ms)
  }

  expect tab.count(css(".frame")) == 12 and tab.is_visible("Hugh's sheet")
  tab.click("Hand it on")
  expect tab.is_visible("The workshop has no room for another apprentice.")
}

test "a new apprentice doesn't say that there's no example" {
  tab = open_zigzag()
  tab.click("Seat Giles at the desk")
  tab.click("Hand it on")
  expect tab.is_visible("Col's sheet") and not tab.has_text(css(".remark"), "I can't start")
}

test "he only ever asks for an example while there's none" {
  tab = open_tab("/")
  always(
    () => tab.has_text(css(".remark"), "I can't start") == tab.is_visible("Draw a plain line here"),
    () => {
      for button in ["Draw your own", "Vine", "Draw your own", "Undo", "Hand it on", "Start over"] {
        wait(200ms)
        tab.click(button)
      }
    },
  )
}

test "there's nothing to hand on without a stroke, or without an example" {
  set_time_limit(120s)
  tab = open_zigzag()
  expect not tab.is_disabled("Hand it on") and tab.count(css(".frame .ink")) == 6
  tab.click("Clear")
  expect tab.is_disabled("Hand it on")
  tab.click("Ring")
  tab.click("Wipe the ink")
  expect tab.is_disabled("Hand it on") and tab.count(css(".frame .ink")) == 0
}

test "each plate names the maker and his teacher, and frames are dimmed until they're redone" {
  set_time_limit(120s)
  tab = open_zigzag()
  expect tab.texts(css(".plate"))[..3] == ["Pip after you", "Odo after Pip", "Wat after Odo"]
  expect tab.count(css(".outdated")) == 0
  tab.click("Braid")
  expect tab.count(css(".outdated")) > 0
  wait(1s)
  expect tab.count(css(".outdated")) == 0
}

test "on a star, the curls stay one loop in every frame, and the double curls stay round" {
  set_time_limit(120s)
  tab = open_tab("/")
  draw(tab, "#sheet", pentacle())
  tab.click("Hand it on")
  wait(1s)
  star = line.resampled(pentacle(), 250)
  for apprentice in 0..6 {
    [ink] = frame(tab, apprentice) else panic("frame {apprentice} has scraps")
    expect ink.first() == ink.last()

    // Only the double curls get this far from the star, and they only ever turn gently.
    points = line.resampled(ink, (line.length(ink) / 3.0).to_int_clamped(1, 10_000))
    var seen = 0
    for i in 1..points.size - 1 {
      if star.any(it => it.distance(points[i]) < 20.0) { continue }
      expect points[i].minus(points[i - 1]).turn_to(points[i + 1].minus(points[i])).abs() < 30.0
      seen += 1
    }

    expect seen >= 10 * (apprentice + 1)
  }
}

test "on the Ring, the vine has no bare stem and no leaf on another, and its tendrils grow" {
  set_time_limit(120s)
  tab = open_tab("/")
  tab.click("Vine")
  hand_on(tab, "Ring")
  for apprentice, length in [107.0, 133.0, 167.0, 208.0, 243.0, 243.0] {
    vine = frame(tab, apprentice)
    expect longest_bare_run(vine, []) <= 50.0
    expect least_leaf_gap(vine, []) > 7.0
    tendrils = vine[1..].filter(it => not is_leaf(it))
    expect tendrils.size > apprentice and tendrils.all(it => line.length(it).is_near(length, 2.0))
  }
}

test "Pip makes no apology for a ready-made example" {
  set_time_limit(120s)
  tab = open_tab("/")
  tab.click(each(Sample.all).label)
  wait(1s)
  expect remark(tab) == "“That one odd bit is my favorite. I'll be sure to keep it in.”"
}

// Whether all of the frame's ink is inside its picture.
fn shows_all_its_ink(tab: BrowserTab, apprentice: Int) -> Bool {
  box = tab.attribute(css("#frame-{apprentice}"), "viewBox") else panic("no viewBox")
  [left, top, width, height] =
    box.words().list().map(it => it.to_float() else panic("no number")) else panic("four numbers")
  frame(tab, apprentice).all(ink => {
    ink.all(point => left < point.x < left + width and top < point.y < top + height)
  })
}

test "a blot that's far from the line is inside every frame" {
  set_time_limit(120s)
  tab = teach_a_rail()
  tap(tab, 300, 60)
  wait(1s)
  for apprentice in 0..6 {
    expect frame(tab, apprentice).size > 1 and shows_all_its_ink(tab, apprentice)
  }
}

test "a frame shows all of its ink, however far from the line that was drawn" {
  set_time_limit(120s)
  y = each(5, 100, 190, 300, 435)
  shop = Workshop {
    ..Workshop(),
    guide: through([(100, 200), (500, 200)]),
    ink: [through([(100, y), (500, y)])],
    handed: List.filled(2, each(Shape.all).stroke()),
  }

  tab = open_saved(shop)
  expect shows_all_its_ink(tab, 0) and shows_all_its_ink(tab, 1)
}
