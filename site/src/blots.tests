// What becomes of a blot that's tapped onto the example.
import test_tabs { BrowserTab, css, open_tab, wait }
import ./hands { draw, frame, lines_of }
import ./rules/fixtures { is_whole_blot, through }
import ./rules/line { Line }

with test_tabs

fn tap(tab: BrowserTab, x: Int, y: Int) { draw(tab, "#example", through([(x, y)])) }

fn hand_on(tab: BrowserTab, shape: Str) {
  tab.click(shape)
  wait(1s)
  tab.click("Hand it on")
  wait(1s)
}

fn is_one_loop_and_whole_blots(ink: [Line]) -> Bool {
  others = ink.filter(it => not is_whole_blot(it))
  others.size == 1 and others[0].first() == others[0].last() and ink.size > 1
}

test "blots inside a heart stay whole, and its outline stays closed" {
  set_time_limit(120s)
  tab = open_tab("/")
  tap(tab, 260, 135)
  hand_on(tab, "Heart")
  for apprentice in 0..6 { expect is_one_loop_and_whole_blots(frame(tab, apprentice)) }
}

test "blots inside a frame's corners grow no tails" {
  set_time_limit(120s)
  tab = open_tab("/")
  tab.click("Zigzag")
  tap(tab, 150, 140)
  hand_on(tab, "Frame")
  for apprentice in 0..6 { expect is_one_loop_and_whole_blots(frame(tab, apprentice)) }
}

test "each of Hob's blots is traced to a whole blot in Wat's picture" {
  set_time_limit(120s)
  tab = open_tab("/")
  tap(tab, 260, 135)
  hand_on(tab, "Heart")
  tab.click("Seat Hob at the desk")
  wats = frame(tab, 2).filter(it => is_whole_blot(it))
  var unlit = frame(tab, 3).filter(it => it.first() != it.last())
  expect not unlit.is_empty()

  // The slider goes from one stretch to the next, all round the heart.
  steps = tab.attribute(css(".tracer input[type=range]"), "max")?.to_int() else panic("no slider")
  for step in 1..=steps by 4 {
    tab.type("Trace", "{step}")
    copies = lines_of(tab, "#sheet .traced").filter(it => is_whole_blot(it))
    sources = lines_of(tab, "#example .traced").filter(it => is_whole_blot(it))
    expect sources.size == copies.size
    expect sources.all(it => wats.any(ink => ink[0].distance(it[0]) < 0.5))
    unlit.retain(it => not copies.has(it))
  }

  expect unlit.is_empty()
}
