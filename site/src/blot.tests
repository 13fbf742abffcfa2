// What becomes of a blot that's tapped onto the example.
import test_tabs { css, open_tab, wait }
import ./hands { draw, frame, hand_on, ink_in, lines_of, open_fresh, press, remark, tap }
import ./rules/fixtures { through }
import ./rules/line
import ./rules/measures { blot_scale, blots_in, is_one_loop_and_whole_blots, is_whole_blot }

with test_tabs

test "a press that slides 4 drops a blot, and one that slides 8 draws a line" {
  set_time_limit(120s)
  tab = open_fresh()
  draw(tab, "#example", through([(160, 260), (164, 260)]))
  wait(1s)
  [_, dropped] = lines_of(tab, "#example .ink") else panic("the curls and a blot")
  expect is_whole_blot(dropped) and remark(tab).contains("Those 2 odd bits")

  press(tab, "Undo")
  draw(tab, "#example", through([(160, 260), (168, 260)]))
  wait(1s)
  [_, drawn] = lines_of(tab, "#example .ink") else panic("the curls and a line")
  expect line.length(drawn).is_near(8.0, 0.2) and not is_whole_blot(drawn)
  expect remark(tab).contains("That one odd bit")
}

test "blots inside a heart stay whole, and its outline stays closed" {
  set_time_limit(120s)
  tab = open_tab("/")
  tap(tab, 260, 135)
  hand_on(tab, "Heart")
  for apprentice in 0..6 { expect is_one_loop_and_whole_blots(frame(tab, apprentice)) }
}

test "blots inside a frame's corners grow no tails" {
  set_time_limit(120s)
  tab = open_tab("/")
  tab.click("Zigzag")
  tap(tab, 150, 140)
  hand_on(tab, "Frame")
  for apprentice in 0..6 { expect is_one_loop_and_whole_blots(frame(tab, apprentice)) }
}

test "each of Hob's blots is traced to a whole blot in Wat's picture" {
  set_time_limit(120s)
  tab = open_tab("/")
  tap(tab, 260, 135)
  hand_on(tab, "Heart")
  tab.click("Seat Hob at the desk")
  wats = frame(tab, 2).filter(it => is_whole_blot(it))
  var unlit = frame(tab, 3).filter(it => it.first() != it.last())
  expect not unlit.is_empty()

  // The slider goes from one stretch to the next, all round the heart.
  steps = tab.attribute(css(".tracer input[type=range]"), "max")?.to_int() else panic("no slider")
  for step in 1..=steps by 4 {
    tab.type("Trace", "{step}")
    copies = lines_of(tab, "#sheet .traced").filter(it => is_whole_blot(it))
    sources = lines_of(tab, "#example .traced").filter(it => is_whole_blot(it))
    expect sources.size == copies.size
    expect sources.all(it => wats.any(ink => ink[0].distance(it[0]) < 0.5))
    unlit.retain(it => not copies.has(it))
  }

  expect unlit.is_empty()
}

test "a blot on the pencil line is counted and copied, beside the larger double curl" {
  set_time_limit(120s)
  tab = open_tab("/")
  tap(tab, 486, 330)
  wait(1s)
  expect remark(tab) == "“Those 2 odd bits are my favorites. I'll be sure to keep them in.”"
  ink = ink_in(tab, "#sheet")
  expect is_one_loop_and_whole_blots(ink)

  // Only the double curl gets this far from the ring.
  ring = lines_of(tab, "#sheet .pencil")[0]
  curls = ink.filter(it => not is_whole_blot(it))[0]
  expect curls.any(point => ring.all(it => it.distance(point) > 25.0))

  for apprentice in 0..6 { expect is_one_loop_and_whole_blots(frame(tab, apprentice)) }
  pips = blot_scale(blots_in(frame(tab, 0))[0])
  expect blots_in(frame(tab, 1)).all(it => (blot_scale(it) / pips).is_near(1.25, 0.02))
}

test "the heirs keep a blot that's less striking than the double curl" {
  set_time_limit(120s)
  tab = open_tab("/")
  tap(tab, 60, 220)
  wait(1s)
  for apprentice in 0..6 { expect is_one_loop_and_whole_blots(frame(tab, apprentice)) }
}

test "with no zeal, every frame has a blot of the size that was dropped" {
  set_time_limit(120s)
  tab = open_tab("/")
  tap(tab, 80, 270)
  tab.type("Zeal", "0")
  wait(1s)
  for apprentice in 0..6 {
    blots = blots_in(frame(tab, apprentice))
    expect not blots.is_empty() and blots.all(it => blot_scale(it).is_near(1.0, 0.02))
  }
}
