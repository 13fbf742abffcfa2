// What becomes of a mark or a blot at an end of the example's line, and what Pip says of it.
import test_tabs { BrowserTab, wait }
import ./hands {
  draw, draw_your_own, frame, hand_on, ink_in, open_fresh, open_with_a_level_guide,
  open_with_example, promise, remark, tap,
}
import ./rules/fixtures { dash, hoop, long_guide, long_wave, on_the_long_guide, through, wave }
import ./rules/lesson { Lesson }
import ./rules/line { Line }
import ./rules/measures { beside_one_loop, is_hoop, is_one_loop_and_whole_blots, is_whole_blot }

with test_tabs

const apology =
  "“I'm leaving out the mark beyond the end of your line. Ink on past it, and I'll take it in.”"

test "Pip says that he's leaving out a mark beyond the line's end, and promises nothing" {
  set_time_limit(120s)
  tab = open_with_example(long_guide, [
    long_wave(70, 420),
    each(hoop(500, 220), dash(370, 430, 185)),
  ])
  expect remark(tab) == apology
  expect beside_one_loop(ink_in(tab, "#sheet")).is_empty()
}

test "a hoop that's level with the line's end is kept, as Pip promises" {
  set_time_limit(120s)
  tab = open_with_example(long_guide, [long_wave(70, 420), hoop(each(380, 420), 185)])
  expect remark(tab) == promise
  marks = beside_one_loop(ink_in(tab, "#sheet"))
  expect not marks.is_empty() and marks.all(it => is_hoop(it))
  hand_on(tab, "Ring")
  for apprentice in 0..6 {
    expect beside_one_loop(frame(tab, apprentice)).any(it => is_hoop(it))
  }
}

test "Pip accounts for both a hoop and a blot that he leaves out, and his advice works" {
  set_time_limit(120s)
  tab = open_with_example(long_guide, [long_wave(70, 420), hoop(500, 220)])
  tap(tab, 550, 220)
  wait(1s)
  expect remark(tab)
    == "“I'm leaving out the mark and the blot beyond the ends of your line. Ink on past them, and I'll take them in.”"
  expect beside_one_loop(ink_in(tab, "#sheet")).is_empty()

  draw(tab, "#example", long_wave(420, 570))
  wait(1s)
  expect remark(tab) == "“Those 2 odd bits are my favorites. I'll be sure to keep them in.”"
  marks = beside_one_loop(ink_in(tab, "#sheet"))
  expect marks.any(it => is_hoop(it)) and marks.any(it => is_whole_blot(it))
}

test "Pip doesn't advise inking on where the pencil line has ended" {
  set_time_limit(120s)
  tab = open_with_example(
    long_guide,
    [long_wave(70, 570), hoop(300, 185), hoop(610, 220)],
    apprentices: 1,
  )
  expect remark(tab)
    == "{promise} “I'm leaving out the mark that goes off the end of your line. Draw it beside the pencil line, further in, and I'll take it in.”"
}

test "Pip apologizes just once for marks that go off both ends of the pencil line" {
  set_time_limit(120s)
  tab = open_fresh()
  draw_your_own(tab, long_guide, [long_wave(70, 570), dash(20, 100, 185), dash(540, 620, 185)])
  expect remark(tab)
    == "“I'm leaving out 2 marks that go off the ends of your line. Draw them beside the pencil line, further in, and I'll take them in.”"
}

type Kind = hoop | tick | short_dash | long_dash

// It's clear of the wave, or it might be read as more of it.
fn Kind.ink(self, x: Int, is_above: Bool) -> Line {
  y = if is_above { 170 } else { 270 }
  match self {
    :hoop => hoop(x, y)
    :tick => through([(x, y - 10), (x, y + 10)])
    :short_dash => dash(x - 12, x + 12, y)
    :long_dash => dash(max(x - 40, 0), min(x + 40, 640), y)
  }
}

// Pip's Ring has the mark just if he doesn't say that he's leaving it out.
fn is_kept(tab: BrowserTab) -> Bool {
  is_drawn = not beside_one_loop(ink_in(tab, "#sheet")).is_empty()
  expect remark(tab).contains("leaving out") == not is_drawn
  expect not remark(tab).contains("Not a flaw")
  is_drawn
}

test "wherever a mark is, Pip draws it or says that he won't, and his advice works" (
  kind: Kind,
  ends: (u8, u8),
  place: u8,
  is_above: Bool,
  is_last: Bool,
) {
  set_time_limit(120s)
  (from, to) = (70 + 45 * (Int(ends.0) % 3), 570 - Int(ends.1) / 2)
  x = (if is_last { to } else { from }) + Int(place) * 100 / 255 - 50
  mark = kind.ink(x, is_above)
  tab = open_with_example(long_guide, [long_wave(from, to), mark], apprentices: 1)
  if is_kept(tab) { return }

  // It's no odd bit, and it makes none of the line odd either.
  said = remark(tab)
  tab.close()
  plain = Lesson(on_the_long_guide([long_wave(from, to)]))
  expect said.contains("odd bit") == (plain.odd_bits > 0)

  // He only leaves out a mark that goes past an end.
  expect mark.any(it => not from < it.x.to_int_clamped(0, 640) < to)
  if said.contains("Ink on past it") {
    expect is_kept(open_with_example(long_guide, [long_wave(70, 570), mark], apprentices: 1))
  } else {
    expect said.contains("Draw it beside the pencil line")
      and mark.any(it => not 70.0 < it.x < 570.0)
  }
}

test "Pip says that he's leaving out a blot beyond the line's end, and his advice works" {
  set_time_limit(120s)
  tab = open_with_a_level_guide()
  draw(tab, "#example", wave(100, 250, 10.0))
  tap(tab, 420, 180)
  wait(1s)
  expect remark(tab)
    == "“I'm leaving out the blot beyond the end of your line. Ink on past it, and I'll take it in.”"
  [outline] = ink_in(tab, "#sheet") else panic("one line")
  expect outline.first() == outline.last()

  draw(tab, "#example", wave(250, 460, 10.0))
  wait(1s)
  expect remark(tab) == "“That one odd bit is my favorite. I'll be sure to keep it in.”"
  expect is_one_loop_and_whole_blots(ink_in(tab, "#sheet"))
}

test "Pip counts the blot that he's keeping apart from those that he's leaving out" {
  set_time_limit(120s)
  tab = open_with_a_level_guide()
  draw(tab, "#example", wave(220, 380, 10.0))
  for x in [120, 300, 480] { tap(tab, x, 180) }
  wait(1s)
  expect remark(tab).starts_with("“That one odd bit is my favorite. I'll be sure to keep it in.” ")
  expect remark(tab).contains("“I'm leaving out 2 blots beyond the ends of your line. Ink on past")
  expect is_one_loop_and_whole_blots(ink_in(tab, "#sheet"))
}
