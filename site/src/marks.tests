// What becomes of a mark that's drawn beside the example's line, and what Pip says of it.
import test_tabs { BrowserTab, wait }
import ./hands { draw, draw_your_own, frame, hand_on, ink_in, open_fresh, open_saved, remark, tap }
import ./rules/fixtures { cornered, dash, hoop, long_guide, long_wave, on_the_long_guide, through }
import ./rules/lesson { Lesson }
import ./rules/line { Line }
import ./rules/measures { is_whole_blot }
import ./rules/shapes { Shape }
import ./rules/workshop { Workshop }

with test_tabs

fn open_with(guide: Line, ink: List<Line>, apprentices: Size = 6) -> BrowserTab {
  open_saved(Workshop { ..Workshop(), guide, ink, handed: Workshop().handed[..apprentices] })
}

// Expects the first line to be a closed one that goes right round the stroke, and returns the rest.
fn beside_one_loop(ink: [Line]) -> List<Line> {
  expect line.is_loop(ink[0]) and line.length(ink[0]) > 900.0
  expect ink[1..].all(it => line.length(it) < 400.0)
  ink[1..]
}

fn is_hoop(ink: Line) -> Bool {
  (low, high) = line.bounds(ink)
  across = high.x - low.x
  across > 29.0
    and (high.y - low.y).is_near(across, 1.0)
    and (line.length(ink) / across).is_near(3.14, 0.1)
}

const promise = "“That one odd bit is my favorite. I'll be sure to keep it in.”"

const apology =
  "“I'm leaving out the mark beyond the end of your line. Ink on past it, and I'll take it in.”"

test "a dash is in every frame, and it grows" {
  set_time_limit(120s)
  (from, shape) = each((280, "Ring"), (150, "Frame"))
  tab = open_with(long_guide, [long_wave(70, 570), dash(from, from + 60, 185)])
  hand_on(tab, shape)
  frames = List.filled_by(6, apprentice => beside_one_loop(frame(tab, apprentice)))
  expect frames.map(dashes => dashes.any(it => not line.is_loop(it))) == List.filled(6, true)
  longest = frames.map(dashes => dashes.map(it => line.length(it)).max() else 0.0)
  expect longest[1] > longest[0] * 1.2
}

test "Pip says that he's leaving out a mark beyond the line's end, and promises nothing" {
  set_time_limit(120s)
  tab = open_with(long_guide, [long_wave(70, 420), each(hoop(500, 220), dash(370, 430, 185))])
  expect remark(tab) == apology
  expect beside_one_loop(ink_in(tab, "#sheet")).is_empty()
}

test "a hoop that's level with the line's end is kept, as Pip promises" {
  set_time_limit(120s)
  tab = open_with(long_guide, [long_wave(70, 420), hoop(each(380, 420), 185)])
  expect remark(tab) == promise
  marks = beside_one_loop(ink_in(tab, "#sheet"))
  expect not marks.is_empty() and marks.all(it => is_hoop(it))
  hand_on(tab, "Ring")
  for apprentice in 0..6 {
    expect beside_one_loop(frame(tab, apprentice)).any(it => is_hoop(it))
  }
}

test "Pip accounts for both a hoop and a blot that he leaves out, and his advice works" {
  set_time_limit(120s)
  tab = open_with(long_guide, [long_wave(70, 420), hoop(500, 220)])
  tap(tab, 550, 220)
  wait(1s)
  expect remark(tab)
    == "“I'm leaving out the mark and the blot beyond the ends of your line. Ink on past them, and I'll take them in.”"
  expect beside_one_loop(ink_in(tab, "#sheet")).is_empty()

  draw(tab, "#example", long_wave(420, 570))
  wait(1s)
  expect remark(tab) == "“Those 2 odd bits are my favorites. I'll be sure to keep them in.”"
  marks = beside_one_loop(ink_in(tab, "#sheet"))
  expect marks.any(it => is_hoop(it)) and marks.any(it => is_whole_blot(it))
}

test "Pip doesn't advise inking on where the pencil line has ended" {
  set_time_limit(120s)
  tab = open_with(long_guide, [long_wave(70, 570), hoop(300, 185), hoop(610, 220)], apprentices: 1)
  expect remark(tab)
    == "{promise} “I'm leaving out the mark that goes off the end of your line. Draw it beside the pencil line, further in, and I'll take it in.”"
}

test "Pip apologizes just once for marks that go off both ends of the pencil line" {
  set_time_limit(120s)
  tab = open_fresh()
  draw_your_own(tab, long_guide, [long_wave(70, 570), dash(20, 100, 185), dash(540, 620, 185)])
  expect remark(tab)
    == "“I'm leaving out 2 marks that go off the ends of your line. Draw them beside the pencil line, further in, and I'll take them in.”"
}

type Kind = hoop | tick | short_dash | long_dash

// It's clear of the wave, or it might be read as more of it.
fn Kind.ink(self, x: Int, is_above: Bool) -> Line {
  y = if is_above { 170 } else { 270 }
  match self {
    :hoop => hoop(x, y)
    :tick => through([(x, y - 10), (x, y + 10)])
    :short_dash => dash(x - 12, x + 12, y)
    :long_dash => dash(max(x - 40, 0), min(x + 40, 640), y)
  }
}

// Pip's Ring has the mark just if he doesn't say that he's leaving it out.
fn is_kept(tab: BrowserTab) -> Bool {
  is_drawn = not beside_one_loop(ink_in(tab, "#sheet")).is_empty()
  expect remark(tab).contains("leaving out") == not is_drawn
  expect not remark(tab).contains("Not a flaw")
  is_drawn
}

test "wherever a mark is, Pip draws it or says that he won't, and his advice works" (
  kind: Kind,
  ends: (u8, u8),
  place: u8,
  is_above: Bool,
  is_last: Bool,
) {
  set_time_limit(120s)
  (from, to) = (70 + 45 * (Int(ends.0) % 3), 570 - Int(ends.1) / 2)
  x = (if is_last { to } else { from }) + Int(place) * 100 / 255 - 50
  mark = kind.ink(x, is_above)
  tab = open_with(long_guide, [long_wave(from, to), mark], apprentices: 1)
  if is_kept(tab) { return }

  // It's no odd bit, and it makes none of the line odd either.
  said = remark(tab)
  tab.close()
  plain = Lesson(on_the_long_guide([long_wave(from, to)]))
  expect said.contains("odd bit") == (plain.odd_bits > 0)

  // He only leaves out a mark that goes past an end.
  expect mark.any(it => not from < it.x.to_int_clamped(0, 640) < to)
  if said.contains("Ink on past it") {
    expect is_kept(open_with(long_guide, [long_wave(70, 570), mark], apprentices: 1))
  } else {
    expect said.contains("Draw it beside the pencil line")
      and mark.any(it => not 70.0 < it.x < 570.0)
  }
}

test "Pip says that he's saving a slip on the corner for corners, and counts it apart" {
  set_time_limit(120s)
  tab = open_with(cornered, [cornered, hoop(72, 82)])
  expect remark(tab) == "“I'm saving that one odd bit for corners.”"
  expect beside_one_loop(ink_in(tab, "#sheet")).is_empty()

  tab.click("Frame")
  hoops = beside_one_loop(ink_in(tab, "#sheet"))
  expect hoops.size == 4 and hoops.all(it => is_hoop(it))
  for corner in Shape.frame.stroke()[1..5] {
    expect hoops.count(it => it[0].distance(corner) < 60.0) == 1
  }

  draw(tab, "#example", hoop(320, 75))
  wait(1s)
  expect remark(tab) == "{promise} “I'm saving the other for corners.”"
  tab.click("Ring")
  expect beside_one_loop(ink_in(tab, "#sheet")).any(it => is_hoop(it))
}

// A guide that has the same corner, and is so long that a Ring has one slip for two of its own.
const winding = cornered + through([(540, 380), (200, 380), (200, 250), (440, 250)])

test "Pip doesn't promise a mark that goes round the corner, though only its ends seem odd" {
  set_time_limit(120s)
  tab = open_with(cornered, [cornered, through([(25, 172), (25, 30), (162, 30)])], apprentices: 1)
  expect remark(tab) == "“I'm saving those 2 odd bits for corners.”"
}

test "a slip that's saved for corners doesn't take the only turn from one that Pip promises" {
  set_time_limit(120s)
  tab = open_with(winding, [winding, hoop(72, 82), hoop(320, 75)], apprentices: 1)
  expect remark(tab) == "{promise} “I'm saving the other for corners.”"
  expect beside_one_loop(ink_in(tab, "#sheet")).any(it => is_hoop(it))
}

// The mark is a hoop, or it goes round the corner with arms of so much. Another may be far from it.
test "whatever Pip promises to keep is on his Ring, and he says if he's saving any for corners" (
  place: (u8, u8),
  arms: u8?,
  has_another: Bool,
  is_long: Bool,
) {
  set_time_limit(120s)
  (x, y) = (50 + Int(place.0) / 2, 60 + Int(place.1) / 2)
  mark = match arms {
    some(long) =>
      through([(x / 2, 130 + Int(long) / 3), (x / 2, y / 2), (120 + Int(long) / 3, y / 2)])
    none => hoop(x, y)
  }

  guide = if is_long { winding } else { cornered }
  others: List<Line> = if has_another { [through([(400, 60), (415, 90), (430, 60)])] } else { [] }
  tab = open_with(guide, [guide, mark] + others, apprentices: 1)
  (said, drawn) = (remark(tab), beside_one_loop(ink_in(tab, "#sheet")))
  promised = if said.contains("keep them in") { 2 } else { Int(said.contains("keep it in")) }
  expect drawn.size >= promised
  if drawn.is_empty() { expect said.contains("for corners") }
}
