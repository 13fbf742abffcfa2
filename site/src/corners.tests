// What sits on the example's corner is saved for corners, and Pip says so.
import test_tabs { wait }
import ./hands { draw, ink_in, judge_at, open_fresh, open_with_example, press, promise, remark }
import ./rules/fixtures { cornered, hoop, through }
import ./rules/line { Line }
import ./rules/measures { beside_one_loop, is_hoop }
import ./rules/point { Point }
import ./rules/shapes { Shape }

with test_tabs

test "Pip says that he's saving a slip on the corner for corners, and counts it apart" {
  set_time_limit(120s)
  tab = open_with_example(cornered, [cornered, hoop(72, 82)])
  expect remark(tab) == "“I'm saving that one odd bit for corners.”"
  expect beside_one_loop(ink_in(tab, "#sheet")).is_empty()

  tab.click("Frame")
  hoops = beside_one_loop(ink_in(tab, "#sheet"))
  expect hoops.size == 4 and hoops.all(it => is_hoop(it))
  for corner in Shape.frame.stroke()[1..5] {
    expect hoops.count(it => it[0].distance(corner) < 60.0) == 1
  }

  draw(tab, "#example", hoop(320, 75))
  wait(1s)
  expect remark(tab) == "{promise} “I'm saving the other for corners.”"
  tab.click("Ring")
  expect beside_one_loop(ink_in(tab, "#sheet")).any(it => is_hoop(it))
}

test "Pip doesn't promise a mark that goes round the corner, though only its ends seem odd" {
  set_time_limit(120s)
  tab = open_with_example(
    cornered,
    [cornered, through([(25, 172), (25, 30), (162, 30)])],
    apprentices: 1,
  )
  expect remark(tab) == "“I'm saving those 2 odd bits for corners.”"
}

// A guide that has the same corner, and is so long that a Ring has one slip for two of its own.
const winding = cornered + through([(540, 380), (200, 380), (200, 250), (440, 250)])

test "a slip that's saved for corners doesn't take the only turn from one that Pip promises" {
  set_time_limit(120s)
  tab = open_with_example(winding, [winding, hoop(72, 82), hoop(320, 75)], apprentices: 1)
  expect remark(tab) == "{promise} “I'm saving the other for corners.”"
  expect beside_one_loop(ink_in(tab, "#sheet")).any(it => is_hoop(it))
}

// The mark is a hoop, or it goes round the corner with arms of so much. Another may be far from it.
test "whatever Pip promises to keep is on his Ring, and he says if he's saving any for corners" (
  place: (u8, u8),
  arms: u8?,
  has_another: Bool,
  is_long: Bool,
) {
  set_time_limit(120s)
  (x, y) = (50 + Int(place.0) / 2, 60 + Int(place.1) / 2)
  mark = match arms {
    some(long) =>
      through([(x / 2, 130 + Int(long) / 3), (x / 2, y / 2), (120 + Int(long) / 3, y / 2)])
    none => hoop(x, y)
  }

  guide = if is_long { winding } else { cornered }
  others: List<Line> = if has_another { [through([(400, 60), (415, 90), (430, 60)])] } else { [] }
  tab = open_with_example(guide, [guide, mark] + others, apprentices: 1)
  (said, drawn) = (remark(tab), beside_one_loop(ink_in(tab, "#sheet")))
  promised = if said.contains("keep them in") { 2 } else { Int(said.contains("keep it in")) }
  expect drawn.size >= promised
  if drawn.is_empty() { expect said.contains("for corners") }
}

test "a praised hoop on the corner is saved for corners, and his only corner can be scolded" {
  set_time_limit(120s)
  tab = open_fresh()
  press(tab, "Draw your own")
  for stroke in [cornered, cornered, hoop(72, 82), hoop(320, 75)] { draw(tab, "#example", stroke) }
  for label in ["Show odd bits", "Frame"] { press(tab, label) }
  judge_at(tab, Point(72.0, 82.0), "Praise")
  judge_at(tab, Point(320.0, 75.0), "Scold")
  expect remark(tab)
    == "“I'm saving the praised bit for corners.” “I'm leaving out the one scolded bit.”"
  hoops = ink_in(tab, "#sheet")[1..]
  expect hoops.size == 4
  for corner in Shape.frame.stroke()[1..5] {
    expect hoops.count(it => it[0].distance(corner) < 60.0) == 1
  }

  judge_at(tab, Point(72.0, 82.0), "Scold")
  [ink] = ink_in(tab, "#sheet") else panic("one line")
  expect line.is_loop(ink)
}
