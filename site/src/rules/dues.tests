// Who gets a turn where room is short.
import ./drawing { Drawing }
import ./fixtures {
  beside_the_long_wave, cornered, dash, hoop, praise_at, praise_for, row_of, tap_at, through,
  track_of, verdict_at,
}
import ./lesson { Lesson }
import ./measures { copies_the_praise, is_in_every_frame, is_leaf }
import ./passage { Passage }
import ./point { Point }
import ./shapes { Shape }
import ./verdict { Verdict }

test "what's due is praise, a blot, and then each lone mark in the order along the guide" {
  marks = [dash(100, 160, 180), tap_at(Point(250.0, 190.0)), dash(330, 390, 260), hoop(480, 180)]
  example = beside_the_long_wave(marks)
  learned = Lesson(example, verdicts: [verdict_at(example, :praise, 480, 180)])
  expect owed(learned.slips, learned.ribbon) == [:praise, :blot, :heirloom(0), :heirloom(1)]
  expect owed(learned.slips.filter(it => not it.has_blot()), learned.ribbon)
    == [:praise, :heirloom(0), :heirloom(1)]
}

test "when room is short, a praised bit comes first, then one blot, and then a lone mark" {
  example = beside_the_long_wave([dash(110, 170, 185), tap_at(Point(320.0, 190.0)), hoop(480, 180)])
  (length, blots, marks) = each((130, 0, 1), (260, 1, 1), (390, 1, 2))
  stroke = through([(50, 200), (50 + length, 200)])
  pip = row_of(example, [stroke], 1, verdicts: [verdict_at(example, :praise, 480, 180)])[0]
  drawn = pip.showpiece.threads().map(it => it.line())
  expect pip.showpiece.blots().size == blots and drawn.size == marks
  expect drawn.count(it => is_leaf(it)) == 1
}

test "a praised bit that's saved for corners doesn't take a blot's turn where there's no corner" {
  example = Drawing(track_of(cornered), [cornered, hoop(72, 82), tap_at(Point(320.0, 80.0))])

  stroke = through([(50, 200), (200, 200)])
  pip = row_of(example, [stroke], 1, verdicts: [verdict_at(example, :praise, 72, 82)])[0]
  expect pip.showpiece.blots().size == 1 and pip.showpiece.threads().is_empty()
}

test "a very long praised bit leaves a blot its place on the Ring" {
  example = beside_the_long_wave([tap_at(Point(555.0, 190.0))])
  praise = praise_for(Passage { from: 1, to: 115 })
  pip = row_of(example, [Shape.ring.stroke()], 1, verdicts: [praise])[0]
  expect copies_the_praise(pip) and not pip.showpiece.blots().is_empty()
}

// Each slip takes 120 of a stroke. By the fourth frame there are several copies of each.
test "where room is short, it's a praised bit, one blot and one lone mark, and then any more" (
  is_praised: Bool,
  is_for_an_heir: Bool,
  room: u8,
) {
  set_time_limit(120s)
  (mark, places) = (dash(110, 170, 185), 1 + Int(room) % 5)
  masters = beside_the_long_wave(
    [mark, hoop(500, 180)] + [250.0, 330.0, 410.0].map(x => tap_at(Point(x, 190.0)))
  )
  verdicts: List<Verdict> = if is_praised { [praise_at(masters, 107)] } else { [] }
  short = through([(10, 200), (14 + 120 * places, 200)])
  before = List.filled(3 * Int(is_for_an_heir), Shape.frame.stroke())
  row = row_of(masters, before + [short], before.size + 1, zeal: 10, verdicts: verdicts)
  done = row[before.size].showpiece
  expect done.praised.is_empty() != is_praised
  if places > Int(is_praised) { expect not done.blots().is_empty() }
  if places > Int(is_praised) + 1 { expect is_in_every_frame(row, mark) }
}
