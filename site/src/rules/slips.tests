import ./drawing { Drawing }
import ./fixtures { row_of, ruler, track_of, wave, waves, waves_with_a_diamond }
import ./masters_ink
import ./samples { Sample }
import ./shapes { Shape }

// The slips of an example on the ruler, as the values of x where each starts and ends.
fn slips_in(example: Drawing) -> List<(Int, Int)> {
  source = masters_ink.study(example)
  find(source).map(slip => {
    (100 + 4 * source.steps[slip.span.from].origin, 104 + 4 * source.steps[slip.span.to - 1].origin)
  })
}

test "a steady pattern has no slips" {
  expect slips_in(waves()).is_empty()
  expect slips_in(Drawing(ruler(), [ruler().line()])).is_empty()
}

test "a diamond is a slip" {
  [(from, to)] = slips_in(waves_with_a_diamond()) else panic("there's one slip")
  expect 276 <= from <= 294 and 306 <= to <= 324
}

test "a missed wave is a slip too" {
  ink = wave(100, 260, 10.0) + wave(262, 298, 0.0) + wave(300, 500, 10.0)
  [(from, to)] = slips_in(Drawing(ruler(), [ink])) else panic("there's one slip")
  expect 240 <= from <= 270 and 290 <= to <= 320
}

test "a change from one steady pattern to another is no slip, beside a diamond" {
  ink = wave(100, 380, 10.0) + wave(382, 500, 5.0)
  expect slips_in(Drawing(ruler(), [ink, fixtures.diamond()])).size == 1
}

test "a large double curl is still taken for one slip" {
  masters = Drawing(track_of(samples.guide()), Sample.curls.ink())
  expect row_of(masters, [Shape.ring.stroke()], 6).map(pupil => pupil.lesson.slips.size)
    == [1, 1, 2, 3, 4, 5]
}
