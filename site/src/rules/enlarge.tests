import ./drawing { Drawing }
import ./fixtures { arc, row_of, track_of, waves, waves_with_a_diamond }
import ./line
import ./masters_ink
import ./measures { furthest_from }
import ./point { Point }
import ./row { Apprentice }
import ./samples { Sample }
import ./shapes { Shape }

test "a line that ends on the last cut still runs right through, however it's enlarged" {
  source = masters_ink.study(waves())
  slip = Slip { span: Span { from: 40, to: Size(each(45..60)) }, reach: 10.0, oddness: 1.0 }
  (larger, _) = enlarged(source, [slip], Zeal(each(0..=40)))
  expect source.running_count() == 1 and larger.running_count() == 1
}

// The lengths of the diamonds, which are all the lines but the one that goes round the ring.
fn diamonds(pupil: Apprentice) -> List<F64> {
  lengths = pupil.showpiece.ink().map(it => line.length(it))
  expect lengths[0] >= 500.0
  lengths[1..]
}

test "a diamond grows by the zeal at each handing on, and there's one more of it" {
  row = row_of(waves_with_a_diamond(), [arc(127.0, 1.0)], 4, zeal: 20)
  expect row.map(pupil => diamonds(pupil).size) == [2, 3, 4, 5]
  for i, pupil in row {
    expect diamonds(pupil).all(length => length.is_near(33.94 * (1.2).powi(i), 0.5))
  }
}

test "with no zeal, a diamond stays as it was" {
  last = row_of(waves_with_a_diamond(), [arc(127.0, 1.0)], 4, zeal: 0)[3]
  expect diamonds(last).size == 2 and diamonds(last).all(length => length.is_near(33.94, 0.5))
}

test "the ordinary pattern doesn't grow" {
  heights = row_of(waves_with_a_diamond(), [arc(127.0, 1.0)], 3, zeal: 30)[2].lesson.ribbon.strands
    .flat_map(strand => strand.map(point => point.across.abs()))
    .sorted_by(it => it)
  expect heights[heights.size / 2] < 10.0
}

test "a slip stops growing before it leaves the sheet" {
  last = row_of(waves_with_a_diamond(), [arc(127.0, 1.0)], 7, zeal: 40)[6]
  farthest =
    last.showpiece.ink().flat_map(it => it).map(it => it.distance(Point(300.0, 220.0))).max()
  expect 70.0 < (farthest else 0.0) - 127.0 < 82.0
}

test "every sample's slip is copied, and is larger in each frame than in the last" {
  set_time_limit(120s)
  masters = Drawing(track_of(samples.guide()), each(Sample.all).ink())
  ring = Shape.ring.stroke()
  reaches = row_of(masters, [ring], 5)
    .map(pupil => furthest_from(ring, pupil.showpiece.ink().flat_map(it => it)))
  expect 22.0 < reaches[0] < 40.0
  for i in 1..5 { expect 1.1 < reaches[i] / reaches[i - 1] < 1.3 }
}
