import ./fixtures { Figure, Style, arc, row_of, ruler, track_of, waves_with_a_diamond }
import ./lesson { Lesson }
import ./point { Point }

test "every step of a work leads back to the example, even through an enlargement" {
  example = waves_with_a_diamond()
  done = work.decorate(Lesson(example, zeal: each(0, 40)), track_of(arc(127.0, 1.0)))
  for step in 0..done.guide.steps() {
    found = follow(done, step, example.guide) else panic("step {step} has no source")
    expect found.source.any(ink => ink.any(point => (point.x - found.there.point.x).abs() < 6.0))
  }
}

test "a diamond is traced to the diamond" {
  example = waves_with_a_diamond()
  done = work.decorate(Lesson(example, zeal: 40), track_of(arc(60.0, 1.0)))
  copied = done.ink().min_by(ink => ink.size) else panic("no ink")
  spot = track.nearest_spot([done.guide], copied[0].toward(copied[copied.size / 2], 0.5), 60.0)
    else panic("far")
  found = follow(done, spot.step, example.guide) else panic("no source")
  expect found.there.point.distance(Point(300.0, 200.0)) <= 8.0
}

test "the example's bands divide it evenly" {
  found = example_bands(ruler())
  expect found.map(band => band.color) == [0, 1, 2, 3, 4, 5, 6, 7]
  expect found.map(band => band.line[0].x.round())
    == [100.0, 152.0, 200.0, 252.0, 300.0, 352.0, 400.0, 452.0]
}

test "pointing at any ink lights up that ink" (style: Style, figure: Figure, seed: u16) {
  set_time_limit(120s)
  pupil = row_of(style.example(seed), [figure.stroke(seed)], 4, zeal: 40)[3]
  points = pupil.showpiece.ink().flat_map(it => it)
  for i in 0..points.size by 23 {
    spot =
      spot_at(points[i], [pupil.showpiece.guide], [pupil.showpiece]) else panic("nothing is lit")
    found = follow(pupil.showpiece, spot.step, pupil.example.guide) else panic("no source")
    expect found.copied.any(ink => ink.has(points[i]))
  }
}
