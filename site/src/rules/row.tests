import ./fixtures { Corners, arc, row_of, scrawl, through, track_of, waves, with_ink }
import ./point { Point }

test "a slip that one apprentice leaves out is lost to all who come after him" {
  bracket = fixtures.through([(282, 170), (318, 170), (318, 160), (282, 160)])
  masters = with_ink(waves(), [bracket])

  // The slip doesn't fit on the first stroke, though it would on the second.
  row = row_of(masters, [through([(0, 0), (44, 0)]), arc(127.0, 1.0)], 2, zeal: 20)
  expect row.map(pupil => pupil.showpiece.ink().size) == [1, 1]
  expect work.decorate(row[0].lesson, track_of(arc(127.0, 1.0))).ink().size == 3
}

test "any scrawl can be learned from and handed on" (
  guide: Corners,
  ink: Corners,
  more: Corners,
  stroke: Corners,
) {
  set_time_limit(120s)
  masters = Drawing(Track.of(scrawl(guide)) else return, [scrawl(ink), scrawl(more)])
  if Track.of(scrawl(stroke)) is none { return }
  for pupil in row_of(masters, [scrawl(stroke)], 3, zeal: 40) {
    for point in pupil.showpiece.ink().flat_map(it => it) {
      expect point.distance(Point(64.0, 64.0)) < 600.0
    }
  }
}
