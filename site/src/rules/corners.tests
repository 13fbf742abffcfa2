// What sits on the example's corner is saved for corners.
import ./drawing { Drawing }
import ./fixtures { arc, copy_of, cornered, dash, hoop, row_of, through, track_of, verdict_at }
import ./measures { is_in_every_frame, whole_copies }
import ./shapes { Shape }

test "a flourish at the example's corner goes on every corner, and not on a ring" {
  guide = track_of(through([(0, 50), (300, 50), (300, 350)]))
  flourish = through([(312, 38), (330, 30), (320, 20), (312, 38)])
  example = Drawing(guide, [through([(0, 44), (306, 44), (306, 350)]), flourish])
  square = through([(200, 100), (300, 100), (300, 300), (100, 300), (100, 100), (200, 100)])
  expect copy_of(example, track_of(square)).ink().size == 5
  expect copy_of(example, track_of(arc(130.0, 1.0))).ink().size == 1
}

test "a mark that's drawn on a corner is still saved for corners, by the heirs too" {
  set_time_limit(120s)
  (bent, lone) = (through([(75, 140), (75, 85), (130, 85)]), dash(300, 380, 80))
  masters = Drawing(track_of(cornered), [cornered, bent, lone])
  shapes = [Shape.frame, :frame, :ring]
  row = row_of(masters, shapes.map(it => it.stroke()), 3)
  expect whole_copies(row, bent).map(it => not it.is_empty()) == [true, true, false]
  expect is_in_every_frame(row, lone)
}

test "an heir keeps a praised bit from a corner, on a stroke that has none" {
  example = Drawing(track_of(cornered), [cornered, hoop(72, 82)])
  strokes = [Shape.frame, :frame, :ring].map(it => it.stroke())
  row = row_of(example, strokes, 3, verdicts: [verdict_at(example, :praise, 72, 82)])
  expect row.map(pupil => pupil.showpiece.threads().size) == [4, 4, 1]
}
