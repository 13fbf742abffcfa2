import ./fixtures { furthest_from, nearly_closed, once_round, track_of, wave_round_it }
import ./lesson { Lesson }
import ./line
import ./shapes { Shape }
import ./work
import ./workshop

// The guide's gap is from 25 to 150 wide, or its ends miss each other and may overlap. The wave
// stops up to 128 before its start or after it, or else on its very first point.
test "a wave round a guide that doesn't close is one wave, wherever it starts and stops" (
  gap: u8,
  misses: Bool,
  start: u8,
  stop: i8?,
  is_backward: Bool,
) {
  set_time_limit(120s)
  guide = if misses {
    nearly_closed(F64(gap) / 2.0 - 64.0, astray: 28.0)
  } else {
    nearly_closed(25.0 + F64(gap) / 2.0)
  }

  from = once_round * F64(start) / 256.0
  var wave = wave_round_it(from, from + once_round + F64(stop else 0))
  if stop is none { wave[wave.size - 1] = wave[0] }
  if is_backward { wave.reverse() }
  example = workshop.example_of(guide, [wave]) else panic("there's a guide and ink")
  [ink] = work.decorate(Lesson(example), track_of(Shape.ring.stroke())).ink() else panic("scraps")
  expect line.is_loop(ink)

  // The wave keeps to its circle, so it's further from a guide that strays.
  expect furthest_from(Shape.ring.stroke(), ink) < if misses { 48.0 } else { 20.0 }
}
