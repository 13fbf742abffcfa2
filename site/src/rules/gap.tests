import json
import ./fixtures { hoop, nearly_closed, once_round, tap_at, track_of, wave_round_it }
import ./lesson { Lesson }
import ./line
import ./measures { furthest_from }
import ./passage { Passage }
import ./reading { Reading }
import ./shapes { Shape }
import ./verdict { Verdict }
import ./work
import ./workshop { Workshop }

// The guide's gap is from 25 to 150 wide, or its ends miss each other and may overlap. The wave
// stops up to 128 before its start or after it, or else on its very first point.
test "a wave round a guide that doesn't close is one wave, wherever it starts and stops" (
  gap: u8,
  misses: Bool,
  start: u8,
  stop: i8?,
  is_backward: Bool,
) {
  set_time_limit(120s)
  guide = if misses {
    nearly_closed(F64(gap) / 2.0 - 64.0, astray: 28.0)
  } else {
    nearly_closed(25.0 + F64(gap) / 2.0)
  }

  from = once_round * F64(start) / 256.0
  var wave = wave_round_it(from, from + once_round + F64(stop else 0))
  if stop is none { wave[wave.size - 1] = wave[0] }
  if is_backward { wave.reverse() }
  example = workshop.example_of(guide, [wave]) else panic("there's a guide and ink")
  [ink] = work.decorate(Lesson(example), track_of(Shape.ring.stroke())).ink() else panic("scraps")
  expect line.is_loop(ink)

  // The wave keeps to its circle, so it's further from a guide that strays.
  expect furthest_from(Shape.ring.stroke(), ink) < if misses { 48.0 } else { 20.0 }
}

test "a guide stays open under a line that keeps to it, and under a mark in its gap" {
  guide = track_of(nearly_closed(35.0))
  expect closed_under(guide, [wave_round_it(0.0, once_round - 35.0), hoop(302, 60)]) == guide
}

test "a scolded blot stays scolded when more ink closes the guide" {
  guide = nearly_closed(35.0)
  ink = [wave_round_it(100.0, once_round - 100.0), tap_at(Point(320.0, 390.0))]
  open = workshop.example_of(guide, ink) else panic("there's a guide and ink")
  [bit] = Reading(open, false).bits else panic("one odd bit")
  closed = workshop.example_of(guide, ink + [wave_round_it(-95.0, 95.0)]) else panic("the same")
  expect closed.guide.is_closed and not open.guide.is_closed

  scolding = Verdict { apprentice: 0, opinion: :scolding, passage: bit.passage }
  done = work.decorate(Lesson(closed, verdicts: [scolding]), track_of(Shape.ring.stroke()))
  expect done.ink().size == 1
}

test "a workshop opens with a verdict on the bridge, or on the overshoot that it replaced" {
  guide = each(nearly_closed(80.0), nearly_closed(-64.0, astray: 28.0))
  ink = [wave_round_it(400.0, 390.0 + once_round)]
  example = workshop.example_of(guide, ink) else panic("there's a guide and ink")
  to = max(example.guide.steps(), track_of(guide).steps())
  verdicts = [Verdict { apprentice: 0, opinion: :praise, passage: Passage { from: to - 4, to } }]
  shop = Workshop { ..Workshop(), guide, ink, verdicts }
  expect workshop.read(json.encode(shop)) == shop
  expect Reading(example, false, verdicts: verdicts).bits.any(bit => bit.standing == :praised)
    == (to == example.guide.steps())
}
