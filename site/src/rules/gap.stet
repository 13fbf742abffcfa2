// A guide may stop a little short of closing, while the ink goes right round. That ink can't hang
// from an open guide, so he carries the guide on across its gap, and reads it as a ring.
import ./course
import ./line { Line }
import ./point { Point }
import ./shapes
import ./track { Station, Track }

// A line has to go along this many steps to close the guide, or it may only be a mark in the gap.
const shortest_line = 20.0

// The guide as a ring, if one of the lines runs across its gap, and otherwise as it is. The steps
// that are left of the guide keep their numbers, so verdicts stay where they were.
pub fn closed_under(guide: Track, lines: [Line]) -> Track {
  if guide.is_closed { return guide }
  last = last_before_the_start(guide) else return guide
  ring = guide.closed_by(last, bridge(guide.stations[last], guide.stations[0]))
  middle = F64(last + ring.steps()) / 2.0
  if lines.any(it => runs_across(it, ring, middle)) { ring } else { guide }
}

// The station that a bridge would leave from. That's the last, unless the guide has drawn level
// with its start, or gone past it. It's none if the ends are over a third of the guide's length
// apart.
fn last_before_the_start(guide: Track) -> Size? {
  (start, steps) = (guide.stations[0], guide.steps())
  end = guide.stations[steps]
  if end.point.distance(start.point) * 3.0 > F64(steps) * track.step_length { return none }

  // The two ends of a horseshoe are level, but point opposite ways.
  if end.heading.dot(start.heading) <= 0.0 { return steps }
  for step in reverse steps * 3 / 4..steps + 1 {
    station = guide.stations[step]
    if station.heading.turn_to(start.point.minus(station.point)).abs() < 60.0 { return step }
  }

  none
}

// A smooth curve from one station to another, which keeps to the heading of each.
fn bridge(from: Station, to: Station) -> Line {
  reach = from.point.distance(to.point) / 3.0
  (ahead, behind) =
    (from.point.plus(from.heading.times(reach)), to.point.minus(to.heading.times(reach)))
  shapes.traced(share => {
    between = ahead.toward(behind, share)
    early = from.point.toward(ahead, share).toward(between, share)
    early.toward(between.toward(behind.toward(to.point, share), share), share)
  })
}

// Whether the line passes this position on the ring, on any lap.
fn runs_across(stroke: [Point], ring: Track, position: F64) -> Bool {
  steps = (line.length(stroke) / track.step_length).to_int_clamped(0, 1_000_000)
  if F64(steps) < shortest_line { return false }
  positions = course.of(line.resampled(stroke, steps), ring)
  (first, last) = (positions.min() else 0.0, positions.max() else 0.0)
  last - first >= max(shortest_line, (position - first).floor_mod(F64(ring.steps())))
}
