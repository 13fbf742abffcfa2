// The tests' own measures of what was drawn, which are kept apart from the rules that they check.
import ./fixtures { tap_at, track_of }
import ./line { Line }
import ./point { Point }
import ./row { Apprentice }
import ./trace

const fresh_blot = tap_at(Point(300.0, 200.0))

// How many times larger a line is than a fresh blot.
pub fn blot_scale(ink: [Point]) -> F64 { line.length(ink) / line.length(fresh_blot) }

// Whether a line is a fresh blot that's only been moved, turned and enlarged. Then all the
// distances within it have grown alike.
pub fn is_whole_blot(ink: [Point]) -> Bool {
  scale = blot_scale(ink)
  if scale < 0.9 { return false }
  (here, there) = (line.resampled(ink, 20), line.resampled(fresh_blot, 20))
  for i in 0..=20 {
    for j in 0..i {
      if not (here[i].distance(here[j]) / scale).is_near(there[i].distance(there[j]), 0.8) {
        return false
      }
    }
  }

  true
}

pub fn blots_in(ink: [Line]) -> List<Line> { ink.filter(it => is_whole_blot(it)) }

pub fn middle_of(points: [Point]) -> Point {
  Point(points.sum(it => it.x), points.sum(it => it.y)).times(1.0 / F64(points.size))
}

// How far the ink gets from a stroke.
pub fn furthest_from(stroke: [Point], ink: [Point]) -> F64 {
  places = track_of(stroke).line()
  ink.map(point => places.map(it => it.distance(point)).min() else 0.0).max() else 0.0
}

// Whether a place is inside a closed line, by how often a ray from it crosses the line.
pub fn is_inside(place: Point, ring: [Point]) -> Bool {
  var crossings = 0
  for i in 1..ring.size {
    (a, b) = (ring[i - 1], ring[i])
    if (a.y > place.y) == (b.y > place.y) { continue }
    if a.toward(b, (place.y - a.y) / (b.y - a.y)).x > place.x { crossings += 1 }
  }

  crossings % 2 == 1
}

// The longest run of a vine's stem that has no other ink within 12 of it, and no corner within 50.
pub fn longest_bare_run(vine: [Line], corners: [Point]) -> F64 {
  (stem, growth) = (line.resampled(vine[0], 400)[..400], vine[1..].flat_map(it => it))
  is_bare = stem.map(place => {
    growth.all(it => it.distance(place) > 12.0) and corners.all(it => it.distance(place) > 50.0)
  })

  var run = 0, longest = 0
  for bare in if line.is_loop(vine[0]) { is_bare + is_bare } else { is_bare } {
    run = if bare { run + 1 } else { 0 }
    longest = max(longest, run)
  }

  F64(longest) * line.length(vine[0]) / 400.0
}

// A leaf ends where it began, and a tendril doesn't.
pub fn is_leaf(ink: [Point]) -> Bool { ink[0].distance(ink[ink.size - 1]) < 2.0 }

// The least distance between the middles of two of a vine's leaves, that have no corner within 50.
pub fn least_leaf_gap(vine: [Line], corners: [Point]) -> F64 {
  middles = vine[1..]
    .filter(it => is_leaf(it))
    .map(it => middle_of(it))
    .filter(middle => corners.all(it => it.distance(middle) > 50.0))
  var least = F64.infinity()
  for i, middle in middles {
    for other in middles[..i] { least = min(least, middle.distance(other)) }
  }

  least
}

// Each line that tracing lights up on his work, with the line that it lights up on his example.
pub fn traced_lines(pupil: Apprentice) -> List<(Line, Line)> {
  pupil.showpiece.patches.flat_map(part => {
    found = trace.follow(pupil.showpiece, part.stretch.at, pupil.example.guide) else panic("lost")
    List.filled_by(found.copied.size, i => (found.copied[i], found.source[i]))
  })
}

fn has_the_ends_of(copied: [Point], mark: [Point]) -> Bool {
  ends = [copied[0], copied[copied.size - 1]]
  [mark[0], mark[mark.size - 1]].all(end => ends.any(it => it.distance(end) < 0.01))
}

// For each frame, its uncut copies of the mark, or of the last frame's copies of it.
pub fn whole_copies(row: [Apprentice], mark: Line) -> List<List<Line>> {
  var shown: List<Line> = [mark], found = List<List<Line>>()
  for pupil in row {
    pieces = pupil.showpiece.patches.flat_map(part => part.marks)
    shown = pieces
      .filter(piece => piece.head is none and piece.tail is none)
      .filter(piece => shown.any(it => has_the_ends_of(piece.origins, it)))
      .map(piece => piece.points)
    found.push(shown)
  }

  found
}

pub fn is_in_every_frame(row: [Apprentice], mark: Line) -> Bool {
  whole_copies(row, mark).all(copies => not copies.is_empty())
}

// Whether one stretch of his work has all of a slip that's praised on his ribbon.
pub fn copies_the_praise(pupil: Apprentice) -> Bool {
  pupil.lesson.slips.any(
    slip => slip.is_praised() and pupil.showpiece.patches.any(part => {
      part.stretch.from <= slip.span.from
        and slip.span.to <= part.stretch.from + part.stretch.length
    })
  )
}

pub fn is_diamond(ink: Line) -> Bool {
  corners = line.resampled(ink, 4)
  diagonal = line.length(ink) / 4.0 * (2.0).sqrt()
  [0, 1].all(i => corners[i].distance(corners[i + 2]).is_near(diagonal, 1.0))
}

pub fn is_loop(ink: Line) -> Bool { ink.size > 2 and ink.first() == ink.last() }

pub fn longest_segment(ink: Line) -> F64 {
  List.filled_by(ink.size - 1, i => ink[i].distance(ink[i + 1])).max() else 0.0
}

// Expects the first line to be a closed one that goes right round the stroke, and returns the rest.
pub fn beside_one_loop(ink: [Line]) -> List<Line> {
  expect line.is_loop(ink[0]) and line.length(ink[0]) > 900.0
  expect ink[1..].all(it => line.length(it) < 400.0)
  ink[1..]
}

pub fn is_hoop(ink: Line) -> Bool {
  (low, high) = line.bounds(ink)
  across = high.x - low.x
  across > 29.0
    and (high.y - low.y).is_near(across, 1.0)
    and (line.length(ink) / across).is_near(3.14, 0.1)
}

// Expects the rest to be blots and open lines, and returns the lengths of those lines.
pub fn dashes_beside_one_line(ink: [Line], is_closed: Bool) -> List<F64> {
  expect line.is_loop(ink[0]) == is_closed and line.length(ink[0]) > 900.0
  dashes = ink[1..].filter(it => not is_whole_blot(it))
  expect dashes.all(it => not line.is_loop(it))
  dashes.map(it => line.length(it))
}

pub fn is_one_loop_and_whole_blots(ink: [Line]) -> Bool {
  others = ink.filter(it => not is_whole_blot(it))
  others.size == 1 and others[0].first() == others[0].last() and ink.size > 1
}
