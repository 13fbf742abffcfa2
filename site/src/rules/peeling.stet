// The steps by which any apprentice peels ink off its guide: he works out which part of the guide
// each point belongs to, and how it sits there. masters_ink and teachers_ink put them together.
import ./blot { Blot }
import ./course { Course }
import ./drawing { InkLine }
import ./line { Line }
import ./mend
import ./point { Point, mix }
import ./ribbon { InkPoint, Ribbon, Step, Strand }
import ./track { Track }

// The ink is read at about this many points at most, however much of it there is.
const most_points = 5000.0
const finest_spacing = 1.5

// A point's place on the guide may be this many steps from the last point's. Any further, and the
// pen has leapt to another part of the guide.
const longest_stride = 24

// What a leap has to gain in distance to be believed. It's more than the largest slip's reach,
// since on a spiral a slip can touch the next turn and still belong to its own.
const leap_penalty = 90.0

// A strand that spans no more steps than this is a leaf or a speck, and is never cut or bent.
pub const widest_leaf = 11

// So is one that ends about where it began, up to this size. That's a tendril at its full growth.
pub const largest_leaf = 125.0

// How far apart the points of so much ink are read.
pub fn spacing_for(length: F64) -> F64 { max(finest_spacing, length / most_points) }

// Drops points that crowd each other and splits long segments, but rounds off no corner. If the
// line has a course, that's kept in step with it.
pub fn evened(drawn: InkLine, spacing: F64) -> InkLine {
  stroke = drawn.points

  // Each new point is some share of the way from one old point to another.
  var blends = List<(Size, Size, F64)>()
  for i, point in stroke {
    if blends.last() is some((last, _, _)) {
      gap = stroke[last].distance(point)
      if gap < spacing * 0.7 and i < stroke.size - 1 { continue }
      parts = (gap / (spacing * 2.0)).ceil().to_int_clamped(1, 10_000)
      for part in 1..parts { blends.push((last, i, F64(part) / F64(parts))) }
    }

    blends.push((i, i, 0.0))
  }

  points = blends.map(((from, to, share)) => stroke[from].toward(stroke[to], share))
  InkLine {
    points,
    course: drawn.course.map(at => blends.map(((from, to, share)) => mix(at[from], at[to], share))),
  }
}

// Where each point seems to hang from. A line takes the course that `follow` finds for it, and
// anything else hangs from one place.
pub fn by_eye(points: [Point], guide: Track, follow: fn() -> Course) -> Course {
  if peg_for(points, guide) is some(peg) { return List.filled(points.size, peg) }
  positions = follow()
  (first, last) = (positions.min() else 0.0, positions.max() else 0.0)
  if last - first > F64(min(widest_leaf, guide.steps() / 4)) { return positions }
  List.filled(points.size, (first + last) / 2.0)
}

// The one place that a leaf hangs from. It's none for a line, which follows the guide. The anchors
// alone can't tell them apart, since inside a corner a leaf is near to both of its sides.
fn peg_for(points: [Point], guide: Track) -> F64? {
  (low, high) = line.bounds(points)
  if low.distance(high) > largest_leaf { return none }

  anchors = anchors_of(points, guide)
  (first, last) = (anchors.min() else 0, anchors.max() else 0)
  if last - first <= min(widest_leaf, guide.steps() / 2) { return F64(first + last) / 2.0 }

  is_small = low.distance(high) <= line.breadth(guide.line()) / 2.0
  travel = points[0].distance(points[points.size - 1]) / track.step_length
  if not is_small or travel > F64(widest_leaf) { return none }

  // On a spiral its middle may be nearer to the next turn, so only its own anchors are tried.
  middle = low.toward(high, 0.5)
  anchors.map(anchor => F64(anchor)).min_by(at => guide.pose(at).0.distance(middle))
}

// The station that each point is nearest to, with a reluctance to leap. On a ring the count runs on
// past the start, in either direction, so that a line has no break there.
fn anchors_of(points: [Point], guide: Track) -> List<Int> {
  places = guide.line()
  var anchors = List<Int>()
  for point in points {
    var best = 0, least = F64.infinity()
    last = anchors.last()
    for i, place in places {
      distance = point.distance(place)
      if distance >= least { continue }
      anchor = if guide.is_closed { on_the_same_lap(i, last else i, guide.steps()) } else { i }
      is_leap = (anchor - (last else anchor)).abs() > longest_stride
      cost = distance + (if is_leap { leap_penalty } else { 0.0 })
      if cost < least { (best, least) = (anchor, cost) }
    }

    anchors.push(best)
  }

  anchors
}

fn on_the_same_lap(station: Int, near: Int, lap: Int) -> Int {
  near + (station - near + lap / 2).floor_mod(lap) - lap / 2
}

// The strands of a line that hangs from these positions. There's one for each time that it turns
// back, and on a ring, for each lap.
pub fn hung_strands(points: [Point], positions: Course, guide: Track) -> List<Strand> {
  var strands = List<Strand>()
  for leg in legs(hang(points, positions, guide)) {
    strand = ribbon.filled_in(leg)
    if guide.is_closed {
      strands.append(laps(mend.without_overshoot(strand, guide.steps()), guide.steps()))
    } else {
      strands.push(strand)
    }
  }

  strands
}

// The one strand of a line that's known to run right through. On a ring, it goes on for a lap
// before and after.
pub fn running_strand(points: [Point], positions: Course, guide: Track) -> Strand {
  strand = hang(points, positions, guide)
  ribbon.filled_in(
    if guide.is_closed { laps(strand, guide.steps()).flat_map(it => it) } else { strand }
  )
}

fn hang(points: [Point], positions: [F64], guide: Track) -> Strand {
  List.filled_by(points.size, i => {
    at = positions[i]
    (place, heading) = guide.pose(at)
    offset = points[i].minus(place)
    InkPoint {
      at,
      along: offset.dot(heading),
      across: offset.dot(heading.left()),
      origin: points[i],
    }
  })
}

// Parts a strand wherever it turns back, and has each part run the same way as the guide.
fn legs(strand: [InkPoint]) -> List<Strand> {
  var found = List<Strand>(), from = 0
  for to in course.turns(strand.map(point => point.at)) + [strand.size - 1] {
    leg = strand[from..to + 1]
    found.push(if strand[to].at < strand[from].at { leg.reversed() } else { leg })
    from = to
  }

  found
}

// Unrolls a ring, by repeating a strand once for each lap in which it comes near the ribbon.
fn laps(strand: [InkPoint], lap: Int) -> List<Strand> {
  steps = strand.map(point => point.step())
  first = (-widest_leaf - (steps.max() else 0)).ceil_div(lap)
  last = (lap + widest_leaf - (steps.min() else 0)).floor_div(lap)
  List.filled_by(last - first + 1, i => strand.map(point => InkPoint {
    ..point,
    at: point.at + F64((first + i) * lap),
  }))
}

// The ribbon between two cuts.
pub fn cropped(take strands: List<Strand>, guide: Track, part: (Int, Int)) -> Ribbon {
  (first, last) = part

  // On the whole of an open guide, a mark that reaches the end has to stop there, or it could only
  // be copied as an endless line.
  furthest = if first == 0 and not guide.is_closed {
    F64(guide.steps()) - 0.001
  } else {
    F64.infinity()
  }

  for edit strand in strands {
    for edit point in strand { point.at = min(point.at, furthest) - F64(first) }
  }

  steps = List.filled_by(last - first, i => {
    Step { bend: guide.stations[first + i].bend, origin: first + i }
  })

  Ribbon { steps, strands }
}

// Hangs a blot that lies beside a step of the guide from the nearest step that the ribbon has.
pub fn blot_beside(stroke: Line, step: Int, guide: Track, bare: Ribbon) -> Blot {
  claim identical(result.origins, stroke)

  beside = step - bare.steps[0].origin
  Blot(stroke, guide.stations[step], beside.clamp(0, bare.steps.size - 1), beside)
}

// Puts the blots on the ribbon. Dots stay where they are, and a lone blot moves in until it can be
// copied.
pub fn with_blots(take bare: Ribbon, take blots: List<Blot>, is_dotted: Bool) -> Ribbon {
  claim result.blots.size == (old blots).size
  claim every i, dab in result.blots { identical(dab.origins, (old blots)[i].origins) }

  if not is_dotted and not blots.is_empty() {
    (first, last) = untangled_part(bare)
    for edit dab in blots { dab.step = dab.step.clamp(first, last - 1) }
  }

  Ribbon { ..bare, blots, is_dotted }
}

// The first and last cuts where the lines are as few as usual. Outside those, a stretch might have
// no place to start or to stop, and a blot there could never be copied.
fn untangled_part(bare: Ribbon) -> (Int, Int) {
  counts = ribbon.crossings(bare.strands, bare.steps.size).map(cut => cut.size)
  usual = counts.sorted()[counts.size / 4]
  first = counts.find(usual) else 0
  last = counts.find_last_where(count => count == usual) else 0
  if first < last { (first, last) } else { (0, bare.steps.size) }
}
