// How an apprentice reads his example: he works out which part of the guide each point of ink
// belongs to, and how it sits there.
import ./blot { Blot }
import ./course { Course }
import ./drawing { Drawing }
import ./extent
import ./fringe
import ./gap
import ./heirloom
import ./line { Line }
import ./mend
import ./passage { Passage }
import ./pattern
import ./point { Point, mix }
import ./ribbon { InkPoint, Ribbon, Step, Strand }
import ./track { Track }

// The master's example, whose guide is closed if his ink runs across a gap in it.
pub fn by_hand(guide: Track, ink: [Line]) -> Drawing {
  lines = mend.carried_on(ink.filter(it => not blot.is_blot(it)), largest_leaf)
  Drawing(gap.closed_under(guide, lines), ink)
}

// Whether a mark or a blot with this course has to be read just where it was hung, so that it stays
// in its praised copy or its heirloom.
fn is_pinned(example: Drawing, hung: Course) -> Bool {
  (first, last) = (hung[0], hung[hung.size - 1])
  example.praised.any(it => F64(it.from) <= first and last < F64(it.to))
    or example.heirlooms.any(it => it.from <= first and last <= it.to)
}

// The ink is read at about this many points at most, however much of it there is.
const most_points = 5000.0
const finest_spacing = 1.5

// A point's place on the guide may be this many steps from the last point's. Any further, and the
// pen has leapt to another part of the guide.
const longest_stride = 24

// What a leap has to gain in distance to be believed. It's more than the largest slip's reach,
// since on a spiral a slip can touch the next turn and still belong to its own.
const leap_penalty = 90.0

// A strand that spans no more steps than this is a leaf or a speck, and is never cut or bent.
const widest_leaf = 11

// So is one that ends about where it began, up to this size. That's a tendril at its full growth.
const largest_leaf = 125.0

// A small leaf stays this near to the guide, and even a grown one starts this near. Few of those
// are near enough to a corner's tip to be misplaced, so an heir is lenient with them, as long as
// the guide has this many steps for each corner.
const leaf_reach = 24.0
const steps_for_a_corner = 55

// A blot may be this many steps beyond the end of the running lines, and still be beside them.
const longest_overhang = 5

// An heir is an apprentice whose example is the work of another. A ring isn't cut open inside any
// of the passages that are to be `kept_whole`.
pub fn study(example: Drawing, is_heir: Bool = false, kept_whole: [Passage] = []) -> Ribbon {
  claim every dab in result.blots { example.has(dab.origins) }

  // An apprentice keeps his slips away from the start of a ring, but a hand doesn't.
  if is_heir or not example.guide.is_closed { return peeled(example, is_heir) }
  whole = cropped(strands_of(example, false), example.guide, (0, example.guide.steps()))
  var start = extent.opening(whole, [])
  if kept_whole.any(it => it.has(start) and it.from != start) {
    start = extent.opening(whole, kept_whole)
  }

  var found = peeled(Drawing { ..example, guide: example.guide.started_at(start) }, false)
  for edit step in found.steps { step.origin = (step.origin + start) % example.guide.steps() }
  found
}

fn peeled(example: Drawing, is_heir: Bool) -> Ribbon {
  claim every dab in result.blots { example.has(dab.origins) }

  (guide, strands) = (example.guide, strands_of(example, is_heir))
  part = if is_heir {
    extent.inherited(strands, guide.steps())
  } else {
    extent.decorated(strands, guide.steps())
  }

  bare = fringe.tidied(cropped(strands, guide, part), guide, is_heir)
  var blots = blots_beside(bare, example, is_heir)
  is_dotted =
    pattern.is_formed_by(blots.size, if is_heir { guide.steps() } else { bare.steps.size })
  if not is_dotted and not blots.is_empty() {
    (first, last) = untangled_part(bare)
    for edit dab in blots { dab.step = dab.step.clamp(first, last - 1) }
  }

  Ribbon { ..bare, blots, is_dotted, heirlooms: heirloom.inherited(example.heirlooms, bare) }
}

// All the ink but the blots, hung from the guide.
fn strands_of(example: Drawing, is_heir: Bool) -> List<Strand> {
  guide = example.guide
  lines = example.lines.map(it => (it.points, it.course))
  running = lines[..example.running]
  var others = lines[example.running..].filter(it => not blot.is_blot(it.0))
  if not is_heir {
    others = mend.carried_on(others.map(it => it.0), largest_leaf).map(stroke => (stroke, none))
  }

  spacing = max(finest_spacing, (running + others).sum(it => line.length(it.0)) / most_points)
  is_roomy = guide.corners().size * steps_for_a_corner <= guide.steps()
  has_leaves = is_roomy and has_small_leaves(others, guide)
  var strands = List<Strand>()
  for (stroke, given) in others {
    (points, hung) = evened(stroke, given, spacing)
    positions = match hung {
      none => positions_of(points, guide, is_heir)
      some(told) if is_pinned(example, told) => told
      some(told) => {
        is_leaf = has_leaves and course.reaches(points, told, guide).any(it => it <= leaf_reach)
        course.corrected(positions_of(points, guide, is_heir), told, guide, is_lenient: is_leaf)
      }
    }

    for leg in legs(hang(points, positions, guide)) {
      strand = ribbon.filled_in(leg)
      if guide.is_closed {
        strands.append(laps(mend.without_overshoot(strand, guide.steps()), guide.steps()))
      } else {
        strands.push(strand)
      }
    }
  }

  running.map(((stroke, given)) => running_strand(stroke, given, spacing, guide))
    + mend.mended(strands, widest_leaf + 1, is_by_hand: not is_heir)
}

// It goes by the smallest eighth of the marks, since late in a row the rest may all have grown.
fn has_small_leaves(marks: [(Line, Course?)], guide: Track) -> Bool {
  sizes = marks.filter_map(((stroke, hung)) => course.reaches(stroke, try hung, guide).max())
  sizes.count(size => size <= leaf_reach) * 8 > sizes.size
}

// Each blot hangs from the step that's nearest to its middle. One that's well beyond the ribbon's
// ends is left out, but not by an heir, since it was put there on purpose. Dots stay where his
// teacher hung them, so that they can't pile up. Lone blots are rationed anyway.
fn blots_beside(bare: Ribbon, example: Drawing, is_heir: Bool) -> List<Blot> {
  claim every dab in result { example.has(dab.origins) }

  are_dots =
    pattern.is_formed_by(example.lines.count(it => blot.is_blot(it.points)), example.guide.steps())
  var blots = List<Blot>()
  for drawn in example.lines {
    stroke = drawn.points
    if not blot.is_blot(stroke) { continue }
    nearest: Int = match drawn.course {
      some(hung) if are_dots or is_pinned(example, hung) =>
        hung[0].to_int() else panic("it's on the guide")
      else => example.guide.nearest_step(stroke[0])
    }

    beside = nearest - bare.steps[0].origin
    step = beside.clamp(0, bare.steps.size - 1)
    if not is_heir and (bare.steps[step].origin - nearest).abs() > longest_overhang { continue }
    blots.push(Blot(stroke, example.guide.stations[nearest], step, beside))
  }

  blots
}

// The first and last cuts where the lines are as few as usual. Outside those, a stretch might have
// no place to start or to stop, and a blot there could never be copied.
fn untangled_part(bare: Ribbon) -> (Int, Int) {
  counts = ribbon.crossings(bare.strands, bare.steps.size).map(cut => cut.size)
  usual = counts.sorted()[counts.size / 4]
  first = counts.find(usual) else 0
  last = counts.find_last_where(count => count == usual) else 0
  if first < last { (first, last) } else { (0, bare.steps.size) }
}

// Drops points that crowd each other and splits long segments, but rounds off no corner. If the
// stroke has a course, that's kept in step with it.
fn evened(stroke: [Point], hung: Course?, spacing: F64) -> (Line, Course?) {
  // Each new point is some share of the way from one old point to another.
  var blends = List<(Size, Size, F64)>()
  for i, point in stroke {
    if blends.last() is some((last, _, _)) {
      gap = stroke[last].distance(point)
      if gap < spacing * 0.7 and i < stroke.size - 1 { continue }
      parts = (gap / (spacing * 2.0)).ceil().to_int_clamped(1, 10_000)
      for part in 1..parts { blends.push((last, i, F64(part) / F64(parts))) }
    }

    blends.push((i, i, 0.0))
  }

  points = blends.map(((from, to, share)) => stroke[from].toward(stroke[to], share))
  (points, hung.map(at => blends.map(((from, to, share)) => mix(at[from], at[to], share))))
}

// The station that each point is nearest to, with a reluctance to leap. On a ring the count runs on
// past the start, in either direction, so that a line has no break there.
fn anchors_of(points: [Point], guide: Track) -> List<Int> {
  places = guide.line()
  var anchors = List<Int>()
  for point in points {
    var best = 0, least = F64.infinity()
    last = anchors.last()
    for i, place in places {
      distance = point.distance(place)
      if distance >= least { continue }
      anchor = if guide.is_closed { on_the_same_lap(i, last else i, guide.steps()) } else { i }
      is_leap = (anchor - (last else anchor)).abs() > longest_stride
      cost = distance + (if is_leap { leap_penalty } else { 0.0 })
      if cost < least { (best, least) = (anchor, cost) }
    }

    anchors.push(best)
  }

  anchors
}

fn on_the_same_lap(station: Int, near: Int, lap: Int) -> Int {
  near + (station - near + lap / 2).floor_mod(lap) - lap / 2
}

// Unrolls a ring, by repeating a strand once for each lap in which it comes near the ribbon.
fn laps(strand: [InkPoint], lap: Int) -> List<Strand> {
  steps = strand.map(point => point.step())
  first = (-widest_leaf - (steps.max() else 0)).ceil_div(lap)
  last = (lap + widest_leaf - (steps.min() else 0)).floor_div(lap)
  List.filled_by(last - first + 1, i => strand.map(point => InkPoint {
    ..point,
    at: point.at + F64((first + i) * lap),
  }))
}

fn hang(points: [Point], positions: [F64], guide: Track) -> Strand {
  List.filled_by(points.size, i => {
    at = positions[i]
    (place, heading) = guide.pose(at)
    offset = points[i].minus(place)
    InkPoint {
      at,
      along: offset.dot(heading),
      across: offset.dot(heading.left()),
      origin: points[i],
    }
  })
}

// Parts a strand wherever it turns back, and has each part run the same way as the guide.
fn legs(strand: [InkPoint]) -> List<Strand> {
  var found = List<Strand>(), from = 0
  for to in course.turns(strand.map(point => point.at)) + [strand.size - 1] {
    leg = strand[from..to + 1]
    found.push(if strand[to].at < strand[from].at { leg.reversed() } else { leg })
    from = to
  }

  found
}

// A line that's known to run right through. On a ring, it goes on for a lap before and after.
fn running_strand(stroke: [Point], given: Course?, spacing: F64, guide: Track) -> Strand {
  (points, hung) = evened(stroke, given, spacing)
  seen = course.right_through(points, guide)
  positions = hung.map(told => course.corrected(seen, told, guide, is_lenient: true)) else seen
  strand = hang(points, positions, guide)
  ribbon.filled_in(
    if guide.is_closed { laps(strand, guide.steps()).flat_map(it => it) } else { strand }
  )
}

// Where each point hangs from. A line follows the guide, and anything else hangs from one place.
fn positions_of(points: [Point], guide: Track, is_heir: Bool) -> List<F64> {
  if peg_for(points, guide) is some(peg) { return List.filled(points.size, peg) }

  // An apprentice only ever draws forward.
  positions = if is_heir { course.onward(points, guide) } else { course.of(points, guide) }
  (first, last) = (positions.min() else 0.0, positions.max() else 0.0)
  if last - first > F64(min(widest_leaf, guide.steps() / 4)) { return positions }
  List.filled(points.size, (first + last) / 2.0)
}

// The one place that a leaf hangs from. It's none for a line, which follows the guide. The anchors
// alone can't tell them apart, since inside a corner a leaf is near to both of its sides.
fn peg_for(points: [Point], guide: Track) -> F64? {
  (low, high) = line.bounds(points)
  if low.distance(high) > largest_leaf { return none }

  anchors = anchors_of(points, guide)
  (first, last) = (anchors.min() else 0, anchors.max() else 0)
  if last - first <= min(widest_leaf, guide.steps() / 2) { return F64(first + last) / 2.0 }

  is_small = low.distance(high) <= line.breadth(guide.line()) / 2.0
  travel = points[0].distance(points[points.size - 1]) / track.step_length
  if not is_small or travel > F64(widest_leaf) { return none }

  // On a spiral its middle may be nearer to the next turn, so only its own anchors are tried.
  middle = low.toward(high, 0.5)
  anchors.map(anchor => F64(anchor)).min_by(at => guide.pose(at).0.distance(middle))
}

// The ribbon between two cuts.
fn cropped(take strands: List<Strand>, guide: Track, part: (Int, Int)) -> Ribbon {
  (first, last) = part

  // On the whole of an open guide, a mark that reaches the end has to stop there, or it could only
  // be copied as an endless line.
  furthest = if first == 0 and not guide.is_closed {
    F64(guide.steps()) - 0.001
  } else {
    F64.infinity()
  }

  for edit strand in strands {
    for edit point in strand { point.at = min(point.at, furthest) - F64(first) }
  }

  steps = List.filled_by(last - first, i => {
    Step { bend: guide.stations[first + i].bend, origin: first + i }
  })

  Ribbon { steps, strands }
}
