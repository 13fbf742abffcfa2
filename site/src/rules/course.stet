// Works out a line's course: the place on the guide that each of its points hangs from.
//
// The nearest place won't do. A curl swings back over ground that the line has passed, and between
// the two sides of a corner it's nearer first to one and then to the other. So the whole course is
// chosen at once. It keeps going one way, and a curl rides along in one piece.
import ./line
import ./point { Point, mix }
import ./track { Track }

// For each point of a line, the position on the guide that it hangs from, counted in steps.
pub type Course = List<F64>

// The line is looked at this often, and its course is filled in between the looks.
const look_spacing = 6.0

// A look costs as much as the ink is far from its station. To pass a station costs this share of
// that distance, so the course moves on where the ink is near the guide.
const toll = 0.5

// The two ends of an open line count as much as this many looks.
const weight_of_an_end = 30.0

// To turn back costs the square of the ink's reach plus this. That's only worth it if the pen goes
// back for several times as far as it strays, as it does to draw a second line without lifting.
const reluctance = 20.0

// The course is smoothed over this much ink near the guide, and twice as much at `loose_reach`.
const smoothing_length = 10.0
const loose_reach = 16.0

// A closed line is followed for this many points before its start and after its end.
const overlap = 120

// A course has turned once it's come back this many steps.
const least_retreat = 2.0

// An heir may hang a mark's middle this many steps from where his teacher did.
const widest_miss = 2.0

// Two places are on different passes of a guide if the way along it is over this many steps, and
// over this many times as far as the way across.
const shortest_detour = 4.0
const detour_ratio = 3.0

// A course may start and finish wherever suits the line as a whole, or beside the line's two ends,
// or only at the guide's own.
type Ends = anywhere | nearby | of_the_guide

// A course may go either way and turn back, or keep to whichever way it starts, or only go forward.
type Freedom = may_turn | either_way | forward

// Positions are counted in steps. On a ring the count runs on past the start, in either direction,
// and a line that goes round it and closes ends a whole number of laps from where it began.
pub fn of(points: [Point], guide: Track) -> List<F64> {
  require points.size >= 2

  // It may turn back to draw the next of several lines. Any other retreat is part of one line.
  winding = along(points, guide, :may_turn)
  extent = (winding.max() else 0.0) - (winding.min() else 0.0)
  places = turns(winding).map(i => winding[i])
  is_a_mark = line.is_loop(points) and extent < F64(guide.steps()) / 2.0
  var has_a_retreat = is_a_mark and not places.is_empty()
  for i in 1..places.size {
    if (places[i] - places[i - 1]).abs() < extent * 0.875 { has_a_retreat = true }
  }

  if has_a_retreat { along(points, guide, :either_way) } else { winding }
}

// The same for a line that's known to have been drawn forward, which takes half as long.
pub fn onward(points: [Point], guide: Track) -> List<F64> {
  require points.size >= 2

  along(points, guide, :forward)
}

// The course of a line that's known to run from one end of the guide to the other.
pub fn right_through(points: [Point], guide: Track) -> List<F64> {
  require points.size >= 2

  // A closed line needn't be pinned to the start of a ring, if it goes round once by itself.
  if guide.is_closed {
    free = onward(points, guide)
    if (free[free.size - 1] - free[0]).is_near(F64(guide.steps()), 0.001) { return free }
  }

  followed(points, guide, :of_the_guide, :forward)
}

// An heir goes by the course that he's `seen`, unless it strays from the one that his teacher has
// `told` him. Marks would pile up wherever he misplaced them, and he'd copy the pile. If he's
// lenient, he only minds straying to another pass of the guide.
pub fn corrected(seen: Course, told: Course, guide: Track, is_lenient: Bool) -> Course {
  if not is_lenient and guide.steps_between(middle_of(seen), middle_of(told)) > widest_miss {
    return told
  }

  for i, position in seen {
    across = guide.pose(position).0.distance(guide.pose(told[i]).0) / track.step_length
    if guide.steps_between(position, told[i]) > max(shortest_detour, detour_ratio * across) {
      return told
    }
  }

  seen
}

fn middle_of(positions: Course) -> F64 { mix(positions[0], positions[positions.size - 1], 0.5) }

// How far each point of a line is from the place that it hangs from.
pub fn reaches(points: [Point], positions: Course, guide: Track) -> List<F64> {
  List.filled_by(points.size, i => guide.pose(positions[i]).0.distance(points[i]))
}

// It's rounded, or a line that starts on a cut might seem to start just before it.
pub fn shifted(position: F64, steps: F64) -> F64 { (position + steps).round_to(6) }

// The course of a line that's been sewn together, given its pieces' positions in turn. The count
// runs on past the start of a ring, and a loop goes on to where it began.
pub fn sewn(positions: [F64], is_loop: Bool, guide: Track) -> Course {
  var found: Course = [], laps = 0.0
  for position in positions + positions[..Int(is_loop)] {
    // Within one step, a line may go back a little.
    if found.last() is some(last) and position + laps < last - 1.0 { laps += F64(guide.steps()) }
    found.push(position + laps)
  }

  found
}

// The points at which a course turns back.
pub fn turns(positions: [F64]) -> List<Size> {
  var found = List<Size>(), furthest: Size = 0, way = 0.0
  for i, position in positions {
    gain = position - positions[furthest]
    if way != 0.0 and gain * way >= 0.0 {
      furthest = i
    } else if gain.abs() > least_retreat {
      if way != 0.0 { found.push(furthest) }
      (furthest, way) = (i, if gain > 0.0 { 1.0 } else { -1.0 })
    }
  }

  found
}

fn along(points: [Point], guide: Track, freedom: Freedom) -> List<F64> {
  if not line.is_loop(points) { return followed(points, guide, :nearby, freedom) }

  last = points.size - 1
  longer = List.filled_by(points.size + 2 * overlap, i => points[(i - overlap).floor_mod(last)])
  positions = followed(longer, guide, :anywhere, freedom)[overlap..overlap + points.size]
  (start, travel, lap) = (positions[0], positions[last] - positions[0], F64(guide.steps()))
  laps = if guide.is_closed { (travel / lap).round() } else { 0.0 }
  if laps != 0.0 {
    return positions.map(at => (start + (at - start) / travel * laps * lap).round_to(6))
  }

  // A loop that neither goes round nor turns back gets nowhere.
  if turns(positions).is_empty() {
    List.filled(points.size, positions[last / 2])
  } else {
    positions
  }
}

fn followed(points: [Point], guide: Track, ends: Ends, freedom: Freedom) -> List<F64> {
  reached = line.distances(points)
  length = max(reached[points.size - 1], 1e-9)
  gaps = (length / look_spacing).ceil().to_int_clamped(1, 1200)
  looks = line.resampled(points, gaps)
  stations = cheapest_course(looks, length / F64(gaps), guide, ends, freedom)
  rough = reached.map(distance => {
    look = distance / length * F64(gaps)
    before = look.floor().to_int_clamped(0, gaps - 1)
    mix(F64(stations[before]), F64(stations[before + 1]), look - F64(before))
  })

  smoothed(rough, points, guide)
}

// How the cheapest course got to a station, going one way: by staying there since the last look, by
// turning round there, or from the station before.
type Move = stay | turn | pass

// A station for each look, by the Viterbi algorithm. Way 0 is forward, and way 1 is backward.
fn cheapest_course(
  looks: [Point],
  spacing: F64,
  guide: Track,
  ends: Ends,
  freedom: Freedom,
) -> List<Int> {
  is_pinned = ends == :of_the_guide
  is_ring = guide.is_closed and not is_pinned
  count = if is_ring { guide.steps() } else { guide.steps() + 1 }
  places = guide.line()[..count]
  ways = if freedom == :forward { 1 } else { 2 }
  cost_of_turning = if freedom == :may_turn {
    (reach_of(looks, places) + reluctance).powi(2)
  } else {
    0.0
  }

  var totals = List.filled(ways, List.filled(count, if is_pinned { F64.infinity() } else { 0.0 }))
  totals[0][0] = 0.0
  var moves = List<List<Move>>()
  for n, look in looks {
    distances = places.map(place => place.distance(look))
    is_end = ends == :nearby and (n == 0 or n == looks.size - 1)
    weight = if is_end { weight_of_an_end } else { spacing / look_spacing }
    var came = List.filled(ways, List.filled(count, Move.stay))
    if freedom == :may_turn { turn_round(edit totals, edit came, cost_of_turning) }
    for way in 0..ways {
      edit costs = totals[way]
      if n > 0 {
        move_on(edit costs, edit came[way], distances, 1 - 2 * way, is_ring)
      }

      for s in 0..count { costs[s] += weight * distances[s] }
    }

    moves.append(came)
  }

  lasts = totals.map(costs => if is_pinned { count - 1 } else { cheapest_of(costs) })
  var way = if ways == 1 or totals[0][lasts[0]] <= totals[1][lasts[1]] { 0 } else { 1 }
  var station: Int = lasts[way]
  var stations: List<Int> = [station]
  for n in reverse 1..looks.size {
    came = moves[ways * n + way]
    while came[station.floor_mod(count)] == :pass { station -= 1 - 2 * way }
    if came[station.floor_mod(count)] == :turn { way = 1 - way }
    stations.push(station)
  }

  stations.reversed()
}

// How far the ink strays from the guide.
fn reach_of(looks: [Point], places: [Point]) -> F64 {
  var reach = 0.0
  for look in looks {
    if places.any(place => place.distance(look) <= reach) { continue }
    reach = places.map(place => place.distance(look)).min() else 0.0
  }

  reach
}

// Lowers the cost of going each way at each station, wherever it's cheaper to turn there.
fn turn_round(edit totals: List<List<F64>>, edit came: List<List<Move>>, cost: F64) {
  for s in 0..totals[0].size {
    dearer = Int(totals[0][s] < totals[1][s])
    if totals[1 - dearer][s] + cost < totals[dearer][s] {
      totals[dearer][s] = totals[1 - dearer][s] + cost
      came[dearer][s] = :turn
    }
  }
}

// Lowers the cost of being at each station, wherever it's cheaper to come on from the one before.
// `distances` says how far each station is from the next look.
fn move_on(
  edit costs: List<F64>,
  edit came: List<Move>,
  distances: [F64],
  stride: Int,
  is_ring: Bool,
) {
  count = costs.size

  // Nothing improves on a ring's cheapest station, so once round from there is enough.
  var s: Int = if is_ring { cheapest_of(costs) } else if stride > 0 { 0 } else { count - 1 }
  for _ in 1..count {
    so_far = costs[s]
    s += stride
    if s < 0 { s = count - 1 } else if s == count { s = 0 }
    if so_far + toll * distances[s] < costs[s] {
      costs[s] = so_far + toll * distances[s]
      came[s] = :pass
    }
  }
}

fn cheapest_of(costs: [F64]) -> Size {
  var best: Size = 0
  for i in 1..costs.size {
    if costs[i] < costs[best] { best = i }
  }

  best
}

// Each position is tied to its rough value, and by springs to its neighbors. Far from the guide the
// tie is weak and the springs are stiff, since a small turn of the guide swings that ink a long
// way. The ends stay where they are, and a course that only went forward still does.
fn smoothed(rough: [F64], points: [Point], guide: Track) -> List<F64> {
  slack = List.filled_by(points.size - 1, i => {
    reach = guide.pose(rough[i]).0.distance(points[i])
    length = smoothing_length * (1.0 + (reach / loose_reach).powi(2))
    max(points[i].distance(points[i + 1]), 0.01) / length
  })

  // Each position is `base` plus `share` of the next one, which is the Thomas algorithm.
  var base: List<F64> = [rough[0]], share: List<F64> = [0.0]
  for i in 1..points.size - 1 {
    (behind, ahead, tie) = (1.0 / slack[i - 1], 1.0 / slack[i], (slack[i - 1] + slack[i]) / 2.0)
    whole = tie + ahead + behind * (1.0 - share[i - 1])
    base.push((tie * rough[i] + behind * base[i - 1]) / whole)
    share.push(ahead / whole)
  }

  var positions: List<F64> = rough
  for i in reverse 1..points.size - 1 { positions[i] = base[i] + share[i] * positions[i + 1] }

  // Rounding errors mustn't make a course that's standing still seem to waver over a cut.
  positions.map(position => position.round_to(6))
}
