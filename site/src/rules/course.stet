// Works out a line's course: the place on the guide that each of its points hangs from.
//
// The nearest place won't do. A curl swings back over ground that the line has passed, and between
// the two sides of a corner it's nearer first to one and then to the other. So the whole course is
// chosen at once. It keeps going one way, and a curl rides along in one piece.
import ./line
import ./point { Point, mix }
import ./track { Track }

// The line is looked at this often, and its course is filled in between the looks.
const look_spacing = 6.0

// A look costs as much as the ink is far from its station. To pass a station costs this share of
// that distance, so the course moves on where the ink is near the guide.
const toll = 0.5

// The two ends of an open line count as much as this many looks.
const weight_of_an_end = 30.0

// To turn back costs the square of the ink's reach plus this. That's only worth it if the pen goes
// back for several times as far as it strays, as it does to draw a second line without lifting.
const reluctance = 20.0

// The course is smoothed over this much ink near the guide, and twice as much at `loose_reach`.
const smoothing_length = 10.0
const loose_reach = 16.0

// A closed line is followed for this many points before its start and after its end.
const overlap = 120

// Positions are counted in steps. On a ring the count runs on past the start, in either direction,
// and a closed line ends a whole number of laps from where it began.
pub fn of(points: [Point], guide: Track) -> List<F64> {
  require points.size >= 2

  last = points.size - 1
  if points[0] != points[last] { return followed(points, guide, weight_of_an_end) }

  longer = List.filled_by(points.size + 2 * overlap, i => points[(i - overlap).floor_mod(last)])
  positions = followed(longer, guide, 1.0)[overlap..overlap + points.size]
  (start, travel, lap) = (positions[0], positions[last] - positions[0], F64(guide.steps()))
  due = if guide.is_closed { (travel / lap).round() * lap } else { 0.0 }
  List.filled_by(points.size, i => {
    share = if due == 0.0 { F64(i) / F64(last) } else { (positions[i] - start) / travel }
    (positions[i] + (due - travel) * share).round_to(6)
  })
}

fn followed(points: [Point], guide: Track, end_weight: F64) -> List<F64> {
  reached = line.distances(points)
  length = max(reached[points.size - 1], 1e-9)
  gaps = (length / look_spacing).ceil().to_int_clamped(1, 1200)
  stations = cheapest_course(line.resampled(points, gaps), guide, end_weight, length / F64(gaps))
  rough = reached.map(distance => {
    look = distance / length * F64(gaps)
    before = look.floor().to_int_clamped(0, gaps - 1)
    mix(F64(stations[before]), F64(stations[before + 1]), look - F64(before))
  })

  smoothed(rough, points, guide)
}

// How the cheapest course got to a station, going one way: by staying there since the last look, by
// turning round there, or from the station before.
type Move = stay | turn | pass

// A station for each look, by the Viterbi algorithm. Way 0 is forward, and way 1 is backward.
fn cheapest_course(looks: [Point], guide: Track, end_weight: F64, spacing: F64) -> List<Int> {
  places = guide.line()[..if guide.is_closed { guide.steps() } else { guide.steps() + 1 }]
  count = places.size
  distances = looks.map(look => places.map(place => place.distance(look)))
  reach = distances.map(row => row.min() else 0.0).max() else 0.0
  cost_of_turning = (reach + reluctance).powi(2)
  weight = spacing / look_spacing

  var totals = List.filled(2, List.filled(count, 0.0)), moves = List<List<Move>>()
  for n, row in distances {
    before = copy totals
    for way in 0..2 {
      edit costs = totals[way]
      var came = List.filled(count, Move.stay)
      for s in 0..count {
        turned = before[1 - way][s] + cost_of_turning
        if turned < costs[s] { (costs[s], came[s]) = (turned, :turn) }
      }

      // Nothing improves on a ring's cheapest station, so once round from there is enough.
      stride = 1 - 2 * way
      var s = if guide.is_closed { cheapest_of(costs) } else { way * (count - 1) }
      for _ in 1..count {
        passed = costs[s]
        s += stride
        if s < 0 { s = count - 1 } else if s == count { s = 0 }
        if passed + toll * row[s] < costs[s] {
          (costs[s], came[s]) = (passed + toll * row[s], :pass)
        }
      }

      share = if n == 0 or n == looks.size - 1 { end_weight } else { weight }
      for t in 0..count { costs[t] += share * row[t] }
      moves.push(came)
    }
  }

  ends = totals.map(costs => cheapest_of(costs))
  var way = if totals[0][ends[0]] <= totals[1][ends[1]] { 0 } else { 1 }
  var station: Int = ends[way], stations = List<Int>()
  for n in reverse 0..looks.size {
    stations.push(station)
    came = moves[2 * n + way]
    while came[station.floor_mod(count)] == :pass { station -= 1 - 2 * way }
    if came[station.floor_mod(count)] == :turn { way = 1 - way }
  }

  stations.reversed()
}

fn cheapest_of(costs: [F64]) -> Size {
  var best: Size = 0
  for i in 1..costs.size {
    if costs[i] < costs[best] { best = i }
  }

  best
}

// Each position is tied to its rough value, and by springs to its neighbors. Far from the guide the
// tie is weak and the springs are stiff, since a small turn of the guide swings that ink a long
// way. The ends stay where they are, and a course that only went forward still does.
fn smoothed(rough: [F64], points: [Point], guide: Track) -> List<F64> {
  slack = List.filled_by(points.size - 1, i => {
    reach = guide.pose(rough[i]).0.distance(points[i])
    length = smoothing_length * (1.0 + (reach / loose_reach).powi(2))
    max(points[i].distance(points[i + 1]), 0.01) / length
  })

  // Each position is `base` plus `share` of the next one, which is the Thomas algorithm.
  var base: List<F64> = [rough[0]], share: List<F64> = [0.0]
  for i in 1..points.size - 1 {
    (behind, ahead, tie) = (1.0 / slack[i - 1], 1.0 / slack[i], (slack[i - 1] + slack[i]) / 2.0)
    whole = tie + ahead + behind * (1.0 - share[i - 1])
    base.push((tie * rough[i] + behind * base[i - 1]) / whole)
    share.push(ahead / whole)
  }

  var positions: List<F64> = rough
  for i in reverse 1..points.size - 1 { positions[i] = base[i] + share[i] * positions[i + 1] }

  // Rounding errors mustn't make a course that's standing still seem to waver over a cut.
  positions.map(position => position.round_to(6))
}
