// A plain stroke as an apprentice sees it: a row of stations, an equal step apart, each of which
// knows which way the stroke is heading and how it bends.
import ./line { Line }
import ./point { Point }

pub const step_length = 4.0
pub const shortest_stroke = 40.0

// A stroke that comes back this near to its start is closed. A small one has to come within an
// eighth of its length, since its ends are never far apart.
pub const closing_distance = 24.0
const longest_small_ring = 120.0

// The shortest stroke is still this long once its overshoot is trimmed.
const shortest_ring = 30.0

// How many steps a hand may run on past the start of a ring.
const longest_overshoot = 20

// How far a stroke turns around a station, in degrees, where right is positive. A corner shows in
// `sharp`, which looks only a few steps each way, and a gentle bend shows in `broad`.
pub data Bend { sharp: F64, broad: F64 }

const sharp_steps = 4
const broad_steps = 10

pub table Terrain | label: Str {
  straight        | "a straight"
  bend            | "a bend"
  corner          | "a corner"
}

pub fn Bend.terrain(self) -> Terrain {
  if @sharp.abs() >= 45.0 { :corner } else if @broad.abs() >= 9.0 { :bend } else { :straight }
}

// The very point of a corner that's about square, or sharper.
pub fn Bend.is_tip(self) -> Bool { @sharp.abs() > 70.0 }

pub fn Bend.difference(self, other: Bend) -> F64 {
  (@sharp - other.sharp).abs() + (@broad - other.broad).abs()
}

// How far ink is dragged out of shape in one step, if it's `lever` from the guide and is moved from
// this bend to another.
pub fn Bend.drag(self, other: Bend, lever: F64) -> F64 {
  lever * (@sharp - other.sharp).abs().to_radians() / F64(sharp_steps)
}

pub data Station { point: Point, heading: Point, bend: Bend }

// The last station of a closed track is in the same place as its first.
pub type Track { pub readonly stations: List<Station>, pub readonly is_closed: Bool }
  claim @stations.size >= 2

// Returns none for a stroke that's too short to decorate. It doesn't matter which way the stroke
// was drawn: an open track runs from left to right and a closed one clockwise, so what sits on top
// of a line sits outside a ring.
pub fn Track.of(stroke: [Point]) -> Track? {
  if stroke.size < 2 or line.length(stroke) < shortest_stroke { return none }
  open = in_steps(stroke)
  ring = closed_up(open)
  is_closed = ring is not none
  var points = in_steps(line.steadied(ring else open))
  is_forward = if is_closed { line.is_clockwise(points) } else { runs_rightward(points) }
  if not is_forward { points.reverse() }
  if points.size < 2 { return none }
  Track { stations: List.filled_by(points.size, i => survey(points, i, is_closed)), is_closed }
}

pub fn Track.steps(self) -> Int { @stations.size - 1 }

pub fn Track.line(self) -> Line { @stations.map(station => station.point) }

// The same ring, as if the pencil had gone down at another step.
pub fn Track.started_at(self, step: Size) -> Track {
  require @is_closed and step < @steps()

  Track { stations: @stations[step..@steps()] + @stations[..step + 1], is_closed: true }
}

// The ring that follows this track to a station, and then a `bridge` from there to its start. It
// goes round whichever way this did.
pub fn Track.closed_by(self, last: Size, bridge: [Point]) -> Track {
  require 1 <= last <= @steps()

  across = in_steps(bridge)
  points = @line()[..last] + across[..across.size - 1] + [@stations[0].point]
  Track { stations: List.filled_by(points.size, i => survey(points, i, true)), is_closed: true }
}

// The open track from one of its stations to a later one.
pub fn Track.between(self, first: Size, last: Size) -> Track {
  require first < last <= @steps()

  Track { stations: @stations[first..last + 1], is_closed: false }
}

// The place and the heading at a position that's counted in steps, and may lie between stations.
pub fn Track.pose(self, position: F64) -> (Point, Point) {
  within = if @is_closed { position.floor_mod(F64(@steps())) } else { position }
  step = within.floor().to_int_clamped(0, @steps() - 1)
  (before, after) = (@stations[step], @stations[step + 1])
  share = within - F64(step)
  (before.point.toward(after.point, share), before.heading.toward(after.heading, share).unit())
}

// How far apart two positions are, by the shorter way round a ring.
pub fn Track.steps_between(self, a: F64, b: F64) -> F64 {
  lap = F64(@steps())
  if @is_closed { min((a - b).floor_mod(lap), (b - a).floor_mod(lap)) } else { (a - b).abs() }
}

// The step at which each corner begins.
pub fn Track.corners(self) -> List<Int> {
  is_corner = @stations.map(station => station.bend.terrain() == :corner)
  List
    .filled_by(@steps(), step => step)
    .filter(step => { is_corner[step] and (step == 0 or not is_corner[step - 1]) })
}

pub fn Track.nearest_step(self, place: Point) -> Size { @nearest_between(place, 0, @steps()) }

// The same, among the steps from `from` up to, but not including, `to`.
pub fn Track.nearest_between(self, place: Point, from: Size, to: Size) -> Size {
  var nearest = from
  for step in from + 1..to {
    if @stations[step].point.distance(place) < @stations[nearest].point.distance(place) {
      nearest = step
    }
  }

  nearest
}

// A step on one of several tracks.
pub data Spot { track: Size, step: Size }

// The spot that's nearest to a place, if any is within reach.
pub fn nearest_spot(tracks: [Track], place: Point, reach: F64) -> Spot? {
  var nearest: Spot? = none, least = reach
  for i, candidate in tracks {
    for step in 0..candidate.steps() {
      distance = candidate.stations[step].point.distance(place)
      if distance <= least { (nearest, least) = (Spot { track: i, step }, distance) }
    }
  }

  nearest
}

// Whether the stroke would count as closed if the pen were lifted now.
pub fn would_close(stroke: [Point]) -> Bool { Track.of(stroke)?.is_closed else false }

fn in_steps(stroke: [Point]) -> Line {
  line.resampled(stroke, (line.length(stroke) / step_length).round().to_int_clamped(1, 1_000_000))
}

fn runs_rightward(points: [Point]) -> Bool { points[0].x <= points[points.size - 1].x }

// If the stroke ends near its start, this trims any overshoot and draws the two ends together.
fn closed_up(points: Line) -> Line? {
  start = points[0]
  earliest = max(points.size - longest_overshoot, points.size * 3 / 4)
  var end = points.size - 1
  for i in earliest..points.size {
    if points[i].distance(start) < points[end].distance(start) { end = i }
  }

  var ring: Line = points[..end + 1]
  length = line.length(ring)
  widest_gap = if length < longest_small_ring { length / 8.0 } else { closing_distance }
  if length < shortest_ring or points[end].distance(start) > widest_gap { return none }
  line.pull_tail(edit ring, start.minus(points[end]), 80.0)
  ring[end] = start
  ring
}

fn survey(points: [Point], i: Int, is_closed: Bool) -> Station {
  // To look much more than a third of the way round a ring would be to look behind.
  furthest = if is_closed { points.size / 3 } else { broad_steps }
  (near, far) = (min(sharp_steps, furthest), min(broad_steps, furthest))
  (ahead, behind) = (neighbor(points, i + near, is_closed), neighbor(points, i - near, is_closed))
  bend = Bend { sharp: turn(points, i, near, is_closed), broad: turn(points, i, far, is_closed) }

  Station { point: points[i], heading: ahead.minus(behind).unit(), bend }
}

fn turn(points: [Point], i: Int, reach: Int, is_closed: Bool) -> F64 {
  if not is_closed and (i == 0 or i == points.size - 1) { return 0.0 }
  arriving = points[i].minus(neighbor(points, i - reach, is_closed))
  arriving.turn_to(neighbor(points, i + reach, is_closed).minus(points[i]))
}

// Counting goes on round a ring, and stops at the ends of an open stroke.
fn neighbor(points: [Point], i: Int, is_closed: Bool) -> Point {
  points[if is_closed { i.floor_mod(points.size - 1) } else { i.clamp(0, points.size - 1) }]
}
