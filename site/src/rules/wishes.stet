// An apprentice takes his master's slips for the best part, and makes room for them before he
// chooses anything else.
import ./blot { Blot }
import ./point { Point }
import ./ribbon { Ribbon }
import ./slips { Slip }
import ./track { Track }

// He leaves at least this many ordinary steps between two slips.
const breathing_room = 7

// How much worse a bend he'll put up with, for each step nearer that a slip is to its even place.
const love_of_symmetry = 12.0

// And how much worse, for each unit that a blot gets further from another blot, or from a part of
// the stroke that isn't its own.
const love_of_elbow_room = 40.0

// And how much worse, rather than have the slip's ink dragged out of shape.
const love_of_shape = 10.0

// A zealous apprentice only has eyes for the slips that are nearly as striking as the most
// striking. That's how a row of them settles on one style. But he never gives up a lone blot or
// mark.
pub fn favorites_among(found: [Slip]) -> List<Slip> {
  claim result.count(has_blot) == found.count(has_blot)
  claim result.count(is_keepsake) == found.count(is_keepsake)

  most = found.map(slip => slip.oddness * slip.reach).max() else return []
  found.filter(slip => is_keepsake(slip) or slip.oddness * slip.reach >= most * 0.8)
}

fn has_blot(slip: Slip) -> Bool { slip.blots > 0 }

fn is_keepsake(slip: Slip) -> Bool { has_blot(slip) or slip.has_mark }

// For each step of the stroke, the step of a slip that he'd like there, if any. The slips take
// turns, and are spread evenly, about `count` in all.
pub fn spread(
  source: Ribbon,
  levers: [F64],
  favorites: [Slip],
  count: Int,
  stroke: Track,
) -> List<Int?> {
  steps = stroke.steps()
  var layout = Layout { wished: List.filled(steps, none), levers }
  longest = favorites.map(slip => slip.length()).max() else return layout.wished
  room = max(steps / max(longest + breathing_room, slips.farthest_echo + 6), 1)

  // He's promised to keep each lone blot and mark, so no favorite has to give up its turn to one.
  wanted = if favorites.any(is_keepsake) { max(count, favorites.size) } else { count }
  turns = helpings(favorites, min(wanted, room), blot.most_on(steps))
  for n, slip in turns {
    layout.fit_in(source, slip, stroke, steps * n / turns.size, steps * (n + 1) / turns.size)
  }

  // A blot on the example's corner also goes on every corner that's still free.
  for dab in source.lone_blots() {
    if source.steps[dab.step].bend.terrain() != :corner { continue }
    slip = favorites.first_where(it => it.has(dab.step)) else continue
    for corner in stroke.corners() {
      if layout.blots.size + slip.blots > blot.most_on(steps) { break }
      (from, to) = (corner - slip.length(), corner + slip.length() + breathing_room)
      layout.fit_in(source, slip, stroke, max(from, 0), min(to, steps))
    }
  }

  layout.wished
}

// The wishes so far, and the middles of the blots that they put on the stroke. `levers` is the
// ribbon's.
type Layout { wished: List<Int?>, levers: List<F64>, blots: List<Point> = [] }

// Puts the slip in its best place between two steps of the stroke, unless that's taken.
fn Layout.fit_in(edit self, source: Ribbon, slip: Slip, stroke: Track, from: Int, to: Int) {
  at = @best_place(source, slip, stroke, from, to) else return
  if @wished[at..at + slip.length()].any(wish => wish is not none) { return }
  for i in 0..slip.length() { @wished[at + i] = slip.from + i }
  for dab in source.lone_blots() {
    if not slip.has(dab.step) { continue }
    @blots.push(dab.hung_on(stroke.stations[at + dab.step - slip.from])[0])
  }
}

// How far a blot at this step would intrude on the other blots, and on the rest of the stroke.
fn Layout.crowding(self, dab: Blot, stroke: Track, step: Int) -> F64 {
  middle = dab.hung_on(stroke.stations[step])[0]
  (own, nearest) = (stroke.stations[step], stroke.stations[stroke.nearest_step(middle)])
  berth = dab.width() + blot.radius
  own.point.distance(middle)
    - nearest.point.distance(middle)
    + @blots.sum(other => max(berth - other.distance(middle), 0.0))
}

// The slips for as many of `count` places as can be filled without too many blots.
fn helpings(favorites: [Slip], count: Int, most_blots: Int) -> List<Slip> {
  require count >= 1 and favorites.size >= 1
  claim if favorites.any(has_blot) { result.any(has_blot) }
  claim if favorites.any(is_keepsake) { result.any(is_keepsake) }
  claim result.size == 1 or result.sum(slip => slip.blots) <= most_blots

  for places in reverse 2..=count {
    turns = in_turn(favorites, places)
    if turns.sum(slip => slip.blots) <= most_blots { return turns }
  }

  in_turn(favorites, 1)
}

// A slip for each place. If there isn't a place for every favorite, those with blots come first,
// and then those with lone marks.
fn in_turn(favorites: [Slip], places: Int) -> List<Slip> {
  require places >= 1 and favorites.size >= 1
  claim result.size == places
  claim if favorites.any(has_blot) { result.any(has_blot) }
  claim if favorites.any(is_keepsake) { result.any(is_keepsake) }

  var kept: List<Slip> = favorites
  while kept.size > places and favorites.any(is_keepsake) {
    invariant kept.count(has_blot) == favorites.count(has_blot) and kept.size >= 1
    invariant kept.any(is_keepsake) == favorites.any(is_keepsake)

    if kept.find_last_where(slip => not is_keepsake(slip)) is some(i) {
      _ = kept.remove(i)
    } else if favorites.any(has_blot) {
      _ = kept.remove(kept.find_last_where(slip => not has_blot(slip)) else break)
    } else {
      break
    }
  }

  turns = List.filled_by(places, n => kept[n * kept.size / places])
  if kept.find_where(has_blot) is some(i) {
    // The first slip with a blot gets this turn.
    spec turn = (i * places + kept.size - 1) / kept.size
    prove turn < places and turn * kept.size / places == i
    prove has_blot(turns[turn])
  } else if kept.find_where(is_keepsake) is some(i) {
    spec turn = (i * places + kept.size - 1) / kept.size
    prove turn < places and turn * kept.size / places == i
    prove is_keepsake(turns[turn])
  }

  turns
}

// Where the slip should start, between two steps of the stroke. It's none if it doesn't fit, or if
// it belongs at a corner and there isn't one. A blot can go anywhere.
fn Layout.best_place(self, source: Ribbon, slip: Slip, stroke: Track, from: Int, to: Int) -> Int? {
  var places = List.filled_by(max(to - slip.length() - from + 1, 0), i => from + i)
  if slip.turns_a_corner(source) and not has_blot(slip) {
    places.retain(
      at => stroke.stations[at..at + slip.length()].any(it => it.bend.terrain() == :corner)
    )
  }

  places.min_by(at => {
    var cost = F64((2 * at + slip.length() - from - to).abs()) / 2.0 * love_of_symmetry
    for i in 0..slip.length() {
      (own, wanted) = (source.steps[slip.from + i].bend, stroke.stations[at + i].bend)
      cost += own.difference(wanted)
        + own.drag(wanted, @levers[slip.from + i]).powi(2) * love_of_shape
    }

    for dab in source.lone_blots() {
      if not slip.has(dab.step) { continue }
      cost += @crowding(dab, stroke, at + dab.step - slip.from) * love_of_elbow_room
    }

    cost
  })
}
