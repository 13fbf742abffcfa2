// An apprentice takes his master's slips for the best part, and makes room for them before he
// chooses anything else.
import ./ribbon { Ribbon }
import ./slips { Slip }
import ./track { Track }

// He leaves at least this many ordinary steps between two slips.
const breathing_room = 7

// How much worse a bend he'll put up with, for each step nearer that a slip is to its even place.
const love_of_symmetry = 12.0

// A zealous apprentice only has eyes for the slips that are nearly as striking as the most
// striking. That's how a row of them settles on one style.
pub fn favorites_among(found: [Slip]) -> List<Slip> {
  most = found.map(slip => slip.oddness * slip.reach).max() else return []
  found.filter(slip => slip.oddness * slip.reach >= most * 0.8)
}

// For each step of the stroke, the step of a slip that he'd like there, if any. The slips take
// turns, and are spread evenly, about `count` in all.
pub fn spread(source: Ribbon, favorites: [Slip], count: Int, stroke: Track) -> List<Int?> {
  steps = stroke.steps()
  var wished: List<Int?> = List.filled(steps, none)
  longest = favorites.map(slip => slip.length()).max() else return wished
  helpings = min(count, max(steps / max(longest + breathing_room, slips.farthest_echo + 6), 1))
  for n in 0..helpings {
    slip = favorites[n * favorites.size / helpings]
    at = best_place(source, slip, stroke, steps * n / helpings, steps * (n + 1) / helpings)
      else continue
    for i in 0..slip.length() { wished[at + i] = slip.from + i }
  }

  wished
}

// Where the slip should start, between two steps of the stroke. It's none if it doesn't fit, or if
// it belongs at a corner and there isn't one.
fn best_place(source: Ribbon, slip: Slip, stroke: Track, from: Int, to: Int) -> Int? {
  var places = List.filled_by(max(to - slip.length() - from + 1, 0), i => from + i)
  if slip.turns_a_corner(source) {
    places.retain(
      at => stroke.stations[at..at + slip.length()].any(it => it.bend.terrain() == :corner)
    )
  }

  places.min_by(at => {
    var cost = F64((2 * at + slip.length() - from - to).abs()) / 2.0 * love_of_symmetry
    for i in 0..slip.length() {
      cost += source.steps[slip.from + i].bend.difference(stroke.stations[at + i].bend)
    }

    cost
  })
}
