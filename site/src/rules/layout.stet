// Finds a place on a stroke for each slip that gets a turn.
import ./blot { Blot }
import ./corners
import ./dues { Due, Offer }
import ./point { Point }
import ./ribbon { Ribbon }
import ./slips { Slip }
import ./span { Span }
import ./track { Track }

// He leaves at least this many ordinary steps between two slips.
pub const breathing_room = 7

// And he gives each at least this much of a stroke, so that its copies don't echo each other.
pub const least_share = slips.farthest_echo + 6

// An heirloom keeps this many steps from each end of a stroke, which his heir may leave off.
pub const hem = 2

// How much worse a bend he'll put up with, for each step nearer that a slip is to its even place.
const love_of_symmetry = 12.0

// And how much worse, for each unit that a blot gets further from another blot, or from a part of
// the stroke that isn't its own.
const love_of_elbow_room = 40.0

// And how much worse, rather than have the slip's ink dragged out of shape.
const love_of_shape = 10.0

// `wished` has, for each step of the stroke, the step of a slip that he'd like there, if any.
// `turns` are the slips that those are for, and `blots` the middles of the blots that they put on
// the stroke. `levers` is the ribbon's.
pub type Layout {
  pub readonly source: read Ribbon,
  pub readonly stroke: read Track,
  levers: [F64],
  pub readonly wished: List<Int?>,
  pub readonly turns: List<Offer> = [],
  pub readonly blots: List<Point> = [],
}

pub fn Layout.new(source: Ribbon, levers: [F64], stroke: Track) -> Layout {
  Layout { source, stroke, levers, wished: List.filled(stroke.steps(), none) }
}

pub fn Layout.pays(self, owed: [Due]) -> List<Bool> { owed.map(due => dues.is_paid(due, @turns)) }

pub fn Layout.widest_gap(self) -> Span? {
  Span.runs_in(@wished.map(wish => wish is none)).max_by(it => it.length())
}

// Puts the slip in its best place between two steps of the stroke, unless that's taken. Returns
// whether it did.
pub fn Layout.fit_in(
  edit self,
  slip: Slip,
  from: Int,
  to: Int,
  symmetry: F64 = love_of_symmetry,
) -> ignorable Bool {
  at = @best_place(slip, from, to, symmetry) else return false
  if @wished[at..at + slip.span.length()].any(wish => wish is not none) { return false }
  for i in 0..slip.span.length() { @wished[at + i] = slip.span.from + i }
  @turns.push(dues.offer(slip, @source))
  for dab in @source.lone_blots() {
    if not slip.span.has(dab.step) { continue }
    @blots.push(dab.hung_on(@stroke.stations[at + dab.step - slip.span.from])[0])
  }

  true
}

// The same, wherever on the whole stroke its bends suit it best.
pub fn Layout.fit_by_bend(edit self, slip: Slip) -> ignorable Bool {
  @fit_in(slip, 0, @stroke.steps(), symmetry: 0.0)
}

// Where the slip should start, between two steps of the stroke. It's none if it doesn't fit, or if
// it goes only on corners and there isn't one.
fn Layout.best_place(self, slip: Slip, from: Int, to: Int, symmetry: F64) -> Int? {
  (first, length) = (slip.span.from, slip.span.length())
  var places = List.filled_by(max(to - length - from + 1, 0), i => from + i)
  if slip.has_heirloom(@source) {
    places.retain(at => hem <= at and at + length <= @stroke.steps() - hem)
  }

  if corners.placing(slip, @source) == :corners_only {
    places.retain(at => @stroke.stations[at..at + length].any(it => it.bend.terrain() == :corner))
  }

  places.min_by(at => {
    var cost = F64((2 * at + length - from - to).abs()) / 2.0 * symmetry
    for i in 0..length {
      (own, wanted) = (@source.steps[first + i].bend, @stroke.stations[at + i].bend)
      cost += own.difference(wanted) + own.drag(wanted, @levers[first + i]).powi(2) * love_of_shape
    }

    for dab in @source.lone_blots() {
      if not slip.span.has(dab.step) { continue }
      cost += @crowding(dab, at + dab.step - first) * love_of_elbow_room
    }

    cost
  })
}

// How far a blot at this step would intrude on the other blots, and on the rest of the stroke.
fn Layout.crowding(self, dab: Blot, step: Int) -> F64 {
  middle = dab.hung_on(@stroke.stations[step])[0]
  (own, nearest) = (@stroke.stations[step], @stroke.stations[@stroke.nearest_step(middle)])
  berth = dab.width() + blot.radius
  own.point.distance(middle)
    - nearest.point.distance(middle)
    + @blots.sum(other => max(berth - other.distance(middle), 0.0))
}
