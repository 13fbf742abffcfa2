// What it costs to put each step of a ribbon at each step of a stroke, for its bend and for his
// wishes.
import ./joins
import ./layout { hem }
import ./ribbon { Ribbon, Step }
import ./slips { Slip }
import ./track { Bend, Track }

const cost_per_degree_of_bend = 3.0

// The tip of a corner costs this much more, unless it comes from a corner that turns the same way.
const cost_of_a_blunted_corner = 1000.0

// A wrong bend drags ink out of shape, and most of all if it's far from the guide. The cost rises
// steeply up to this, so he'd sooner leave out part of a slip than let a corner tear it.
const cost_of_the_worst_drag = 20_000.0

// These keep the slips whole, and where he wished for them.
const cost_per_step_of_a_lost_wish = 1500.0
const cost_of_an_unwished_slip = 4000.0

// He'd sooner make a rough join than leave out a lone mark that he wished for.
const cost_of_a_lost_mark = 100_000.0

// A lone blot goes just where he wished for it, unless that would leave a line with no partner.
// The same goes for a praised slip.
const cost_of_a_misplaced_blot = 300_000.0
const cost_of_lost_praise = 400_000.0

// It has a row for each step of the stroke. `levers` is the ribbon's.
pub fn costs(
  source: Ribbon,
  levers: [F64],
  favorites: [Slip],
  wished: [Int?],
  stroke: Track,
) -> List<List<F64>> {
  claim result.size == stroke.steps()

  prices = prices_of(source, favorites)
  var rows = List.filled_by(stroke.steps(), t => {
    row_for(stroke.stations[t].bend, wished[t], source.steps, levers, prices)
  })

  // The stroke's ends don't cut a praised slip short, any more than a join does. An heir cuts a
  // ring open there.
  for s in 0..source.steps.size {
    rows[0][s] += joins.slight(source, favorites, s)
    rows[stroke.steps() - 1][s] += joins.slight(source, favorites, s + 1)
  }

  // He may leave off the hems too, so no heirloom goes in them.
  for t in 0..stroke.steps() {
    if hem <= t < stroke.steps() - hem { continue }
    for body in source.heirlooms.map(it => it.body()) {
      for s in body.from..body.to { rows[t][s] += joins.cost_of_cutting_short }
    }
  }

  rows
}

// What each step of the ribbon costs at a place on the stroke that has this bend and this wish.
fn row_for(bend: Bend, wish: Int?, steps: [Step], levers: [F64], prices: [Price]) -> List<F64> {
  wanted = wish else return List.filled_by(steps.size, s => {
    wrong_bend(steps[s].bend, bend, levers[s]) + (prices[s].if_unwished + prices[s].if_misplaced)
  })

  if_missed = prices[wanted].if_missed
  List.filled_by(steps.size, s => {
    disappointment = if s == wanted { 0.0 } else { if_missed + prices[s].if_misplaced }
    wrong_bend(steps[s].bend, bend, levers[s]) + disappointment
  })
}

fn wrong_bend(source: Bend, wanted: Bend, lever: F64) -> F64 {
  is_blunted =
    wanted.is_tip() and (source.terrain() != :corner or source.sharp * wanted.sharp < 0.0)
  blunting = if is_blunted { cost_of_a_blunted_corner } else { 0.0 }
  drag = source.drag(wanted, lever)
  dragging = min(drag * drag * drag * drag, cost_of_the_worst_drag)
  source.difference(wanted) * cost_per_degree_of_bend + blunting + dragging
}

// What it costs to go against his wishes with one step of the ribbon.
data Price {
  // To copy it where he wished for nothing.
  if_unwished: F64 = 0.0,
  // To copy it anywhere but where he wished for it.
  if_misplaced: F64 = 0.0,
  // To copy another step where he wished for this one.
  if_missed: F64 = cost_per_step_of_a_lost_wish,
}

fn prices_of(source: Ribbon, favorites: [Slip]) -> List<Price> {
  // A flourish that the example has at a corner is welcome at every corner, wished for or not.
  by_turns = favorites.filter(it => not source.has_corner(it.span) or it.has_heirloom(source))
  var prices = List.filled_by(source.steps.size, s => {
    slip = by_turns.first_where(it => it.span.has(s)) else return Price {}
    Price { if_unwished: cost_of_an_unwished_slip / F64(slip.span.length()) }
  })

  for dab in source.lone_blots() {
    prices[dab.step].if_misplaced = cost_of_a_misplaced_blot
    prices[dab.step].if_missed = cost_per_step_of_a_lost_wish + cost_of_a_misplaced_blot
  }

  for head in source.strands.map(strand => strand[0].step()) {
    if not by_turns.any(it => it.has_mark and it.span.has(head)) { continue }
    prices[head].if_missed = max(prices[head].if_missed, cost_of_a_lost_mark)
  }

  for slip in favorites.filter(Slip.is_praised) {
    prices[slip.span.from].if_missed += cost_of_lost_praise
  }

  prices
}
