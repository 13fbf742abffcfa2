// Finds the cheapest way to cover a stroke with steps of a ribbon, by the Viterbi algorithm.

// The cost of going on from step `after` of the ribbon with some other step.
data Join { after: Size, cost: Int }

// For each step of a ribbon, the joins that lead to it, cheapest first.
pub type Joins { leading_to: List<List<Join>> }

// `cost(a, b)` is the cost of following step a with step b, and can't be negative.
pub fn Joins.new(steps: Size, cost: fn(Size, Size) -> Int) -> Joins {
  var leading_to = List<List<Join>>()
  for step in 0..steps {
    var joins = List.filled_by(steps, after => Join { after, cost: cost(after, step) })
    joins.sort_by(join => join.cost)
    leading_to.push(joins)
  }

  Joins { leading_to }
}

pub fn Joins.steps(self) -> Size { @leading_to.size }

const forbidden = 1_000_000_000

// Returns a step of the ribbon for each step of the stroke. `misfits[t][s]` is the cost of putting
// step s of the ribbon at step t of the stroke.
//
// A ring also pays for the join from its last step back to its first. To try every first step would
// be too slow, so it keeps the one that would be best if it were open.
pub fn cheapest(misfits: [List<Int>], joins: Joins, is_ring: Bool) -> List<Size> {
  require misfits.size >= 1 and joins.steps() >= 1
  claim result.size == misfits.size
  claim every step in result { step < joins.steps() }

  free = List.filled(joins.steps(), 0)
  open = cheapest_between(free, free, misfits, joins)
  if not is_ring { return open }

  var opening = List.filled(joins.steps(), forbidden), closing = copy free
  opening[open[0]] = 0
  for join in joins.leading_to[open[0]] { closing[join.after] = join.cost }
  cheapest_between(opening, closing, misfits, joins)
}

// `opening` and `closing` have what it costs to start and to finish with each step.
fn cheapest_between(
  opening: [Int],
  closing: [Int],
  misfits: [List<Int>],
  joins: Joins,
) -> List<Size> {
  require misfits.size >= 1
  claim result.size == misfits.size
  claim every step in result { step < joins.steps() }

  steps = joins.steps()
  var totals = List.filled_by(steps, step => opening[step] + misfits[0][step])
  var came_from = List<List<Size>>()
  for row in misfits[1..] {
    lowest = totals.min() else 0
    ways = joins.leading_to.map(leading => cheapest_way(leading, totals, lowest))
    totals = List.filled_by(steps, step => ways[step].cost + row[step])
    came_from.push(ways.map(way => way.after))
  }

  var last = 0
  for step in 1..steps {
    if totals[step] + closing[step] < totals[last] + closing[last] { last = step }
  }

  walk_back(last, came_from, steps)
}

// The joins are in order of cost, so once one is too dear even after the `lowest` of the totals,
// the rest are too. That skips most of them.
fn cheapest_way(leading: [Join], totals: [Int], lowest: Int) -> Join {
  var after = leading[0].after, least = totals[leading[0].after] + leading[0].cost
  for join in leading {
    if lowest + join.cost >= least { break }
    total = totals[join.after] + join.cost
    if total < least { (after, least) = (join.after, total) }
  }

  Join { after, cost: least }
}

fn walk_back(last: Size, came_from: [List<Size>], steps: Size) -> List<Size> {
  require last < steps
  claim result.size == came_from.size + 1
  claim every step in result { step < steps }

  var path = List.filled(came_from.size + 1, last)
  for t in reverse 0..came_from.size {
    before = came_from[t][path[t + 1]]
    if before >= steps { panic("a join leads from a step that isn't on the ribbon") }
    path[t] = before
  }

  path
}
