// Finds a cheap way to cover a stroke with steps of a ribbon, by the Viterbi algorithm.

// Weighing every join at every step would take seconds. So while any way of covering the stroke may
// carry straight on, only this many may make a join. A ribbon that's no longer than this is
// searched in full.
pub const usual_shortlist = 24

// So may this many others, which take turns. They're dearer for now, but that's how a rhythm gets
// shifted by two slight joins, where one join would be a tear.
const guests = 6

// How much of a ring is looked at to choose its first step.
const opening_steps = 48

// `joins[a][b]` is the cost of following step a of the ribbon with step b, and `misfits[t][s]` is
// the cost of putting step s at step t of the stroke. The result has an s for each t.
//
// A ring also pays for the join from its last step back to its first. To try every first step would
// be too slow, so it takes the one that would be best if it were open.
pub fn cheapest(
  misfits: [List<F64>],
  joins: [List<F64>],
  is_ring: Bool,
  shortlist_size: Size = usual_shortlist,
) -> List<Size> {
  require misfits.size >= 1 and joins.size >= 1
  claim result.size == misfits.size
  claim every step in result { step < joins.size }

  free = List.filled(joins.size, 0.0)
  if not is_ring {
    return cheapest_between(free, free, misfits, joins, shortlist_size)
  }

  first = cheapest_between(
    free,
    free,
    misfits[..min(opening_steps, misfits.size)],
    joins,
    shortlist_size,
  )[0]
  opening = List.filled_by(joins.size, step => if step == first { 0.0 } else { F64.infinity() })
  cheapest_between(opening, joins.map(leaving => leaving[first]), misfits, joins, shortlist_size)
}

// The same, with only some of the ribbon's steps to choose from.
pub fn cheapest_among(
  allowed: [Size],
  misfits: [List<F64>],
  joins: [List<F64>],
  is_ring: Bool,
  shortlist_size: Size = usual_shortlist,
) -> List<Size> {
  require misfits.size >= 1 and allowed.size >= 1
  claim result.size == misfits.size
  claim every step in result { allowed.has(step) }

  fewer_misfits = misfits.map(row => allowed.map(step => row[step]))
  fewer_joins = allowed.map(before => allowed.map(after => joins[before][after]))
  cheapest(fewer_misfits, fewer_joins, is_ring, shortlist_size: shortlist_size).map(i => allowed[i])
}

// `opening` and `closing` have what it costs to start and to finish with each step.
fn cheapest_between(
  opening: [F64],
  closing: [F64],
  misfits: [List<F64>],
  joins: [List<F64>],
  shortlist_size: Size,
) -> List<Size> {
  require misfits.size >= 1
  claim result.size == misfits.size
  claim every step in result { step < joins.size }

  var totals = added(opening, misfits[0]), came_from = List<List<u32>>()
  for t, row in misfits[1..] {
    (arriving, before) = advance(totals, joins, t, shortlist_size)
    totals = added(arriving, row)
    came_from.push(before)
  }

  walk_back(least_of(added(totals, closing), 0, 1), came_from, joins.size)
}

// Given the cost so far of ending at each step, finds the cost of going on to each step, and the
// step to come from.
fn advance(
  totals: [F64],
  joins: [List<F64>],
  turn: Int,
  shortlist_size: Size,
) -> (List<F64>, List<u32>) {
  steps = totals.size
  var arriving = List.filled(steps, F64.infinity()), came_from = List.filled(steps, u32(0))
  for step in 1..steps {
    arriving[step] = totals[step - 1] + joins[step - 1][step]
    came_from[step] = u32(step - 1)
  }

  for group in 0..min(shortlist_size + guests, steps) {
    is_guest = group >= shortlist_size
    before = if is_guest {
      (turn * guests + group) % steps
    } else {
      least_of(totals, group, shortlist_size)
    }

    leaving = joins[before]
    so_far = totals[before]
    for step in 0..steps {
      if so_far + leaving[step] < arriving[step] {
        arriving[step] = so_far + leaving[step]
        came_from[step] = u32(before)
      }
    }
  }

  (arriving, came_from)
}

// The position of the least cost among `first`, `first + stride` and so on. Groups like that give
// the shortlist steps from all through the pattern's rhythm.
fn least_of(costs: [F64], first: Size, stride: Size) -> Size {
  var best = first, step = first + stride
  while step < costs.size {
    if costs[step] < costs[best] { best = step }
    step += stride
  }

  best
}

fn added(a: [F64], b: [F64]) -> List<F64> { List.filled_by(a.size, i => a[i] + b[i]) }

fn walk_back(last: Size, came_from: [List<u32>], steps: Size) -> List<Size> {
  require last < steps
  claim result.size == came_from.size + 1
  claim every step in result { step < steps }

  var path = List.filled(came_from.size + 1, last)
  for t in reverse 0..came_from.size {
    before = Size(came_from[t][path[t + 1]])
    if before >= steps { panic("a join leads from a step that isn't on the ribbon") }
    path[t] = before
  }

  path
}
