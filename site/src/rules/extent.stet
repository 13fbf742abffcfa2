// Decides which part of an example's guide goes on the ribbon, as its first cut and its last.
import ./passage { Passage }
import ./ribbon { Ribbon, Strand }
import ./slips

// A strand whose ends are at least this many steps apart is a long one. On a short guide, half of
// it is enough.
const shortest_long_strand = 20

// An apprentice's line goes right through his stroke if it comes within this many steps of each
// end.
const widest_fringe = 2

// Leaves off the ends of the guide, where the running lines haven't all begun or have already
// stopped. Copying those would leave gaps in the middle of a stroke.
pub fn decorated(strands: [Strand], steps: Size) -> (Int, Int) {
  counts = long_strands_through(strands, steps)
  (first, last) = part_with(counts, 1) else return (0, steps)

  // Long strands with this much room between them are separate marks, and have to stay whole.
  most = (last - first) * 3 / 4
  bare = counts[first..last].count(count => count == 0)
  if last - first - bare < most { return (0, steps) }

  // A strand that goes most of the way is a running line, whatever marks begin before it does.
  spans = strands
    .map(it => (max(first, it[0].step() + 1), min(last, it[it.size - 1].step())))
    .filter(((from, to)) => to - from > most)
  if bare == 0 and not spans.is_empty() {
    return (spans.map(it => it.0).max() else first, spans.map(it => it.1).min() else last)
  }

  // The lines are broken, so it's the part that has the usual number of them.
  crossed = counts.filter(count => count > 0).sorted()
  part_with(counts, crossed[crossed.size / 4]) else (first, last)
}

// The first and last cuts that have at least this count.
fn part_with(counts: [Int], least: Int) -> (Int, Int)? {
  first: Int = try counts.find_where(count => count >= least)
  last: Int = try counts.find_last_where(count => count >= least)
  if first < last { (first, last) } else { none }
}

// An apprentice decorates all of his stroke, so his heir only leaves off the very ends of lines
// that run through it.
pub fn inherited(strands: [Strand], steps: Size) -> (Int, Int) {
  through = strands.filter(strand => {
    ribbon.crosses(strand, widest_fringe) and ribbon.crosses(strand, steps - widest_fringe)
  })

  decorated(through, steps)
}

// The step at which to cut a closed guide open, given the ribbon of all of it. That's in the middle
// of its widest gap, or if it has none, as far as can be from the slips and the long marks. It
// keeps away from the `avoided` passages too.
pub fn opening(whole: Ribbon, avoided: [Passage]) -> Size {
  steps = whole.steps.size
  counts = long_strands_through(whole.strands, steps)[..steps]
  fewest = counts.min() else 0
  has_gap = fewest == 0 and counts.any(count => count > 0)
  found: List<slips.Slip> = if has_gap { [] } else { slips.find(whole) }
  is_quiet = List.filled_by(steps, s => {
    counts[s] == fewest and not found.any(it => it.span.has(s)) and not avoided.any(it => it.has(s))
  })

  if is_quiet.all(it => it) { return 0 }

  // A quiet run may go on past the start, so this goes round twice.
  var middle: Size = 0, longest = 0, run = 0
  for s in 0..2 * steps {
    run = if is_quiet[s % steps] { run + 1 } else { 0 }
    if run > longest { (middle, longest) = ((s - run / 2) % steps, run) }
  }

  middle
}

// How many lines, broken or not, go along three quarters of the steps. It's never less than one.
pub fn usual_lines(strands: [Strand], steps: Size) -> Int {
  max(long_strands_through(strands, steps).sorted()[steps / 4], 1)
}

// How many long strands go through each cut from 0 to `steps`.
fn long_strands_through(strands: [Strand], steps: Size) -> List<Int> {
  var counts = List.filled(steps + 1, 0)
  for strand in strands {
    (head, tail) = (strand[0].step(), strand[strand.size - 1].step())
    if tail - head < min(shortest_long_strand, steps / 2 + 1) { continue }
    for cut in max(head + 1, 0)..min(tail, steps) + 1 { counts[cut] += 1 }
  }

  counts
}
