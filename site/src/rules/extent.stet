// Decides which part of an example's guide goes on the ribbon, as its first cut and its last.
import ./ribbon { Strand }

// A strand whose ends are at least this many steps apart is a long one. On a short guide, half of
// it is enough.
const shortest_long_strand = 20

// An apprentice's line goes right through his stroke if it comes within this many steps of each
// end.
const widest_fringe = 2

// Leaves off the ends of the guide, where the running lines haven't all begun or have already
// stopped. Copying those would leave gaps in the middle of a stroke.
pub fn decorated(strands: [Strand], steps: Size) -> (Int, Int) {
  counts = long_strands_through(strands, steps)
  crossed = counts.filter(count => count > 0).sorted()
  usual = crossed.get(crossed.size / 4) else return (0, steps)
  var first: Int = counts.find_where(count => count >= usual) else 0
  var last: Int = counts.find_last_where(count => count >= usual) else steps
  if first >= last { return (0, steps) }

  // Long strands with this much room between them are separate marks, and have to stay whole.
  most = (last - first) * 3 / 4
  bare = counts[first..last].count(count => count == 0)
  if last - first - bare < most { return (0, steps) }
  if bare > 0 { return (first, last) }

  // A strand that goes most of the way is a running line, even if a mark begins before it does.
  for strand in strands {
    (from, to) = (max(first, strand[0].step() + 1), min(last, strand[strand.size - 1].step()))
    if to - from > most { (first, last) = (from, to) }
  }

  (first, last)
}

// An apprentice decorates all of his stroke, so his heir only leaves off the very ends of lines
// that run through it.
pub fn inherited(strands: [Strand], steps: Size) -> (Int, Int) {
  through = strands.filter(strand => {
    ribbon.crosses(strand, widest_fringe) and ribbon.crosses(strand, steps - widest_fringe)
  })

  decorated(through, steps)
}

// How many long strands go through each cut from 0 to `steps`.
fn long_strands_through(strands: [Strand], steps: Size) -> List<Int> {
  var counts = List.filled(steps + 1, 0)
  for strand in strands {
    (head, tail) = (strand[0].step(), strand[strand.size - 1].step())
    if tail - head < min(shortest_long_strand, steps / 2 + 1) { continue }
    for cut in max(head + 1, 0)..min(tail, steps) + 1 { counts[cut] += 1 }
  }

  counts
}
