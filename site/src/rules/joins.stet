// What it costs to stop copying at one place on a ribbon, and to go on from another.
import ./ribbon { Crossing, Ribbon }
import ./slips { Slip }
import ./spacing { Spacing }
import ./texture

// Every join costs this much, so he copies long stretches where he can.
const cost_of_cutting = 160.0

// Going back only a few steps would stutter, and never get as far as the next curl.
const shortest_repeat = 7
const cost_of_stuttering = 500.0

// A line that arrives at a seam with no partner spoils it more than anything else does.
const cost_of_a_spare_line = 1_000_000.0

// Where a verdict or an heirloom is at stake, a spare line has to cost more still.
const cost_of_the_impossible = 1e12

const cost_per_unit_apart = 25.0
const cost_of_a_kink = 90.0
const cost_of_unlike_ink = 22.0

// A flaw of this size counts double, and larger ones count more still, since one bad join shows
// more than several slight ones do.
const glaring_flaw = 150.0
const worst_flaw = 900.0

// Lines this far apart can't be drawn together unnoticed, and nor can lines that meet at an angle
// of 60 degrees. The cost rises steeply from there, until he'd give up a slip, though not a blot.
const glaring_gap = 10.0
const cost_of_a_tear = 3000.0
const cost_of_the_worst_tear = 80_000.0

// These are for each step by which a join moves the next leaf or dot away from the last, or toward
// it. The first rises steeply as the gap gets wider than it was, and the second as it closes.
const cost_of_spreading = 80.0
const cost_of_crowding = 30_000.0

// He'd far sooner do without one copy of a praised slip or of an heirloom than cut it short.
pub const cost_of_cutting_short = 10_000_000.0

// For each two steps, the cost of following the first with the second.
pub fn costs(source: Ribbon, cuts: [List<Crossing>], found: [Slip]) -> List<List<F64>> {
  claim result.size == source.steps.size

  steps = source.steps.size
  (grains, spacings) = (texture.grains(source), spacing.at_each_cut(source))
  is_at_stake = found.any(slip => slip.standing != :unjudged) or not source.heirlooms.is_empty()
  slights = List.filled_by(steps + 1, cut => slight(source, found, cut))

  // Two places are as unlike one way round as the other, so each pair is only compared once.
  unlikenesses =
    List.filled_by(steps, a => List.filled_by(a + 1, b => texture.unlikeness(grains, a, b)))
  List.filled_by(steps, before => {
    List.filled_by(steps, after => {
      if after == before + 1 { return 0.0 }
      stutter = if 0 <= before - after < shortest_repeat { cost_of_stuttering } else { 0.0 }
      due = min(before + 1, steps - 1)
      unlike = unlikenesses[max(due, after)][min(due, after)] * cost_of_unlike_ink
      (leaving, arriving) = (cuts[before + 1], cuts[after])
      if is_at_stake and leaving.size != arriving.size { return cost_of_the_impossible }
      flaw = unlike + roughness(leaving, arriving)
      glare = min(flaw, worst_flaw).powi(2) / glaring_flaw
      uneven = unevenness(spacings[before + 1], spacings[after])
      slighting = slights[before + 1] + slights[after]
      cost_of_cutting + stutter + flaw + glare + tearing(leaving, arriving) + uneven + slighting
    })
  })
}

// What it costs to start or stop copying at a cut, for the sake of the praised slips and the
// heirlooms.
pub fn slight(source: Ribbon, found: [Slip], cut: Int) -> F64 {
  is_inside = found.any(slip => slip.is_praised() and slip.span.is_split_by(cut))
    or source.heirlooms.any(it => it.body().is_split_by(cut))
  if is_inside { cost_of_cutting_short } else { 0.0 }
}

// How badly the lines that reach one cut would meet those that leave another.
fn roughness(leaving: [Crossing], arriving: [Crossing]) -> F64 {
  if leaving.size != arriving.size { return cost_of_a_spare_line }
  var total = 0.0
  for i, line in leaving {
    total += line.offset.distance(arriving[i].offset) * cost_per_unit_apart
    total += line.direction.distance(arriving[i].direction) * cost_of_a_kink
  }

  min(total, cost_of_a_spare_line / 2.0)
}

fn tearing(leaving: [Crossing], arriving: [Crossing]) -> F64 {
  var worst = 0.0
  for i in 0..min(leaving.size, arriving.size) {
    gap = leaving[i].offset.distance(arriving[i].offset) / glaring_gap
    worst = max(worst, max(gap, leaving[i].direction.distance(arriving[i].direction)))
  }

  squared = worst * worst
  min(squared * squared * squared * cost_of_a_tear, cost_of_the_worst_tear)
}

// It's charged by the step, so that many small joins in one gap cost as much as one large one.
fn unevenness(leaving: Spacing, arriving: Spacing) -> F64 {
  (shift, gap) = (leaving.behind - arriving.behind, leaving.behind + arriving.ahead)
  rate = if shift > 0.0 {
    cost_of_spreading * gap * gap / max(arriving.behind + arriving.ahead, 1.0)
  } else {
    cost_of_crowding / max(gap * gap, 0.1)
  }

  min(shift.abs() * rate, cost_of_the_worst_tear)
}
