// Marks an apprentice's copies of what was praised, so that his heir will know them.
import ./lesson { Lesson }
import ./passage { Passage }
import ./plan { Stretch }
import ./ribbon { Ribbon }
import ./slips { Slip }
import ./track { Track }

// A slip is enlarged less at its edges, so a copy is marked for this many steps past each of its
// marks and blots.
const leeway = 2

// The whole copies of the praised slips, in order along the stroke. No two of them overlap.
pub fn copies(learned: Lesson, stretches: [Stretch], stroke: Track) -> List<Passage> {
  praised = learned.slips.filter(slip => slip.is_praised())
  var found = List<Passage>()
  for stretch in stretches {
    for slip in praised {
      if not stretch.holds(slip.span) { continue }
      var from: Int = slip.span.from, to: Int = slip.span.to
      for step in ends_within(slip, learned.ribbon) {
        (from, to) = (min(from, step - leeway), max(to, step + 1 + leeway))
      }

      (shift, after) = (stretch.at - stretch.from, found.last()?.to else 0)
      found.push(Passage { from: max(from + shift, after), to: min(to + shift, stroke.steps()) })
    }
  }

  found
}

// The steps at which the slip's separate marks and blots begin and end.
fn ends_within(slip: Slip, source: Ribbon) -> List<Int> {
  var steps: List<Int> = source.blots.map(dab => Int(dab.step)).filter(step => slip.span.has(step))
  for strand in source.strands {
    (head, tail) = (strand[0].step(), strand[strand.size - 1].step())
    if slip.span.has(head) and slip.span.has(tail) { steps.extend([head, tail]) }
  }

  steps
}
