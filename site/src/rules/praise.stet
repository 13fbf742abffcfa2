// Marks an apprentice's copies of what was praised, so that his heir will know them.
import ./lesson { Lesson }
import ./passage { Passage }
import ./plan { Stretch }
import ./ribbon { Ribbon }
import ./slips { Slip }
import ./study { Pin, Praised }
import ./track { Track }

// A slip is enlarged less at its edges, so a copy is marked for this many steps past each pin.
const leeway = 2

// The whole copies of the praised slips, in order along the stroke. No two of them overlap.
pub fn copies(learned: Lesson, stretches: [Stretch], stroke: Track) -> List<Praised> {
  praised = learned.slips.filter(slip => slip.is_praised())
  var found = List<Praised>()
  for stretch in stretches {
    for slip in praised {
      if not stretch.holds(slip.span()) { continue }
      shift = stretch.at - stretch.from
      pins = pins_of(slip, learned.ribbon, stroke, shift)
      var from = slip.from + shift, to = slip.to + shift
      for pin in pins {
        (from, to) = (min(from, pin.first_step() - leeway), max(to, pin.last_step() + 1 + leeway))
      }

      after = found.last()?.passage.to else 0
      passage = Passage { from: max(from, after), to: min(to, stroke.steps()) }
      found.push(Praised { passage, pins })
    }
  }

  found
}

// A pin for each separate mark and blot of a slip, which is laid `shift` steps on along the stroke.
fn pins_of(slip: Slip, source: Ribbon, stroke: Track, shift: Int) -> List<Pin> {
  var pins = List<Pin>()
  for strand in source.strands {
    (head, tail) = (strand[0], strand[strand.size - 1])
    if not slip.has(head.step()) or not slip.has(tail.step()) { continue }
    (from, to) = (head.at + F64(shift), tail.at + F64(shift))
    pins.push(Pin { start: head.hung_on(stroke, from), from, to })
  }

  for dab in source.blots {
    if not slip.has(dab.step) { continue }
    step = dab.step + shift
    pins.push(Pin { start: dab.hung_on(stroke.stations[step])[0], from: F64(step), to: F64(step) })
  }

  pins
}
