// Deals with the separate marks at the two ends of a ribbon. One that hangs from beyond an end has
// no step to start or to stop in, so it could never be copied.
import ./extent
import ./line
import ./ribbon { Mark, Ribbon }
import ./track { Track }

// Moves each such mark onto the ribbon, since an heir's teacher put it there on purpose.
pub fn tidied(source: Ribbon, guide: Track, is_heir: Bool) -> Ribbon {
  steps = source.steps.size
  if not is_heir or steps == guide.steps() { return source }

  lines = extent.usual_lines(source.strands, steps)
  strands = source.strands.map(strand => {
    shift = if is_line(strand, source, lines) { 0.0 } else { nudge(strand, 0, steps) }
    strand.map(mark => Mark { ..mark, at: mark.at + shift })
  })

  Ribbon { ..source, strands }
}

// How many steps a mark has to move, for its middle and every place that it hangs from to be
// between two cuts.
fn nudge(strand: [Mark], from: Int, to: Int) -> F64 {
  (low, high) = line.bounds(strand.map(mark => mark.flat()))
  middle = low.toward(high, 0.5).x / track.step_length
  (head, tail) = (min(strand[0].at, middle), max(strand[strand.size - 1].at, middle))
  if head < F64(from) { F64(from) + 0.001 - head } else { min(F64(to) - 0.001 - tail, 0.0) }
}

// A line may run off the ribbon, even if it has a wide gap further on. If there are usually so many
// `lines`, they're the longest of the strands that go through an end.
fn is_line(strand: [Mark], source: Ribbon, lines: Int) -> Bool {
  steps = source.steps.size
  ribbon.is_running(strand, steps) or [0, steps].any(cut => {
    ribbon.crosses(strand, cut)
      and lines > source.strands.count(other => {
        ribbon.crosses(other, cut) and steps_along(other, steps) > steps_along(strand, steps)
      })
  })
}

fn steps_along(strand: [Mark], steps: Size) -> Int {
  min(strand[strand.size - 1].step(), steps) - max(strand[0].step(), -1)
}
