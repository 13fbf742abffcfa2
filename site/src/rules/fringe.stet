// Deals with the separate marks at the two ends of a ribbon. One that hangs from beyond an end has
// no step to start or to stop in, so it could never be copied.
import ./extent
import ./line
import ./ribbon { InkPoint, Ribbon, Strand, Stray }
import ./track { Track }

// A mark that's about level with an end is moved onto the ribbon, by this many steps at most.
const longest_nudge = 2.0

// Moves each such mark of the master's onto the ribbon, or else leaves it out.
pub fn tidied(source: Ribbon, guide: Track) -> Ribbon {
  require source.strays.is_empty()

  // He owns up just if he's left out some ink. Round a ring, that may only be a second lap of it.
  claim if result.strands.size == source.strands.size { result.strays.is_empty() }
  claim if result.strays.is_empty() and not guide.is_closed {
    result.strands.size == source.strands.size
  }

  steps = source.steps.size
  if steps == guide.steps() { return source }

  (first, lines) = (source.steps[0].origin, extent.usual_lines(source.strands, steps))
  var strands = List<Strand>(), dropped = List<Strand>()
  for strand in source.strands {
    shift = shift_for(strand, source, lines)
    if shift.abs() <= longest_nudge {
      strands.push(shifted(strand, shift))
    } else {
      dropped.push(strand)
    }
  }

  if guide.is_closed {
    dropped.retain(strand => 0 <= first + strand[strand.size / 2].step() < guide.steps())
  }

  strays = one_for_each_mark(dropped).map(strand => stray_for(strand, guide, first))
  Ribbon { ..source, strands, strays }
}

// An heir moves every such mark onto the ribbon, however far, since his teacher put it there on
// purpose.
pub fn moved_in(source: Ribbon, guide: Track) -> Ribbon {
  claim result.strands.size == source.strands.size and result.strays == source.strays

  if source.steps.size == guide.steps() { return source }
  lines = extent.usual_lines(source.strands, source.steps.size)
  Ribbon { ..source, strands: source.strands.map(it => shifted(it, shift_for(it, source, lines))) }
}

// How many steps a strand has to move to be on the ribbon. A line stays where it is.
fn shift_for(strand: [InkPoint], source: Ribbon, lines: Int) -> F64 {
  if is_line(strand, source, lines) { 0.0 } else { nudge(strand, 0, source.steps.size) }
}

fn shifted(strand: [InkPoint], shift: F64) -> Strand {
  strand.map(point => InkPoint { ..point, at: point.at + shift })
}

// A mark that goes out and back is two strands, which meet where it turned.
fn one_for_each_mark(strands: [Strand]) -> List<Strand> {
  claim result.is_empty() == strands.is_empty()

  var marks = List<Strand>()
  for strand in strands {
    is_counted = marks.any(other => {
      other.first()?.origin == strand.first()?.origin
        or other.last()?.origin == strand.last()?.origin
    })

    if not is_counted { marks.push(strand) }
  }

  marks
}

// A line along all of an open guide goes through its cuts from 1 to the last. `first` is the
// guide's cut at which the ribbon starts.
fn stray_for(strand: [InkPoint], guide: Track, first: Int) -> Stray {
  if guide.is_closed or nudge(strand, 1 - first, guide.steps() - first).abs() <= longest_nudge {
    :past_the_line
  } else {
    :past_the_guide
  }
}

// How many steps a mark has to move, for its middle and every place that it hangs from to be
// between two cuts.
fn nudge(strand: [InkPoint], from: Int, to: Int) -> F64 {
  (low, high) = line.bounds(strand.map(point => point.flat()))
  middle = low.toward(high, 0.5).x / track.step_length
  (head, tail) = (min(strand[0].at, middle), max(strand[strand.size - 1].at, middle))
  if head < F64(from) { F64(from) + 0.001 - head } else { min(F64(to) - 0.001 - tail, 0.0) }
}

// A line may run off the ribbon, even if it has a wide gap further on. If there are usually so many
// `lines`, they're the longest of the strands that go through an end.
fn is_line(strand: [InkPoint], source: Ribbon, lines: Int) -> Bool {
  steps = source.steps.size
  ribbon.is_running(strand, steps) or [0, steps].any(cut => {
    ribbon.crosses(strand, cut)
      and lines > source.strands.count(other => {
        ribbon.crosses(other, cut) and steps_along(other, steps) > steps_along(strand, steps)
      })
  })
}

fn steps_along(strand: [InkPoint], steps: Size) -> Int {
  min(strand[strand.size - 1].step(), steps) - max(strand[0].step(), -1)
}
