// A ribbon is an example's decoration, peeled off its guide and laid out flat. It can be cut
// between any two steps, and the cuttings laid along another track.
import ./blot { Blot }
import ./point { Point, mix }
import ./track { Bend, Track }

// One point of ink. It hangs from the guide at `at`, which is counted in steps, and lies `along`
// further ahead and `across` to the left. `origin` is where it was in the example.
pub data Mark { at: F64, along: F64, across: F64, origin: Point }

// What the pen drew without being lifted.
pub type Strand = List<Mark>

// The strand never comes back to a cut that it's passed, so no join can pinch a loop off it.
pub spec fn goes_forward(strand: [Mark]) -> Bool {
  every later in 0..strand.size {
    every earlier in 0..later { strand[earlier].step() <= strand[later].step() }
  }
}

// One step of the ribbon. `origin` says which step of the example's guide it came from.
pub data Step { bend: Bend, origin: Int }

// Cut number n lies just before step n. Strands may run on past either end of the steps.
pub data Ribbon {
  steps: List<Step>,
  strands: List<Strand>,
  blots: List<Blot> = [],
  is_dotted: Bool = false,
}

// The blots that are slips. That's all of them, unless they're the pattern.
pub fn Ribbon.lone_blots(self) -> [Blot] {
  if @is_dotted { @blots[..0] } else { @blots[..] }
}

// Marks are at most this far apart, so that a strand can follow a bend.
const widest_gap = 4.0

// Where the mark goes if it's hung from `position` on a track.
pub fn Mark.hung_on(self, onto: Track, position: F64) -> Point {
  (place, heading) = onto.pose(position)
  place.plus(heading.times(@along)).plus(heading.left().times(@across))
}

// Where the mark is while the ribbon lies flat.
pub fn Mark.flat(self) -> Point { Point(@at * track.step_length + @along, @across) }

// The step that the mark hangs from.
pub fn Mark.step(self) -> Int { @at.floor().to_int_clamped(-1_000_000, 1_000_000) }

fn Mark.toward(self, other: Mark, share: F64) -> Mark {
  Mark {
    at: mix(@at, other.at, share),
    along: mix(@along, other.along, share),
    across: mix(@across, other.across, share),
    origin: @origin.toward(other.origin, share),
  }
}

// Adds marks until the strand has one in every step that it passes, so that no cutting misses it.
pub fn filled_in(strand: [Mark]) -> Strand {
  claim goes_forward(result)

  var filled: Strand = []
  for i, mark in strand {
    if i > 0 {
      before = strand[i - 1]
      gaps = max((mark.at - before.at).abs(), mark.flat().distance(before.flat()) / widest_gap)
      parts = gaps.floor().to_int_clamped(0, 1000) + 1
      for part in 1..parts { filled.push(before.toward(mark, F64(part) / F64(parts))) }
    }

    filled.push(mark)
  }

  hold_forward(edit filled)
  filled
}

// A mark that hangs from an earlier step than the one before it is hung with that one instead. It
// stays where it was on the flat ribbon.
fn hold_forward(edit strand: Strand) {
  claim goes_forward(strand)

  for i in 1..strand.size {
    invariant goes_forward(strand[..min(i, strand.size)])

    (before, mark) = (strand[i - 1], strand[i])
    if mark.step() < before.step() {
      along = mark.along - (before.at - mark.at) * track.step_length
      strand[i] = Mark { ..mark, at: before.at, along }
    }
  }
}

// Where a strand passes through a cut, and which way it's going, whichever end it was drawn from.
pub data Crossing { offset: Point, direction: Point }

// The crossings of each cut from 0 to `steps`, in order from right to left.
pub fn crossings(strands: [Strand], steps: Int) -> List<List<Crossing>> {
  var cuts = List.filled(steps + 1, List<Crossing>())
  for strand in strands {
    for i in 1..strand.size {
      (a, b) = (strand[i - 1], strand[i])
      (before, after) = if a.at <= b.at { (a, b) } else { (b, a) }
      for cut in max(before.step() + 1, 0)..min(after.step(), steps) + 1 {
        middle = before.toward(after, (F64(cut) - before.at) / (after.at - before.at))
        direction = after.flat().minus(before.flat()).unit()
        cuts[cut].push(Crossing { offset: Point(middle.along, middle.across), direction })
      }
    }
  }

  for edit cut in cuts { cut.sort_by(crossing => crossing.offset.y) }
  cuts
}
