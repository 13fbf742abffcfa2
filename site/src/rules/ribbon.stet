// A ribbon is an example's decoration, peeled off its guide and laid out flat. It can be cut
// between any two steps, and the cuttings laid along another track.
import ./blot { Blot }
import ./heirloom { Heirloom }
import ./point { Point, mix }
import ./span { Span }
import ./track { Bend, Track }

// One point of ink. It hangs from the guide at `at`, which is counted in steps, and lies `along`
// further ahead and `across` to the left. `origin` is where it was in the example.
pub data InkPoint { at: F64, along: F64, across: F64, origin: Point }

// What the pen drew without being lifted.
pub type Strand = List<InkPoint>

// The strand never comes back to a cut that it's passed, so no join can pinch a loop off it.
pub spec fn goes_forward(strand: [InkPoint]) -> Bool {
  every later in 0..strand.size {
    every earlier in 0..later { strand[earlier].step() <= strand[later].step() }
  }
}

// One step of the ribbon. `origin` says which step of the example's guide it came from.
pub data Step { bend: Bend, origin: Int }

// Why a drawn mark was left off the ribbon. More ink would reach one that's only past the line.
pub type Stray = past_the_line | past_the_guide

// Cut number n lies just before step n. Lines may run on past either end of the steps.
pub data Ribbon {
  steps: List<Step>,
  strands: List<Strand>,
  blots: List<Blot> = [],
  is_dotted: Bool = false,
  strays: List<Stray> = [],
  heirlooms: List<Heirloom> = [],
}

// The same, with no ink and just one step, which came from no part of the guide.
pub fn Ribbon.emptied(self) -> Ribbon {
  step = Step { bend: Bend { sharp: 0.0, broad: 0.0 }, origin: -1 }
  Ribbon { ..self, steps: [step], strands: [], blots: [], heirlooms: [] }
}

// The blots that are slips. That's all of them, unless they're the pattern.
pub fn Ribbon.lone_blots(self) -> [Blot] {
  if @is_dotted { @blots[..0] } else { @blots[..] }
}

// Whether the guide had a corner at any of these steps.
pub fn Ribbon.has_corner(self, span: Span) -> Bool {
  @steps[span.from..span.to].any(step => step.bend.terrain() == :corner)
}

// The steps that any ink hangs from.
pub fn Ribbon.inked_steps(self) -> List<Size> {
  var is_inked = List.filled(@steps.size, false)
  for dab in @blots { is_inked[dab.step] = true }
  for strand in @strands {
    for point in strand {
      if 0 <= point.step() < @steps.size { is_inked[point.step()] = true }
    }
  }

  List.filled_by(@steps.size, step => Size(step)).filter(step => is_inked[step])
}

// For each step, where in the example the ink is that hangs from it.
pub fn Ribbon.ink_by_step(self) -> List<List<Point>> {
  var ink = List.filled(@steps.size, List<Point>())
  for dab in @blots { ink[dab.step].extend(dab.origins) }
  for strand in @strands {
    for point in strand {
      if 0 <= point.step() < @steps.size { ink[point.step()].push(point.origin) }
    }
  }

  ink
}

// Points are at most this far apart, so that a strand can follow a bend.
const widest_gap = 4.0

// Where the point goes if it's hung from `position` on a track.
pub fn InkPoint.hung_on(self, onto: Track, position: F64) -> Point {
  (place, heading) = onto.pose(position)
  place.plus(heading.times(@along)).plus(heading.left().times(@across))
}

// Where the point is while the ribbon lies flat.
pub fn InkPoint.flat(self) -> Point { Point(@at * track.step_length + @along, @across) }

// The step that the point hangs from.
pub fn InkPoint.step(self) -> Int { @at.floor().to_int_clamped(-1_000_000, 1_000_000) }

fn InkPoint.toward(self, other: InkPoint, share: F64) -> InkPoint {
  InkPoint {
    at: mix(@at, other.at, share),
    along: mix(@along, other.along, share),
    across: mix(@across, other.across, share),
    origin: @origin.toward(other.origin, share),
  }
}

// Adds points until the strand has one in every step that it passes, so no cutting misses it.
pub fn filled_in(strand: [InkPoint]) -> Strand {
  claim goes_forward(result)

  var filled: Strand = []
  for i, point in strand {
    if i > 0 {
      before = strand[i - 1]
      gaps = max((point.at - before.at).abs(), point.flat().distance(before.flat()) / widest_gap)
      parts = gaps.floor().to_int_clamped(0, 1000) + 1
      for part in 1..parts { filled.push(before.toward(point, F64(part) / F64(parts))) }
    }

    filled.push(point)
  }

  hold_forward(edit filled)
  filled
}

// A point that hangs from an earlier step than the one before it is hung with that one instead. It
// stays where it was on the flat ribbon.
fn hold_forward(edit strand: Strand) {
  claim goes_forward(strand)

  for i in 1..strand.size {
    invariant goes_forward(strand[..min(i, strand.size)])

    (before, point) = (strand[i - 1], strand[i])
    if point.step() < before.step() {
      along = point.along - (before.at - point.at) * track.step_length
      strand[i] = InkPoint { ..point, at: before.at, along }
    }
  }
}

// Whether the strand starts before the cut, and ends after it.
pub fn crosses(strand: [InkPoint], cut: Int) -> Bool {
  strand.size > 0 and strand[0].step() < cut <= strand[strand.size - 1].step()
}

// A running line has neither of its ends on the ribbon. Any other strand is a separate mark.
pub fn is_running(strand: [InkPoint], steps: Size) -> Bool {
  claim result == every cut in 0..=steps { crosses(strand, cut) }

  crosses(strand, 0) and crosses(strand, steps)
}

// Whether both of the strand's ends are on the ribbon.
pub fn lies_within(strand: [InkPoint], steps: Size) -> Bool {
  strand.size > 0 and 0 <= strand[0].step() and strand[strand.size - 1].step() < steps
}

pub fn Ribbon.running_lines(self) -> List<Strand> {
  claim result.size == @running_count()

  @strands.filter(strand => is_running(strand, @steps.size))
}

pub fn Ribbon.running_count(self) -> Size {
  @strands.count(strand => is_running(strand, @steps.size))
}

// How many of the separate marks a cut goes through. Two cuts can only be sewn if these are equal.
pub fn Ribbon.marks_through(self, cut: Int) -> Size {
  @strands.count(strand => crosses(strand, cut) and not is_running(strand, @steps.size))
}

// The very place where the strand goes through the cut.
pub fn point_at(strand: [InkPoint], cut: Int) -> InkPoint? {
  claim (result is not none) == crosses(strand, cut)

  if not crosses(strand, cut) { return none }
  i = strand.partition_point(point => point.step() < cut)
  between(strand[i - 1], strand[i], cut)
}

fn between(before: InkPoint, after: InkPoint, cut: Int) -> InkPoint {
  before.toward(after, (F64(cut) - before.at) / (after.at - before.at))
}

// Where a strand passes through a cut, and which way it's going.
pub data Crossing { offset: Point, direction: Point }

// The crossings of each cut from 0 to `steps`, in the order that they're sewn in. The running lines
// come first, each in its own place, and then the separate marks from right to left.
pub fn crossings(strands: [Strand], steps: Size) -> List<List<Crossing>> {
  var lines = List.filled(steps + 1, List<Crossing>()), marks = copy lines
  for strand in strands {
    edit cuts = if is_running(strand, steps) { lines } else { marks }
    for i in 1..strand.size {
      (before, after) = (strand[i - 1], strand[i])
      for cut in max(before.step() + 1, 0)..min(after.step(), steps) + 1 {
        middle = between(before, after, cut)
        direction = after.flat().minus(before.flat()).unit()
        cuts[cut].push(Crossing { offset: Point(middle.along, middle.across), direction })
      }
    }
  }

  List.filled_by(steps + 1, cut => lines[cut] + marks[cut].sorted_by(it => it.offset.y))
}

// For each step, how far from the guide the lines are that go on through it.
pub fn levers(cuts: [List<Crossing>]) -> List<F64> {
  List.filled_by(cuts.size - 1, s => {
    (cuts[s] + cuts[s + 1]).map(it => it.offset.distance(Point(0.0, 0.0))).max() else 0.0
  })
}
