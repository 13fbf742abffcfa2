// A patch is one stretch of a ribbon, cut out and laid on a stroke.
import ./line { Line }
import ./plan { Stretch }
import ./ribbon { Mark, Ribbon }
import ./track { Track }

// The two cuts of a patch. The next patch starts at this one's front.
pub type Edge = back | front

// Where the scissors went through a strand, and how far it was to the left of the guide there.
pub data Snip { edge: Edge, across: F64 }

// What's left of a strand between two cuts. `origins` has each point's place in the example. An end
// with no snip is one where the example's own pen went down or came up.
pub data Piece { points: Line, origins: Line, head: Snip?, tail: Snip? } where points.size >= 1

// A blot on the stroke, and the same blot in the example.
pub data LaidBlot { points: Line, origins: Line }

// The blots are kept apart from the pieces, which are all that gets pulled and sewn.
pub data Patch { stretch: Stretch, pieces: List<Piece>, blots: List<LaidBlot> = [] }

// The marks of a strand from `from` up to, but not including, `to`.
data Run { from: Size, to: Size } where from < to

pub fn cut_out(source: Ribbon, stretch: Stretch, onto: Track) -> Patch {
  claim result.stretch == stretch
  claim every laid in result.blots { is_copy_within(laid, source, stretch) }
  claim result.blots.size == source.blots.count(dab => is_within(dab.step, stretch))

  shift = F64(stretch.at) - F64(stretch.from)
  var pieces = List<Piece>()
  for strand in source.strands {
    for run in runs_within(strand.map(mark => mark.step()), stretch) {
      marks = strand[run.from..run.to]
      head = if run.from > 0 { snip(strand[run.from], strand[run.from - 1], stretch) } else { none }
      tail = strand.get(run.to).map(outside => snip(strand[run.to - 1], outside, stretch))
      points = marks.map(mark => mark.hung_on(onto, mark.at + shift))
      pieces.push(Piece { points, origins: marks.map(mark => mark.origin), head, tail })
    }
  }

  var blots = List<LaidBlot>()
  for dab in source.blots {
    if not is_within(dab.step, stretch) { continue }
    station = onto.stations[stretch.at + dab.step - stretch.from]
    blots.push(LaidBlot { points: dab.hung_on(station), origins: dab.origins })
  }

  Patch { stretch, pieces, blots }
}

// It has all the points of a blot that hangs in the stretch, and it's traced to that blot.
pub spec fn is_copy_within(laid: LaidBlot, source: Ribbon, stretch: Stretch) -> Bool {
  any dab in source.blots {
    is_within(dab.step, stretch)
      and laid.points.size == dab.outline.size
      and identical(laid.origins, dab.origins)
  }
}

// `steps` has the step that each mark of a strand hangs from.
fn runs_within(steps: [Int], stretch: Stretch) -> List<Run> {
  // No ink is taken from outside the stretch, and none inside it is left behind.
  claim every run in result {
    run.to <= steps.size and every i in run.from..run.to { is_within(steps[i], stretch) }
  }

  claim result.sum(run => run.to - run.from) == steps.count(step => is_within(step, stretch))
  claim every i in 1..result.size { result[i - 1].to < result[i].from }

  var runs = List<Run>()
  for i, step in steps {
    if not is_within(step, stretch) { continue }
    if runs.last() is some(last) and last.to == i {
      runs[runs.size - 1] = Run { from: last.from, to: i + 1 }
    } else {
      runs.push(Run { from: i, to: i + 1 })
    }
  }

  runs
}

fn is_within(step: Int, stretch: Stretch) -> Bool {
  stretch.from <= step < stretch.from + stretch.length
}

fn snip(inside: Mark, outside: Mark, stretch: Stretch) -> Snip {
  Snip { edge: if outside.step() < stretch.from { :back } else { :front }, across: inside.across }
}
