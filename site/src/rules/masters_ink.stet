// How the first apprentice reads the master's ink. He has only his eye to go by, and a hand lifts
// the pen, draws backward, and starts and stops where it likes.
import ./blot { Blot }
import ./course
import ./drawing { Drawing, InkLine }
import ./extent
import ./fringe
import ./gap
import ./line { Line }
import ./mend
import ./passage { Passage }
import ./pattern
import ./peeling { largest_leaf, widest_leaf }
import ./ribbon { Ribbon, Strand }
import ./track { Track }

// A blot may be this many steps beyond the end of the running lines, and still be beside them.
const longest_overhang = 5

// The master's example, whose guide is closed if his ink runs across a gap in it.
pub fn drawing(guide: Track, ink: [Line]) -> Drawing {
  Drawing(gap.closed_under(guide, strokes_in(ink)), ink)
}

// A ring isn't cut open inside any of the passages that are to be `kept_whole`.
pub fn study(example: Drawing, kept_whole: [Passage] = []) -> Ribbon {
  claim every dab in result.blots { example.has(dab.origins) }

  (guide, strokes) = (example.guide, strokes_in(example.ink()))
  if not guide.is_closed { return peeled(example, strokes, guide) }

  // An apprentice keeps his slips away from the start of a ring, but a hand doesn't.
  whole = peeling.cropped(strands_of(strokes, guide), guide, (0, guide.steps()))
  var start = extent.opening(whole, [])
  if kept_whole.any(it => it.has(start) and it.from != start) {
    start = extent.opening(whole, kept_whole)
  }

  var found = peeled(example, strokes, guide.started_at(start))
  for edit step in found.steps { step.origin = (step.origin + start) % guide.steps() }
  found
}

// All the ink but the blots, with each short stroke joined to the one that it carries on.
fn strokes_in(ink: [Line]) -> List<Line> {
  mend.carried_on(ink.filter(it => not blot.is_blot(it)), largest_leaf)
}

// `guide` is the example's, though a ring may start at another step.
fn peeled(example: Drawing, strokes: [Line], guide: Track) -> Ribbon {
  claim every dab in result.blots { example.has(dab.origins) }

  strands = strands_of(strokes, guide)
  part = extent.decorated(strands, guide.steps())
  bare = fringe.tidied(peeling.cropped(strands, guide, part), guide)
  blots = blots_beside(bare, example, guide)
  are_dots = pattern.is_formed_by(blots.size, bare.steps.size)
  peeling.with_blots(bare, blots, are_dots)
}

fn strands_of(strokes: [Line], guide: Track) -> List<Strand> {
  spacing = peeling.spacing_for(strokes.sum(it => line.length(it)))
  strands = strokes.flat_map(stroke => {
    points = peeling.evened(InkLine { points: stroke }, spacing).points
    peeling.hung_strands(
      points,
      peeling.by_eye(points, guide, () => course.of(points, guide)),
      guide,
    )
  })

  mend.mended(strands, widest_leaf + 1, mend.widest_lift)
}

// Each blot hangs from the step that's nearest to its middle. One that's well beyond the ribbon's
// ends is left out.
fn blots_beside(bare: Ribbon, example: Drawing, guide: Track) -> List<Blot> {
  claim every dab in result { example.has(dab.origins) }

  var blots = List<Blot>()
  for drawn in example.lines {
    if not blot.is_blot(drawn.points) { continue }
    dab = peeling.blot_beside(drawn.points, guide.nearest_step(drawn.points[0]), guide, bare)
    if (dab.beside - dab.step).abs() <= longest_overhang { blots.push(dab) }
  }

  blots
}
