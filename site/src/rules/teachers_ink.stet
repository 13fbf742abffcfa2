// How an heir reads his teacher's ink. It was all put there on purpose, so he leaves none of it out
// and bridges no gap.
//
// He's told each line's course, and yet he reads by eye first. The two differ a little nearly
// everywhere, and the differences add up down a row, so to go by the courses alone would redraw the
// heirs' frames. The ready-made examples got their look by eye, and have to keep it. So a course
// only overrules his eye where that would misplace the ink, which is what piles marks up.
import ./blot { Blot }
import ./course { Course }
import ./drawing { Drawing, InkLine }
import ./extent
import ./fringe
import ./heirloom
import ./line
import ./mend
import ./pattern
import ./peeling { widest_leaf }
import ./ribbon { Ribbon, Strand }
import ./track { Track }

// These say when he's lenient, and lets his eye move a leaf along its own pass of the guide. It's
// so that the Vine keeps its look. A small leaf stays this near to the guide, and even a grown one
// starts this near. Few of those are near enough to a corner's tip to pile up there, as long as the
// guide has this many steps for each corner.
const leaf_reach = 24.0
const steps_for_a_corner = 55

pub fn study(example: Drawing) -> Ribbon {
  claim every dab in result.blots { example.has(dab.origins) }

  (guide, strands) = (example.guide, strands_of(example))
  part = extent.inherited(strands, guide.steps())
  var bare = fringe.moved_in(peeling.cropped(strands, guide, part), guide)
  bare.heirlooms = heirloom.inherited(example.heirlooms, bare)
  are_dots = pattern.is_formed_by(example.lines.count(it => blot.is_blot(it.points)), guide.steps())
  blots = blots_beside(bare, example, are_dots)
  peeling.with_blots(bare, blots, are_dots)
}

// The running lines, and then the separate marks.
fn strands_of(example: Drawing) -> List<Strand> {
  (guide, running) = (example.guide, example.lines[..example.running])
  marks = example.lines[example.running..].filter(it => not blot.is_blot(it.points))
  spacing = peeling.spacing_for((running + marks).sum(it => line.length(it.points)))
  lines = running.map(it => {
    drawn = peeling.evened(it, spacing)
    peeling.running_strand(drawn.points, course_of_a_line(drawn, guide), guide)
  })

  spares_leaves = is_roomy(guide) and has_small_leaves(marks, guide)
  separate = marks.flat_map(it => {
    drawn = peeling.evened(it, spacing)
    peeling.hung_strands(drawn.points, course_of_a_mark(drawn, example, spares_leaves), guide)
  })

  lines + mend.mended(separate, widest_leaf + 1, mend.no_break)
}

// A running line can't pile up, so he's always lenient with it.
fn course_of_a_line(drawn: InkLine, guide: Track) -> Course {
  seen = course.right_through(drawn.points, guide)
  drawn.course.map(told => course.corrected(seen, told, guide, is_lenient: true)) else seen
}

fn course_of_a_mark(drawn: InkLine, example: Drawing, spares_leaves: Bool) -> Course {
  (points, guide) = (drawn.points, example.guide)
  if drawn.course is some(told) and is_pinned(example, told) { return told }

  // An apprentice only ever draws forward.
  seen = peeling.by_eye(points, guide, () => course.onward(points, guide))
  told = drawn.course else return seen
  is_leaf = spares_leaves and course.reaches(points, told, guide).any(it => it <= leaf_reach)
  course.corrected(seen, told, guide, is_lenient: is_leaf)
}

fn is_roomy(guide: Track) -> Bool { guide.corners().size * steps_for_a_corner <= guide.steps() }

// It goes by the smallest eighth of the marks, since late in a row the rest may all have grown.
fn has_small_leaves(marks: [InkLine], guide: Track) -> Bool {
  sizes = marks.filter_map(it => course.reaches(it.points, try it.course, guide).max())
  sizes.count(size => size <= leaf_reach) * 8 > sizes.size
}

// Whether a mark or a blot with this course has to be read just where it was hung, so that it stays
// in its praised copy or its heirloom.
fn is_pinned(example: Drawing, hung: Course) -> Bool {
  (first, last) = (hung[0], hung[hung.size - 1])
  example.praised.any(it => F64(it.from) <= first and last < F64(it.to))
    or example.heirlooms.any(it => it.from <= first and last <= it.to)
}

// Dots stay where his teacher hung them, so that they can't pile up. Lone blots are rationed
// anyway, so each of those hangs from the step that's nearest to its middle.
fn blots_beside(bare: Ribbon, example: Drawing, are_dots: Bool) -> List<Blot> {
  claim every dab in result { example.has(dab.origins) }

  var blots = List<Blot>()
  for drawn in example.lines {
    if not blot.is_blot(drawn.points) { continue }
    step: Int = match drawn.course {
      some(told) if are_dots or is_pinned(example, told) =>
        told[0].to_int() else panic("it's on the guide")
      else => example.guide.nearest_step(drawn.points[0])
    }

    blots.push(peeling.blot_beside(drawn.points, step, example.guide, bare))
  }

  blots
}
