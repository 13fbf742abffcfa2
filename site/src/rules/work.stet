// An apprentice's work on one stroke, which remembers where each part of it came from.
import ./lesson { Lesson }
import ./line { Line }
import ./patch { Patch }
import ./plan { Stretch }
import ./ribbon { Ribbon }
import ./seams { Stitch }
import ./study { Drawing }
import ./track { Track }
import ./weld

// Seam i comes after patch i. `origins` has, for each step of the guide, the step of the example's
// guide that it was copied from.
pub type Work {
  pub readonly guide: Track,
  pub readonly patches: List<Patch>,
  pub readonly origins: List<Int>,
  seams: List<List<Stitch>>,
}
  // The patches cover the guide from end to end, with no gap or overlap.
  claim @patches.size >= 1 and @patches[0].stretch.at == 0
  claim every i in 1..@patches.size { @patches[i].stretch.at == end_of(@patches[i - 1]) }
  claim end_of(@patches[@patches.size - 1]) == @guide.steps() == @origins.size
  // Each has a piece of every running line.
  claim every part in @patches { part.lines.size == @patches[0].lines.size }
  // The separate marks of each are sewn to the next, and on a closed stroke the last to the first.
  claim @seams.size == @patches.size
  claim every i in 1..@patches.size { seams.is_sewn(@patches[i - 1], @patches[i], @seams[i - 1]) }
  claim if @guide.is_closed {
    seams.is_sewn(@patches[@patches.size - 1], @patches[0], @seams[@patches.size - 1])
  }

spec fn end_of(part: Patch) -> Int { part.stretch.at + part.stretch.length }

pub fn decorate(learned: Lesson, stroke: Track) -> Work {
  claim identical(result.guide, stroke)

  // Every patch is an unbroken stretch of the lesson's ribbon, and `origins` tells the truth.
  claim every part in result.patches {
    part.stretch.from + part.stretch.length <= learned.ribbon.steps.size
      and every step in part.stretch.at..end_of(part) {
        result.origins[step]
          == learned.ribbon.steps[part.stretch.from + step - part.stretch.at].origin
      }
  }

  // It has just the ink that the ribbon has in that stretch.
  claim every part in result.patches { patch.is_cut_from(part, learned.ribbon) }

  // Every blot is a whole copy of one that hangs in its stretch of the ribbon.
  claim every part in result.patches {
    every laid in part.blots { patch.is_copy_within(laid, learned.ribbon, part.stretch) }
  }

  sources = learned.choose(stroke)
  stretches = plan.stretches_of(sources)
  prove every stretch in stretches {
    sources[stretch.at + stretch.length - 1] == stretch.from + stretch.length - 1
  }

  patches = laid_out(learned.ribbon, stretches, stroke)
  prove every part in patches {
    part.heads() == learned.ribbon.marks_through(part.stretch.from)
      and part.tails() == learned.ribbon.marks_through(part.stretch.from + part.stretch.length)
  } by {
    patch.count_snips(part, learned.ribbon)
  }

  stitches = seams.sew(patches, stroke.is_closed)
  origins = sources.map(step => learned.ribbon.steps[step].origin)
  Work { guide: stroke, patches, origins, seams: stitches }
}

// A patch for each stretch, bent to meet its neighbors.
fn laid_out(source: Ribbon, stretches: [Stretch], stroke: Track) -> List<Patch> {
  claim result.size == stretches.size
  claim every i, part in result {
    part.stretch == stretches[i] and patch.is_cut_from(part, source)
  }

  claim every part in result {
    every laid in part.blots { patch.is_copy_within(laid, source, part.stretch) }
  }

  var patches = stretches.map(stretch => patch.cut_out(source, stretch, stroke))
  seams.draw_together(edit patches, stroke.is_closed)
  patches
}

pub fn Work.running_count(self) -> Size { @patches[0].lines.size }

// One running line, from the start of the stroke to its end.
fn Work.running_line(self, k: Size) -> Line {
  require k < @running_count()
  claim @runs_right_through(result, k)

  var points = @patches.flat_map(part => part.lines[k].points)
  if @guide.is_closed { points.push(points[0]) }
  points
}

// It's that running line's piece of every patch in turn. On a ring it goes on to where it began.
pub spec fn Work.runs_right_through(self, drawn: Line, k: Size) -> Bool {
  points = @patches.flat_map(part => part.lines[k].points)
  points.size > 0 and identical(drawn, if @guide.is_closed { points + [points[0]] } else { points })
}

// The decoration as whole lines, with no sign of the seams.
pub fn Work.ink(self) -> List<Line> {
  // Each running line is one line, which can neither come open nor shed a loop.
  claim result.size >= @running_count()
  claim every k in 0..@running_count() { @runs_right_through(result[k], k) }

  // Each blot is a line of its own, with nothing joined to it.
  claim every part in @patches {
    every laid in part.blots {
      any drawn in result { identical(drawn, laid.points) }
    }
  }

  stitches: List<Line> = @seams.flat_map(seam => seam.map(stitch => [stitch.from, stitch.to]))
  lines = List.filled_by(@running_count(), k => @running_line(k))
  marks = weld.welded(@patches.flat_map(part => part.marks), stitches)
  lines + marks + @patches.flat_map(part => part.blots.map(laid => laid.points))
}

// The finished picture, with nothing about how it was made.
pub fn Work.drawing(self) -> Drawing { Drawing { guide: @guide, ink: @ink() } }
