// An apprentice's work on one stroke, which remembers where each part of it came from.
import ./course
import ./drawing { Drawing, InkLine }
import ./heirloom { Heirloom }
import ./lesson { Lesson }
import ./line { Line }
import ./passage { Passage }
import ./patch { LaidBlot, Patch }
import ./plan { Stretch }
import ./point { Point }
import ./praise
import ./ribbon { Ribbon }
import ./seams
import ./track { Track }
import ./verdict
import ./weld { Part, Thread }

// `origins` has, for each step of the guide, the step of the example's guide that it was copied
// from. `praised` has his copies of the praised slips, and `heirlooms` those of the lone marks.
pub type Work {
  pub readonly guide: Track,
  pub readonly patches: List<Patch>,
  pub readonly origins: List<Int>,
  pub readonly praised: List<Passage>,
  pub readonly heirlooms: List<Heirloom>,
}
  // The patches cover the guide from end to end, with no gap or overlap.
  claim @patches.size >= 1 and @patches[0].stretch.at == 0
  claim every i in 1..@patches.size { @patches[i].stretch.at == end_of(@patches[i - 1]) }
  claim end_of(@patches[@patches.size - 1]) == @guide.steps() == @origins.size
  // Each has a piece of every running line.
  claim every part in @patches { part.lines.size == @patches[0].lines.size }
  // No seam has a spare end, and on a closed stroke that goes for the one where it began too.
  claim seams.are_even(@patches, @guide.is_closed)

spec fn end_of(part: Patch) -> Int { part.stretch.at + part.stretch.length }

pub fn decorate(learned: Lesson, stroke: Track) -> Work {
  claim identical(result.guide, stroke)

  // Every patch is an unbroken stretch of the lesson's ribbon, and `origins` tells the truth.
  claim every part in result.patches {
    part.stretch.from + part.stretch.length <= learned.ribbon.steps.size
      and every step in part.stretch.at..end_of(part) {
        result.origins[step]
          == learned.ribbon.steps[part.stretch.from + step - part.stretch.at].origin
      }
  }

  // None of it came from a stretch that was scolded.
  claim every origin in result.origins { not verdict.is_scolded(learned.reading.verdicts, origin) }

  // It has just the ink that the ribbon has in that stretch.
  claim every part in result.patches { patch.is_cut_from(part, learned.ribbon) }
  claim result.running_count() == learned.ribbon.running_count()

  // No blot in a stretch is dropped, and every blot is a whole copy of one that hangs there.
  claim every part in result.patches { patch.has_every_blot(part, learned.ribbon) }
  claim every part in result.patches {
    every laid in part.blots { patch.is_copy_within(laid, learned.ribbon, part.stretch) }
  }

  sources = learned.choose(stroke)
  stretches = plan.stretches_of(sources)

  patches = laid_out(learned.ribbon, stretches, stroke)
  prove every part in patches {
    part.heads() == learned.ribbon.marks_through(part.stretch.from)
      and part.tails() == learned.ribbon.marks_through(part.stretch.from + part.stretch.length)
  } by {
    patch.count_snips(part, learned.ribbon)
  }

  // Each patch starts and ends with the steps that were chosen, and those fit.
  prove every part in patches {
    sources[part.stretch.at] == part.stretch.from
      and sources[end_of(part) - 1] + 1 == part.stretch.from + part.stretch.length
  }

  prove every i in 1..patches.size { patches[i - 1].tails() == patches[i].heads() }
  origins = sources.map(step => learned.ribbon.steps[step].origin)
  Work {
    guide: stroke,
    patches,
    origins,
    praised: praise.copies(learned, stretches, stroke),
    heirlooms: heirloom.copies(learned.ribbon, stretches),
  }
}

// A patch for each stretch, bent to meet its neighbors.
fn laid_out(source: Ribbon, stretches: [Stretch], stroke: Track) -> List<Patch> {
  claim result.size == stretches.size
  claim every i, part in result {
    part.stretch == stretches[i] and patch.is_cut_from(part, source)
  }

  claim every part in result { part.lines.size == source.running_count() }
  claim every part in result { patch.has_every_blot(part, source) }
  claim every part in result {
    every laid in part.blots { patch.is_copy_within(laid, source, part.stretch) }
  }

  var patches = stretches.map(stretch => patch.cut_out(source, stretch, stroke))
  seams.draw_together(edit patches, stroke.is_closed)
  patches
}

pub fn Work.running_count(self) -> Size { @patches[0].lines.size }

// One running line, from the start of the stroke to its end.
fn Work.running_line(self, k: Size) -> Line {
  require k < @running_count()
  claim @runs_right_through(result, k)

  var points = @patches.flat_map(part => part.lines[k].points)
  if @guide.is_closed { points.push(points[0]) }
  points
}

// It's that running line's piece of every patch in turn. On a ring it goes on to where it began.
pub spec fn Work.runs_right_through(self, drawn: Line, k: Size) -> Bool {
  points = @patches.flat_map(part => part.lines[k].points)
  points.size > 0 and identical(drawn, if @guide.is_closed { points + [points[0]] } else { points })
}

// The separate marks, each put back together across the seams.
pub fn Work.threads(self) -> List<Thread> {
  // They're just the pieces and the stitches, and none stops at a seam.
  claim is_permutation(result.flat_map(it => it.parts), seams.sew(@patches, @guide.is_closed))
  claim every thread in result { thread.from() == thread.to() }
  claim every thread in result {
    every part in thread.parts { @is_free_only_where_the_pen_was(part) }
  }

  weld.welded(seams.sew(@patches, @guide.is_closed))
}

fn Work.laid_blots(self) -> List<LaidBlot> { @patches.flat_map(part => part.blots) }

pub fn Work.blots(self) -> List<Line> { @laid_blots().map(laid => laid.points) }

// The decoration as whole lines, with no sign of the seams.
pub fn Work.ink(self) -> List<Line> {
  // It's the running lines, the separate marks and the blots, and nothing else.
  spec marks = @threads()
  claim result.size == @running_count() + marks.size + @blots().size

  // Each running line is one line, which can neither come open nor shed a loop.
  claim every k in 0..@running_count() { @runs_right_through(result[k], k) }
  claim every i, thread in marks { thread.is_drawn_by(result[@running_count() + i]) }

  // Each blot is a line of its own, with nothing joined to it.
  claim identical(result[@running_count() + marks.size..], @blots()[..])
  claim every part in @patches {
    every laid in part.blots {
      any drawn in result { identical(drawn, laid.points) }
    }
  }

  // On a closed stroke, every other line closes too, or else its ends are the example's own.
  claim if @guide.is_closed {
    every i in 0..@running_count() + marks.size {
      closes(result[i]) or (i >= @running_count() and @has_the_pens_ends(result[i]))
    }
  }

  lines = List.filled_by(@running_count(), k => @running_line(k))
  lines + @threads().map(thread => thread.line()) + @blots()
}

// The same lines, each with its course.
fn Work.hung_ink(self) -> List<InkLine> {
  claim identical(result.map(it => it.points), @ink())

  running = List.filled_by(@running_count(), k => {
    positions = @patches.flat_map(part => part.lines[k].course)
    InkLine { points: @running_line(k), course: course.sewn(positions, @guide.is_closed, @guide) }
  })

  marks = @threads().map(thread => {
    positions = thread.parts.flat_map(part => part.course)
    InkLine {
      points: thread.line(),
      course: course.sewn(positions, thread.from() is not none, @guide),
    }
  })

  blots = @laid_blots().map(laid => {
    InkLine { points: laid.points, course: List.filled(laid.points.size, F64(laid.step)) }
  })

  running + marks + blots
}

pub spec fn closes(drawn: Line) -> Bool {
  drawn.size >= 2 and identical(drawn[0], drawn[drawn.size - 1])
}

// It starts where the pen went down in the example, and ends where the pen came up.
pub spec fn Work.has_the_pens_ends(self, drawn: Line) -> Bool {
  drawn.size >= 1 and @has_pen_down_at(drawn[0]) and @has_pen_up_at(drawn[drawn.size - 1])
}

spec fn Work.is_free_only_where_the_pen_was(self, part: Part) -> Bool {
  not @guide.is_closed
    or ((part.from is not none or @has_pen_down_at(part.points[0]))
      and (part.to is not none or @has_pen_up_at(part.points[part.points.size - 1])))
}

spec fn Work.has_pen_down_at(self, place: Point) -> Bool {
  any part in @patches {
    any piece in part.marks { piece.head is none and identical(piece.points[0], place) }
  }
}

spec fn Work.has_pen_up_at(self, place: Point) -> Bool {
  any part in @patches {
    any piece in part.marks {
      piece.tail is none and identical(piece.points[piece.points.size - 1], place)
    }
  }
}

// The finished picture, with nothing about the example that it came from.
pub fn Work.drawing(self) -> Drawing {
  claim identical(result.guide, @guide) and identical(result.ink(), @ink())
  claim result.running == @running_count() and identical(result.praised, @praised)
  claim identical(result.lines, @hung_ink()) and identical(result.heirlooms, @heirlooms)

  Drawing {
    guide: @guide,
    lines: @hung_ink(),
    running: @running_count(),
    praised: @praised,
    heirlooms: @heirlooms,
  }
}

// What a user is promised. If the example is only unbroken lines, then a closed stroke gets just as
// many closed lines, and nothing else but blots.
pub proof fn unbroken_lines_close(learned: Lesson, stroke: Track) {
  spec strands = learned.ribbon.strands

  require stroke.is_closed
  require every strand in strands { ribbon.is_running(strand, learned.ribbon.steps.size) }

  claim if decorate(learned, stroke) returns done {
    if done.ink() returns ink {
      ink.size == strands.size + done.blots().size and every k in 0..strands.size { closes(ink[k]) }
    }
  }

  if decorate(learned, stroke) returns done { has_no_threads(done, learned.ribbon) }
}

proof fn has_no_threads(done: Work, source: Ribbon) {
  require every strand in source.strands { ribbon.is_running(strand, source.steps.size) }
  require every part in done.patches { patch.is_cut_from(part, source) }
  claim if done.threads() returns threads { threads.size == 0 }

  prove every part in done.patches { part.marks.size == 0 }
  prove if seams.sew(done.patches, done.guide.is_closed) returns parts { parts.size == 0 }
}
