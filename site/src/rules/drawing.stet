// A plain line, and the ink that was drawn over it. This is all that an apprentice is ever shown.
import ./course { Course }
import ./heirloom { Heirloom }
import ./line { Line }
import ./passage { Passage }
import ./track { Track }

// An apprentice's line comes with its `course`: where he hung it, which no picture shows if its
// guide goes over itself. The master's has none.
pub data InkLine { points: Line, course: Course? = none }

// In an apprentice's work, the first `running` lines go from one end of the guide to the other. On
// a small ring, their shape alone wouldn't tell them from leaves. `praised` has his copies of what
// was praised, and `heirlooms` those of the lone marks.
pub data Drawing {
  guide: Track,
  lines: List<InkLine>,
  running: Size = 0,
  praised: List<Passage> = [],
  heirlooms: List<Heirloom> = [],
} where running <= lines.size

// A picture that comes with nothing but its guide and its ink.
pub fn Drawing.new(guide: Track, ink: [Line]) -> Drawing {
  Drawing { guide, lines: ink.map(points => InkLine { points }) }
}

pub fn Drawing.ink(self) -> List<Line> { @lines.map(it => it.points) }

pub spec fn Drawing.has(self, stroke: Line) -> Bool {
  any drawn in @lines { identical(drawn.points, stroke) }
}
