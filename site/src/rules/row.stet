// A row of apprentices, each of whom is handed one piece of work by the one before.
import ./drawing { Drawing }
import ./enlarge { Zeal }
import ./lesson { Lesson }
import ./track { Track }
import ./verdict { Verdict }
import ./work { Work }

// `showpiece` is the work that hangs in his frame, and that the next apprentice learns from.
// `verdicts` are the master's, on his example.
pub data Apprentice { example: Drawing, verdicts: List<Verdict>, lesson: Lesson, showpiece: Work }

pub type Row { masters: Drawing, zeal: Zeal, pub readonly apprentices: List<Apprentice> }
  // The first apprentice copies the master, with no zeal of his own.
  claim if @apprentices.size > 0 { is_taught_by(@apprentices[0], @masters, 0, false) }
  // Each of the others follows entirely from the picture that the one before him drew, and the
  // verdicts on it. The master's example and the earlier pictures and verdicts don't come into it.
  claim every i in 1..@apprentices.size {
    is_taught_by(@apprentices[i], @apprentices[i - 1].showpiece.drawing(), @zeal, true)
  }
  // None of them has copied a step that was scolded on his example.
  claim every pupil in @apprentices {
    every origin in pupil.showpiece.origins { not verdict.is_scolded(pupil.verdicts, origin) }
  }

spec fn is_taught_by(pupil: Apprentice, example: Drawing, zeal: Zeal, is_heir: Bool) -> Bool {
  identical(pupil.example, example)
    and identical(
      pupil.lesson,
      Lesson(example, zeal: zeal, is_heir: is_heir, verdicts: pupil.verdicts),
    )
    and identical(pupil.showpiece, work.decorate(pupil.lesson, pupil.showpiece.guide))
}

pub fn Row.new(masters: Drawing, zeal: Zeal) -> Row { Row { masters, zeal, apprentices: [] } }

// Adds an apprentice to the end of the row, and has him decorate a stroke.
pub fn Row.take_on(edit self, stroke: Track, verdicts: [Verdict] = []) {
  claim @apprentices.size == old @apprentices.size + 1
  claim identical(@apprentices[@apprentices.size - 1].showpiece.guide, stroke)
  claim @apprentices[@apprentices.size - 1].verdicts == verdicts
  claim every i, earlier in old @apprentices { identical(@apprentices[i], earlier) }
  claim identical(@masters, old @masters) and @zeal == old @zeal

  (example, zeal) = match @apprentices.last() {
    none => (@masters, Zeal(0))
    some(before) => (before.showpiece.drawing(), @zeal)
  }

  learned = Lesson(example, zeal: zeal, is_heir: not @apprentices.is_empty(), verdicts: verdicts)
  @apprentices.push(Apprentice {
    example,
    verdicts,
    showpiece: work.decorate(learned, stroke),
    lesson: learned,
  })
}

pub fn Row.is_for(self, masters: Drawing, zeal: Zeal) -> Bool {
  @masters == masters and @zeal == zeal
}

// Dismisses the first apprentice whose stroke or verdicts aren't these, and all who come after him.
pub fn Row.dismiss_outdated(edit self, strokes: [Track], verdicts: [Verdict]) {
  claim @apprentices.size <= min(strokes.size, old @apprentices.size)
  claim every i, pupil in @apprentices {
    identical(pupil, old @apprentices[i]) and pupil.is_up_to_date(i, strokes, verdicts)
  }

  // Nobody before him is dismissed.
  claim if (old @apprentices).get(@apprentices.size) is some(next) {
    not next.is_up_to_date(@apprentices.size, strokes, verdicts)
  }

  var kept = 0
  while kept < @apprentices.size and @apprentices[kept].is_up_to_date(kept, strokes, verdicts) {
    kept += 1
  }

  @apprentices.truncate(kept)
}

fn Apprentice.is_up_to_date(self, place: Int, strokes: [Track], verdicts: [Verdict]) -> Bool {
  strokes.get(place) == @showpiece.guide and @verdicts == verdict.given_to(verdicts, place)
}
