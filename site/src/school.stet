// Trains the apprentices again whenever what they'd learn from has changed.
import ./rules/row { Apprentice, Row }
import ./rules/verdict
import ./rules/work { Work }
import ./studio

// Only the first `trained` of these are up to date. The rest stay on show until their turn comes,
// so that the page doesn't flicker.
pub var apprentices: List<Frozen<Apprentice>> = []
pub var trained = 0

// It's kept from one training to the next, so that a verdict redoes no frame before its own.
var row: Row? = none

pub live seated = @apprentices.get(studio.seated)

// The seated apprentice's work on each stroke of his sheet.
pub live works = decorated()

fn decorated() -> List<Work> {
  pupil = @seated else return []
  studio.strokes.map(stroke => work.decorate(pupil.lesson, stroke))
}

// A whole row takes too long for one frame, so there's a frame for each apprentice.
task train {
  restart on studio.example, studio.zeal, studio.handed, studio.verdicts

  @trained = 0
  example = studio.example else {
    @apprentices.clear()
    @row = none
    return
  }

  (strokes, verdicts) = (copy studio.handed, copy studio.verdicts)
  @apprentices.truncate(strokes.size)
  if edit @row is some(row) and row.is_for(example, studio.zeal) {
    row.dismiss_outdated(strokes, verdicts)
    @trained = row.apprentices.size
  } else {
    @row = Row(example, studio.zeal)
  }

  for i in @trained..strokes.size {
    _ = await Window.next_frame()
    edit current = @row else panic("there's a row for every example")
    current.take_on(strokes[i], verdicts: verdict.given_to(verdicts, i))
    pupil = Frozen.of(current.apprentices[i])
    if i < @apprentices.size { @apprentices[i] = pupil } else { @apprentices.push(pupil) }
    @trained = i + 1
  }
}
