// Trains the apprentices again whenever what they'd learn from has changed.
import ./rules/row { Apprentice, Row }
import ./rules/work { Work }
import ./studio

// Only the first `trained` of these are up to date. The rest stay on show until their turn comes,
// so that the page doesn't flicker.
pub var apprentices: List<Frozen<Apprentice>> = []
pub var trained = 0

pub live seated = @apprentices.get(studio.seated)

// The seated apprentice's work on each stroke of his sheet.
pub live works = decorated()

fn decorated() -> List<Work> {
  pupil = @seated else return []
  studio.strokes.map(stroke => work.decorate(pupil.lesson, stroke))
}

// A whole row takes too long for one frame, so there's a frame for each apprentice.
task train {
  restart on studio.example, studio.zeal, studio.handed

  @trained = 0
  example = studio.example else {
    @apprentices.clear()
    return
  }

  strokes = copy studio.handed
  @apprentices.truncate(strokes.size)
  var row = Row(example, studio.zeal)
  for i, stroke in strokes {
    _ = await Window.next_frame()
    row.take_on(stroke)
    pupil = Frozen.of(row.apprentices[i])
    if i < @apprentices.size { @apprentices[i] = pupil } else { @apprentices.push(pupil) }
    @trained = i + 1
  }
}
