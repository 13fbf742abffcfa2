// Trains the apprentices again whenever what they'd learn from has changed.
import ./rules/row { Apprentice, Row }
import ./rules/verdict
import ./rules/work { Work }
import ./studio

// Only the first `trained` of these are up to date. The rest stay on show until their turn comes,
// so that the page doesn't flicker.
pub var apprentices: List<Frozen<Apprentice>> = []
pub var trained = 0

// It's kept from one training to the next, so that a verdict redoes no frame before its own.
var row: Row? = none

pub live seated = @apprentices.get(studio.seated)

// One stroke of the sheet, as its maker decorated it.
pub data Decorated { maker: Frozen<Apprentice>, done: Work }

// It has a place for each stroke, which is none until that stroke's maker has been trained.
pub var sheet: List<Decorated?> = []

pub live works: List<Work?> = @sheet.map(stroke => stroke?.done)
pub live ink = @sheet.flat_map(stroke => stroke?.done.ink() else [])

live makers = studio.makers.map(maker => @apprentices.get(maker))

// The signers are trained one after another, so each mustn't have every stroke redone.
task decorate {
  restart on @makers, studio.strokes

  @sheet = List.filled_by(studio.strokes.size, i => {
    (maker, stroke) = (try @makers[i], studio.strokes[i])
    if @sheet.get(i) is some(some(before))
        and before.maker == maker
        and before.done.guide == stroke {
      return before
    }

    Decorated { maker, done: work.decorate(maker.lesson, stroke) }
  })
}

// A whole row takes too long for one frame, so there's a frame for each apprentice.
task train {
  restart on studio.example, studio.zeal, studio.handed, studio.verdicts

  @trained = 0
  example = studio.example else {
    @apprentices.clear()
    @row = none
    return
  }

  (strokes, verdicts) = (copy studio.handed, copy studio.verdicts)
  @apprentices.truncate(strokes.size)
  if edit @row is some(row) and row.is_for(example, studio.zeal) {
    row.dismiss_outdated(strokes, verdicts)
    @trained = row.apprentices.size
  } else {
    @row = Row(example, studio.zeal)
  }

  for i in @trained..strokes.size {
    _ = await Window.next_frame()
    edit current = @row else panic("there's a row for every example")
    current.take_on(strokes[i], verdicts: verdict.given_to(verdicts, i))
    pupil = Frozen.of(current.apprentices[i])
    if i < @apprentices.size { @apprentices[i] = pupil } else { @apprentices.push(pupil) }
    @trained = i + 1
  }
}
