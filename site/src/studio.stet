// The workshop as it stands, and every change that the page can make to it.
import storage
import extra/undo
import widgets/toasts
import ./rules/drawing { Drawing }
import ./rules/enlarge { Zeal }
import ./rules/line { Line }
import ./rules/passage { Passage }
import ./rules/point { Point }
import ./rules/samples { Sample }
import ./rules/shapes { Shape }
import ./rules/track { Track }
import ./rules/verdict { Verdict }
import ./rules/workshop { Refusal, Workshop }
import ./views/portrait { name_of }

var history = undo.History<Workshop>.new(max_steps: 100)

// After a change in another tab, Undo here would erase that tab's work.
live saved = storage.slot(
  "workshop",
  Workshop(),
  from_text: workshop.read,
  on.outside_change: @history.clear(),
)

live shop = @saved.value

pub live can_undo = @history.can_undo()
pub live can_redo = @history.can_redo()

// Each part has a live value of its own, so that a change to one doesn't redo the work of the rest.
live guide_stroke = @shop.guide
pub live guide = Track.of(@guide_stroke)
pub live ink = @shop.ink
pub live example = workshop.example_of(@guide_stroke, @ink)
live plain_strokes = @shop.strokes
pub live strokes = tracks_of(@plain_strokes)
live handed_strokes = @shop.handed
pub live handed = tracks_of(@handed_strokes)
pub live zeal = @shop.zeal
pub live verdicts = @shop.verdicts

// Whether anything on the apprentice's sheet was drawn by hand.
pub live has_drawn = @plain_strokes.any(stroke => not shapes.is_ready_made(stroke))

var picked_apprentice: Size = 0
var picked_stroke: Size? = none

// The apprentice who's at the desk. Until there's an example, it can only be the first.
pub live seated = if @example is none {
  0
} else {
  min(@picked_apprentice, max(@handed.size - 1, 0))
}

// The stroke that he'd hand on, which is the newest unless another has been picked.
pub live chosen: Int? = if @strokes.is_empty() {
  none
} else {
  min(@picked_stroke else @strokes.size, @strokes.size - 1)
}

// Who decorates each stroke, and who signed the chosen one.
pub live makers = @shop.makers(@seated)
pub live signer: Size? = @shop.signers.get(@chosen else @strokes.size)

pub fn seat(apprentice: Size) { @picked_apprentice = apprentice }

pub fn choose(stroke: Size) { @picked_stroke = stroke }

fn tracks_of(lines: [Line]) -> List<Track> { lines.filter_map(stroke => Track.of(stroke)) }

pub fn draw_on_example(stroke: Line) { change_example(it => it.draw_on_example(stroke)) }

pub fn blot(place: Point) { change_example(it => it.blot(place)) }

pub fn use_sample(sample: Sample) { change_example(it => it.use_sample(sample)) }

pub fn wipe_ink() { change_example(it => it.wipe_ink()) }

pub fn clear_example() { change_example(it => it.clear_example()) }

pub fn add_stroke(stroke: Line) {
  if change(it => it.add_stroke(stroke)) { @picked_stroke = none }
}

pub fn add_shape(shape: Shape) {
  if change(it => it.add_shape(shape)) { @picked_stroke = none }
}

pub fn clear_strokes() { _ = change(it => it.clear_strokes()) }

pub fn set_zeal(percent: Zeal) { _ = change(it => it.zeal = percent) }

// Gives the chosen stroke to the seated apprentice, or takes its signature off.
pub fn sign_or_unsign() {
  stroke = @chosen else return
  given: Size? = if @signer is none { @seated } else { none }
  _ = change(it => it.sign(stroke, given))
}

// The work goes as it stands, so its giver is whoever decorated it. The one who receives it takes
// the desk.
pub fn hand_on() {
  stroke = copy @plain_strokes[@chosen else return]
  giver = @signer else @seated
  if change(it => it.hand_on(giver, stroke)) { seat(giver + 1) }
}

// `shown` is the example that it's a verdict on.
pub fn judge(given: Verdict, shown: Drawing) {
  _ = change(it => it.judge(given, shown), judged: given.apprentice)
}

pub fn take_back(stretch: Passage) {
  apprentice = @seated
  _ = change(it => it.take_back(apprentice, stretch), judged: apprentice)
}

pub fn start_over() { change_example(it => it = Workshop()) }

pub fn step_back() {
  var earlier = copy @shop
  if @history.undo(edit earlier) { @saved.set(earlier) }
}

pub fn step_forward() {
  var later = copy @shop
  if @history.redo(edit later) { @saved.set(later) }
}

// The master's example is only on show while the first apprentice is at the desk.
fn change_example(make_change: fn(edit Workshop) fails Refusal) {
  if change(make_change) { seat(0) }
}

// Returns false, and says why, if the change is refused. It tells of any verdicts that are cleared
// for the heirs after the one who's being `judged`.
fn change(make_change: fn(edit Workshop) fails Refusal, judged: Int = 0) -> Bool {
  var changed = copy @shop
  make_change(edit changed) catch refusal {
    toasts.show(explanation(refusal))
    return false
  }

  changed.clear_outdated_verdicts(@shop)
  cleared = List.filled_by(@shop.handed.size, i => i).filter(heir => {
    heir > judged
      and verdict.given_to(changed.verdicts, heir) != verdict.given_to(@shop.verdicts, heir)
  })

  if not cleared.is_empty() {
    owners = cleared.map(heir => "{name_of(heir)}'s").join(" and ")
    toasts.show("{owners} verdicts were cleared. Undo brings them back.", duration: 8s)
  }

  if changed != @shop {
    @history.record(@shop)
    @saved.set(changed)
  }

  true
}

table explanation(refusal: Refusal) -> Str {
  :too_short       => "That line is too short to decorate. Try a longer one."
  :too_long        => "That line is too long to decorate. Try a shorter one."
  :no_guide        => "Draw a plain line first, by dragging across the sheet."
  :out_of_ink      => "The inkwell is dry. Wipe the ink to start again."
  :sheet_is_full   => "The sheet is full. Clear it to draw more."
  :row_is_full     => "The workshop has no room for another apprentice."
  :too_little_left => "That would leave him too little to decorate with. He needs a stretch of inked line that isn't scolded."
}
