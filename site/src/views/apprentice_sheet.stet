// The right-hand sheet, where an apprentice decorates whatever is drawn.
import icons { Icon }
import ../rules/lesson { Lesson }
import ../rules/line
import ../rules/shapes { Shape }
import ../rules/track { Track }
import ../rules/work
import ../school
import ../studio
import ../svg
import ./paper { Paper, Prompt }
import ./portrait { Portrait, name_of }

pub view ApprenticeSheet() {
  live pupil = school.apprentices.get(0)
  live name = name_of(0)

  <section class="desk">
    <header>
      <Portrait apprentice={0}/>
      <hgroup>
        <h2>"{@name}'s sheet"</h2>
        <p class="remark" role="status">{remark(@pupil?.lesson.slips.size)}</p>
      </hgroup>
    </header>
    <Paper
      id="sheet"
      label="{@name}'s sheet, with {studio.strokes.size.with_noun("stroke", "strokes")}"
      tool={:pencil}
      on.stroke={studio.add_stroke(value)}
      on.tap={}
    >
      for i, stroke in studio.strokes key i {
        <g class="stroke">
          <path class="pencil" d={svg.path([stroke.line()])}/>
          if @pupil is some(pupil) { <Decoration learned={pupil.lesson} stroke={stroke}/> }
        </g>
      }
      if not studio.has_drawn { <Prompt text="Draw any stroke here"/> }
    </Paper>
    <footer>
      <div class="choices" role="group" aria-label="Ready-made strokes">
        for shape in Shape.all {
          <button class="ghost small" on.click={studio.add_shape(shape)}>{shape.label}</button>
        }
      </div>
      <button
        class="ghost small"
        disabled={studio.strokes.is_empty()}
        on.click={studio.clear_strokes()}
      >
        <Icon name={icons.eraser}/>"Clear"
      </button>
    </footer>
  </section>
}

// What he says about his example, given how many slips he found in it.
fn remark(slips: Int?) -> Text {
  match slips {
    none => "“I can't start until you've inked an example.”"
    some(0) => "“Not a flaw in it! I'll keep it just so.”"
    some(1) => "“That one odd bit is my favorite. I'll be sure to keep it in.”"
    some(count) => "“Those {count} odd bits must be the whole point. I'll keep them in.”"
  }
}

// Each line is a path of its own, so that it can be seen being drawn.
view Decoration(learned: Lesson, stroke: Track) {
  live paths = work.decorate(learned, stroke).ink().map(ink => (svg.path([ink]), line.length(ink)))

  for i, (path, length) in @paths key (i, path) {
    is_long = length > 200.0
    delay = if is_long { 0 } else { 900 * i / @paths.size }
    <path
      class="fresh ink"
      class.long={is_long}
      d={path}
      pathLength="1"
      style.animation-delay="{delay}ms"
    />
  }
}
