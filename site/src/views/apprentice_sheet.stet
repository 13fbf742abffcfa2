// The right-hand sheet, where an apprentice decorates whatever is drawn.
import icons { Icon }
import ../rules/line
import ../rules/point { Point }
import ../rules/remarks
import ../rules/shapes { Shape }
import ../rules/trace
import ../rules/work { Work }
import ../school
import ../studio
import ../svg
import ../tracing
import ./paper { Paper, Prompt }
import ./portrait { Portrait, name_of }
import ./tracer { Bands, Highlight }

pub view ApprenticeSheet() {
  live pupil = school.seated
  live name = name_of(studio.seated)

  <section class="desk">
    <header>
      <Portrait apprentice={studio.seated}/>
      <hgroup>
        <h2>"{@name}'s sheet"</h2>
        <p class="remark" role="status">
          if studio.example is none {
            "“I can't start until you've inked an example.”"
          } else if @pupil is some(pupil) {
            {remarks.on(pupil.lesson, studio.seated > 0 and studio.zeal > 0)}
          } else {
            "“Let me have a good look at it…”"
          }
        </p>
      </hgroup>
    </header>
    <Paper
      id="sheet"
      label="{@name}'s sheet, with {studio.strokes.size.with_noun("stroke", "strokes")}"
      tool={:pencil}
      on.stroke={studio.add_stroke(value)}
      on.tap={pick(value)}
      on.hover={tracing.point_at(value)}
    >
      for i, stroke in studio.strokes key i {
        <g class="stroke">
          if studio.strokes.size > 1 and studio.chosen == i and not tracing.shows_colors {
            <path class="chosen" d={svg.path([stroke.line()])}/>
          }
          <path class="pencil" d={svg.path([stroke.line()])}/>
          if school.sheet.get(i) is some(some(decorated)) {
            if tracing.shows_colors and studio.makers.get(i) == tracing.exhibitor {
              <Bands bands={trace.work_bands(decorated.done, decorated.maker.example.guide)}/>
            }
            <Decoration done={decorated.done}/>
          }
        </g>
      }
      if tracing.found is some(found) { <Highlight ink={found.copied} place={found.here.point}/> }
      if not studio.has_drawn {
        lines = studio.strokes.map(it => it.line()) + school.ink
        <Prompt text="Draw any stroke here" lines={lines}/>
      }
    </Paper>
    <footer>
      <div class="choices" role="group" aria-label="Ready-made strokes">
        for shape in Shape.all {
          <button class="ghost small" on.click={studio.add_shape(shape)}>{shape.label}</button>
        }
      </div>
      <div class="deeds">
        <button
          class="ghost small"
          disabled={studio.strokes.is_empty()}
          on.click={studio.clear_strokes()}
        >
          <Icon name={icons.eraser}/>"Clear"
        </button>
        <button
          class="small sign"
          data-tip={
            if studio.signer is none {
              "Keep the newest stroke, or the one you tapped, in this apprentice's hands"
            } else {
              "Take the signature off"
            }
          }
          disabled={studio.example is none or studio.chosen is none}
          on.click={studio.sign_or_unsign()}
        >
          if studio.signer is some(signer) { "Signed by {name_of(signer)}" } else { "Sign it" }
        </button>
        <button
          class="primary small"
          data-tip="Give the newest stroke, or the one you tapped, to the next apprentice as his only example"
          disabled={@pupil is none or studio.chosen is none}
          on.click={studio.hand_on()}
        >
          "Hand it on"<Icon name={icons.arrow_right}/>
        </button>
      </div>
    </footer>
  </section>
}

fn pick(place: Point) {
  tracing.point_at(place)
  if tracing.spot is some(spot) { studio.choose(spot.track) }
}

// Each line is a path of its own, so that it can be seen being drawn.
view Decoration(done: Work) {
  live paths = done.ink().map(ink => (svg.path([ink]), line.length(ink)))

  for i, (path, length) in @paths key (i, path) {
    is_long = length > 200.0
    delay = if is_long { 0 } else { 900 * i / @paths.size }
    <path
      class="fresh ink"
      class.long={is_long}
      d={path}
      pathLength="1"
      style.animation-delay="{delay}ms"
    />
  }
}
