// The left-hand sheet, which has the example that the seated apprentice learns from.
import icons { Icon }
import ../judging
import ../rules/drawing { Drawing }
import ../rules/samples { Sample }
import ../school
import ../studio
import ../svg
import ../tracing
import ./odd_bits { Bench, OddBitsSwitch, Outlines }
import ./paper { Paper, Prompt }
import ./portrait { Portrait, name_of }
import ./tracer { ExampleColors, TracedSource }

pub view ExampleSheet() {
  if studio.seated == 0 { <MastersExample/> } else { <HandedExample heir={studio.seated}/> }
}

view MastersExample() {
  <section class="desk example">
    <header>
      <span class="portrait"><Icon name={icons.feather}/></span>
      <hgroup>
        <h2>"Your example"</h2>
        <p>
          if judging.is_on {
            "It takes no ink while the odd bits are on show."
          } else if studio.guide is none {
            "First draw one plain line, with a bend or a corner if you like."
          } else {
            "Draw over the pencil line in ink. Tap to drop a blot."
          }
        </p>
      </hgroup>
      <OddBitsSwitch/>
    </header>
    <Stand>
      <Paper
        id="example"
        label="Your example"
        tool={if judging.is_on { :finger } else if studio.guide is none { :pencil } else { :pen }}
        on.stroke={studio.draw_on_example(value)}
        on.tap={if judging.is_on { judging.pick_at(value) } else { studio.blot(value) }}
      >
        if studio.guide is not none {
          <Example learner={0} example={studio.example}/>
        } else if judging.is_on {
          <Prompt text="Switch off “Show odd bits” to draw" lines={[]}/>
        } else {
          <Prompt text="Draw a plain line here" lines={[]}/>
        }
      </Paper>
    </Stand>
    <footer>
      <Bench/>
      <div class="choices" role="group" aria-label="Ready-made examples">
        for sample in Sample.all {
          <button class="ghost small" on.click={studio.use_sample(sample)}>{sample.label}</button>
        }
      </div>
      <button class="ghost small" disabled={studio.ink.is_empty()} on.click={studio.wipe_ink()}>
        <Icon name={icons.eraser}/>"Wipe the ink"
      </button>
      <button class="small" disabled={studio.guide is none} on.click={studio.clear_example()}>
        <Icon name={icons.pencil}/>"Draw your own"
      </button>
    </footer>
  </section>
}

// Holds the seated apprentice's example, but for the time that a stroke is traced to another's.
// Only the paper changes, so that nothing moves under the pointer.
view Stand(children: view()) {
  if tracing.other_example is some(example) {
    title = "{name_of(tracing.maker)}'s example"
    <Paper
      id="example"
      class="borrowed"
      label={title}
      tool={:finger}
      on.tap={tracing.point_at(none)}
    >
      <Example learner={tracing.maker} example={example}/>
      <Prompt text={title} lines={example.ink() + [example.guide.line()]}/>
    </Paper>
  } else {
    children()
  }
}

// One apprentice's example. Pip's has your pencil line as you drew it, even before there's any ink,
// and even if he reads it as closed. Only the seated apprentice's can be judged.
view Example(learner: Int, example: Drawing?) {
  yours = if learner == 0 { studio.guide } else { none }
  pencil = yours else example?.guide else return

  <ExampleColors guide={example?.guide else pencil}/>
  if learner == studio.seated { <Outlines/> }
  <path class="pencil" d={svg.path([pencil.line()])}/>
  <path class="ink" d={svg.path(example?.ink() else [])}/>
  <TracedSource/>
}

view HandedExample(heir: Int) {
  live title = "{name_of(heir)}'s only example"

  <section class="desk example">
    <header>
      <Portrait apprentice={heir - 1}/>
      <hgroup>
        <h2>{@title}</h2>
        <p>"{name_of(heir - 1)} drew this. {name_of(heir)} has never seen yours."</p>
      </hgroup>
      <OddBitsSwitch/>
    </header>
    <Stand>
      <Paper
        id="example"
        label={@title}
        tool={if judging.is_on { :finger } else { none }}
        on.tap={judging.pick_at(value)}
      >
        <Example learner={heir} example={school.seated?.example}/>
      </Paper>
    </Stand>
    <footer>
      <Bench/>
      <button class="small" on.click={studio.seat(0)}>
        <Icon name={icons.arrow_left}/>"Back to your example"
      </button>
    </footer>
  </section>
}
