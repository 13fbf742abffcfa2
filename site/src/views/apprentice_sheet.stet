// The right-hand sheet, where an apprentice decorates whatever is drawn.
import icons { Icon }
import ../rules/corners
import ../rules/lesson { Lesson }
import ../rules/line
import ../rules/point { Point }
import ../rules/shapes { Shape }
import ../rules/trace
import ../rules/work { Work }
import ../school
import ../studio
import ../svg
import ../tracing
import ./paper { Paper, Prompt }
import ./portrait { Portrait, name_of }
import ./tracer { Bands, Highlight }

pub view ApprenticeSheet() {
  live pupil = school.seated
  live name = name_of(studio.seated)

  <section class="desk">
    <header>
      <Portrait apprentice={studio.seated}/>
      <hgroup>
        <h2>"{@name}'s sheet"</h2>
        <p class="remark" role="status">
          if studio.example is none {
            "“I can't start until you've inked an example.”"
          } else if @pupil is some(pupil) {
            {remarks(pupil.lesson, studio.seated > 0 and studio.zeal > 0)}
          } else {
            "“Let me have a good look at it…”"
          }
        </p>
      </hgroup>
    </header>
    <Paper
      id="sheet"
      label="{@name}'s sheet, with {studio.strokes.size.with_noun("stroke", "strokes")}"
      tool={:pencil}
      on.stroke={studio.add_stroke(value)}
      on.tap={pick(value)}
      on.hover={tracing.point_at(value)}
    >
      for i, stroke in studio.strokes key i {
        <g class="stroke">
          if studio.strokes.size > 1 and studio.chosen == i and not tracing.shows_colors {
            <path class="chosen" d={svg.path([stroke.line()])}/>
          }
          <path class="pencil" d={svg.path([stroke.line()])}/>
          if school.sheet.get(i) is some(some(decorated)) {
            if tracing.shows_colors and studio.makers.get(i) == tracing.exhibitor {
              <Bands bands={trace.work_bands(decorated.done, decorated.maker.example.guide)}/>
            }
            <Decoration done={decorated.done}/>
          }
        </g>
      }
      if tracing.found is some(found) { <Highlight ink={found.copied} place={found.here.point}/> }
      if not studio.has_drawn {
        lines = studio.strokes.map(it => it.line()) + school.ink
        <Prompt text="Draw any stroke here" lines={lines}/>
      }
    </Paper>
    <footer>
      <div class="choices" role="group" aria-label="Ready-made strokes">
        for shape in Shape.all {
          <button class="ghost small" on.click={studio.add_shape(shape)}>{shape.label}</button>
        }
      </div>
      <div class="deeds">
        <button
          class="ghost small"
          disabled={studio.strokes.is_empty()}
          on.click={studio.clear_strokes()}
        >
          <Icon name={icons.eraser}/>"Clear"
        </button>
        <button
          class="small sign"
          data-tip={
            if studio.signer is none {
              "Keep the newest stroke, or the one you tapped, in this apprentice's hands"
            } else {
              "Take the signature off"
            }
          }
          disabled={studio.example is none or studio.chosen is none}
          on.click={studio.sign_or_unsign()}
        >
          if studio.signer is some(signer) { "Signed by {name_of(signer)}" } else { "Sign it" }
        </button>
        <button
          class="primary small"
          data-tip="Give the newest stroke, or the one you tapped, to the next apprentice as his only example"
          disabled={@pupil is none or studio.chosen is none}
          on.click={studio.hand_on()}
        >
          "Hand it on"<Icon name={icons.arrow_right}/>
        </button>
      </div>
    </footer>
  </section>
}

fn pick(place: Point) {
  tracing.point_at(place)
  if tracing.spot is some(spot) { studio.choose(spot.track) }
}

// An example isn't flawless if he's leaving some of it out, or saving some for corners.
fn remarks(learned: Lesson, is_zealous: Bool) -> Text {
  // A zealous heir makes no promise, so he has none to hold back.
  saved = if is_zealous { 0 } else { learned.corner_bits }
  kept = learned.odd_bits - saved
  favors = favor(learned, is_zealous)
  var said = favors + obedience(learned) + apologies(learned)
  if saved > 0 {
    said.insert(favors.size, reservation(saved, kept > 0 or not favors.is_empty()))
  }

  if kept > 0 and not favors.is_empty() {
    said.insert(favors.size, afterthought(kept, is_zealous))
  } else if kept > 0 or said.is_empty() {
    said.insert(0, remark(kept, is_zealous))
  }

  said.join(" ")
}

// What he says of the praised bits, if there are any.
fn favor(learned: Lesson, is_zealous: Bool) -> List<Text> {
  praised = learned.slips.filter(slip => slip.is_praised())
  if praised.is_empty() { return [] }
  if praised.all(slip => corners.needs_a_warning(slip, learned.ribbon)) {
    return ["“I'm saving the praised bit for corners.”"]
  }

  [compliment(praised.size, is_zealous)]
}

table compliment(praised: Int, is_zealous: Bool) -> Text {
  1     | false => "“The praised bit is my favorite. I'll be sure to keep it in.”"
  1     | true  => "“The praised bit is my favorite. It wants to be bigger.”"
  count | false => "“The {count} praised bits are my favorites. I'll be sure to keep them in.”"
  count | true  => "“The {count} praised bits are my favorites. They want to be bigger.”"
}

// What he says of the odd bits that come after a praised one.
table afterthought(others: Int, is_zealous: Bool) -> Text {
  1     | false => "“I'll keep one more odd bit too.”"
  1     | true  => "“I've noticed one more odd bit too.”"
  count | false => "“I'll keep {count} more odd bits too.”"
  count | true  => "“I've noticed {count} more odd bits too.”"
}

// What he says of the scolded bits, if there are any.
fn obedience(learned: Lesson) -> List<Text> {
  scolded = learned.reading.bits.count(bit => bit.standing == :scolded)
  if scolded == 0 { return [] }
  things = if scolded == 1 { "one scolded bit" } else { "{scolded} scolded bits" }
  var said: List<Text> = ["“I'm leaving out the {things}.”"]
  if learned.reading.is_starved() { said.push("“That leaves me too little to decorate with.”") }
  said
}

table reservation(saved: Int, keeps_others: Bool) -> Text {
  1     | false => "“I'm saving that one odd bit for corners.”"
  1     | true  => "“I'm saving the other for corners.”"
  count | false => "“I'm saving those {count} odd bits for corners.”"
  count | true  => "“I'm saving the other {count} for corners.”"
}

fn apologies(learned: Lesson) -> List<Text> {
  blots = learned.blots_left_out
  marks = learned.ribbon.strays.count(it => it == :past_the_line)
  off_the_guide = learned.ribbon.strays.count(it => it == :past_the_guide)
  things = [(marks, "mark"), (blots, "blot")]
    .filter(it => it.0 > 0)
    .map(((count, noun)) => if count == 1 { "the {noun}" } else { "{count} {noun}s" })

  var said = List<Text>()
  if marks + blots > 0 { said.push(apology(marks + blots, things.join(" and "))) }
  if off_the_guide > 0 { said.push(apology_for_the_guide(off_the_guide)) }
  said
}

table apology(left_out: Int, things: Str) -> Text {
  1 | _ => "“I'm leaving out {things} beyond the end of your line. Ink on past it, and I'll take it in.”"
  _ | _ => "“I'm leaving out {things} beyond the ends of your line. Ink on past them, and I'll take them in.”"
}

// Where the pencil line has ended, no more ink would help.
table apology_for_the_guide(left_out: Int) -> Text {
  1    => "“I'm leaving out the mark that goes off the end of your line. Draw it beside the pencil line, further in, and I'll take it in.”"
  else => "“I'm leaving out {left_out} marks that go off the ends of your line. Draw them beside the pencil line, further in, and I'll take them in.”"
}

// What he says about his example, given how many of its slips he means to keep.
table remark(slips: Int, is_zealous: Bool) -> Text {
  0     | _     => "“Not a flaw in it! I'll keep it just so.”"
  1     | false => "“That one odd bit is my favorite. I'll be sure to keep it in.”"
  1     | true  => "“That one odd bit must be the point. It wants to be bigger.”"
  count | false => "“Those {count} odd bits are my favorites. I'll be sure to keep them in.”"
  count | true  => "“Those {count} odd bits must be the point. They want to be bigger.”"
}

// Each line is a path of its own, so that it can be seen being drawn.
view Decoration(done: Work) {
  live paths = done.ink().map(ink => (svg.path([ink]), line.length(ink)))

  for i, (path, length) in @paths key (i, path) {
    is_long = length > 200.0
    delay = if is_long { 0 } else { 900 * i / @paths.size }
    <path
      class="fresh ink"
      class.long={is_long}
      d={path}
      pathLength="1"
      style.animation-delay="{delay}ms"
    />
  }
}
