// The row of frames, with each apprentice's showpiece in one.
import ../rules/enlarge
import ../rules/line { Line }
import ../rules/point { Point }
import ../school
import ../studio
import ../svg
import ../tracing
import ./portrait { name_of }
import ./tracer { Marker }

pub view Gallery() {
  <section class="gallery">
    <header>
      <hgroup>
        <h2>"The house style"</h2>
        <p>
          "Each apprentice sees only the frame before his own. Pick one to seat him at the desk."
        </p>
      </hgroup>
      <label class="zeal">
        "Zeal"
        <input
          type="range"
          aria-label="Zeal"
          min="0"
          max="40"
          step="5"
          value={studio.zeal}
          on.change={studio.set_zeal(value)}
        />
        <output>"slips grow {studio.zeal}%"</output>
      </label>
    </header>
    <ol>
      for i in 0..studio.handed.size {
        <li><Frame apprentice={i}/></li>
      }
    </ol>
  </section>
}

view Frame(apprentice: Int) {
  live pupil = school.apprentices.get(apprentice)
  live guide = (@pupil?.showpiece.guide.line() else studio.handed.get(apprentice)?.line()) else []
  live ink = @pupil?.showpiece.ink() else []

  <button
    class="plain frame"
    class.outdated={apprentice >= school.trained}
    aria-label="Seat {name_of(apprentice)} at the desk"
    disabled={studio.example is none}
    aria-pressed={apprentice == studio.seated}
    on.click={studio.seat(apprentice)}
  >
    <span class="molding grandeur-{min(apprentice / 2, 2)}">
      <svg id="frame-{apprentice}" viewBox={box_for(@guide, @ink)} aria-hidden="true">
        if @pupil is not none {
          <path class="ink" d={svg.path(@ink)}/>
        } else {
          <path class="pencil" d={svg.path([@guide])}/>
        }
        if tracing.ancestors.get(apprentice) is some(place) { <Marker place={place}/> }
      </svg>
    </span>
    <span class="plate">
      <b>{name_of(apprentice)}</b>
      " after {if apprentice == 0 { "you" } else { name_of(apprentice - 1) }}"
    </span>
  </button>
}

// There's room for the largest slip, so that frames of one stroke are all to one scale, and for any
// ink that was drawn further out than that.
fn box_for(guide: [Point], ink: [Line]) -> Text {
  (low, high) = line.bounds(guide)
  room = Point(1.0, 1.0).times(enlarge.greatest_reach + 6.0)
  svg.box_around(ink.flat_map(it => it) + [low.minus(room), high.plus(room)], 4.0)
}
