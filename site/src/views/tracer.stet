// Shows where the decoration came from, on the sheets and in words.
import ../rules/line { Line }
import ../rules/point { Point }
import ../rules/trace { Band, Trace }
import ../rules/track { Track }
import ../school
import ../studio
import ../svg
import ../tracing
import ./portrait { name_of }

pub view Tracer() {
  live steps = studio.strokes.get(studio.chosen else -1)?.steps() else 0
  live step: Size = if tracing.spot is some(spot) and spot.track == studio.chosen {
    spot.step
  } else {
    0
  }

  <div class="tracer">
    <label>
      "Trace"
      <input
        type="range"
        min="0"
        max={max(@steps - 1, 0)}
        disabled={@steps == 0 or school.sheet.get(studio.chosen else -1) is not some(some(_))}
        value={@step}
        on.input={tracing.go_to_step(value)}
        on.blur={tracing.point_at(none)}
      />
    </label>
    <p role="status">
      if tracing.found is some(found) {
        <b>"Stretch {found.stretch + 1} of {found.stretches}. "</b>
        {account(found, tracing.maker)}
      } else {
        "Point at his decoration to see which stretch of the example it came from."
      }
    </p>
    <label>
      <input
        type="checkbox"
        role="switch"
        checked={tracing.shows_colors}
        on.change={tracing.show_colors(checked)}
      />
      "Color by source"
    </label>
    if not tracing.uncolored.is_empty() {
      <small class="uncolored" role="status">{color_advice(tracing.uncolored)}</small>
    }
  </div>
}

fn color_advice(apprentices: [Size]) -> Text {
  names = apprentices.map(it => name_of(it))
  (others, last) = (names[..names.size - 1], names[names.size - 1])
  if others.is_empty() {
    "{last} learned from another example. To see his colors, point at his stroke or seat him."
  } else {
    "{others.join(", ")} and {last} learned from other examples. To see one's colors, point at his stroke or seat him."
  }
}

fn account(found: Trace, apprentice: Int) -> Text {
  owner = if apprentice == 0 { "your example" } else { "{name_of(apprentice - 1)}'s work" }
  (here, there) = (found.here.bend.terrain().label, found.there.bend.terrain().label)
  "For {here} here, {name_of(apprentice)} copied {there} in {owner}."
}

// This goes on the example's sheet, under its ink.
pub view ExampleColors(guide: Track) {
  if tracing.shows_colors { <Bands bands={trace.example_bands(guide)}/> }
}

// This goes on the example's sheet, over its ink.
pub view TracedSource() {
  if tracing.found is some(found) {
    <Highlight ink={found.source} place={found.there.point}/>
  }
}

pub view Highlight(ink: [Line], place: Point) {
  <path class="traced ink" d={svg.path(ink)}/>
  <Marker place={place}/>
}

pub view Marker(place: Point) {
  <circle class="marker" cx={place.x.round_to(1)} cy={place.y.round_to(1)} r="22"/>
}

pub view Bands(bands: [Band]) {
  for i, band in bands key i {
    <path class="band" stroke="oklch(84% 0.12 {20 + 42 * band.color})" d={svg.path([band.line])}/>
  }
}
