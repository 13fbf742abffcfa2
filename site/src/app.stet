import ./rules/row { Apprentice, Row }
import ./rules/samples { Sample }
import ./rules/shapes { Shape }
import ./rules/study { Drawing }
import ./rules/track { Track }
import ./svg

view Page() {
  <main>
    for sample in [Sample.curls] {
      <Frames sample={sample} shape={:ring}/>
      <Frames sample={sample} shape={:frame}/>
    }
  </main>
}

view Frames(sample: Sample, shape: Shape) {
  guide = Track.of(samples.guide()) else return
  stroke = Track.of(shape.stroke()) else return
  example = Drawing { guide, ink: sample.ink() }

  <div class="specimens">
    for i, apprentice in trained(example, stroke) key i {
      <svg viewBox="0 0 640 440" role="img" aria-label="Apprentice {i + 1}">
        <path class="ink" d={svg.path(apprentice.showpiece.ink())}/>
      </svg>
    }
  </div>
}

fn trained(example: Drawing, stroke: Track) -> List<Apprentice> {
  var pupils = Row(example, 25)
  for _ in 0..6 { pupils.take_on(stroke) }
  pupils.apprentices
}
