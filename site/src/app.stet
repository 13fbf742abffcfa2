import ./rules/lesson { Lesson }
import ./rules/samples { Sample }
import ./rules/shapes { Shape }
import ./rules/study { Drawing }
import ./rules/track { Track }
import ./rules/work
import ./svg

view Page() {
  <main>
    for sample in Sample.all {
      guide = Track.of(samples.guide()) else continue
      learned = Lesson(Drawing { guide, ink: sample.ink() })
      <div class="specimens">
        <svg viewBox="0 0 640 440" role="img" aria-label={sample.label}>
          <path class="ink" d={svg.path(sample.ink())}/>
        </svg>
        for shape in Shape.all {
          stroke = Track.of(shape.stroke()) else continue
          <svg viewBox="0 0 640 440" role="img" aria-label="{sample.label} on a {shape.name}">
            <path class="ink" d={svg.path(work.decorate(learned, stroke).ink())}/>
          </svg>
        }
      </div>
    }
  </main>
}
