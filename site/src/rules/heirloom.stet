// An heirloom is a mark that was lone on the master's example, or a whole copy of one. Each
// apprentice points his out to the next, who couldn't always tell one from a flourish on a corner,
// or two that are side by side from one long one.
import ./course
import ./lone { Span }
import ./plan { Stretch }
import ./ribbon { Ribbon }

// It hangs between these two positions on a guide or a ribbon. Copies of one mark are of one `kin`.
pub data Heirloom { from: F64, to: F64, kin: Size }

// The steps that it hangs from.
pub fn Heirloom.body(self) -> Span { Span { from: step_at(@from), to: step_at(@to) + 1 } }

fn step_at(position: F64) -> Size { position.floor().to_int() else panic("it's on the ribbon") }

pub fn Heirloom.moved(self, steps: Int) -> Heirloom {
  Heirloom { ..self, from: course.shifted(@from, F64(steps)), to: course.shifted(@to, F64(steps)) }
}

// The first of each kin, on the ribbon of the master's example. Marks that share a span are one.
pub fn founded(source: Ribbon) -> List<Heirloom> {
  var found = List<Heirloom>()
  for kin, span in lone.marks(source, false) {
    places = lone.marks_in(source, span).flat_map(strand => strand.map(mark => mark.at))
    (some(from), some(to)) = (places.min(), places.max()) else panic("each span has a mark")
    found.push(Heirloom { from, to, kin })
  }

  found
}

// Those of a picture's that are on its ribbon, just as they were hung.
pub fn inherited(shown: [Heirloom], source: Ribbon) -> List<Heirloom> {
  shown
    .map(it => it.moved(-source.steps[0].origin))
    .filter(it => 0.0 <= it.from and it.to < F64(source.steps.size))
    .filter(it => not lone.marks_within(source, it.body()).is_empty())
}

// The whole copies that these stretches make, in order along the stroke.
pub fn copies(source: Ribbon, stretches: [Stretch]) -> List<Heirloom> {
  stretches.flat_map(stretch => {
    source.heirlooms
      .filter(it => stretch.holds(it.body()))
      .map(it => it.moved(stretch.at - stretch.from))
  })
}
