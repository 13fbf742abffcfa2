// An heirloom is a mark that an apprentice found to be lone, or a whole copy of one. Each points
// his out to the next, who couldn't always tell one from a flourish on a corner, or two that are
// side by side from one long one.
import ./course
import ./lone
import ./plan { Stretch }
import ./ribbon { Ribbon }
import ./span { Span }

// It hangs between these two positions on a guide or a ribbon. Copies of one mark are of one `kin`.
pub data Heirloom { from: F64, to: F64, kin: Size }

// The steps that it hangs from.
pub fn Heirloom.body(self) -> Span { Span { from: step_at(@from), to: step_at(@to) + 1 } }

fn step_at(position: F64) -> Size { position.floor().to_int() else panic("it's on the ribbon") }

pub fn Heirloom.moved(self, steps: Int) -> Heirloom {
  Heirloom { ..self, from: course.shifted(@from, F64(steps)), to: course.shifted(@to, F64(steps)) }
}

// The ribbon's heirlooms, and one more for each span of lone marks that's off the corners. Each of
// the master's is of a kin of its own. An heir's are only marks that have grown long, and they're
// taken for copies of one.
pub fn with_new(source: Ribbon, is_heir: Bool) -> List<Heirloom> {
  var found = copy source.heirlooms
  if is_heir and lone.has_many_marks(source) { return found }
  first_kin = (found.map(it => it.kin).max() else -1) + 1
  for i, span in lone.marks(source, false) {
    if source.heirlooms.any(it => it.body().meets(span)) { continue }
    marks = lone.candidates_within(source, span).filter(it => lone.is_long(it) or not is_heir)
    places = marks.flat_map(strand => strand.map(point => point.at))
    (some(from), some(to)) = (places.min(), places.max()) else continue
    found.push(Heirloom { from, to, kin: first_kin + (if is_heir { 0 } else { i }) })
  }

  found.sorted_by(it => it.from)
}

// Those of a picture's that are on its ribbon, just as they were hung.
pub fn inherited(shown: [Heirloom], source: Ribbon) -> List<Heirloom> {
  shown
    .map(it => it.moved(-source.steps[0].origin))
    .filter(it => 0.0 <= it.from and it.to < F64(source.steps.size))
    .filter(it => not lone.marks_within(source, it.body()).is_empty())
}

// The whole copies that these stretches make, in order along the stroke.
pub fn copies(source: Ribbon, stretches: [Stretch]) -> List<Heirloom> {
  stretches.flat_map(stretch => {
    source.heirlooms
      .filter(it => stretch.holds(it.body()))
      .map(it => it.moved(stretch.at - stretch.from))
  })
}
