// What an apprentice makes of his example and the master's verdicts on it, before he enlarges any
// of it.
import ./drawing { Drawing }
import ./heirloom
import ./masters_ink
import ./outline { Outline }
import ./passage { Passage }
import ./point { Point }
import ./ribbon { Ribbon }
import ./slips { Ruling, Slip }
import ./span { Span }
import ./teachers_ink
import ./track { Track }
import ./verdict { Standing, Verdict }

// A slip as the master sees it on the example.
pub data Bit { passage: Passage, standing: Standing, outline: Outline }

// The bits are in order along the guide. `shunned` has the steps of the guide that he leaves out
// along with those that were scolded.
pub type Reading {
  pub readonly ribbon: Ribbon,
  pub readonly slips: List<Slip>,
  pub readonly bits: List<Bit>,
  pub readonly verdicts: List<Verdict>,
  guide: Track,
  shunned: Set<Int>,
}

// A scolding has to leave this many steps in a row, with some ink on them.
const fewest_steps_left = 10

// A longer praised slip would leave a blot no room on the Ring.
const longest_chain = 175

// A tap this near to ordinary ink picks so many steps of it.
const reach_of_a_tap = 16.0
const steps_for_a_tap = 10

// An heir is an apprentice whose example is the work of another.
pub fn Reading.new(example: Drawing, is_heir: Bool, verdicts: [Verdict] = []) -> Reading {
  claim every dab in result.ribbon.blots { example.has(dab.origins) }
  claim result.verdicts == verdicts

  guide = example.guide
  var source = if is_heir {
    teachers_ink.study(example)
  } else {
    masters_ink.study(example, kept_whole: verdicts.map(it => it.passage))
  }

  rulings = standings(example, verdicts).flat_map(((stretch, standing)) => {
    spans_of(stretch, source, guide).map(span => Ruling { span, standing })
  })

  found = slips.find(source, is_heir: is_heir, rulings: unchained(rulings, source))
  source.heirlooms = heirloom.with_new(source, is_heir)
  ink = source.ink_by_step()
  var bits = found.map(slip => {
    inside = ink[slip.span.from..slip.span.to].flat_map(it => it)
    bit_for(passage_of(slip.span, source, guide), slip.standing, inside, guide)
  })

  // New ink can leave a verdict beyond the ends of the ribbon. It's still there to be taken back.
  for given in verdicts {
    if bits.any(bit => bit.passage.meets(given.passage)) { continue }

    // But if the ink has closed the guide, its overshoot is gone, with any verdict that was there.
    if given.passage.places_on(guide).is_empty() { continue }
    bits.push(bit_for(given.passage, given.standing(), [], guide))
  }

  bits.sort_by(bit => bit.passage.from)
  shunned = shunned_steps(found, bits, ink).map(step => source.steps[step].origin)
  Reading { ribbon: source, slips: found, bits, verdicts, guide, shunned: Set.of(shunned) }
}

// The master's own praise takes the place of any that came with the picture.
fn standings(example: Drawing, verdicts: [Verdict]) -> List<(Passage, Standing)> {
  own = verdicts.map(it => (it.passage, it.standing()))
  if verdicts.any(it => it.opinion == :praise) { return own }
  example.praised.map(it => (it, Standing.inherited)) + own
}

// Lone marks that run from one praised copy into the next join them all into one slip. If that
// would be too long, only the first of those copies counts as praised.
fn unchained(rulings: [Ruling], source: Ribbon) -> List<Ruling> {
  copies = rulings.filter(it => it.standing == :inherited)
  if copies.size < 2 { return rulings }
  chains = slips.find(source, is_heir: true, rulings: copies)
    .filter(it => it.span.length() > longest_chain)
  rulings.filter(ruling => {
    chain = chains.first_where(it => it.span.holds(ruling.span)) else return true
    ruling.standing != :inherited or copies.first_where(it => chain.span.holds(it.span)) == ruling
  })
}

// Whether he may copy the ink that hangs from this step of the guide.
pub fn Reading.allows(self, step: Int) -> Bool {
  claim if result { not verdict.is_scolded(@verdicts, step) }

  not verdict.is_scolded(@verdicts, step) and not @shunned.has(step)
}

// Whether the scoldings leave him too little to decorate with.
pub fn Reading.is_starved(self) -> Bool {
  if @verdicts.all(it => it.opinion != :scolding) { return false }
  inked = @ribbon.inked_steps()
  not Span.runs_in(@ribbon.steps.map(step => @allows(step.origin))).any(run => {
    run.length() >= fewest_steps_left and inked.any(step => run.has(step))
  })
}

// The stretch of guide that a tap near some ink means. That's all of the slip that the ink is in,
// or else the ordinary steps around it. It's none if he doesn't copy that ink.
pub fn Reading.passage_near(self, place: Point) -> Passage? {
  var nearest: Int? = none, least = reach_of_a_tap
  for step, ink in @ribbon.ink_by_step() {
    for point in ink {
      if point.distance(place) < least { (nearest, least) = (step, point.distance(place)) }
    }
  }

  tapped = try nearest
  if @slips.first_where(slip => slip.span.has(tapped)) is some(slip) {
    return passage_of(slip.span, @ribbon, @guide)
  }

  is_ordinary = List.filled_by(@ribbon.steps.size, step => {
    @allows(@ribbon.steps[step].origin) and not @slips.any(slip => slip.span.has(step))
  })

  run = try Span.runs_in(is_ordinary).first_where(it => it.has(tapped))
  from = max(min(tapped - steps_for_a_tap / 2, run.to - steps_for_a_tap), run.from)
  passage_of(Span { from, to: min(from + steps_for_a_tap, run.to) }, @ribbon, @guide)
}

// The odd bit that an ordinary stretch would be. It's none if that's beyond the ribbon's ends.
pub fn Reading.ordinary_bit(self, stretch: Passage) -> Bit? {
  span = try spans_of(stretch, @ribbon, @guide).first()
  ink = @ribbon.ink_by_step()[span.from..span.to].flat_map(it => it)
  bit_for(stretch, :unjudged, ink, @guide)
}

// The steps of the scolded slips, and the ordinary steps whose ink leans into a scolded outline.
fn shunned_steps(found: [Slip], bits: [Bit], ink: [List<Point>]) -> List<Int> {
  scolded = bits.filter(bit => bit.standing == :scolded)
  List.filled_by(ink.size, step => step).filter(step => {
    if found.first_where(slip => slip.span.has(step)) is some(slip) {
      return slip.standing == :scolded
    }

    scolded.any(bit => ink[step].any(point => bit.outline.has(point, slack: track.step_length)))
  })
}

fn bit_for(stretch: Passage, standing: Standing, ink: [Point], guide: Track) -> Bit {
  Bit { passage: stretch, standing, outline: Outline(ink + stretch.places_on(guide)) }
}

// The stretch of guide that some steps of the ribbon came from, and that their blots lie beside.
fn passage_of(span: Span, source: Ribbon, guide: Track) -> Passage {
  var from: Int = span.from, to: Int = span.to
  for dab in source.blots {
    if span.has(dab.step) {
      (from, to) = (min(from, dab.beside), max(to, dab.beside + 1))
    }
  }

  first = source.steps[0].origin
  Passage(guide, first + from, first + to)
}

// The steps of the ribbon that came from a stretch of guide, or that have a blot which lies beside
// it.
fn spans_of(stretch: Passage, source: Ribbon, guide: Track) -> List<Span> {
  var is_covered = source.steps.map(step => stretch.has(step.origin))
  for dab in source.blots {
    if not stretch.has((source.steps[0].origin + dab.beside).floor_mod(guide.steps())) { continue }
    nearest = dab.beside.clamp(0, source.steps.size - 1)
    is_covered[min(nearest, dab.step)..max(nearest, dab.step) + 1].fill(true)
  }

  Span.runs_in(is_covered)
}
