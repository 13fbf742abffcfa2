// What an apprentice has learned from his example, and how he weighs one stretch against another.
import ./blot
import ./corners
import ./dues
import ./enlarge { Zeal }
import ./joins
import ./misfits
import ./plan
import ./reading { Reading }
import ./ribbon { Ribbon }
import ./search
import ./slips { Slip }
import ./span { Span }
import ./study { Drawing }
import ./tally { Tally }
import ./track { Track }
import ./verdict { Verdict }
import ./wishes

// `slips_per_step` is how often he means to repeat his favorites among the slips. The blots that
// are left out are those beyond the ends of the example's running lines. `odd_bits` counts those
// that aren't praised or scolded, and `corner_bits` those of them that he's saving for corners. The
// scolded slips are only in `reading`.
pub type Lesson {
  pub readonly reading: Reading,
  pub readonly ribbon: Ribbon,
  pub readonly slips: List<Slip>,
  pub readonly odd_bits: Int,
  pub readonly corner_bits: Int,
  pub readonly blots_left_out: Int,
  favorites: List<Slip>,
  slips_per_step: F64,
  fewest_slips: Int,
  joins: List<List<F64>>,
  levers: List<F64>,
  tally: Tally,
}
  claim @joins.size == @ribbon.steps.size and @tally.is_of(@ribbon)
  claim every strand in @ribbon.strands { ribbon.goes_forward(strand) }
  claim every s, step in @ribbon.steps {
    not (@tally.may_copy[s] and verdict.is_scolded(@reading.verdicts, step.origin))
  }

// This is more than a tear at every step of the longest stroke.
const cost_of_disobeying = 1e9

// He'll put up with any bend rather than leave a stroke with no ink at all.
const cost_of_a_bare_stroke = 300_000.0

// Zeal makes the slips both larger and more frequent.
pub fn Lesson.new(
  example: Drawing,
  zeal: Zeal = 0,
  is_heir: Bool = false,
  verdicts: [Verdict] = [],
) -> Lesson {
  claim every dab in result.ribbon.blots { example.has(dab.origins) }
  claim result.reading.verdicts == verdicts

  plain = Reading(example, is_heir, verdicts: verdicts)
  (enlarged, all_slips) = enlarge.enlarged(plain.ribbon, plain.slips, zeal)
  found = all_slips.filter(slip => slip.standing != :scolded)

  // New ink can shorten the ribbon, until there's nothing on it but what was scolded.
  var source = if enlarged.steps.any(it => plain.allows(it.origin)) {
    enlarged
  } else {
    enlarged.emptied()
  }

  counted = tally.tally_up(edit source, source.steps.map(it => plain.allows(it.origin)))
  favorites = if zeal > 0 { wishes.favorites_among(found) } else { found }

  // Dots are out of step with the line beside them, so every join seems odd. If he made up for each
  // with a copy of his favorite, those would soon crowd out the dots.
  is_out_of_step = source.is_dotted and source.running_count() > 0
  wanted = ((if is_out_of_step { favorites.size } else { found.size }) * (100 + zeal)).ceil_div(100)
  slips_per_step = F64(wanted) / F64(example.guide.steps())

  // With no zeal he promises to keep every slip, and a drawn mark would be missed if he didn't.
  has_marks = source.strands.size > source.running_count()
  fewest_slips = if zeal == 0 and has_marks { found.size } else { 0 }
  cuts = ribbon.crossings(source.strands, source.steps.size)
  unjudged = found.filter(slip => slip.standing == :unjudged)
  Lesson {
    reading: plain,
    joins: joins.costs(source, cuts, all_slips),
    levers: ribbon.levers(cuts),
    tally: counted,
    ribbon: source,
    slips: found,
    odd_bits: slips.odd_bits(unjudged, is_heir),
    corner_bits: slips.odd_bits(
      unjudged.filter(slip => corners.needs_a_warning(slip, source)),
      is_heir,
    ),
    blots_left_out: example.ink.count(stroke => blot.is_blot(stroke)) - enlarged.blots.size,
    favorites,
    slips_per_step,
    fewest_slips,
  }
}

// Chooses a step of the ribbon for each step of a stroke, for a similar bend and smooth joins.
pub fn Lesson.choose(self, stroke: Track) -> List<Size> {
  claim result.size == stroke.steps()
  claim every step in result { step < @ribbon.steps.size }

  // None of them came from a stretch that was scolded.
  claim every step in result {
    not verdict.is_scolded(@reading.verdicts, @ribbon.steps[step].origin)
  }

  // As many cut ends leave each step as arrive at the next, all the way round a ring.
  claim every t in 1..result.size {
    @ribbon.marks_through(result[t - 1] + 1) == @ribbon.marks_through(result[t])
  }

  claim if stroke.is_closed {
    @ribbon.marks_through(result[result.size - 1] + 1) == @ribbon.marks_through(result[0])
  }

  count = (@slips_per_step * F64(stroke.steps())).round().to_int_clamped(1, 1000)
  wished = wishes.spread(@ribbon, @levers, @favorites, max(count, @fewest_slips), stroke)

  var costs = misfits.costs(@ribbon, @levers, @favorites, wished, stroke)
  var best = @cheapest_that_fits(costs, stroke.is_closed)

  // Verdicts and long marks can leave so few ways to what's due that the shortlist misses them, or
  // that the joins and bends cost more than the wish is worth. Then he insists, and weighs every
  // join.
  if @reading.bits.any(bit => bit.standing != :unjudged) or not @ribbon.heirlooms.is_empty() {
    dearest = dues.all_on(@ribbon).map(due => due.spans(@favorites, @ribbon))
    if dearest.any(spans => is_denied(spans, wished, best)) {
      for spans in dearest { insist(edit costs, wished, spans) }
      best = @cheapest_that_fits(costs, stroke.is_closed, shortlist_size: @joins.size)
    }
  }

  // A long mark can lead the search away from every blot.
  blot_steps = @ribbon.lone_blots().map(dab => dab.step)
  if not best.any(step => blot_steps.has(step)) {
    if @cheapest_near(blot_steps.filter(step => wished.has(step)), costs, stroke.is_closed)
        is some(steps) {
      return steps
    }
  }

  inked = @ribbon.inked_steps().filter(step => @tally.may_copy[step])
  if best.any(step => inked.has(step)) { return best }

  // The example's empty parts suit the stroke best, so he makes room for a mark in its middle.
  for s in 0..@ribbon.steps.size {
    if not inked.has(s) { costs[stroke.steps() / 2][s] += cost_of_a_bare_stroke }
  }

  marked = @cheapest_that_fits(costs, stroke.is_closed)
  if marked.any(step => inked.has(step)) { return marked }
  @cheapest_near(inked, costs, stroke.is_closed) else marked
}

// Whether he wished for one of these spans, and has no whole copy of any.
fn is_denied(spans: [Span], wished: [Int?], chosen: [Size]) -> Bool {
  stretches = plan.stretches_of(chosen)
  spans.any(span => wished.has(span.from))
    and not spans.any(span => stretches.any(it => it.holds(span)))
}

// Has the search grant the first wish for any of these spans, however rough that makes the rest.
fn insist(edit misfits: List<List<F64>>, wished: [Int?], spans: [Span]) {
  claim misfits.size == old misfits.size

  t = wished.find_where(wish => spans.any(span => wish == span.from)) else return
  for s in 0..misfits[t].size {
    if wished[t] != s { misfits[t][s] += cost_of_disobeying }
  }
}

// Keeps to the steps that as many marks go through as one of the `wanted`, so that it can always be
// reached. It's none if a mark begins or ends in each of those.
fn Lesson.cheapest_near(self, wanted: [Size], misfits: [List<F64>], is_ring: Bool) -> List<Size>? {
  require misfits.size >= 1
  claim if result is some(steps) {
    steps.size == misfits.size
      and (every step in steps { step < @ribbon.steps.size and @tally.may_copy[step] })
      and @tally.fits(steps, is_ring)
  }

  for step in wanted {
    alike = @tally.steps_with(@tally.counts[step])
    if alike.has(step) {
      return search.cheapest_among(alike, misfits, @joins, is_ring)
    }
  }

  none
}

fn Lesson.cheapest_that_fits(
  self,
  misfits: [List<F64>],
  is_ring: Bool,
  shortlist_size: Size = search.usual_shortlist,
) -> List<Size> {
  require misfits.size >= 1
  claim result.size == misfits.size
  claim every step in result { step < @ribbon.steps.size and @tally.may_copy[step] }
  claim @tally.fits(result, is_ring)

  best = if @tally.may_copy.has(false) {
    allowed = List.filled_by(@joins.size, step => Size(step)).filter(step => @tally.may_copy[step])
    search.cheapest_among(allowed, misfits, @joins, is_ring, shortlist_size: shortlist_size)
  } else {
    search.cheapest(misfits, @joins, is_ring, shortlist_size: shortlist_size)
  }

  if @tally.fits(best, is_ring) { return best }

  // The search can stray where there's no way back. Among the plain steps it can't.
  search.cheapest_among(@tally.plain_steps, misfits, @joins, is_ring)
}
