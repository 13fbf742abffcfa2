// What an apprentice has learned from his example, and how he weighs one stretch against another.
import ./blot
import ./corners
import ./dues
import ./enlarge { Zeal }
import ./layout
import ./plan
import ./reading { Reading }
import ./ribbon { Crossing, Ribbon }
import ./search
import ./slips { Slip }
import ./spacing { Spacing }
import ./span { Span }
import ./study { Drawing }
import ./tally { Tally }
import ./texture
import ./track { Bend, Track }
import ./verdict { Verdict }
import ./wishes

// `slips_per_step` is how often he means to repeat his favorites among the slips. The blots that
// are left out are those beyond the ends of the example's running lines. `odd_bits` counts those
// that aren't praised or scolded, and `corner_bits` those of them that he's saving for corners. The
// scolded slips are only in `reading`.
pub type Lesson {
  pub readonly reading: Reading,
  pub readonly ribbon: Ribbon,
  pub readonly slips: List<Slip>,
  pub readonly odd_bits: Int,
  pub readonly corner_bits: Int,
  pub readonly blots_left_out: Int,
  favorites: List<Slip>,
  slips_per_step: F64,
  fewest_slips: Int,
  joins: List<List<F64>>,
  levers: List<F64>,
  tally: Tally,
}
  claim @joins.size == @ribbon.steps.size and @tally.is_of(@ribbon)
  claim every strand in @ribbon.strands { ribbon.goes_forward(strand) }
  claim every s, step in @ribbon.steps {
    not (@tally.may_copy[s] and verdict.is_scolded(@reading.verdicts, step.origin))
  }

// Every join costs this much, so he copies long stretches where he can.
const cost_of_cutting = 160.0

// Going back only a few steps would stutter, and never get as far as the next curl.
const shortest_repeat = 7
const cost_of_stuttering = 500.0

// A line that arrives at a seam with no partner spoils it more than anything else does.
const cost_of_a_spare_line = 1_000_000.0

const cost_per_unit_apart = 25.0
const cost_of_a_kink = 90.0
const cost_of_unlike_ink = 22.0
const cost_per_degree_of_bend = 3.0

// The tip of a corner costs this much more, unless it comes from a corner that turns the same way.
const cost_of_a_blunted_corner = 1000.0

// A wrong bend drags ink out of shape, and most of all if it's far from the guide. The cost rises
// steeply up to this, so he'd sooner leave out part of a slip than let a corner tear it.
const cost_of_the_worst_drag = 20_000.0

// A flaw of this size counts double, and larger ones count more still, since one bad join shows
// more than several slight ones do.
const glaring_flaw = 150.0
const worst_flaw = 900.0

// Lines this far apart can't be drawn together unnoticed, and nor can lines that meet at an angle
// of 60 degrees. The cost rises steeply from there, until he'd give up a slip, though not a blot.
const glaring_gap = 10.0
const cost_of_a_tear = 3000.0
const cost_of_the_worst_tear = 80_000.0

// These are for each step by which a join moves the next leaf or dot away from the last, or toward
// it. The first rises steeply as the gap gets wider than it was, and the second as it closes.
const cost_of_spreading = 80.0
const cost_of_crowding = 30_000.0

// These keep the slips whole, and where he wished for them.
const cost_per_step_of_a_lost_wish = 1500.0
const cost_of_an_unwished_slip = 4000.0

// He'd sooner make a rough join than leave out a lone mark that he wished for.
const cost_of_a_lost_mark = 100_000.0

// A lone blot goes just where he wished for it, unless that would leave a line with no partner.
const cost_of_a_misplaced_blot = 300_000.0

// The same goes for a praised slip, but he'd far sooner do without one copy of that or of an
// heirloom than cut it short.
const cost_of_lost_praise = 400_000.0
const cost_of_cutting_short = 10_000_000.0

// This is more than a tear at every step of the longest stroke.
const cost_of_disobeying = 1e9

// With so much at stake, a spare line has to cost more still.
const cost_of_the_impossible = 1e12

// And he'll put up with any bend rather than leave a stroke with no ink at all.
const cost_of_a_bare_stroke = 300_000.0

// Zeal makes the slips both larger and more frequent.
pub fn Lesson.new(
  example: Drawing,
  zeal: Zeal = 0,
  is_heir: Bool = false,
  verdicts: [Verdict] = [],
) -> Lesson {
  claim every dab in result.ribbon.blots { example.has(dab.origins) }
  claim result.reading.verdicts == verdicts

  plain = Reading(example, is_heir, verdicts: verdicts)
  (enlarged, all_slips) = enlarge.enlarged(plain.ribbon, plain.slips, zeal)
  found = all_slips.filter(slip => slip.standing != :scolded)

  // New ink can shorten the ribbon, until there's nothing on it but what was scolded.
  var source = if enlarged.steps.any(it => plain.allows(it.origin)) {
    enlarged
  } else {
    enlarged.emptied()
  }

  counted = tally.tally_up(edit source, source.steps.map(it => plain.allows(it.origin)))
  favorites = if zeal > 0 { wishes.favorites_among(found) } else { found }

  // Dots are out of step with the line beside them, so every join seems odd. If he made up for each
  // with a copy of his favorite, those would soon crowd out the dots.
  is_out_of_step = source.is_dotted and source.running_count() > 0
  wanted = ((if is_out_of_step { favorites.size } else { found.size }) * (100 + zeal)).ceil_div(100)
  slips_per_step = F64(wanted) / F64(example.guide.steps())

  // With no zeal he promises to keep every slip, and a drawn mark would be missed if he didn't.
  has_marks = source.strands.size > source.running_count()
  fewest_slips = if zeal == 0 and has_marks { found.size } else { 0 }
  cuts = ribbon.crossings(source.strands, source.steps.size)
  unjudged = found.filter(slip => slip.standing == :unjudged)
  Lesson {
    reading: plain,
    joins: joins_of(source, cuts, all_slips),
    levers: ribbon.levers(cuts),
    tally: counted,
    ribbon: source,
    slips: found,
    odd_bits: slips.odd_bits(unjudged, is_heir),
    corner_bits: slips.odd_bits(
      unjudged.filter(slip => corners.needs_a_warning(slip, source)),
      is_heir,
    ),
    blots_left_out: example.ink.count(stroke => blot.is_blot(stroke)) - enlarged.blots.size,
    favorites,
    slips_per_step,
    fewest_slips,
  }
}

// For each two steps, the cost of following the first with the second.
fn joins_of(source: Ribbon, cuts: [List<Crossing>], found: [Slip]) -> List<List<F64>> {
  claim result.size == source.steps.size

  steps = source.steps.size
  (grains, spacings) = (texture.grains(source), spacing.at_each_cut(source))
  is_at_stake = found.any(slip => slip.standing != :unjudged) or not source.heirlooms.is_empty()
  slights = List.filled_by(steps + 1, cut => slight(source, found, cut))

  // Two places are as unlike one way round as the other, so each pair is only compared once.
  unlikenesses =
    List.filled_by(steps, a => List.filled_by(a + 1, b => texture.unlikeness(grains, a, b)))
  List.filled_by(steps, before => {
    List.filled_by(steps, after => {
      if after == before + 1 { return 0.0 }
      stutter = if 0 <= before - after < shortest_repeat { cost_of_stuttering } else { 0.0 }
      due = min(before + 1, steps - 1)
      unlike = unlikenesses[max(due, after)][min(due, after)] * cost_of_unlike_ink
      (leaving, arriving) = (cuts[before + 1], cuts[after])
      if is_at_stake and leaving.size != arriving.size { return cost_of_the_impossible }
      flaw = unlike + roughness(leaving, arriving)
      glare = min(flaw, worst_flaw).powi(2) / glaring_flaw
      uneven = unevenness(spacings[before + 1], spacings[after])
      slighting = slights[before + 1] + slights[after]
      cost_of_cutting + stutter + flaw + glare + tearing(leaving, arriving) + uneven + slighting
    })
  })
}

// What it costs to start or stop copying at a cut, for the sake of the praised slips and the
// heirlooms.
fn slight(source: Ribbon, found: [Slip], cut: Int) -> F64 {
  is_inside = found.any(slip => slip.is_praised() and slip.span.is_split_by(cut))
    or source.heirlooms.any(it => it.body().is_split_by(cut))
  if is_inside { cost_of_cutting_short } else { 0.0 }
}

// Chooses a step of the ribbon for each step of a stroke, for a similar bend and smooth joins.
pub fn Lesson.choose(self, stroke: Track) -> List<Size> {
  claim result.size == stroke.steps()
  claim every step in result { step < @ribbon.steps.size }

  // None of them came from a stretch that was scolded.
  claim every step in result {
    not verdict.is_scolded(@reading.verdicts, @ribbon.steps[step].origin)
  }

  // As many cut ends leave each step as arrive at the next, all the way round a ring.
  claim every t in 1..result.size {
    @ribbon.marks_through(result[t - 1] + 1) == @ribbon.marks_through(result[t])
  }

  claim if stroke.is_closed {
    @ribbon.marks_through(result[result.size - 1] + 1) == @ribbon.marks_through(result[0])
  }

  count = (@slips_per_step * F64(stroke.steps())).round().to_int_clamped(1, 1000)
  wished = wishes.spread(@ribbon, @levers, @favorites, max(count, @fewest_slips), stroke)

  // A flourish that the example has at a corner is welcome at every corner, wished for or not.
  rationed =
    @favorites.filter(slip => not @ribbon.has_corner(slip.span) or slip.has_heirloom(@ribbon))
  tolls = List.filled_by(@ribbon.steps.size, s => {
    slip = rationed.first_where(it => it.span.has(s)) else return 0.0
    cost_of_an_unwished_slip / F64(slip.span.length())
  })

  var stakes = List.filled(@ribbon.steps.size, 0.0)
  for dab in @ribbon.lone_blots() { stakes[dab.step] = cost_of_a_misplaced_blot }

  // What it costs not to get each step where he wished for it.
  var losses = stakes.map(stake => cost_per_step_of_a_lost_wish + stake)
  for head in @ribbon.strands.map(strand => strand[0].step()) {
    if not rationed.any(it => it.has_mark and it.span.has(head)) { continue }
    losses[head] = max(losses[head], cost_of_a_lost_mark)
  }

  for slip in @favorites.filter(it => it.is_praised()) {
    losses[slip.span.from] += cost_of_lost_praise
  }

  var misfits = List.filled_by(stroke.steps(), t => {
    bend = stroke.stations[t].bend
    List.filled_by(@ribbon.steps.size, s => {
      misfit(@ribbon.steps[s].bend, bend, @levers[s])
        + disappointment(s, tolls[s], stakes[s], losses, wished[t])
    })
  })

  // The stroke's ends don't cut a praised slip short either. An heir cuts a ring open there.
  for s in 0..@ribbon.steps.size {
    misfits[0][s] += slight(@ribbon, @favorites, s)
    misfits[stroke.steps() - 1][s] += slight(@ribbon, @favorites, s + 1)
  }

  for t in 0..stroke.steps() {
    if layout.hem <= t < stroke.steps() - layout.hem { continue }
    for body in @ribbon.heirlooms.map(it => it.body()) {
      for s in body.from..body.to { misfits[t][s] += cost_of_cutting_short }
    }
  }

  var best = @cheapest_that_fits(misfits, stroke.is_closed)

  // Verdicts and long marks can leave so few ways to what's due that the shortlist misses them, or
  // that the joins and bends cost more than the wish is worth. Then he insists, and weighs every
  // join.
  if @reading.bits.any(bit => bit.standing != :unjudged) or not @ribbon.heirlooms.is_empty() {
    dearest = dues.all_on(@ribbon).map(due => due.spans(@favorites, @ribbon))
    if dearest.any(spans => is_denied(spans, wished, best)) {
      for spans in dearest { insist(edit misfits, wished, spans) }
      best = @cheapest_that_fits(misfits, stroke.is_closed, shortlist_size: @joins.size)
    }
  }

  // A long mark can lead the search away from every blot.
  if not best.any(step => stakes[step] > 0.0) {
    blot_steps = @ribbon.lone_blots().map(dab => dab.step).filter(step => wished.has(step))
    if @cheapest_near(blot_steps, misfits, stroke.is_closed) is some(steps) { return steps }
  }

  inked = @ribbon.inked_steps().filter(step => @tally.may_copy[step])
  if best.any(step => inked.has(step)) { return best }

  // The example's empty parts suit the stroke best, so he makes room for a mark in its middle.
  for s in 0..@ribbon.steps.size {
    if not inked.has(s) { misfits[stroke.steps() / 2][s] += cost_of_a_bare_stroke }
  }

  marked = @cheapest_that_fits(misfits, stroke.is_closed)
  if marked.any(step => inked.has(step)) { return marked }
  @cheapest_near(inked, misfits, stroke.is_closed) else marked
}

// Whether he wished for one of these spans, and has no whole copy of any.
fn is_denied(spans: [Span], wished: [Int?], chosen: [Size]) -> Bool {
  stretches = plan.stretches_of(chosen)
  spans.any(span => wished.has(span.from))
    and not spans.any(span => stretches.any(it => it.holds(span)))
}

// Has the search grant the first wish for any of these spans, however rough that makes the rest.
fn insist(edit misfits: List<List<F64>>, wished: [Int?], spans: [Span]) {
  claim misfits.size == old misfits.size

  t = wished.find_where(wish => spans.any(span => wish == span.from)) else return
  for s in 0..misfits[t].size {
    if wished[t] != s { misfits[t][s] += cost_of_disobeying }
  }
}

// Keeps to the steps that as many marks go through as one of the `wanted`, so that it can always be
// reached. It's none if a mark begins or ends in each of those.
fn Lesson.cheapest_near(self, wanted: [Size], misfits: [List<F64>], is_ring: Bool) -> List<Size>? {
  require misfits.size >= 1
  claim if result is some(steps) {
    steps.size == misfits.size
      and (every step in steps { step < @ribbon.steps.size and @tally.may_copy[step] })
      and @tally.fits(steps, is_ring)
  }

  for step in wanted {
    alike = @tally.steps_with(@tally.counts[step])
    if alike.has(step) {
      return search.cheapest_among(alike, misfits, @joins, is_ring)
    }
  }

  none
}

fn Lesson.cheapest_that_fits(
  self,
  misfits: [List<F64>],
  is_ring: Bool,
  shortlist_size: Size = search.usual_shortlist,
) -> List<Size> {
  require misfits.size >= 1
  claim result.size == misfits.size
  claim every step in result { step < @ribbon.steps.size and @tally.may_copy[step] }
  claim @tally.fits(result, is_ring)

  best = if @tally.may_copy.has(false) {
    allowed = List.filled_by(@joins.size, step => Size(step)).filter(step => @tally.may_copy[step])
    search.cheapest_among(allowed, misfits, @joins, is_ring, shortlist_size: shortlist_size)
  } else {
    search.cheapest(misfits, @joins, is_ring, shortlist_size: shortlist_size)
  }

  if @tally.fits(best, is_ring) { return best }

  // The search can stray where there's no way back. Among the plain steps it can't.
  search.cheapest_among(@tally.plain_steps, misfits, @joins, is_ring)
}

fn misfit(source: Bend, wanted: Bend, lever: F64) -> F64 {
  is_blunted =
    wanted.is_tip() and (source.terrain() != :corner or source.sharp * wanted.sharp < 0.0)
  blunting = if is_blunted { cost_of_a_blunted_corner } else { 0.0 }
  drag = source.drag(wanted, lever)
  dragging = min(drag * drag * drag * drag, cost_of_the_worst_drag)
  source.difference(wanted) * cost_per_degree_of_bend + blunting + dragging
}

fn disappointment(step: Int, toll: F64, stake: F64, losses: [F64], wish: Int?) -> F64 {
  match wish {
    some(wanted) if step == wanted => 0.0
    some(wanted) => losses[wanted] + stake
    none => toll + stake
  }
}

// How badly the lines that reach one cut would meet those that leave another.
fn roughness(leaving: [Crossing], arriving: [Crossing]) -> F64 {
  if leaving.size != arriving.size { return cost_of_a_spare_line }
  var total = 0.0
  for i, line in leaving {
    total += line.offset.distance(arriving[i].offset) * cost_per_unit_apart
    total += line.direction.distance(arriving[i].direction) * cost_of_a_kink
  }

  min(total, cost_of_a_spare_line / 2.0)
}

fn tearing(leaving: [Crossing], arriving: [Crossing]) -> F64 {
  var worst = 0.0
  for i in 0..min(leaving.size, arriving.size) {
    gap = leaving[i].offset.distance(arriving[i].offset) / glaring_gap
    worst = max(worst, max(gap, leaving[i].direction.distance(arriving[i].direction)))
  }

  squared = worst * worst
  min(squared * squared * squared * cost_of_a_tear, cost_of_the_worst_tear)
}

// It's charged by the step, so that many small joins in one gap cost as much as one large one.
fn unevenness(leaving: Spacing, arriving: Spacing) -> F64 {
  (shift, gap) = (leaving.behind - arriving.behind, leaving.behind + arriving.ahead)
  rate = if shift > 0.0 {
    cost_of_spreading * gap * gap / max(arriving.behind + arriving.ahead, 1.0)
  } else {
    cost_of_crowding / max(gap * gap, 0.1)
  }

  min(shift.abs() * rate, cost_of_the_worst_tear)
}
