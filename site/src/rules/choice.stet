// The steps of a ribbon that he's chosen for a stroke. He starts with the cheapest that the search
// finds, and each rescue searches again if that has left out something that matters.
import ./plan { Stretch }
import ./search
import ./span { Span }
import ./tally { Tally }

// This is more than a tear at every step of the longest stroke.
const cost_of_disobeying = 1e9

// He'll put up with any bend rather than leave a stroke with no ink at all.
const cost_of_a_bare_stroke = 300_000.0

pub type Choice {
  joins: [List<F64>],
  tally: read Tally,
  is_ring: Bool,
  misfits: List<List<F64>>,
  pub readonly steps: List<Size>,
}
  claim @misfits.size >= 1 and @joins.size == @tally.may_copy.size
  // Whatever is rescued, the steps cover the stroke, he may copy them, and no seam has a spare end.
  claim @steps.size == @misfits.size
  claim every step in @steps { step < @joins.size and @tally.may_copy[step] }
  claim @tally.fits(@steps, @is_ring)

pub fn Choice.new(
  joins: [List<F64>],
  tally: Tally,
  take misfits: List<List<F64>>,
  is_ring: Bool,
) -> Choice {
  require misfits.size >= 1 and joins.size == tally.may_copy.size

  steps = cheapest_that_fits(joins, tally, misfits, is_ring, search.usual_shortlist)
  Choice { joins, tally, is_ring, misfits, steps }
}

// Each due has the spans that would do for it. If he wished for one and has no whole copy of any,
// he insists on his first wish for every due, and weighs every join.
pub fn Choice.rescue_dues(edit self, dues: [List<Span>], wished: [Int?]) {
  claim @steps.size == old @steps.size

  stretches = plan.stretches_of(@steps)
  if not dues.any(spans => is_denied(spans, wished, stretches)) { return }
  for spans in dues { insist(edit @misfits, wished, spans) }
  @steps = cheapest_that_fits(@joins, @tally, @misfits, @is_ring, @joins.size)
}

fn is_denied(spans: [Span], wished: [Int?], stretches: [Stretch]) -> Bool {
  spans.any(span => wished.has(span.from))
    and not spans.any(span => stretches.any(it => it.holds(span)))
}

// Has the search grant the first wish for any of these spans, however rough that makes the rest.
fn insist(edit misfits: List<List<F64>>, wished: [Int?], spans: [Span]) {
  claim misfits.size == old misfits.size

  t = wished.find_where(wish => spans.any(span => wish == span.from)) else return
  for s in 0..misfits[t].size {
    if wished[t] != s { misfits[t][s] += cost_of_disobeying }
  }
}

// If he has none of the lone blots' steps, he keeps near one that he wished for. Returns whether he
// chose again.
pub fn Choice.rescue_a_blot(edit self, blots: [Size], wished: [Int?]) -> Bool {
  claim @steps.size == old @steps.size

  not @has_any(blots) and @keep_near(blots.filter(step => wished.has(step)))
}

// If he has none of the inked steps, he makes room for one in the middle of the stroke, or failing
// that, keeps near one.
pub fn Choice.rescue_some_ink(edit self, inked_steps: [Size]) {
  claim @steps.size == old @steps.size

  inked = inked_steps.filter(step => @tally.may_copy[step])
  if @has_any(inked) { return }
  middle = @misfits.size / 2
  for s in 0..@joins.size {
    if not inked.has(s) { @misfits[middle][s] += cost_of_a_bare_stroke }
  }

  @steps = cheapest_that_fits(@joins, @tally, @misfits, @is_ring, search.usual_shortlist)
  if not @has_any(inked) { _ = @keep_near(inked) }
}

fn Choice.has_any(self, wanted: [Size]) -> Bool { @steps.any(step => wanted.has(step)) }

// Chooses again among the steps that as many marks go through as one of the `wanted`, so that it
// can always be reached. Returns false if a mark begins or ends in each of those.
fn Choice.keep_near(edit self, wanted: [Size]) -> Bool {
  claim @steps.size == old @steps.size

  for step in wanted {
    alike = @tally.steps_with(@tally.counts[step])
    if alike.has(step) {
      @steps = search.cheapest_among(alike, @misfits, @joins, @is_ring)
      return true
    }
  }

  false
}

fn cheapest_that_fits(
  joins: [List<F64>],
  tally: Tally,
  misfits: [List<F64>],
  is_ring: Bool,
  shortlist_size: Size,
) -> List<Size> {
  require misfits.size >= 1 and joins.size == tally.may_copy.size
  claim result.size == misfits.size
  claim every step in result { step < joins.size and tally.may_copy[step] }
  claim tally.fits(result, is_ring)

  best = if tally.may_copy.has(false) {
    allowed = List.filled_by(joins.size, step => Size(step)).filter(step => tally.may_copy[step])
    search.cheapest_among(allowed, misfits, joins, is_ring, shortlist_size: shortlist_size)
  } else {
    search.cheapest(misfits, joins, is_ring, shortlist_size: shortlist_size)
  }

  if tally.fits(best, is_ring) { return best }

  // The search can stray where there's no way back. Among the plain steps it can't.
  search.cheapest_among(tally.plain_steps, misfits, joins, is_ring)
}
