// Finds the oddities in an example: the places where its rhythm breaks, and its lone blots and
// marks.
import ./blot { Blot }
import ./heirloom { Heirloom }
import ./lone
import ./ribbon { Ribbon }
import ./span { Span }
import ./texture { Grain }
import ./track { Bend }
import ./verdict { Standing }

// `reach` is how far its ink strays from the guide, and `oddness` is 1 for the oddest slip and less
// for the others. It's 0 for one that's only there for its `blots`, which counts the lone blots in
// it, for a lone mark or for a verdict.
pub data Slip {
  span: Span,
  reach: F64,
  oddness: F64,
  blots: Size = 0,
  has_mark: Bool = false,
  standing: Standing = :unjudged,
}

// A verdict, as it falls on the ribbon.
pub data Ruling { span: Span, standing: Standing } where standing != :unjudged

pub fn Slip.is_praised(self) -> Bool { @standing is :praised | :inherited }

pub fn Slip.has_blot(self) -> Bool { @blots > 0 }

// No apprentice gives up a lone blot or a lone mark.
pub fn Slip.is_keepsake(self) -> Bool { @has_blot() or @has_mark }

pub fn Slip.heirlooms(self, source: Ribbon) -> List<Heirloom> {
  source.heirlooms.filter(it => @span.holds(it.body()))
}

pub fn Slip.has_heirloom(self, source: Ribbon) -> Bool { not @heirlooms(source).is_empty() }

// A place is ordinary if something like it comes again between these many steps away. So a slip
// stays odd even when it's been copied all round a frame, as long as the copies keep their
// distance.
const nearest_echo = 7
pub const farthest_echo = 24

// Oddness is measured from the ordinary level, at 0, to the oddest place, at 1. A slip has to rise
// to the first of these, and it lasts until it falls to the second.
const peak_level = 0.55
const edge_level = 0.2

const longest_lull = 6
pub const longest_slip = 50

// A blot's slip has this many steps of the line on each side of the blot.
const blot_margin = 3

// The slips, in order along the ribbon.
pub fn find(source: Ribbon, is_heir: Bool = false, rulings: [Ruling] = []) -> List<Slip> {
  // A lone blot is always a slip, however large the others are.
  claim every dab in source.lone_blots() { has_slip_for(result, dab.step) }

  // So is a lone mark, and all of it is in the one slip, whatever the rulings are.
  claim every span in lone_marks(source, is_heir, rulings) {
    every body in lone.bodies_in(source, span) { has_slip_round(result, body) }
  }

  // Its margins are in that slip too, unless they meet a ruling on an heir's example.
  claim every span in lone_marks(source, is_heir, rulings) {
    has_slip_round(result, span) or (is_heir and rulings.any(it => it.span.meets(span)))
  }

  // No verdict is split between two slips, or lost.
  claim every ruling in rulings { is_obeyed(result, ruling) }

  // The first apprentice looks at the lines without the lone blots, so that a tap hides no other
  // slip from him. An heir doesn't, or he'd take each of his teacher's joins for one.
  seen = if is_heir or source.is_dotted { source } else { Ribbon { ..source, blots: [] } }
  grains = texture.grains(seen)

  // If a praised copy took in every mark whose margin it met, it would soon be too long for any
  // stroke. So those marks come after the rulings, with what's left of their margins.
  marks = lone_marks(source, is_heir, rulings)
  judged: List<Span> = if is_heir { rulings.map(it => it.span) } else { [] }
  (crowded, clear) =
    (marks.filter(it => it.meets_any(judged)), marks.filter(it => not it.meets_any(judged)))
  var found = with_marks(breaks_in_rhythm(source, grains), clear, judged + crowded, grains)
  for ruling in rulings { overrule(edit found, ruling, grains, is_heir) }
  for i, span in crowded {
    // The marks that have been squeezed in keep their slips.
    invariant every done in crowded[..i] {
      every body in lone.bodies_in(source, done) { has_slip_round(found, body) }
    }

    squeeze_in(edit found, lone.bodies_in(source, span), span, judged, grains)
  }

  // Each mark is one or the other.
  prove every span in marks { clear.has(span) or crowded.has(span) }
  prove every span in clear { has_slip_round(found, span) }
  prove every span in crowded { is_heir and rulings.any(it => it.span.meets(span)) }
  prove every span in clear {
    every body in lone.bodies_in(source, span) { has_slip_round(found, body) }
  }

  for dab in source.lone_blots() {
    // Taking in a blot splits no mark.
    invariant every span in marks {
      every body in lone.bodies_in(source, span) { has_slip_round(found, body) }
    }

    take_in(edit found, dab, grains)
  }

  found
}

// A scolding doesn't come into this, or it would have him find new odd bits.
fn lone_marks(source: Ribbon, is_heir: Bool, rulings: [Ruling]) -> List<Span> {
  // No ruling stops a mark from being lone.
  claim every span in lone.marks(source, is_heir) { result.has(span) }

  found = lone.marks(source, is_heir)
  praised = rulings.filter(it => it.standing is :praised | :inherited).map(it => it.span)
  if is_heir and not praised.is_empty() {
    found + lone.marks_beside_praise(source, praised)
  } else {
    found
  }
}

spec fn has_slip_for(found: [Slip], step: Int) -> Bool {
  any slip in found { slip.span.has(step) and slip.blots > 0 }
}

spec fn has_slip_round(found: [Slip], span: Span) -> Bool {
  any slip in found { slip.has_mark and slip.span.holds(span) }
}

// One slip has all of its span, and stands as it says, unless another ruling outweighs it.
spec fn is_obeyed(found: [Slip], ruling: Ruling) -> Bool {
  any slip in found {
    slip.span.holds(ruling.span) and Int(slip.standing) >= Int(ruling.standing)
  }
}

// The rulings that were obeyed before still are, and each lone mark that had a slip still has one.
spec fn loses_nothing(found: [Slip], before: [Slip]) -> Bool {
  (every ruling: Ruling {
    if is_obeyed(before, ruling) { is_obeyed(found, ruling) }
  })
    and every span: Span {
      if has_slip_round(before, span) { has_slip_round(found, span) }
    }
}

// Gives each span a slip, in place of the breaks in the rhythm that it meets.
fn with_marks(breaks: [Slip], spans: [Span], taken: [Span], grains: [Grain]) -> List<Slip> {
  claim every span in spans { has_slip_round(result, span) }

  var found = breaks.filter(slip => not spans.any(span => slip.span.meets(span)))
  for span in spans {
    met = breaks.filter(slip => slip.span.meets(span))

    // It takes in the breaks that it shares with no other span, nor with one that's `taken`, if
    // that leaves it room to grow.
    own = met.filter(slip => {
      spans.count(other => slip.span.meets(other)) == 1 and not slip.span.meets_any(taken)
    })

    start = min(span.from, own.first()?.span.from else span.from)
    end = max(span.to, own.last()?.span.to else span.to)
    widened = if end - start < longest_slip { Span { from: start, to: end } } else { span }
    oddness = met.map(slip => slip.oddness).max() else 0.0
    found.push(Slip { span: widened, reach: reach_of(widened, grains), oddness, has_mark: true })
  }

  found.sorted_by(slip => slip.span.from)
}

// Gives a ruling one slip, which stands as it says unless a weightier ruling is there already.
fn overrule(edit found: List<Slip>, ruling: Ruling, grains: [Grain], is_heir: Bool) {
  claim is_obeyed(found, ruling)
  claim loses_nothing(found, old found)

  i = gather(edit found, ruling.span, grains, is_heir)
  found[i].standing = found[i].standing.or_weightier(ruling.standing)
}

// Puts each of a span's marks in a slip on an heir's example, with what's left of its margins. It
// only shares a judged slip if its body runs into that.
fn squeeze_in(edit found: List<Slip>, bodies: [Span], span: Span, judged: [Span], grains: [Grain]) {
  claim every body in bodies { has_slip_round(found, body) }
  claim loses_nothing(found, old found)

  for body in bodies {
    i = gather(edit found, lone.hemmed_in(body, span, judged), grains, true)
    found[i].has_mark = true
  }
}

// Makes one slip of a span and the slips that it meets, and returns its place in the list. A break
// in the rhythm may be ink that the master has added there since. In an heir's example it can't be,
// so it adds no length.
fn gather(edit found: List<Slip>, span: Span, grains: [Grain], is_heir: Bool) -> Size {
  claim result < found.size and found[result].span.holds(span)
  claim loses_nothing(found, old found)

  var whole = span, standing = Standing.unjudged
  met = found.filter(slip => slip.span.meets(span))
  for i, slip in met {
    invariant whole.holds(span)
    invariant every taken in met[..i] {
      if taken.has_mark or taken.standing != :unjudged {
        whole.holds(taken.span) and Int(standing) >= Int(taken.standing)
      }
    }

    if is_heir and not slip.has_mark and slip.standing == :unjudged { continue }
    whole = Span { from: min(whole.from, slip.span.from), to: max(whole.to, slip.span.to) }
    standing = standing.or_weightier(slip.standing)
  }

  found.retain(slip => not slip.span.meets(span))
  place = found.find_where(slip => slip.span.from > whole.from) else found.size
  found.insert(place, Slip {
    span: whole,
    reach: reach_of(whole, grains),
    oddness: met.map(slip => slip.oddness).max() else 0.0,
    has_mark: met.any(slip => slip.has_mark),
    standing,
  })

  place
}

// Adds a blot to the slip that it lies in, or else gives it a slip between its neighbors.
fn take_in(edit found: List<Slip>, dab: Blot, grains: [Grain]) {
  require dab.step < grains.size
  claim loses_nothing(found, old found)
  claim has_slip_for(found, dab.step)
  claim every step: Int {
    if has_slip_for(old found, step) { has_slip_for(found, step) }
  }

  i = found.find_where(slip => slip.span.to > dab.step) else found.size
  if i == found.size or found[i].span.from > dab.step {
    radius = (dab.width() / 2.0 / track.step_length).ceil()
    half = radius.to_int_clamped(0, longest_slip / 2 - blot_margin) + blot_margin
    span = Span {
      from: max(dab.step - half, found.get(i - 1)?.span.to else 0),
      to: min(dab.step + half, found.get(i)?.span.from else grains.size),
    }

    found.insert(i, Slip { span, reach: reach_of(span, grains), oddness: 0.0 })
  }

  slip = found[i]
  found[i] = Slip { ..slip, reach: max(slip.reach, dab.reach()), blots: slip.blots + 1 }
}

// How many odd bits he'd speak of. Each lone blot is one, and so is each slip that has none. A
// lone mark or a break in the rhythm counts beside its blots, unless he's an heir and saw them as
// one.
pub fn odd_bits(found: [Slip], is_heir: Bool) -> Int {
  found.sum(slip => slip.blots) + found.count(
    slip => slip.blots == 0 or (not is_heir and (slip.has_mark or slip.oddness > 0.0))
  )
}

fn reach_of(span: Span, grains: [Grain]) -> F64 {
  grains[span.from..span.to].map(it => it.reach()).max() else 0.0
}

fn breaks_in_rhythm(source: Ribbon, grains: [Grain]) -> List<Slip> {
  odd = List.filled_by(grains.size, step => oddness_at(grains, step, source.steps[step].bend))
  ordinary = odd.sorted_by(it => it).get(odd.size / 3) else return []
  oddest = odd.max() else return []
  if oddest < ordinary * 1.3 + 1.0 { return [] }

  levels = odd.map(it => (it - ordinary) / (oddest - ordinary))
  var found = List<Slip>(), from = 0
  for to in 0..levels.size + 1 {
    if to < levels.size and levels[to] >= edge_level { continue }
    if levels[from..to].any(level => level >= peak_level) {
      if found.last() is some(last)
          and to - last.span.from <= longest_slip
          and goes_on(last, grains[last.span.to..from]) {
        from = last.span.from
        _ = found.pop()
      }

      found.push(slip_within(from, to, levels, grains))
    }

    from = to + 1
  }

  found
}

// A very long odd run is only an unsteady hand, so the slip is just the oddest part of it.
fn slip_within(start: Size, end: Size, levels: [F64], grains: [Grain]) -> Slip {
  oddness = levels[start..end].max() else 0.0
  peak = start + (levels[start..end].find(oddness) else 0)
  span = if end - start <= longest_slip {
    Span { from: start, to: end }
  } else {
    Span { from: max(start, peak - 7), to: min(end, peak + 8) }
  }

  Slip { span, reach: reach_of(span, grains), oddness }
}

// The two halves of a large slip can echo each other, which leaves a lull in its middle. It's
// still one slip if the lull is brief, or if the ink stays far from the guide all through it.
fn goes_on(slip: Slip, lull: [Grain]) -> Bool {
  lull.size <= longest_lull
    or (lull.size <= farthest_echo and lull.all(grain => grain.reach() >= slip.reach * 0.6))
}

fn oddness_at(grains: [Grain], step: Size, bend: Bend) -> F64 {
  var best_echo: F64? = none
  for other in max(step - farthest_echo, 0)..min(step + farthest_echo + 1, grains.size) {
    if (other - step).abs() < nearest_echo { continue }
    unlike = texture.unlikeness(grains, step, other)
    best_echo = min(unlike, best_echo else unlike)
  }

  // Any pattern has to do something different at a corner, so that's half forgiven.
  (best_echo else 0.0) * (1.0 - min(bend.broad.abs() / 120.0, 0.5))
}
