// Finds the drawn marks that are slips whatever the rhythm says. One part of a long mark echoes
// another, so only its ends would seem odd, and it would be wished for in halves. A mark at an
// end of the ribbon is partly out of sight.
import ./pattern
import ./ribbon { InkPoint, Ribbon, Strand }
import ./span { Span }
import ./track

// A long mark lies beside at least this many steps.
const shortest_long_mark = 12.0

// A span has this many steps of the line on each side of its marks.
const margin = 2

// A longer span would leave no room for anything else on most strokes.
const longest_span = 80

// The spans of the lone marks beside a running line, in order. Marks that overlap share a span, but
// each heirloom has its own, wherever it is and however long.
pub fn marks(source: Ribbon, is_heir: Bool) -> List<Span> {
  var spans = shared_spans(candidates(source), source)
  if pattern.is_formed_by(spans.size, source.steps.size) { spans.clear() }

  // On the master's corner a mark may be meant, and the rhythm decides. An heir's teacher may only
  // have had nowhere else to put it.
  spans.retain(span => {
    span.length() <= longest_span and (is_heir or not source.has_corner(span))
  })

  (spans + heirloom_spans(source)).sorted_by(span => span.from)
}

// The further spans that an heir has, since the marks in a `praised` stretch don't make one beside
// them too long to be lone.
pub fn marks_beside_praise(source: Ribbon, praised: [Span]) -> List<Span> {
  strands = candidates(source)
  spans = shared_spans(strands, source)
  if pattern.is_formed_by(spans.size, source.steps.size) { return [] }
  too_long = spans.filter(span => span.length() > longest_span)
  shared_spans(strands.filter(strand => not body_of(strand).meets_any(praised)), source)
    .filter(span => span.length() <= longest_span and span.meets_any(too_long))
}

// The spans of these marks, apart from the steps that the heirlooms have.
fn shared_spans(strands: [Strand], source: Ribbon) -> List<Span> {
  var is_beside = List.filled(source.steps.size, false)
  for strand in strands {
    span = span_of(strand, source.steps.size)
    is_beside[span.from..span.to].fill(true)
  }

  for span in heirloom_spans(source) { is_beside[span.from..span.to].fill(false) }
  Span.runs_in(is_beside).filter(span => strands.any(strand => span.holds(body_of(strand))))
}

// Each heirloom with its margins, which stop short of the others and of any long mark beside it.
fn heirloom_spans(source: Ribbon) -> List<Span> {
  if source.heirlooms.is_empty() { return [] }
  bodies = source.heirlooms.map(it => it.body())
  others = candidates(source).map(strand => body_of(strand))
  var spans = List<Span>()
  for i, body in bodies {
    reaches = marks_within(source, body).map(strand => span_of(strand, source.steps.size)) + [body]
    full = Span {
      from: reaches.map(it => it.from).min() else body.from,
      to: reaches.map(it => it.to).max() else body.to,
    }

    neighbors = bodies[i + 1..] + spans[..] + others.filter(it => not full.holds(it))
    spans.push(hemmed_in(body, full, neighbors))
  }

  spans
}

// The marks that are lone, unless they make a pattern or their span is ruled out.
fn candidates(source: Ribbon) -> List<Strand> {
  (steps, are_many) = (source.steps.size, has_many_marks(source))
  marks_beside_a_line(source).filter(strand => {
    span = span_of(strand, steps)
    is_at_an_end = span.from == 0 or span.to == steps
    is_long(strand) or (is_at_an_end and not are_many)
  })
}

// Whether separate marks are part of the pattern, as a vine's leaves are.
pub fn has_many_marks(source: Ribbon) -> Bool {
  pattern.is_formed_by(marks_beside_a_line(source).size, source.steps.size)
}

// A mark's body is the steps that it hangs from, with no margins.
fn body_of(strand: [InkPoint]) -> Span {
  Span { from: strand[0].step(), to: strand[strand.size - 1].step() + 1 }
}

// The separate marks of any kind that hang from just these steps.
pub fn marks_within(source: Ribbon, span: Span) -> List<Strand> {
  source.strands.filter(it => ribbon.lies_within(it, source.steps.size) and span.holds(body_of(it)))
}

// Those of them that could be lone.
pub fn candidates_within(source: Ribbon, span: Span) -> List<Strand> {
  candidates(source).filter(strand => span.holds(body_of(strand)))
}

// The body of each lone mark and heirloom in a span.
pub fn bodies_in(source: Ribbon, span: Span) -> List<Span> {
  claim every body in result { span.holds(body) }

  bodies = source.heirlooms.map(it => it.body()) + candidates(source).map(it => body_of(it))
  bodies.filter(body => span.holds(body))
}

// A mark's body, with as much of its span on each side as isn't judged. One that's all inside a
// judged span needs no margins of its own.
pub fn hemmed_in(body: Span, span: Span, judged: [Span]) -> Span {
  claim result.holds(body)

  if judged.any(it => it.holds(body)) { return body }
  var from = body.from, to = body.to
  while from > span.from and not judged.any(it => it.has(from - 1)) { from -= 1 }
  while to < span.to and not judged.any(it => it.has(to)) { to += 1 }
  Span { from, to }
}

// Whether these steps have only a part of a long mark that's on a corner.
pub fn splits_a_corner_mark(source: Ribbon, part: Span) -> Bool {
  marks_beside_a_line(source).any(strand => {
    span = span_of(strand, source.steps.size)
    is_long(strand)
      and source.has_corner(span)
      and span.meets(part)
      and not part.holds(body_of(strand))
  })
}

fn marks_beside_a_line(source: Ribbon) -> List<Strand> {
  if source.running_count() == 0 or has_a_broken_line(source) { return [] }
  source.strands.filter(strand => ribbon.lies_within(strand, source.steps.size))
}

// A second line with gaps in it is several long marks, but there it's the gaps that are odd.
// Unlike lone marks, it runs off the ribbon, and no more than a quarter of it is gaps.
fn has_a_broken_line(source: Ribbon) -> Bool {
  if source.marks_through(0) == 0 { return false }
  counts = List.filled_by(source.steps.size, cut => source.marks_through(cut))
  counts.count(count => count == 0) * 4 <= counts.size
}

// How far back and how far on a strand goes, in steps. That's by its ink and by where it hangs
// from.
fn ends_of(strand: [InkPoint]) -> (F64, F64) {
  places = strand.flat_map(point => [point.at, point.flat().x / track.step_length])
  (places.min() else 0.0, places.max() else 0.0)
}

pub fn is_long(strand: [InkPoint]) -> Bool {
  (first, last) = ends_of(strand)
  last - first >= shortest_long_mark
}

fn span_of(strand: [InkPoint], steps: Size) -> Span {
  (first, last) = ends_of(strand)
  Span {
    from: (first - F64(margin)).floor().to_int_clamped(0, steps),
    to: (last + F64(margin)).ceil().to_int_clamped(0, steps),
  }
}
