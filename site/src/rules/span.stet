// The steps of a ribbon or a stroke from `from` up to, but not including, `to`.
pub data Span { from: Size, to: Size } where from < to

pub fn Span.length(self) -> Int { @to - @from }

pub fn Span.has(self, step: Int) -> Bool { @from <= step < @to }

pub fn Span.holds(self, other: Span) -> Bool { @from <= other.from and other.to <= @to }

pub fn Span.meets(self, other: Span) -> Bool { @from < other.to and other.from < @to }

pub fn Span.meets_any(self, others: [Span]) -> Bool { others.any(it => it.meets(self)) }

// Whether the cut has some of its steps on each side.
pub fn Span.is_split_by(self, cut: Int) -> Bool { @from < cut < @to }

// The longest spans in which every step is true.
pub fn Span.runs_in(steps: [Bool]) -> List<Span> {
  var spans = List<Span>(), from: Size = 0
  for to in 0..=steps.size {
    if to < steps.size and steps[to] { continue }
    if from < to { spans.push(Span { from, to }) }
    from = to + 1
  }

  spans
}
