// A plan says which stretch of the example goes on each part of a stroke.
import ./span { Span }

// `length` steps of the ribbon, starting at step `from`, laid on the stroke from step `at`.
pub data Stretch { at: Size, from: Size, length: Size } where length >= 1

pub fn Stretch.covers(self, step: Int) -> Bool { @at <= step < @at + @length }

// Whether it has all of these steps of the ribbon.
pub fn Stretch.holds(self, span: Span) -> Bool { @from <= span.from and span.to <= @from + @length }

// Groups `sources`, which has a step of the ribbon for each step of the stroke, into stretches.
pub fn stretches_of(sources: [Size]) -> List<Stretch> {
  // The stretches follow each other from one end of the stroke to the other, with no gap or
  // overlap.
  claim result.is_empty() == sources.is_empty()
  claim if not result.is_empty() { result[0].at == 0 and end_of(result) == sources.size }
  claim every i in 1..result.size { result[i].at == result[i - 1].at + result[i - 1].length }

  // Each is an unbroken copy of the steps that were chosen for it.
  claim every stretch in result { is_copied_from(stretch, sources) }

  var stretches = List<Stretch>(), at = 0
  while at < sources.size {
    from = sources[at]
    var length = 1
    while at + length < sources.size and sources[at + length] == from + length { length += 1 }
    stretches.push(Stretch { at, from, length })
    at += length
  }

  stretches
}

spec fn end_of(stretches: [Stretch]) -> Int {
  last = stretches.last() else return 0
  last.at + last.length
}

pub spec fn is_copied_from(stretch: Stretch, sources: [Size]) -> Bool {
  stretch.at + stretch.length <= sources.size
    and every step in stretch.at..stretch.at + stretch.length {
      sources[step] == stretch.from + step - stretch.at
    }
}
