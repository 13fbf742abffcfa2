// Counts the separate marks that each cut of a ribbon goes through, so that no seam is left with a
// spare end.
import ./ribbon { Ribbon }

// The plain steps have the usual count at both of their cuts, so any of them can follow any other.
// They're all among the steps that he may copy.
pub type Tally {
  pub readonly counts: List<Size>,
  pub readonly may_copy: List<Bool>,
  pub readonly plain_steps: List<Size>,
}
  claim @may_copy.size + 1 == @counts.size
  claim @plain_steps.size >= 1 and @plain_steps[0] < @counts.size
  claim every step in @plain_steps {
    step + 1 < @counts.size
      and @may_copy[step]
      and @counts[step] == @counts[step + 1] == @counts[@plain_steps[0]]
  }

pub spec fn Tally.is_of(self, source: Ribbon) -> Bool {
  @counts.size == source.steps.size + 1
    and every cut in 0..@counts.size { @counts[cut] == source.marks_through(cut) }
}

// Every ribbon needs a step that can follow itself. If marks begin or end in every step that he
// may copy, then those that do so in the first are left out.
pub fn tally_up(edit source: Ribbon, may_copy: [Bool]) -> Tally {
  require may_copy.size == source.steps.size and may_copy.has(true)
  claim result.is_of(source) and result.may_copy == may_copy
  claim identical(source, Ribbon { ..old source, strands: source.strands })
  claim source.running_count() == (old source).running_count()
  claim every strand in source.strands {
    any had in (old source).strands { identical(had, strand) }
  }

  var counts = counts_of(source)
  if even_steps(counts, may_copy).is_empty() {
    first = may_copy.find(true) else panic("he may copy some step")
    source.strands.retain(
      strand => ribbon.crosses(strand, first) == ribbon.crosses(strand, first + 1)
    )
    counts = counts_of(source)
  }

  even = even_steps(counts, may_copy)
  usual = counts[even.sorted_by(step => counts[step])[(even.size - 1) / 2]]
  Tally { plain_steps: even.filter(step => counts[step] == usual), counts, may_copy }
}

fn counts_of(source: Ribbon) -> List<Size> {
  claim result.size == source.steps.size + 1
  claim every cut in 0..result.size { result[cut] == source.marks_through(cut) }

  List.filled_by(source.steps.size + 1, cut => source.marks_through(cut))
}

fn even_steps(counts: [Size], may_copy: [Bool]) -> List<Size> {
  require may_copy.size + 1 == counts.size
  claim every step in result {
    step < may_copy.size and may_copy[step] and counts[step] == counts[step + 1]
  }

  claim every step in 0..may_copy.size {
    if may_copy[step] and counts[step] == counts[step + 1] { result.size >= 1 }
  }

  var steps = List<Size>()
  for cut in 1..counts.size {
    if may_copy[cut - 1] and counts[cut - 1] == counts[cut] { steps.push(cut - 1) }
  }

  steps
}

// The steps that he may copy with this count at both of their cuts. Any can follow any other.
pub fn Tally.steps_with(self, count: Size) -> List<Size> {
  claim every step in result {
    step + 1 < @counts.size and @may_copy[step] and @counts[step] == @counts[step + 1] == count
  }

  even_steps(@counts, @may_copy).filter(step => @counts[step] == count)
}

// Whether as many ends leave each of these steps as arrive at the next.
pub fn Tally.fits(self, steps: [Size], is_ring: Bool) -> Bool {
  require steps.size >= 1 and steps.all(step => step + 1 < @counts.size)
  claim result
    == ((not is_ring or @counts[steps[steps.size - 1] + 1] == @counts[steps[0]])
      and every t in 1..steps.size { @counts[steps[t - 1] + 1] == @counts[steps[t]] })

  for t in 1..steps.size {
    if @counts[steps[t - 1] + 1] != @counts[steps[t]] { return false }
  }

  not is_ring or @counts[steps[steps.size - 1] + 1] == @counts[steps[0]]
}
