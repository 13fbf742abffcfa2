// Finds the oddities in an example: the places where its rhythm breaks.
import ./ribbon { Ribbon }
import ./texture { Grain }
import ./track { Bend }

// The steps of a ribbon from `from` up to, but not including, `to`. `reach` is how far its ink
// strays from the guide, and `oddness` is 1 for the oddest slip and less for the others.
pub data Slip { from: Size, to: Size, reach: F64, oddness: F64 } where from < to

pub fn Slip.length(self) -> Int { @to - @from }

pub fn Slip.has(self, step: Int) -> Bool { @from <= step < @to }

pub fn Slip.turns_a_corner(self, source: Ribbon) -> Bool {
  source.steps[@from..@to].any(step => step.bend.terrain() == :corner)
}

// A place is ordinary if something like it comes again between these many steps away. So a slip
// stays odd even when it's been copied all round a frame, as long as the copies keep their
// distance.
const nearest_echo = 7
pub const farthest_echo = 24

// Oddness is measured from the ordinary level, at 0, to the oddest place, at 1. A slip has to rise
// to the first of these, and it lasts until it falls to the second.
const peak_level = 0.55
const edge_level = 0.2

const longest_lull = 6
pub const longest_slip = 50

// The slips, in order along the ribbon.
pub fn find(source: Ribbon) -> List<Slip> {
  grains = texture.grains(source)
  odd = List.filled_by(grains.size, step => oddness_at(grains, step, source.steps[step].bend))
  ordinary = odd.sorted_by(it => it).get(odd.size / 3) else return []
  oddest = odd.max() else return []
  if oddest < ordinary * 1.3 + 1.0 { return [] }

  levels = odd.map(it => (it - ordinary) / (oddest - ordinary))
  var found = List<Slip>(), from = 0
  for to in 0..levels.size + 1 {
    if to < levels.size and levels[to] >= edge_level { continue }
    if levels[from..to].any(level => level >= peak_level) {
      if found.last() is some(last)
          and to - last.from <= longest_slip
          and goes_on(last, grains[last.to..from]) {
        from = last.from
        _ = found.pop()
      }

      found.push(slip_within(from, to, levels, grains))
    }

    from = to + 1
  }

  found
}

// A very long odd run is only an unsteady hand, so the slip is just the oddest part of it.
fn slip_within(start: Size, end: Size, levels: [F64], grains: [Grain]) -> Slip {
  oddness = levels[start..end].max() else 0.0
  peak = start + (levels[start..end].find(oddness) else 0)
  (from, to) = if end - start <= longest_slip {
    (start, end)
  } else {
    (max(start, peak - 7), min(end, peak + 8))
  }

  Slip { from, to, reach: grains[from..to].map(it => it.reach()).max() else 0.0, oddness }
}

// The two halves of a large slip can echo each other, which leaves a lull in its middle. It's
// still one slip if the lull is brief, or if the ink stays far from the guide all through it.
fn goes_on(slip: Slip, lull: [Grain]) -> Bool {
  lull.size <= longest_lull
    or (lull.size <= farthest_echo and lull.all(grain => grain.reach() >= slip.reach * 0.6))
}

fn oddness_at(grains: [Grain], step: Size, bend: Bend) -> F64 {
  var best_echo: F64? = none
  for other in max(step - farthest_echo, 0)..min(step + farthest_echo + 1, grains.size) {
    if (other - step).abs() < nearest_echo { continue }
    unlike = texture.unlikeness(grains, step, other)
    best_echo = min(unlike, best_echo else unlike)
  }

  // Any pattern has to do something different at a corner, so that's half forgiven.
  (best_echo else 0.0) * (1.0 - min(bend.broad.abs() / 120.0, 0.5))
}
