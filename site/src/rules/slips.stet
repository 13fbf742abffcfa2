// Finds the oddities in an example: the places where its rhythm breaks.
import ./ribbon { Ribbon }
import ./texture

// The steps of a ribbon from `from` up to, but not including, `to`. `reach` is how far its ink
// strays from the guide.
pub data Slip { from: Size, to: Size, reach: F64 } where from < to

pub fn Slip.length(self) -> Int { @to - @from }

pub fn Slip.has(self, step: Int) -> Bool { @from <= step < @to }

pub fn Slip.turns_a_corner(self, source: Ribbon) -> Bool {
  source.steps[@from..@to].any(step => step.bend.terrain() == :corner)
}

// A place is ordinary if something like it comes again between these many steps away. So a slip
// stays odd even when it's been copied all round a frame, as long as the copies keep their
// distance.
const nearest_echo = 7
pub const farthest_echo = 24

// Oddness is measured from the ordinary level, at 0, to the oddest place, at 1. A slip has to rise
// to the first of these, and it lasts until it falls to the second.
const peak_level = 0.55
const edge_level = 0.2

// The slips, in order along the ribbon.
pub fn find(source: Ribbon) -> List<Slip> {
  grains = texture.grains(source)
  odd = oddness(source, texture.unlikeness(grains))
  ordinary = odd.sorted_by(it => it).get(odd.size / 3) else return []
  oddest = odd.max() else return []
  if oddest < ordinary * 1.5 + 1.5 { return [] }

  levels = odd.map(it => (it - ordinary) / (oddest - ordinary))
  var found = List<Slip>(), from = 0
  for to in 0..levels.size + 1 {
    if to < levels.size and levels[to] >= edge_level { continue }
    if levels[from..to].any(level => level >= peak_level) {
      found.push(Slip { from, to, reach: grains[from..to].map(it => it.reach()).max() else 0.0 })
    }

    from = to + 1
  }

  found
}

fn oddness(source: Ribbon, unlike: [List<F64>]) -> List<F64> {
  List.filled_by(unlike.size, step => {
    before = unlike[step][max(step - farthest_echo, 0)..max(step - nearest_echo + 1, 0)]
    after = unlike[step][
      min(step + nearest_echo, unlike.size)..min(step + farthest_echo + 1, unlike.size)
    ]

    // Any pattern has to do something different at a corner, so that's half forgiven.
    forgiveness = min(source.steps[step].bend.broad.abs() / 120.0, 0.5)
    ((before + after).min() else 0.0) * (1.0 - forgiveness)
  })
}
