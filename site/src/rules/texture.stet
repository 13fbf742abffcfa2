// A rough description of a ribbon's ink, for telling which parts of it look alike.
import ./ribbon { Ribbon }
import ./track

// The ink over one step: how high and how low it goes, and how much of it there is.
pub data Grain { high: F64 = 0.0, low: F64 = 0.0, ink: F64 = 0.0 }

pub fn Grain.reach(self) -> F64 { max(@high.abs(), @low.abs()) }

fn Grain.difference(self, other: Grain) -> F64 {
  (@high - other.high).abs() + (@low - other.low).abs() + (@ink - other.ink).abs() / 2.0
}

pub fn grains(source: Ribbon) -> List<Grain> {
  var found: List<Grain?> = List.filled(source.steps.size, none)
  lines = source.strands.map(strand => strand.map(point => point.flat()))
  for points in lines + source.blots.map(dab => dab.flat()) {
    for i in 1..points.size {
      (from, to) = (points[i - 1], points[i])
      middle = from.toward(to, 0.5)
      step = (middle.x / track.step_length).floor().to_int(0, found.size - 1) else continue
      grain = found[step] else Grain { high: middle.y, low: middle.y }
      found[step] = Grain {
        high: max(grain.high, middle.y),
        low: min(grain.low, middle.y),
        ink: grain.ink + from.distance(to),
      }
    }
  }

  found.map(grain => grain else Grain {})
}

// How many steps on each side are looked at when two places are compared.
const glance = 3

// How unlike the ink around two steps is. It's 0 where the pattern repeats exactly.
pub fn unlikeness(texture: [Grain], a: Size, b: Size) -> F64 {
  (first, last) = (-min(glance, min(a, b)), min(glance, texture.size - 1 - max(a, b)))
  var total = 0.0
  for offset in first..last + 1 { total += texture[a + offset].difference(texture[b + offset]) }
  total / F64(last - first + 1)
}
