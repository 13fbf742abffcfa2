// A blot is what a tap drops. Unlike a line, it's never cut, bent or sewn to anything. It's only
// carried, turned and enlarged.
import math { tau }
import ./line { Line }
import ./pattern
import ./point { Point }
import ./shapes { polar }
import ./track { Station }

// How far a fresh blot reaches from its middle.
pub const radius = 6.5

// A dab of the pen. It's a spiral so tight that it looks solid, until someone enlarges it.
pub fn dropped_at(middle: Point) -> Line {
  List.filled_by(81, i => middle.plus(polar(0.5 + 0.075 * F64(i), tau * F64(i) / 24.0)))
}

const fresh = dropped_at(Point(0.0, 0.0))

// How far out of place a fresh blot's points may be, since they're rounded on the sheet.
const leeway = 0.6

// The picture is all that an apprentice has to go on, so he knows a blot by its shape, however it's
// been turned or enlarged. Each point has to be the right distance from both ends.
pub fn is_blot(stroke: [Point]) -> Bool {
  if stroke.size != fresh.size { return false }
  last = fresh.size - 1
  scale = stroke[0].distance(stroke[last]) / fresh[0].distance(fresh[last])
  if scale < 0.5 { return false }
  for end in [0, last] {
    for i, point in stroke {
      distance = point.distance(stroke[end]) / scale
      if not distance.is_near(fresh[i].distance(fresh[end]), leeway) { return false }
    }
  }

  true
}

// The whole of a blot hangs from one step of a ribbon, so no cut can go through it. In `outline`,
// x is ahead of that step and y is to the left. `origins` is the blot as it was in the example.
// `beside` is the step that it was found beside, which may be one that it couldn't hang from.
pub data Blot { step: Size, beside: Int, outline: Line, origins: Line }

// `station` is the place on the example's guide that the blot lies beside.
pub fn Blot.new(stroke: Line, station: Station, step: Size, beside: Int) -> Blot {
  outline = stroke.map(point => {
    offset = point.minus(station.point)
    Point(offset.dot(station.heading), offset.dot(station.heading.left()))
  })

  Blot { step, beside, outline, origins: stroke }
}

pub fn Blot.hung_on(self, station: Station) -> Line {
  (ahead, left) = (station.heading, station.heading.left())
  @outline.map(it => station.point.plus(ahead.times(it.x)).plus(left.times(it.y)))
}

// Where the blot is while the ribbon lies flat.
pub fn Blot.flat(self) -> Line {
  @outline.map(it => Point(F64(@step) * track.step_length + it.x, it.y))
}

// How far the blot's far side is from the guide.
pub fn Blot.reach(self) -> F64 {
  @outline.map(it => it.distance(Point(0.0, 0.0))).max() else 0.0
}

pub fn Blot.width(self) -> F64 {
  (low, high) = line.bounds(@outline)
  high.x - low.x
}

// How many lone blots an apprentice allows himself on a stroke.
pub fn most_on(steps: Size) -> Size {
  // The next apprentice will still take them for slips.
  claim every blots in 0..=result { not pattern.is_formed_by(blots, steps) }

  steps / 30
}
