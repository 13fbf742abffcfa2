// Follows a piece of decoration back to where it came from.
import ./line { Line }
import ./patch { Patch }
import ./point { Point }
import ./track { Spot, Station, Track }
import ./work { Work }

// One step of a work, and the stretch that it's part of. `here` and `copied` are on the work, and
// `there` and `source` are on its example, at step `origin`.
pub data Trace {
  stretch: Int,
  stretches: Int,
  copied: List<Line>,
  source: List<Line>,
  here: Station,
  there: Station,
  origin: Int,
}

pub fn follow(done: Work, step: Size, example: Track) -> Trace? {
  // Every step can be traced, as long as this is the example that it came from.
  claim (result is not none)
    == (step < done.guide.steps() and 0 <= done.origins[step] < example.stations.size)

  // What's lit up is the step's own stretch, and the sources that were recorded for it.
  claim if result is some(found) {
    part = done.patches[found.stretch]
    part.stretch.covers(step)
      and found.origin == done.origins[step]
      and identical(found.here, done.guide.stations[step])
      and identical(found.there, example.stations[found.origin])
      and lights_up(found, part)
  }

  stretch = try done.patches.find_where(part => part.stretch.covers(step))
  (pieces, blots) = (done.patches[stretch].pieces(), done.patches[stretch].blots)
  origin = done.origins[step]
  Trace {
    stretch,
    stretches: done.patches.size,
    copied: pieces.map(piece => piece.points) + blots.map(laid => laid.points),
    source: pieces.map(piece => piece.origins) + blots.map(laid => laid.origins),
    here: done.guide.stations[step],
    there: try example.stations.get(origin),
    origin,
  }
}

spec fn lights_up(found: Trace, part: Patch) -> Bool {
  pieces = part.lines + part.marks
  found.copied.size == found.source.size == pieces.size + part.blots.size
    and (every i, piece in pieces {
      identical(found.copied[i], piece.points) and identical(found.source[i], piece.origins)
    })
    and every i, laid in part.blots {
      identical(found.copied[pieces.size + i], laid.points)
        and identical(found.source[pieces.size + i], laid.origins)
    }
}

// How near to some ink the pointer has to be, or failing that, to a stroke.
const reach_of_ink = 12.0
const reach_of_a_stroke = 60.0

// The step that someone means by pointing at a place. A large curl is far from its own step, and
// may be nearer to another, so the ink comes first. A stroke's work is none until there's an
// apprentice for it.
pub fn spot_at(place: Point, strokes: [Track], works: [Work?]) -> Spot? {
  var nearest: Spot? = none, least = reach_of_ink
  for i, found in works {
    done = found else continue
    for part in done.patches {
      distance = part.distance(place)
      if distance > least { continue }
      (from, to) = (part.stretch.at, part.stretch.at + part.stretch.length)
      (nearest, least) =
        (Spot { track: i, step: done.guide.nearest_between(place, from, to) }, distance)
    }
  }

  if nearest is none { track.nearest_spot(strokes, place, reach_of_a_stroke) } else { nearest }
}

// An example's guide is divided into this many parts, each of which has a color.
const colors = 8

// A part of a guide that's all one color.
pub data Band { color: Int, line: Line }

pub fn example_bands(example: Track) -> List<Band> {
  bands(example, List.filled_by(example.steps(), step => step), example.steps())
}

// Each part of a work takes the color of the part of the example that it came from.
pub fn work_bands(done: Work, example: Track) -> List<Band> {
  bands(done.guide, done.origins, example.steps())
}

fn bands(guide: Track, origins: [Int], example_steps: Int) -> List<Band> {
  var found = List<Band>()
  for step, origin in origins {
    color = origin * colors / example_steps
    if found.last()?.color != color {
      found.push(Band { color, line: [guide.stations[step].point] })
    }

    found[found.size - 1].line.push(guide.stations[step + 1].point)
  }

  found
}
