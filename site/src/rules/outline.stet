// The line that's drawn round an odd bit, like a rubber band that stands a little way off its ink.
import math { tau }
import ./line { Line }
import ./point { Point }
import ./shapes { polar }
import ./sheet

const clearance = 6.0

const directions = List.filled_by(72, i => polar(1.0, tau * F64(i) / 72.0))

// It has a point for each of the directions, which is as far that way as it goes.
pub type Outline { points: Line }

pub fn Outline.new(ink: [Point]) -> Outline {
  require ink.size >= 1

  points = directions.map(way => {
    furthest = ink.max_by(point => point.dot(way)) else panic("there's some ink")
    furthest.plus(way.times(clearance))
  })

  Outline { points }
}

pub fn Outline.line(self) -> Line { @points + @points[..1] }

// Whether a place is inside it, or no more than `slack` outside.
pub fn Outline.has(self, place: Point, slack: F64 = 0.0) -> Bool {
  for i, way in directions {
    if place.minus(@points[i]).dot(way) > slack { return false }
  }

  true
}

// Half the size of the tag that has an outline's number.
pub const tag_radius = 17.0

// A place for each outline's tag, just outside it. It's the first from the top that's well clear of
// the ink and of the other outlines and tags, or else the clearest.
pub fn tag_places(outlines: [Outline], ink: [Line]) -> List<Point> {
  var places = List<Point>()
  for n, own in outlines {
    others = outlines[..n] + outlines[n + 1..]
    taken = ink.flat_map(it => it) + others.flat_map(it => it.points)
    choices = List.filled_by(12, hour => {
      i = (hour + 9) % 12 * directions.size / 12
      sheet.kept_on(own.points[i].plus(directions[i].times(tag_radius)), margin: tag_radius)
    })

    best = choices.min_by(choice => {
      intrusion(choice, taken, tag_radius + 4.0) + intrusion(choice, places, 2.0 * tag_radius)
    })

    places.push(best else panic("there are twelve choices"))
  }

  places
}

// How far the nearest of these points is inside a circle.
fn intrusion(middle: Point, points: [Point], radius: F64) -> F64 {
  var nearest = radius
  for point in points { nearest = min(nearest, point.distance(middle)) }
  radius - nearest
}
