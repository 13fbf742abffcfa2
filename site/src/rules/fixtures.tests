// Strokes and examples for the tests to share.
import math { tau }
import ./line { Line }
import ./point { Point }
import ./study { Drawing }
import ./track { Track }
import ./workshop { Workshop }

pub fn through(corners: [(Int, Int)]) -> Line { corners.map(((x, y)) => Point(F64(x), F64(y))) }

// An arc about (300, 220), which goes clockwise from the top if `turns` is positive.
pub fn arc(radius: F64, turns: F64) -> Line {
  List.filled_by(121, i => {
    angle = tau * turns * F64(i) / 120.0
    Point(300.0 + radius * angle.sin(), 220.0 - radius * angle.cos())
  })
}

pub fn track_of(stroke: [Point]) -> Track { Track.of(stroke) else panic("the stroke is too short") }

// A straight track of 100 steps, from (100, 200) to (500, 200).
pub fn ruler() -> Track { track_of(through([(100, 200), (500, 200)])) }

// A wave along the ruler from x = `from` to x = `to`, which repeats every 40 units.
pub fn wave(from: Int, to: Int, height: F64) -> Line {
  List.filled_by((to - from) / 2 + 1, i => {
    x = F64(from + 2 * i)
    Point(x, 200.0 - height * (tau * (x - 100.0) / 40.0).sin())
  })
}

pub fn waves() -> Drawing { Drawing { guide: ruler(), ink: [wave(100, 500, 10.0)] } }

// A diamond, 12 units wide, whose middle is 30 above the ruler at x = 300.
pub fn diamond() -> Line {
  through([(294, 170), (300, 164), (306, 170), (300, 176), (294, 170)])
}

pub fn waves_with_a_blot() -> Drawing {
  Drawing { guide: ruler(), ink: [wave(100, 500, 10.0), diamond()] }
}

// The ink that a tap leaves on the example.
pub fn tap_at(place: Point) -> Line {
  var shop = Workshop()
  shop.blot(place) catch _ { panic("there's room for a blot") }
  shop.ink[shop.ink.size - 1]
}

const fresh_blot = tap_at(Point(300.0, 200.0))

// How many times larger a line is than a fresh blot.
pub fn blot_scale(ink: [Point]) -> F64 { line.length(ink) / line.length(fresh_blot) }

// Whether a line is a fresh blot that's only been moved, turned and enlarged. Then all the
// distances within it have grown alike.
pub fn is_whole_blot(ink: [Point]) -> Bool {
  scale = blot_scale(ink)
  if scale < 0.9 { return false }
  (here, there) = (line.resampled(ink, 20), line.resampled(fresh_blot, 20))
  for i in 0..=20 {
    for j in 0..i {
      if not (here[i].distance(here[j]) / scale).is_near(there[i].distance(there[j]), 0.8) {
        return false
      }
    }
  }

  true
}
