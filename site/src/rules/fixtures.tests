// Strokes for the tests to share.
import math { tau }
import ./line { Line }
import ./point { Point }
import ./track { Track }

pub fn through(corners: [(Int, Int)]) -> Line { corners.map(((x, y)) => Point(F64(x), F64(y))) }

// An arc about (300, 220), which goes clockwise from the top if `turns` is positive.
pub fn arc(radius: F64, turns: F64) -> Line {
  List.filled_by(121, i => {
    angle = tau * turns * F64(i) / 120.0
    Point(300.0 + radius * angle.sin(), 220.0 - radius * angle.cos())
  })
}

pub fn track_of(stroke: [Point]) -> Track { Track.of(stroke) else panic("the stroke is too short") }

// A straight track of 100 steps, from (100, 200) to (500, 200).
pub fn ruler() -> Track { track_of(through([(100, 200), (500, 200)])) }
