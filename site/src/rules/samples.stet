// Ready-made examples. Each has a steady pattern, and one slip.
import math { pi, tau }
import ./blot
import ./line { Line }
import ./point { Point, ease }
import ./shapes { polar }
import ./track { Track }

pub table Sample | label: Str {
  curls          | "Curls"
  zigzag         | "Zigzag"
  vine           | "Vine"
  braid          | "Braid"
}

// Two straights with a corner between them, and then a bend each way.
pub fn guide() -> Line {
  var stroke: Line = [Point(80.0, 360.0), Point(80.0, 110.0)]
  stroke.append(
    shapes.traced(share => Point(290.0, 215.0).plus(polar(105.0, pi * (share - 1.0) / 2.0)))
  )
  stroke.append(shapes.traced(share => Point(490.0, 235.0).plus(polar(95.0, pi * (1.0 - share)))))
  stroke.push(Point(585.0, 150.0))
  stroke
}

pub fn Sample.ink(self) -> List<Line> {
  under = Track.of(guide()) else panic("the samples' guide is long enough")
  length = F64(under.steps()) * track.step_length
  flat = match self {
    :curls => [curls(length)]
    :zigzag => [zigzag(length), blot.dropped_at(Point(slip_at, 19.0))]
    :vine => vine(length)
    :braid => [plait(length, 1.0), plait(length, -1.0)]
  }

  flat.map(stroke => stroke.map(point => laid_on(under, point)))
}

// The patterns below are drawn flat, with x along the guide and y to the left of it.
fn laid_on(under: Track, flat: Point) -> Point {
  (place, heading) = under.pose(flat.x / track.step_length)
  place.plus(heading.left().times(flat.y))
}

// How far along the guide the slip is.
const slip_at = 375.0

// This is 1 at the slip, and fades to 0 at `width` from it.
fn slipping(x: F64, width: F64) -> F64 { ease(1.0 - (x - slip_at).abs() / width) }

// No hand draws two curls quite alike.
fn waver(x: F64) -> F64 { 1.0 + 0.05 * (x / 23.0).sin() + 0.04 * (x / 57.0).cos() }

fn along(length: F64, pen: fn(F64) -> Point) -> Line {
  List.filled_by(length.to_int_clamped(0, 10_000) + 1, x => pen(F64(x)))
}

// One curl goes round twice.
fn curls(length: F64) -> Line {
  List.filled_by((length * 2.0).to_int_clamped(0, 10_000), i => {
    x = F64(i) / 2.0
    angle = tau * (x / 30.0 + ease((x - slip_at + 10.0) / 20.0))
    size = waver(x) * (1.0 + 0.5 * slipping(x, 20.0))
    middle = Point(x, 4.0 + 13.0 * slipping(x, 18.0))
    middle.plus(Point(9.5 * angle.sin(), -8.5 * angle.cos()).times(size))
  })
}

fn zigzag(length: F64) -> Line {
  along(
    length,
    x => Point(x, waver(x) * (((x - slip_at + 11.0).floor_mod(22.0) - 11.0).abs() * 1.4 - 7.7)),
  )
}

// One strand of the braid strays.
fn plait(length: F64, side: F64) -> Line {
  along(length, x => {
    height = side * 8.0 * waver(x) * (tau * (x - slip_at) / 44.0).cos()
    stray = if side > 0.0 { slipping(x, 12.0) } else { 0.0 }
    Point(x - 13.0 * stray * (pi * (x - slip_at) / 12.0).sin(), height + 17.0 * stray)
  })
}

// One leaf is a tendril instead.
fn vine(length: F64) -> List<Line> {
  var strokes: List<Line> = [along(length, x => Point(x, 5.0 * (tau * (x - slip_at) / 50.0).cos()))]
  for n in 1..(length / 25.0).to_int_clamped(0, 1000) {
    side = if n % 2 == 1 { 1.0 } else { -1.0 }
    root = Point(25.0 * F64(n), 5.0 * side)
    strokes.push(if root.x == slip_at { tendril(root) } else { leaf(root, side) })
  }

  strokes
}

fn leaf(root: Point, side: F64) -> Line {
  axis = Point(13.0, 11.0 * side).times(waver(root.x))
  List.filled_by(25, i => {
    share = F64(i) / 12.0
    bulge = axis.left().times(0.22 * (pi * share).sin())
    root.plus(axis.times(1.0 - (1.0 - share).abs())).plus(bulge)
  })
}

fn tendril(root: Point) -> Line {
  List.filled_by(61, i => {
    share = F64(i) / 60.0
    coil = polar(17.0 * (1.0 - 0.88 * share).pow(1.4), -pi / 2.0 - 2.1 * tau * share)
    root.plus(Point(0.0, 17.0)).plus(coil)
  })
}
