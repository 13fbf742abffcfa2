// Ready-made strokes, for anyone who would rather not draw one.
import math { pi, tau }
import ./line { Line }
import ./point { Point }
import ./sheet

pub table Shape | label: Str {
  ring          | "Ring"
  frame         | "Frame"
  heart         | "Heart"
  arch          | "Arch"
  spiral        | "Spiral"
}

pub fn Shape.stroke(self) -> Line {
  around_the_middle = match self {
    :ring => traced(share => Point(165.0 * (tau * share).sin(), -135.0 * (tau * share).cos()))
    :frame => frame(215.0, 130.0)
    :heart => traced(share => heart(tau * share))
    :arch => arch()
    :spiral => traced(share => polar(30.0 + 140.0 * share, 1.75 * tau * share))
  }

  around_the_middle.map(point => point.plus(sheet.middle))
}

pub fn is_ready_made(stroke: Line) -> Bool { Shape.all.any(shape => shape.stroke() == stroke) }

// Follows a curve as `share` goes from 0 to 1.
pub fn traced(curve: fn(F64) -> Point) -> Line { List.filled_by(161, i => curve(F64(i) / 160.0)) }

pub fn polar(radius: F64, angle: F64) -> Point { Point(radius * angle.cos(), radius * angle.sin()) }

fn frame(x: F64, y: F64) -> Line {
  [Point(0.0, -y), Point(x, -y), Point(x, y), Point(-x, y), Point(-x, -y), Point(0.0, -y)]
}

fn heart(angle: F64) -> Point {
  rise = 13.0 * angle.cos() - 5.0 * (2.0 * angle).cos() - 2.0 * (3.0 * angle).cos()
  Point(165.0 * angle.sin().powi(3), -9.5 * rise - 22.0)
}

fn arch() -> Line {
  var stroke: Line = [Point(-130.0, 180.0)]
  stroke.append(traced(share => polar(130.0, pi + pi * share)))
  stroke.push(Point(130.0, 180.0))
  stroke
}
