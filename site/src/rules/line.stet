// Measuring and reshaping lines of straight segments.
import ./point { Point, ease }

pub type Line = List<Point>

// How far along the line each of its points is.
pub fn distances(line: [Point]) -> List<F64> {
  var total = 0.0, totals = List<F64>()
  for i, point in line {
    if i > 0 { total += point.distance(line[i - 1]) }
    totals.push(total)
  }

  totals
}

pub fn length(line: [Point]) -> F64 { distances(line).last() else 0.0 }

// Whether the line ends just where it began.
pub fn is_loop(line: [Point]) -> Bool { line.size > 2 and line[0] == line[line.size - 1] }

// The same line in `steps` equal steps, and so with one more point than that.
pub fn resampled(line: [Point], steps: Int) -> Line {
  require line.size >= 2 and steps >= 1

  reached = distances(line)
  var points: Line = [], segment = 0
  for step in 0..steps {
    wanted = reached[line.size - 1] * F64(step) / F64(steps)
    while segment < line.size - 2 and reached[segment + 1] <= wanted { segment += 1 }
    span = max(reached[segment + 1] - reached[segment], 1e-9)
    points.push(line[segment].toward(line[segment + 1], (wanted - reached[segment]) / span))
  }

  points.push(line[line.size - 1])
  points
}

// Takes the tremor out of a line, and leaves its ends where they are.
pub fn steadied(line: [Point]) -> Line {
  List.filled_by(line.size, i => {
    if i == 0 or i == line.size - 1 { return line[i] }
    line[i].toward(line[i - 1].toward(line[i + 1], 0.5), 0.5)
  })
}

// Moves the line's last point by `shift`. The points within `reach` of it follow, less and less.
// The first point never moves, so a line of no length is left alone.
pub fn pull_tail(edit line: Line, shift: Point, reach: F64) {
  reached = distances(line)
  total = reached.last() else return
  if total <= 0.0 { return }
  span = min(reach, total)
  for i in 0..line.size {
    line[i] = line[i].plus(shift.times(ease(1.0 - (total - reached[i]) / span)))
  }
}

// The top left and bottom right corners of the smallest box round the line.
pub fn bounds(line: [Point]) -> (Point, Point) {
  (xs, ys) = (line.map(point => point.x), line.map(point => point.y))
  (Point(xs.min() else 0.0, ys.min() else 0.0), Point(xs.max() else 0.0, ys.max() else 0.0))
}

// The distance between those two corners.
pub fn breadth(line: [Point]) -> F64 {
  (low, high) = bounds(line)
  low.distance(high)
}

pub fn is_clockwise(ring: [Point]) -> Bool {
  var area = 0.0
  for i in 1..ring.size { area += ring[i - 1].cross(ring[i]) }
  area >= 0.0
}
