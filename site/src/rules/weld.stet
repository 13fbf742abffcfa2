// Joins lines that end where another begins or ends, as if one pen had drawn them all.
import ./line { Line }
import ./point { Point }

type Spot = (u64, u64)

fn spot(point: Point) -> Spot { (point.x.bits(), point.y.bits()) }

// A line that comes back to its start stays that way, with its last point equal to its first.
pub fn welded(lines: [Line]) -> List<Line> {
  var loose = Loose(lines), joined = List<Line>()
  for i, first in lines {
    if not loose.use_up(i) { continue }
    var whole = copy first
    loose.extend(edit whole, lines)
    whole.reverse()
    loose.extend(edit whole, lines)
    whole.reverse()
    joined.push(whole)
  }

  joined
}

// The lines that haven't been used yet, by where they end.
type Loose { ending_at: Map<Spot, List<Int>>, is_used: List<Bool> }

fn Loose.new(lines: [Line]) -> Loose {
  var ending_at = Map<Spot, List<Int>>()
  for i, points in lines {
    first = points.first() else continue
    ending_at.get_or_insert(spot(first), []).push(i)
    ending_at.get_or_insert(spot(points[points.size - 1]), []).push(i)
  }

  Loose { ending_at, is_used: lines.map(points => points.is_empty()) }
}

// Returns false if the line has been used already.
fn Loose.use_up(edit self, i: Int) -> Bool { not replace(edit @is_used[i], true) }

fn Loose.extend(edit self, edit whole: Line, lines: [Line]) {
  loop {
    end = spot(whole[whole.size - 1])
    candidates = @ending_at.get(end) else return
    next = candidates.first_where(i => not @is_used[i]) else return
    @is_used[next] = true
    if spot(lines[next][0]) == end {
      whole.extend(lines[next][1..])
    } else {
      whole.extend(lines[next].reversed()[1..])
    }
  }
}
