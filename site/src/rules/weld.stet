// Joins lines that end where another begins or ends, as if one pen had drawn them all.
import ./line { Line }
import ./patch { Piece }

data Part { points: Line, is_head_snipped: Bool = false, is_tail_snipped: Bool = false }

data End { part: Size, is_head: Bool }

type Spot = (u64, u64)

fn End.spot(self, parts: [Part]) -> Spot {
  points = parts[@part].points
  point = points[if @is_head { 0 } else { points.size - 1 }]
  (point.x.bits(), point.y.bits())
}

fn End.is_snipped(self, parts: [Part]) -> Bool {
  if @is_head { parts[@part].is_head_snipped } else { parts[@part].is_tail_snipped }
}

// A line that comes back to its start stays that way, with its last point equal to its first.
//
// Where a braid was cut just as its strands crossed, several ends share a spot. So that no line
// turns back there, a snipped end is only joined to a stitch, and a stitch tries the pieces first.
pub fn welded(pieces: [Piece], stitches: [Line]) -> List<Line> {
  var parts = pieces.map(piece => Part {
    points: piece.points,
    is_head_snipped: piece.head is not none,
    is_tail_snipped: piece.tail is not none,
  })

  parts.append(stitches.map(points => Part { points }))
  var loose = Loose(parts), joined = List<Line>()
  for i, first in parts {
    if not loose.use_up(i) { continue }
    var whole = copy first.points
    for is_head in [false, true] {
      loose.extend(edit whole, End { part: i, is_head }, parts)
      whole.reverse()
    }

    joined.push(whole)
  }

  joined
}

// The parts that haven't been used yet, by where they end.
type Loose { ending_at: Map<Spot, List<End>>, is_used: List<Bool> }

fn Loose.new(parts: [Part]) -> Loose {
  var ending_at = Map<Spot, List<End>>()
  for i, part in parts {
    if part.points.is_empty() { continue }
    for is_head in [true, false] {
      end = End { part: i, is_head }
      ending_at.get_or_insert(end.spot(parts), []).push(end)
    }
  }

  Loose { ending_at, is_used: parts.map(part => part.points.is_empty()) }
}

// Returns false if the part has been used already.
fn Loose.use_up(edit self, i: Int) -> Bool { not replace(edit @is_used[i], true) }

fn Loose.extend(edit self, edit whole: Line, from: End, parts: [Part]) {
  var end = from
  loop {
    candidates = @ending_at.get(end.spot(parts)) else return
    next = candidates.first_where(it => {
      not @is_used[it.part] and not (it.is_snipped(parts) and end.is_snipped(parts))
    }) else return

    points = parts[next.part].points
    if next.is_head { whole.extend(points[1..]) } else { whole.extend(points.reversed()[1..]) }
    end = End { part: next.part, is_head: not next.is_head }
    @is_used[end.part] = true
  }
}
