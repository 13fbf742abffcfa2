// Sews each patch to the next, so that lines run on through the cuts.
import ./line
import ./patch { Patch, Piece }
import ./point { Point }

// A short segment from a snipped end in one patch to a snipped end in the next.
pub data Stitch { from: Point, to: Point }

// The two ends of a piece. The next patch starts at this one's tails.
type End = head | tail

// How far back along a line the pull toward a seam is felt.
const easing_length = 36.0

// The patch that comes after patch i. On a ring, the first comes after the last.
fn following(i: Size, count: Size, is_ring: Bool) -> Size? {
  if i + 1 < count { i + 1 } else if is_ring { 0 } else { none }
}

// Bends the snipped ends on the two sides of each seam until they meet. Each running line meets
// itself, and the separate marks are paired from right to left.
pub fn draw_together(edit patches: List<Patch>, is_ring: Bool) {
  claim patches.size == old patches.size
  claim every i in 0..patches.size { is_only_bent(patches[i], old patches[i]) }

  for i in 0..patches.size {
    next = following(i, patches.size, is_ring) else continue
    for k in 0..min(patches[i].lines.size, patches[next].lines.size) {
      (onward, back) = pulls(patches[i].lines[k], patches[next].lines[k])
      pull(edit patches[i].lines[k], :tail, onward)
      pull(edit patches[next].lines[k], :head, back)
    }

    (leaving, arriving) = (snipped(patches[i].marks, :tail), snipped(patches[next].marks, :head))
    for k in 0..min(leaving.size, arriving.size) {
      (onward, back) = pulls(patches[i].marks[leaving[k]], patches[next].marks[arriving[k]])
      pull(edit patches[i].marks[leaving[k]], :tail, onward)
      pull(edit patches[next].marks[arriving[k]], :head, back)
    }
  }
}

// Nothing has changed but where the points of its pieces are.
pub spec fn is_only_bent(part: Patch, before: Patch) -> Bool {
  part.stretch == before.stretch
    and identical(part.blots, before.blots)
    and are_only_bent(part.lines, before.lines)
    and are_only_bent(part.marks, before.marks)
}

spec fn are_only_bent(pieces: [Piece], before: [Piece]) -> Bool {
  pieces.size == before.size and every i in 0..pieces.size { is_bent_from(pieces[i], before[i]) }
}

spec fn is_bent_from(piece: Piece, before: Piece) -> Bool {
  piece.points.size == before.points.size
    and identical(piece.origins, before.origins)
    and identical(piece.head, before.head)
    and identical(piece.tail, before.tail)
}

// Every seam has as many snipped ends on one side as on the other.
pub spec fn are_even(patches: [Patch], is_ring: Bool) -> Bool {
  patches.size >= 1
    and (not is_ring or patches[patches.size - 1].tails() == patches[0].heads())
    and every i in 1..patches.size { patches[i - 1].tails() == patches[i].heads() }
}

// The stitches of each seam in turn. Seam i is the one after patch i.
pub fn sew(patches: [Patch], is_ring: Bool) -> List<List<Stitch>> {
  proved require are_even(patches, is_ring)
  claim result.size == patches.size
  claim every i in 1..patches.size { is_sewn(patches[i - 1], patches[i], result[i - 1]) }

  // A ring's decoration closes, since its last patch is sewn to its first like any other two.
  claim if is_ring and patches.size > 0 {
    is_sewn(patches[patches.size - 1], patches[0], result[patches.size - 1])
  }

  var seams = List<List<Stitch>>()
  for i, before in patches {
    seams.push(match following(i, patches.size, is_ring) {
      some(next) => stitch(snipped_ends(before, :tail), snipped_ends(patches[next], :head))
      none => []
    })
  }

  seams
}

// Each snipped end has a partner of its own on the other side, and a stitch to it.
pub spec fn is_sewn(before: Patch, after: Patch, stitches: [Stitch]) -> Bool {
  before.tails() == after.heads()
    and ties_up(snipped_ends(before, :tail), snipped_ends(after, :head), stitches)
}

spec fn ties_up(leaving: [Point], arriving: [Point], stitches: [Stitch]) -> Bool {
  stitches.size == leaving.size == arriving.size and every k in 0..stitches.size {
    identical(stitches[k].from, leaving[k]) and identical(stitches[k].to, arriving[k])
  }
}

fn stitch(leaving: [Point], arriving: [Point]) -> List<Stitch> {
  proved require leaving.size == arriving.size
  claim ties_up(leaving, arriving, result)

  List.filled_by(leaving.size, k => Stitch { from: leaving[k], to: arriving[k] })
}

fn snipped_ends(cutting: Patch, end: End) -> List<Point> {
  snipped(cutting.marks, end).map(i => place_of(cutting.marks[i], end))
}

fn snip(piece: Piece, end: End) -> F64? {
  if end == :head { piece.head } else { piece.tail }
}

// Which pieces were snipped at that end, in order from right to left.
fn snipped(pieces: [Piece], end: End) -> List<Size> {
  claim result.size == pieces.count(piece => snip(piece, end) is not none)

  var found = List<Size>()
  for i, piece in pieces {
    if snip(piece, end) is not none { found.push(i) }
  }

  found.sort_by(i => snip(pieces[i], end) else 0.0)
  found
}

fn place_of(piece: Piece, end: End) -> Point {
  piece.points[if end == :head { 0 } else { piece.points.size - 1 }]
}

// How far each of two pieces has to move to meet the other. A short one gives less, since it has
// less room to bend in.
fn pulls(leaving: Piece, arriving: Piece) -> (Point, Point) {
  gap = place_of(arriving, :head).minus(place_of(leaving, :tail))
  (behind, ahead) = (room_in(leaving), room_in(arriving))
  share = behind / max(behind + ahead, 1e-9)
  (gap.times(share), gap.times(share - 1.0))
}

fn room_in(piece: Piece) -> F64 { min(line.length(piece.points), easing_length) }

fn pull(edit piece: Piece, end: End, shift: Point) {
  claim is_bent_from(piece, old piece)

  var points = copy piece.points
  if end == :head { points.reverse() }
  line.pull_tail(edit points, shift, easing_length)
  if end == :head { points.reverse() }
  piece.points = points
}
