// Sews each patch to the next, so that lines run on through the cuts.
import ./line
import ./patch { Edge, Patch, Piece, Snip }
import ./point { Point }

// A short segment from a snipped end in one patch to a snipped end in the next.
pub data Stitch { from: Point, to: Point }

// One end of one of a patch's pieces.
data Tip { piece: Size, is_head: Bool, across: F64 }

// How far back along a line the pull toward a seam is felt.
const easing_length = 36.0

// How far each tip stays from the middle of its seam, which leaves room for the stitch.
const seam_allowance = 0.8

// The patch that comes after patch i. On a ring, the first comes after the last.
fn following(i: Size, count: Size, is_ring: Bool) -> Size? {
  if i + 1 < count { i + 1 } else if is_ring { 0 } else { none }
}

// Bends the snipped ends on the two sides of each seam until they nearly meet.
pub fn draw_together(edit patches: List<Patch>, is_ring: Bool) {
  claim patches.size == old patches.size
  claim every i in 0..patches.size { patches[i].stretch == old patches[i].stretch }
  claim every i in 0..patches.size { identical(patches[i].blots, old patches[i].blots) }

  for i in 0..patches.size {
    next = following(i, patches.size, is_ring) else continue
    (leaving, arriving) = (tips(patches[i].pieces, :front), tips(patches[next].pieces, :back))
    for k in 0..min(leaving.size, arriving.size) {
      from = place_of(leaving[k], patches[i].pieces)
      to = place_of(arriving[k], patches[next].pieces)
      shift = to.minus(from).unit().times(max(from.distance(to) / 2.0 - seam_allowance, 0.0))
      pull(edit patches[i].pieces, leaving[k], shift)
      pull(edit patches[next].pieces, arriving[k], shift.times(-1.0))
    }
  }
}

// The stitches of each seam in turn. Seam i is the one after patch i.
pub fn sew(patches: [Patch], is_ring: Bool) -> List<List<Stitch>> {
  claim result.size == patches.size
  claim every i in 1..patches.size { is_sewn(patches[i - 1], patches[i], result[i - 1]) }

  // A ring's decoration closes, since its last patch is sewn to its first like any other two.
  claim if is_ring and patches.size > 0 {
    is_sewn(patches[patches.size - 1], patches[0], result[patches.size - 1])
  }

  var seams = List<List<Stitch>>()
  for i, before in patches {
    seams.push(match following(i, patches.size, is_ring) {
      some(next) => stitch(snipped_ends(before, :front), snipped_ends(patches[next], :back))
      none => []
    })
  }

  seams
}

// If lines reach the seam from both sides, then none of them is left dangling.
pub spec fn is_sewn(before: Patch, after: Patch, stitches: [Stitch]) -> Bool {
  ties_up(snipped_ends(before, :front), snipped_ends(after, :back), stitches)
}

spec fn ties_up(leaving: [Point], arriving: [Point], stitches: [Stitch]) -> Bool {
  if leaving.is_empty() or arriving.is_empty() { return stitches.is_empty() }
  stitches.size == max(leaving.size, arriving.size) and every k in 0..stitches.size {
    identical(stitches[k].from, leaving[min(k, leaving.size - 1)])
      and identical(stitches[k].to, arriving[min(k, arriving.size - 1)])
  }
}

// Ends are paired in order. If one side has more, its spare ends all go to the other's last.
fn stitch(leaving: [Point], arriving: [Point]) -> List<Stitch> {
  claim ties_up(leaving, arriving, result)

  if leaving.is_empty() or arriving.is_empty() { return [] }
  List.filled_by(max(leaving.size, arriving.size), k => {
    Stitch { from: leaving[min(k, leaving.size - 1)], to: arriving[min(k, arriving.size - 1)] }
  })
}

fn snipped_ends(cutting: Patch, edge: Edge) -> List<Point> {
  tips(cutting.pieces, edge).map(tip => place_of(tip, cutting.pieces))
}

// The ends that were snipped at an edge, in order from right to left.
fn tips(pieces: [Piece], edge: Edge) -> List<Tip> {
  claim result.size
    == pieces.count(piece => piece.head?.edge == edge)
      + pieces.count(piece => piece.tail?.edge == edge)

  var found = List<Tip>()
  for i, piece in pieces {
    if piece.head is some(snip) and snip.edge == edge {
      found.push(Tip { piece: i, is_head: true, across: snip.across })
    }

    if piece.tail is some(snip) and snip.edge == edge {
      found.push(Tip { piece: i, is_head: false, across: snip.across })
    }
  }

  found.sort_by(tip => tip.across)
  found
}

fn place_of(tip: Tip, pieces: [Piece]) -> Point {
  points = pieces[tip.piece].points
  points[if tip.is_head { 0 } else { points.size - 1 }]
}

fn pull(edit pieces: List<Piece>, tip: Tip, shift: Point) {
  var points = copy pieces[tip.piece].points
  if tip.is_head { points.reverse() }
  line.pull_tail(edit points, shift, easing_length)
  if tip.is_head { points.reverse() }
  pieces[tip.piece].points = points
}
