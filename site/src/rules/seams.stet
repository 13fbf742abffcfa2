// Sews each patch to the next, so that lines run on through the cuts.
import ./line
import ./patch { Patch, Piece }
import ./point { Point }
import ./weld { End, Knot, Part }

// How far back along a line the pull toward a seam is felt.
const easing_length = 36.0

// The patch that comes after patch i. On a ring, the first comes after the last.
fn following(i: Size, count: Size, is_ring: Bool) -> Size? {
  if i + 1 < count { i + 1 } else if is_ring { 0 } else { none }
}

// Bends the snipped ends on the two sides of each seam until they meet. Each running line meets
// itself, and the separate marks are paired from right to left.
pub fn draw_together(edit patches: List<Patch>, is_ring: Bool) {
  claim patches.size == old patches.size
  claim every i in 0..patches.size { is_only_bent(patches[i], old patches[i]) }

  for i in 0..patches.size {
    next = following(i, patches.size, is_ring) else continue
    for k in 0..min(patches[i].lines.size, patches[next].lines.size) {
      (onward, back) = pulls(patches[i].lines[k], patches[next].lines[k])
      pull(edit patches[i].lines[k], :tail, onward)
      pull(edit patches[next].lines[k], :head, back)
    }

    (leaving, arriving) = (snipped(patches[i].marks, :tail), snipped(patches[next].marks, :head))
    for k in 0..min(leaving.size, arriving.size) {
      (onward, back) = pulls(patches[i].marks[leaving[k]], patches[next].marks[arriving[k]])
      pull(edit patches[i].marks[leaving[k]], :tail, onward)
      pull(edit patches[next].marks[arriving[k]], :head, back)
    }
  }
}

// Nothing has changed but where the points of its pieces are.
pub spec fn is_only_bent(part: Patch, before: Patch) -> Bool {
  part.stretch == before.stretch
    and identical(part.blots, before.blots)
    and are_only_bent(part.lines, before.lines)
    and are_only_bent(part.marks, before.marks)
}

spec fn are_only_bent(pieces: [Piece], before: [Piece]) -> Bool {
  pieces.size == before.size and every i in 0..pieces.size { is_bent_from(pieces[i], before[i]) }
}

spec fn is_bent_from(piece: Piece, before: Piece) -> Bool {
  piece.points.size == before.points.size
    and identical(piece.origins, before.origins)
    and identical(piece.head, before.head)
    and identical(piece.tail, before.tail)
}

// Every seam has as many snipped ends on one side as on the other.
pub spec fn are_even(patches: [Patch], is_ring: Bool) -> Bool {
  patches.size >= 1
    and (not is_ring or patches[patches.size - 1].tails() == patches[0].heads())
    and every i in 1..patches.size { patches[i - 1].tails() == patches[i].heads() }
}

// The separate marks of all the patches, and the stitches that tie their snipped ends together.
pub fn sew(patches: [Patch], is_ring: Bool) -> List<Part> {
  proved require are_even(patches, is_ring)

  // Every end that's snipped at a seam is tied once, and no other is.
  claim every knot: Knot {
    result.count(it => it.from == knot) == Int(is_tied(patches, knot, is_ring))
      and result.count(it => it.to == knot) == Int(is_tied(patches, knot, is_ring))
  }

  claim every part in result {
    is_mark(part, patches, is_ring) or is_stitch(part, patches, is_ring)
  }

  claim every i, cutting in patches {
    every mark in 0..cutting.marks.size {
      any part in result { identical(part, part_for(patches, i, mark, is_ring)) }
    }
  }

  claim result.count(it => it.from?.end != :tail) == patches.sum(it => it.marks.size)

  var parts = List<Part>()
  for i in 0..patches.size {
    invariant every knot: Knot {
      before = if knot.patch == 0 { patches.size - 1 } else { knot.patch - 1 }
      is_reached = if knot.end == :head { before < i } else { knot.patch < i }
      parts.count(it => it.from == knot) == Int(knot.patch < i and is_tied(patches, knot, is_ring))
        and parts.count(it => it.to == knot) == Int(is_reached and is_tied(patches, knot, is_ring))
    }

    invariant parts.count(it => it.from?.end != :tail) == patches[..i].sum(it => it.marks.size)

    parts.append(marks_of(patches, i, is_ring))
    parts.append(stitches_after(patches, i, is_ring))
  }

  parts
}

// Whether that end of that mark was snipped at a seam. The ends of an open stroke aren't seams.
pub fn is_tied(patches: [Patch], knot: Knot, is_ring: Bool) -> Bool {
  piece = patches.get(knot.patch)?.marks.get(knot.mark) else return false
  outermost = if knot.end == :head { 0 } else { patches.size - 1 }
  snip(piece, knot.end) is not none and (is_ring or knot.patch != outermost)
}

pub fn part_for(patches: [Patch], i: Size, mark: Size, is_ring: Bool) -> Part {
  require i < patches.size and mark < patches[i].marks.size

  (head, tail) = (Knot { patch: i, mark, end: :head }, Knot { patch: i, mark, end: :tail })
  Part {
    points: patches[i].marks[mark].points,
    course: patches[i].marks[mark].course,
    from: if is_tied(patches, head, is_ring) { head } else { none },
    to: if is_tied(patches, tail, is_ring) { tail } else { none },
  }
}

pub spec fn is_mark(part: Part, patches: [Patch], is_ring: Bool) -> Bool {
  any i, cutting in patches {
    any mark in 0..cutting.marks.size { identical(part, part_for(patches, i, mark, is_ring)) }
  }
}

// It goes straight from a tail in one patch to a head in the next.
pub spec fn is_stitch(part: Part, patches: [Patch], is_ring: Bool) -> Bool {
  from = part.from else return false
  to = part.to else return false
  (from.end == :tail and is_tied(patches, from, is_ring))
    and (to.end == :head and is_tied(patches, to, is_ring))
    and following(from.patch, patches.size, is_ring) == to.patch
    and part.points.size == 2
    and identical(part.points[0], place_of(patches[from.patch].marks[from.mark], :tail))
    and identical(part.points[1], place_of(patches[to.patch].marks[to.mark], :head))
}

fn marks_of(patches: [Patch], i: Size, is_ring: Bool) -> List<Part> {
  require i < patches.size
  claim result.size == patches[i].marks.size
  claim every mark, part in result { identical(part, part_for(patches, i, mark, is_ring)) }
  claim every knot: Knot {
    is_here = knot.patch == i and is_tied(patches, knot, is_ring)
    result.count(it => it.from == knot) == Int(is_here and knot.end == :head)
      and result.count(it => it.to == knot) == Int(is_here and knot.end == :tail)
  }

  var parts = List<Part>()
  for mark in 0..patches[i].marks.size { parts.push(part_for(patches, i, mark, is_ring)) }

  parts
}

fn stitches_after(patches: [Patch], i: Size, is_ring: Bool) -> List<Part> {
  proved require i < patches.size and are_even(patches, is_ring)
  claim every part in result { is_stitch(part, patches, is_ring) }
  claim every knot: Knot {
    is_leaving = knot.end == :tail and knot.patch == i
    is_arriving = knot.end == :head and following(i, patches.size, is_ring) == knot.patch
    result.count(it => it.from == knot) == Int(is_leaving and is_tied(patches, knot, is_ring))
      and result.count(it => it.to == knot) == Int(is_arriving and is_tied(patches, knot, is_ring))
  }

  next = following(i, patches.size, is_ring) else return []
  (leaving, arriving) = (snipped(patches[i].marks, :tail), snipped(patches[next].marks, :head))
  var stitches = List<Part>()
  for k in 0..leaving.size {
    invariant every knot: Knot {
      is_leaving = knot.end == :tail and knot.patch == i
      is_arriving = knot.end == :head and knot.patch == next
      stitches.count(it => it.from == knot)
          == (if is_leaving { leaving[..k].count(it => it == knot.mark) } else { 0 })
        and stitches.count(it => it.to == knot)
          == (if is_arriving { arriving[..k].count(it => it == knot.mark) } else { 0 })
    }

    (before, after) = (patches[i].marks[leaving[k]], patches[next].marks[arriving[k]])
    stitches.push(Part {
      points: [place_of(before, :tail), place_of(after, :head)],
      course: [F64(patches[next].stretch.at), F64(patches[next].stretch.at)],
      from: Knot { patch: i, mark: leaving[k], end: :tail },
      to: Knot { patch: next, mark: arriving[k], end: :head },
    })
  }

  stitches
}

fn snip(piece: Piece, end: End) -> F64? {
  if end == :head { piece.head } else { piece.tail }
}

// Which pieces were snipped at that end, in order from right to left.
fn snipped(pieces: [Piece], end: End) -> List<Size> {
  claim result.size == pieces.count(piece => snip(piece, end) is not none)
  claim every i in result { i < pieces.size and snip(pieces[i], end) is not none }
  claim every i: Size {
    result.count(it => it == i) == Int(i < pieces.size and snip(pieces[i], end) is not none)
  }

  var found = List<Size>()
  for i, piece in pieces {
    if snip(piece, end) is not none { found.push(i) }
  }

  found.sort_by(i => snip(pieces[i], end) else 0.0)
  found
}

fn place_of(piece: Piece, end: End) -> Point {
  piece.points[if end == :head { 0 } else { piece.points.size - 1 }]
}

// How far each of two pieces has to move to meet the other. A short one gives less, since it has
// less room to bend in.
fn pulls(leaving: Piece, arriving: Piece) -> (Point, Point) {
  gap = place_of(arriving, :head).minus(place_of(leaving, :tail))
  (behind, ahead) = (room_in(leaving), room_in(arriving))
  share = behind / max(behind + ahead, 1e-9)
  (gap.times(share), gap.times(share - 1.0))
}

fn room_in(piece: Piece) -> F64 { min(line.length(piece.points), easing_length) }

fn pull(edit piece: Piece, end: End, shift: Point) {
  claim is_bent_from(piece, old piece)

  var points = copy piece.points
  if end == :head { points.reverse() }
  line.pull_tail(edit points, shift, easing_length)
  if end == :head { points.reverse() }
  piece.points = points
}
