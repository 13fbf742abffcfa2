// A patch is one stretch of a ribbon, cut out and laid on a stroke.
import ./course { Course }
import ./line { Line }
import ./plan { Stretch }
import ./point { Point }
import ./ribbon { InkPoint, Ribbon, Strand }
import ./track { Track }

// What's left of a strand between two cuts. `origins` has each point's place in the example, and
// `course` the position on the stroke that it hangs from. Where the scissors went through it,
// `head` and `tail` say how far to the left of the guide it was. They are none where the example's
// own pen went down or came up.
pub data Piece { points: Line, origins: Line, course: Course, head: F64?, tail: F64? }
  where points.size >= 1

// A blot that hangs from this step of the stroke, and the same blot in the example.
pub data LaidBlot { points: Line, origins: Line, step: Int }

// `lines` has a piece of each running line, and `marks` has those of the separate marks. The blots
// are kept apart from the pieces, which are all that gets pulled and sewn.
pub data Patch {
  stretch: Stretch,
  lines: List<Piece> = [],
  marks: List<Piece> = [],
  blots: List<LaidBlot> = [],
}

pub fn Patch.pieces(self) -> List<Piece> { @lines + @marks }

// How far a place is from the nearest point of its ink.
pub fn Patch.distance(self, place: Point) -> F64 {
  distances = @lines.map(piece => distance_to(piece.points, place))
    + @marks.map(piece => distance_to(piece.points, place))
    + @blots.map(laid => distance_to(laid.points, place))
  distances.min() else F64.infinity()
}

fn distance_to(points: [Point], place: Point) -> F64 {
  points.map(point => point.distance(place)).min() else F64.infinity()
}

// How many of its separate marks were snipped at the cut before it, and at the cut after it.
pub fn Patch.heads(self) -> Size { @marks.count(piece => piece.head is not none) }

pub fn Patch.tails(self) -> Size { @marks.count(piece => piece.tail is not none) }

pub fn cut_out(source: Ribbon, stretch: Stretch, onto: Track) -> Patch {
  claim result.stretch == stretch
  claim is_cut_from(result, source)
  claim every laid in result.blots { is_copy_within(laid, source, stretch) }
  claim has_every_blot(result, source)

  lines = pieces_of(source.running_lines(), stretch, onto)
  marks = pieces_of(marks_in(source, stretch), stretch, onto)
  var blots = List<LaidBlot>()
  for dab in source.blots {
    if not is_within(dab.step, stretch) { continue }
    step = stretch.at + dab.step - stretch.from
    blots.push(LaidBlot { points: dab.hung_on(onto.stations[step]), origins: dab.origins, step })
  }

  Patch { stretch, lines, marks, blots }
}

// The patch has one piece of each strand that comes into its stretch, and no other.
pub spec fn is_cut_from(part: Patch, source: Ribbon) -> Bool {
  are_cut_from(part.lines, source.running_lines(), part.stretch)
    and are_cut_from(part.marks, marks_in(source, part.stretch), part.stretch)
}

pub spec fn are_cut_from(pieces: [Piece], strands: [Strand], stretch: Stretch) -> Bool {
  pieces.size == strands.size
    and every i in 0..pieces.size { is_piece_of(pieces[i], strands[i], stretch) }
}

pub proof fn count_snips(part: Patch, source: Ribbon) {
  require is_cut_from(part, source)
  claim part.heads() == source.marks_through(part.stretch.from)
  claim part.tails() == source.marks_through(part.stretch.from + part.stretch.length)

  snips_are_crossings(part.marks, marks_in(source, part.stretch), part.stretch)
  no_crossing_is_missed(source, part.stretch, part.stretch.from)

  // The same goes for the cut after the stretch.
  no_crossing_is_missed(source, part.stretch, part.stretch.from + part.stretch.length)
}

proof fn snips_are_crossings(pieces: [Piece], strands: [Strand], stretch: Stretch) {
  require are_cut_from(pieces, strands, stretch)
  claim pieces.count(piece => piece.head is not none)
    == strands.count(strand => ribbon.crosses(strand, stretch.from))
  claim pieces.count(piece => piece.tail is not none)
    == strands.count(strand => ribbon.crosses(strand, stretch.from + stretch.length))

  if pieces.size > 0 {
    snips_are_crossings(pieces[..pieces.size - 1], strands[..strands.size - 1], stretch)
  }
}

proof fn no_crossing_is_missed(source: Ribbon, stretch: Stretch, cut: Int) {
  require stretch.from <= cut <= stretch.from + stretch.length
  claim marks_in(source, stretch).count(strand => ribbon.crosses(strand, cut))
    == source.marks_through(cut)
}

// It's snipped just where its strand goes through the cuts. Between them, it has a point for each
// of the strand's in the stretch, which is traced to that one.
pub spec fn is_piece_of(piece: Piece, strand: [InkPoint], stretch: Stretch) -> Bool {
  inside = strand.filter(point => stretch.from <= point.step() < stretch.from + stretch.length)
  first = Int(piece.head is not none)
  (piece.head is not none) == ribbon.crosses(strand, stretch.from)
    and (piece.tail is not none) == ribbon.crosses(strand, stretch.from + stretch.length)
    and piece.points.size == piece.origins.size == first + inside.size + Int(piece.tail is not none)
    and every i, point in inside { identical(piece.origins[first + i], point.origin) }
}

fn marks_in(source: Ribbon, stretch: Stretch) -> List<Strand> {
  source.strands.filter(strand => {
    comes_into(strand, stretch) and not ribbon.is_running(strand, source.steps.size)
  })
}

fn comes_into(strand: [InkPoint], stretch: Stretch) -> Bool {
  // No ink in the stretch is left behind.
  claim if ribbon.goes_forward(strand) {
    result or every point in strand { not is_within(point.step(), stretch) }
  }

  ribbon.crosses(strand, stretch.from) or (strand.size > 0 and is_within(strand[0].step(), stretch))
}

fn pieces_of(strands: [Strand], stretch: Stretch, onto: Track) -> List<Piece> {
  claim are_cut_from(result, strands, stretch)

  strands.map(strand => piece_of(strand, stretch, onto))
}

fn piece_of(strand: [InkPoint], stretch: Stretch, onto: Track) -> Piece {
  claim is_piece_of(result, strand, stretch)

  head = ribbon.point_at(strand, stretch.from)
  tail = ribbon.point_at(strand, stretch.from + stretch.length)
  var inside = strand.filter(point => is_within(point.step(), stretch))
  if head is some(point) { inside.insert(0, point) }
  if tail is some(point) { inside.push(point) }

  shift = F64(stretch.at) - F64(stretch.from)
  Piece {
    points: inside.map(point => point.hung_on(onto, point.at + shift)),
    origins: inside.map(point => point.origin),
    course: inside.map(point => course.shifted(point.at, shift)),
    head: head?.across,
    tail: tail?.across,
  }
}

// The patch has as many blots as hang in its stretch.
pub spec fn has_every_blot(part: Patch, source: Ribbon) -> Bool {
  part.blots.size == source.blots.count(dab => is_within(dab.step, part.stretch))
}

// It has all the points of a blot that hangs in the stretch, and it's traced to that blot.
pub spec fn is_copy_within(laid: LaidBlot, source: Ribbon, stretch: Stretch) -> Bool {
  any dab in source.blots {
    is_within(dab.step, stretch)
      and laid.points.size == dab.outline.size
      and identical(laid.origins, dab.origins)
  }
}

fn is_within(step: Int, stretch: Stretch) -> Bool {
  stretch.from <= step < stretch.from + stretch.length
}
