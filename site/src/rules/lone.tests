// A lone mark reaches every frame that has room for it, whole, and no verdict splits it.
import ./drawing { Drawing }
import ./enlarge { Zeal }
import ./fixtures {
  Anywhere, Dashing, Figure, Style, Tangle, beside_the_long_wave, dash, hoop, long_wave,
  on_the_long_guide, praise_at, praise_for, row_of, tap_at, verdict_at, with_ink,
}
import ./line { Line }
import ./measures { copies_the_praise, is_in_every_frame, whole_copies }
import ./passage { Passage }
import ./point { Point }
import ./reading { Reading }
import ./shapes { Shape }
import ./slips { Slip }
import ./verdict { Verdict }

// A mark beside a guide, between two of its steps.
fn mark_beside(example: Drawing, from: Int, to: Int, across: F64) -> Line {
  List.filled_by(to - from + 1, i => {
    (place, heading) = example.guide.pose(F64(from + i))
    place.plus(heading.left().times(across))
  })
}

// Those that are at least as long as the Arch have room for three slips of any size.
type Stroke = plain(Figure) | tangled(Tangle)
type Strokes = List<Stroke> where 1 <= it.size <= 3

fn twelve_of(strokes: [Stroke], seed: u16) -> List<Line> {
  List.filled_by(12, i => {
    drawn = match strokes[i * strokes.size / 12] {
      :plain(figure) => figure.stroke(seed)
      :tangled(tangle) => tangle.stroke(seed)
    }

    if line.length(drawn) < 760.0 { Shape.all[Int(seed) % 5].stroke() } else { drawn }
  })
}

// The samples' guide turns its corner at about step 62, and ends at about step 255.
test "a lone mark is whole in every frame, beside a blot and a praised bit, on any strokes" (
  style: Style,
  size: (u8, u8, u8),
  extras: (u8?, u8?),
  strokes: Strokes,
  seed: u16,
  zeal: Zeal,
) {
  set_time_limit(120s)
  plain = style.example(seed)
  length = 14 + Int(size.0) * 56 / 255
  from = 76 + Int(size.1) * (170 - length) / 255
  across = F64(28 + Int(size.2) / 8) * (if seed % 2 == 0 { 1.0 } else { -1.0 })
  mark = mark_beside(plain, from, from + length, across)

  // Inside a bend, it may be too short to be lone.
  if line.length(mark) < 52.0 { return }
  var masters = with_ink(plain, [mark])
  if extras.0 is some(place) {
    masters =
      with_ink(masters, [tap_at(mark_beside(plain, 5 + Int(place) * 240 / 255, 250, 25.0)[0])])
  }

  verdicts: List<Verdict> = match extras.1 {
    some(place) => [praise_at(masters, 5 + Int(place) * 240 / 255)]
    none => []
  }

  row = row_of(masters, twelve_of(strokes, seed), 12, zeal: zeal, verdicts: verdicts)
  expect is_in_every_frame(row, mark)
  expect row.all(pupil => pupil.showpiece.running_count() >= 1)
  has_blots = not row[0].lesson.ribbon.blots.is_empty()
  expect row.all(pupil => pupil.showpiece.blots().is_empty() != has_blots)
}

test "each of two lone marks is in every frame, and no scrap of either" (
  lengths: (u8, u8),
  has_blot: Bool,
  strokes: Strokes,
  seed: u16,
  zeal: Zeal,
) {
  set_time_limit(120s)
  marks = [dash(100, 156 + Int(lengths.0) / 2, 180), dash(484 - Int(lengths.1) / 2, 540, 260)]
  blots: List<Line> = if has_blot { [tap_at(Point(320.0, 190.0))] } else { [] }
  row = row_of(beside_the_long_wave(marks + blots), twelve_of(strokes, seed), 12, zeal: zeal)
  (first, second) = (whole_copies(row, marks[0]), whole_copies(row, marks[1]))
  for i, pupil in row {
    expect not first[i].is_empty() and not second[i].is_empty()
    expect pupil.showpiece.threads().size == first[i].size + second[i].size
  }
}

test "a short mark that grows to be lone is kept from then on" (
  place: u8,
  is_hoop: Bool,
  strokes: Strokes,
  seed: u16,
  zeal: Zeal,
) {
  set_time_limit(120s)
  plain = Style.ready_made(:zigzag).example(0)
  from = 76 + Int(place) * 160 / 255
  short = mark_beside(plain, from, from + 9, if seed % 2 == 0 { 35.0 } else { -35.0 })
  middle = (short[0].x.to_int_clamped(0, 640), short[0].y.to_int_clamped(0, 440))
  mark = if is_hoop { hoop(middle.0, middle.1) } else { short }
  masters = with_ink(plain, [mark])
  var is_lone = false
  for pupil in row_of(masters, twelve_of(strokes, seed), 12, zeal: zeal) {
    source = pupil.lesson.reading.ribbon
    if marks(source, false).any(span => candidates_within(source, span).any(is_long)) {
      is_lone = true
    }

    if is_lone { expect not pupil.showpiece.threads().is_empty() }
  }
}

test "a lone long mark is in every frame, however it grows" (
  length: u8,
  place: u8,
  height: u8,
  shape: Shape,
  zeal: Zeal,
) {
  set_time_limit(120s)
  long = 52 + Int(length) * 248 / 255
  from = 90 + Int(place) * (460 - long) / 255
  masters = beside_the_long_wave([dash(from, from + long, 156 + Int(height) / 2)])
  for pupil in row_of(masters, [shape.stroke()], 8, zeal: zeal) {
    expect pupil.showpiece.running_count() == 1
    expect pupil.showpiece.ink()[1..].any(it => not line.is_loop(it))
  }
}

// The steps of each long mark, and the odd bits that have any of them.
fn slips_by_mark(plain: Reading) -> List<(Span, List<Slip>)> {
  plain.ribbon.strands
    .filter(strand => ribbon.lies_within(strand, plain.ribbon.steps.size))
    .map(strand => Span { from: strand[0].step(), to: strand[strand.size - 1].step() + 1 })
    .filter(mark => 12 <= mark.to - mark.from <= 72)
    .map(mark => (mark, plain.slips.filter(slip => slip.span.meets(mark))))
}

fn is_in_one_odd_bit(mark: Span, around: [Slip]) -> Bool {
  around.size == 1 and around[0].span.from <= mark.from and mark.to <= around[0].span.to
}

test "a lone mark that meets a praised copy stays whole in one odd bit, and is in every frame" {
  set_time_limit(120s)
  (mark, from, zeal, shapes) = each(
    // The two would be over 320 long.
    (dash(92, 278, 182), 84, 30, [Shape.ring, :heart]),
    (dash(133, 299, 173), 3, 40, [Shape.ring, :heart]),
    // It joins one of many copies, which don't all get a turn.
    (dash(348, 538, 183), 7, 5, [Shape.spiral, :spiral]),
    // It joins the copy that's on a corner.
    (dash(185, 279, 178), 99, 5, [Shape.spiral, :heart]),
  )

  (masters, strokes) = (beside_the_long_wave([mark]), shapes.map(it => it.stroke()))
  praise = praise_for(Passage { from, to: from + 10 })
  for pupil in row_of(masters, strokes, 12, zeal: zeal, verdicts: [praise]) {
    expect slips_by_mark(pupil.lesson.reading)
      .all(((own, around)) => is_in_one_odd_bit(own, around))
    expect copies_the_praise(pupil) and not pupil.showpiece.threads().is_empty()
  }
}

test "a lone mark stays lone beside a praised mark, however long the two are" {
  ink = [long_wave(70, 570), dash(85, 211, 185), dash(358, 554, 260)]
  praise = praise_for(Passage { from: 70, to: 123 })
  row = row_of(on_the_long_guide(ink), [Shape.heart.stroke()], 2, zeal: 15, verdicts: [praise])
  plain = row[1].lesson.reading
  expect plain.slips.map(slip => slip.standing) == [:inherited, :unjudged, :inherited]
  expect plain.slips[0].span.to == plain.slips[1].span.from and plain.slips[1].has_mark
}

test "no verdict on an heir's example splits a lone mark, or is split by it" (
  length: u8,
  place: u8,
  stretches: Anywhere,
) {
  set_time_limit(120s)
  long = 60 + Int(length) * 220 / 255
  from = 90 + Int(place) * (460 - long) / 255
  picture = Drawing { ..beside_the_long_wave([dash(from, from + long, 185)]), running: 1 }

  verdicts = stretches.map(((opinion, start, size)) => {
    first = Int(start) % 100
    Verdict {
      apprentice: 1,
      opinion,
      passage: Passage { from: first + 1, to: first + 2 + Int(size) % 20 },
    }
  })

  plain = Reading(picture, true, verdicts: verdicts)
  [(own, around)] = slips_by_mark(plain) else panic("one mark")
  expect is_in_one_odd_bit(own, around) and around[0].has_mark

  // Only a verdict that has some of the mark itself goes for the mark.
  is_judged = verdicts.any(
    it => plain.ribbon.steps[own.from..own.to].any(step => it.passage.has(step.origin))
  )
  expect (around[0].standing != :unjudged) == is_judged
  expect verdicts.all(given => plain.bits.count(bit => bit.passage.meets(given.passage)) == 1)
}

test "lone marks don't make a praised bit so long that it or a blot is lost" {
  set_time_limit(120s)
  (praised, zeal, shapes, has_blot) = each(
    // Marks run from each copy into the next.
    (Passage { from: 1, to: 44 }, 5, [Shape.arch, :spiral], false),
    // A break in the rhythm lies between a copy and a mark.
    (Passage { from: 94, to: 102 }, 10, [Shape.arch, :ring], false),
    // The blot is in a copy that takes up half of the Ring.
    (Passage { from: 49, to: 94 }, 20, [Shape.spiral, :ring], true),
  )

  var ink = Dashing.beside.ink()
  if has_blot { ink.push(tap_at(Point(485.0, 255.0))) }
  (masters, strokes) = (on_the_long_guide(ink), shapes.map(it => it.stroke()))
  for pupil in row_of(masters, strokes, 12, zeal: zeal, verdicts: [praise_for(praised)]) {
    expect copies_the_praise(pupil) and pupil.showpiece.blots().is_empty() != has_blot
    expect pupil.lesson.slips.all(slip => slip.span.length() < 176)
  }
}

test "a scolding takes in the whole of a lone mark that's drawn across its edge" {
  example = beside_the_long_wave([tap_at(Point(320.0, 190.0))])
  scolding = verdict_at(example, :scolding, 320, 190)
  more = with_ink(example, [dash(330, 450, 255)])
  expect row_of(more, [Shape.ring.stroke()], 1, verdicts: [scolding])[0].showpiece.ink().size == 1
  [bit] = Reading(more, false, verdicts: [scolding]).bits else panic("one outline")
  expect dash(330, 450, 255).all(point => bit.outline.has(point))
}
