// Follows each lone mark down a row, by what tracing shows.
import ./drawing { Drawing }
import ./enlarge { Zeal }
import ./fixtures {
  Figure, Style, Tangle, beside_the_long_wave, cornered, dash, hoop, praise_at, row_of, tap_at,
  through, track_of, with_ink,
}
import ./line { Line }
import ./measures { is_in_every_frame, whole_copies }
import ./point { Point }
import ./shapes { Shape }
import ./verdict { Verdict }

// A mark beside a guide, between two of its steps.
fn mark_beside(example: Drawing, from: Int, to: Int, across: F64) -> Line {
  List.filled_by(to - from + 1, i => {
    (place, heading) = example.guide.pose(F64(from + i))
    place.plus(heading.left().times(across))
  })
}

// Those that are at least as long as the Arch have room for three slips of any size.
type Stroke = plain(Figure) | tangled(Tangle)
type Strokes = List<Stroke> where 1 <= it.size <= 3

fn twelve_of(strokes: [Stroke], seed: u16) -> List<Line> {
  List.filled_by(12, i => {
    drawn = match strokes[i * strokes.size / 12] {
      :plain(figure) => figure.stroke(seed)
      :tangled(tangle) => tangle.stroke(seed)
    }

    if line.length(drawn) < 760.0 { Shape.all[Int(seed) % 5].stroke() } else { drawn }
  })
}

// The samples' guide turns its corner at about step 62, and ends at about step 255.
test "a lone mark is whole in every frame, beside a blot and a praised bit, on any strokes" (
  style: Style,
  size: (u8, u8, u8),
  extras: (u8?, u8?),
  strokes: Strokes,
  seed: u16,
  zeal: Zeal,
) {
  set_time_limit(120s)
  plain = style.example(seed)
  length = 14 + Int(size.0) * 56 / 255
  from = 76 + Int(size.1) * (170 - length) / 255
  across = F64(28 + Int(size.2) / 8) * (if seed % 2 == 0 { 1.0 } else { -1.0 })
  mark = mark_beside(plain, from, from + length, across)

  // Inside a bend, it may be too short to be lone.
  if line.length(mark) < 52.0 { return }
  var masters = with_ink(plain, [mark])
  if extras.0 is some(place) {
    masters =
      with_ink(masters, [tap_at(mark_beside(plain, 5 + Int(place) * 240 / 255, 250, 25.0)[0])])
  }

  verdicts: List<Verdict> = match extras.1 {
    some(place) => [praise_at(masters, 5 + Int(place) * 240 / 255)]
    none => []
  }

  row = row_of(masters, twelve_of(strokes, seed), 12, zeal: zeal, verdicts: verdicts)
  expect is_in_every_frame(row, mark)
  expect row.all(pupil => pupil.showpiece.running_count() >= 1)
  has_blots = not row[0].lesson.ribbon.blots.is_empty()
  expect row.all(pupil => pupil.showpiece.blots().is_empty() != has_blots)
}

test "each of two lone marks is in every frame, and no scrap of either" (
  lengths: (u8, u8),
  has_blot: Bool,
  strokes: Strokes,
  seed: u16,
  zeal: Zeal,
) {
  set_time_limit(120s)
  marks = [dash(100, 156 + Int(lengths.0) / 2, 180), dash(484 - Int(lengths.1) / 2, 540, 260)]
  blots: List<Line> = if has_blot { [tap_at(Point(320.0, 190.0))] } else { [] }
  row = row_of(beside_the_long_wave(marks + blots), twelve_of(strokes, seed), 12, zeal: zeal)
  (first, second) = (whole_copies(row, marks[0]), whole_copies(row, marks[1]))
  for i, pupil in row {
    expect not first[i].is_empty() and not second[i].is_empty()
    expect pupil.showpiece.threads().size == first[i].size + second[i].size
  }
}

test "a mark that's drawn on a corner is still saved for corners, by the heirs too" {
  set_time_limit(120s)
  (bent, lone) = (through([(75, 140), (75, 85), (130, 85)]), dash(300, 380, 80))
  masters = Drawing(track_of(cornered), [cornered, bent, lone])
  shapes = [Shape.frame, :frame, :ring]
  row = row_of(masters, shapes.map(it => it.stroke()), 3)
  expect whole_copies(row, bent).map(it => not it.is_empty()) == [true, true, false]
  expect is_in_every_frame(row, lone)
}

test "a short mark that grows to be lone is kept from then on" (
  place: u8,
  is_hoop: Bool,
  strokes: Strokes,
  seed: u16,
  zeal: Zeal,
) {
  set_time_limit(120s)
  plain = Style.ready_made(:zigzag).example(0)
  from = 76 + Int(place) * 160 / 255
  short = mark_beside(plain, from, from + 9, if seed % 2 == 0 { 35.0 } else { -35.0 })
  middle = (short[0].x.to_int_clamped(0, 640), short[0].y.to_int_clamped(0, 440))
  mark = if is_hoop { hoop(middle.0, middle.1) } else { short }
  masters = with_ink(plain, [mark])
  var is_lone = false
  for pupil in row_of(masters, twelve_of(strokes, seed), 12, zeal: zeal) {
    source = pupil.lesson.reading.ribbon
    if marks(source, false).any(span => candidates_within(source, span).any(is_long)) {
      is_lone = true
    }

    if is_lone { expect not pupil.showpiece.threads().is_empty() }
  }
}
