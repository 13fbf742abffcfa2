// What a row of apprentices draws, once the master has praised and scolded.
import ./corners
import ./drawing { Drawing }
import ./enlarge { Zeal }
import ./fixtures {
  Across, Anywhere, Corners, Dashing, Figure, Style, arc, beside_the_long_wave, dash, hoop,
  long_wave, on_the_long_guide, praise_for, row_of, scrawl, tap_at, track_of, verdict_at, with_ink,
}
import ./lesson { Lesson }
import ./line
import ./measures { copies_the_praise, is_inside, traced_lines }
import ./point { Point }
import ./reading { Bit, Reading }
import ./row { Apprentice, Row }
import ./shapes { Shape }
import ./track { Track }
import ./work { Work }

// A blot or a hoop beside a guide: how far along it is, and how far to the left.
data Extra { is_blot: Bool, along: u8, across: Across }
type Extras = List<Extra> where it.size <= 3

fn with_extras(example: Drawing, extras: [Extra]) -> Drawing {
  added = extras.map(extra => {
    (foot, heading) = example.guide.pose(F64(extra.along) / 255.0 * F64(example.guide.steps()))
    place = foot.plus(heading.left().times(F64(extra.across)))
    if extra.is_blot {
      tap_at(place)
    } else {
      hoop(place.x.to_int_clamped(0, 640), place.y.to_int_clamped(0, 440))
    }
  })

  with_ink(example, added)
}

fn ring_by_pip(example: Drawing, verdicts: [Verdict]) -> Work {
  work.decorate(Lesson(example, verdicts: verdicts), track_of(Shape.ring.stroke()))
}

// He copied nothing inside a scolded outline, unless another outline has it too.
fn heeds_his_scoldings(pupil: Apprentice) -> Bool {
  bits = pupil.lesson.reading.bits
  scolded = bits.filter(bit => bit.standing == :scolded).map(bit => bit.outline.line())
  traced_lines(pupil).flat_map(it => it.1).all(point => {
    not scolded.any(it => is_inside(point, it))
      or bits.any(bit => bit.standing != :scolded and bit.outline.has(point, slack: 4.0))
  })
}

fn closes_his_lines(pupil: Apprentice) -> Bool {
  done = pupil.showpiece
  lines = done.ink()[..done.running_count()]
  not lines.is_empty() and lines.all(it => line.is_loop(it) == done.guide.is_closed)
}

// The example that the row's next apprentice will get.
fn next_example(masters: Drawing, row: Row) -> Drawing {
  row.apprentices.last()?.showpiece.drawing() else masters
}

test "scolded ink is never copied, the outlines stay as they were, and lines still close" (
  style: Style,
  extras: Extras,
  figure: Figure,
  seed: u16,
  zeal: Zeal,
  choices: (u8, u8, u8),
) {
  set_time_limit(120s)
  masters = with_extras(style.example(seed), extras)
  var row = Row(masters, zeal)

  // Each bit of a choice says whether to scold one of an apprentice's outlines.
  for apprentice, choice in [choices.0, choices.1, choices.2] {
    example = next_example(masters, row)
    unjudged = Reading(example, apprentice > 0).bits
    var verdicts = List<Verdict>()
    for i, bit in unjudged {
      if (choice >> (i % 8)) & 1 == 1 { continue }
      verdicts.push(Verdict { apprentice, opinion: :scolding, passage: bit.passage })
      if Reading(example, apprentice > 0, verdicts: verdicts).is_starved() { _ = verdicts.pop() }
    }

    row.take_on(track_of(figure.stroke(seed)), verdicts: verdicts)
    pupil = row.apprentices[apprentice]
    expect heeds_his_scoldings(pupil) and closes_his_lines(pupil)
    expect pupil.lesson.reading.bits == unjudged.map(bit => {
      if verdicts.any(it => it.passage == bit.passage) {
        Bit { ..bit, standing: :scolded }
      } else {
        bit
      }
    })
  }
}

test "a scolding covers a blot that's added there, but not one that's just beside it" {
  example = beside_the_long_wave([tap_at(Point(320.0, 190.0))])
  scolding = verdict_at(example, :scolding, 320, 190)
  (x, is_copied) = each((305.0, false), (335.0, false), (290.0, true), (350.0, true))
  more = with_ink(example, [tap_at(Point(x, 250.0))])
  expect ring_by_pip(more, [scolding]).blots().is_empty() != is_copied
}

test "a scolded blot just past the line's end stays scolded when the line is inked on" {
  example = on_the_long_guide([long_wave(70, 430), tap_at(Point(442.0, 190.0))])
  scolding = verdict_at(example, :scolding, 442, 190)
  more = with_ink(example, [long_wave(430, 570)])
  expect ring_by_pip(more, [scolding]).blots().is_empty()
}

test "a verdict on a ring keeps its one outline, wherever new ink would have had it cut open" {
  round = arc(150.0, 1.0)
  example = Drawing(track_of(arc(120.0, 1.0)), [arc(130.0, 1.0), tap_at(round[0])])
  scolding = Verdict { apprentice: 0, opinion: :scolding, passage: Passage(example.guide, 85, 105) }
  bits = Reading(example, false, verdicts: [scolding]).bits
  expect bits.filter(bit => bit.standing == :scolded).map(bit => bit.passage) == [scolding.passage]
}

test "a scolding has to leave 40 of the guide in one piece, with ink on it" {
  (ink, from, is_starved) = each(
    (long_wave(70, 570), 12, false),
    (long_wave(70, 570), 6, true),
    (hoop(100, 190), 60, false),
    (hoop(500, 190), 60, true),
  )
  scolding = Verdict {
    apprentice: 0,
    opinion: :scolding,
    passage: Passage { from: from + 2, to: 125 },
  }

  expect Reading(on_the_long_guide([ink]), false, verdicts: [scolding]).is_starved() == is_starved
}

test "if new ink leaves nothing but what was scolded, he draws nothing, and nor do his heirs" {
  example = on_the_long_guide([dash(100, 300, 190), tap_at(Point(500.0, 190.0))])
  scoldings = [
    Verdict { apprentice: 0, opinion: :scolding, passage: Passage { from: 0, to: 70 } },
    Verdict { apprentice: 0, opinion: :scolding, passage: Passage { from: 100, to: 115 } },
  ]
  row = row_of(example, [Shape.ring.stroke()], 2, verdicts: scoldings)
  expect row.all(pupil => pupil.showpiece.ink().is_empty())
  expect row[0].lesson.reading.bits.map(bit => bit.standing) == [:scolded, :scolded]
}

// Whether any stretch of his work starts or stops inside one.
fn cuts_the_praise(pupil: Apprentice) -> Bool {
  cuts =
    pupil.showpiece.patches.flat_map(it => [it.stretch.from, it.stretch.from + it.stretch.length])
  pupil.lesson.slips.any(
    slip => slip.is_praised() and cuts.any(cut => slip.span.from < cut < slip.span.to)
  )
}

test "a praised bit is copied whole, and so is a lone blot" (
  style: Style,
  extras: Extras,
  shape: Shape,
  seed: u16,
  choice: u8,
) {
  set_time_limit(120s)
  example = with_extras(style.example(seed), extras)
  bits = Reading(example, false).bits
  bit = bits.get(Int(choice) % max(bits.size, 1)) else return
  pip = row_of(example, [shape.stroke()], 1, verdicts: [praise_for(bit.passage)])[0]
  is_saved =
    pip.lesson.slips.any(it => it.is_praised() and corners.needs_a_warning(it, pip.lesson.ribbon))
  expect copies_the_praise(pip) or is_saved
  expect not cuts_the_praise(pip) and closes_his_lines(pip)
  expect pip.showpiece.blots().is_empty() == pip.lesson.ribbon.blots.is_empty()
}

type Shapes = List<Shape> where 1 <= it.size <= 3

// The praise goes to an odd bit or to ordinary ink, about as often each.
test "a praised bit and a lone blot both reach every later frame" (
  style: Style,
  extras: Extras,
  shapes: Shapes,
  seed: u16,
  zeal: Zeal,
  choice: u8,
) {
  set_time_limit(120s)
  masters = with_extras(style.example(seed), extras)
  judged = Int(seed) % 3
  var row = Row(masters, zeal)
  for apprentice in 0..8 {
    var verdicts = List<Verdict>()
    if apprentice == judged {
      plain = Reading(next_example(masters, row), apprentice > 0)
      ink = plain.ribbon.ink_by_step().flat_map(it => it)
      tapped = plain.passage_near(ink[Int(choice) * ink.size / 256]) else panic("he copies it")
      outlined = plain.bits.get(Int(choice) % (2 * plain.bits.size + 1))?.passage
      verdicts.push(Verdict { apprentice, opinion: :praise, passage: outlined else tapped })
    }

    row.take_on(track_of(shapes[apprentice * shapes.size / 8].stroke()), verdicts: verdicts)
  }

  first = row.apprentices[judged].lesson
  if first.slips.any(it => it.is_praised() and corners.needs_a_warning(it, first.ribbon)) { return }
  for pupil in row.apprentices[judged..] {
    expect copies_the_praise(pupil) and not cuts_the_praise(pupil) and closes_his_lines(pupil)
    expect pupil.showpiece.blots().is_empty() == row.apprentices[0].lesson.ribbon.blots.is_empty()
  }
}

// How wide the widest of his hoops is.
fn widest_hoop(pupil: Apprentice) -> F64 {
  pupil.showpiece.threads().map(it => line.length(it.line()) / 3.14).max() else 0.0
}

test "a praised hoop grows by the zeal beside a more striking slip, even from the line's very end" {
  set_time_limit(120s)
  x = each(70, 200, 570)
  example = beside_the_long_wave([hoop(x, 195), tap_at(Point(380.0, 290.0))])
  verdicts = [verdict_at(example, :praise, x, 195)]
  row = row_of(example, [Shape.ring.stroke()], 4, zeal: 20, verdicts: verdicts)
  for i, pupil in row { expect widest_hoop(pupil).is_near(30.0 * (1.2).powi(i), 1.5) }
}

test "a new praise replaces what an heir inherited, and a scolding outweighs it" {
  set_time_limit(120s)
  example = beside_the_long_wave([hoop(200, 185), tap_at(Point(380.0, 190.0))])
  verdicts = [verdict_at(example, :praise, 200, 185)]
  picture = row_of(example, [Shape.ring.stroke()], 1, verdicts: verdicts)[0].showpiece.drawing()
  bits = Reading(picture, true).bits
  expect bits.map(bit => bit.standing) == [:inherited, :unjudged, :inherited, :inherited]

  (opinion, i, standings) = each(
    (Opinion.praise, 1, [Standing.unjudged, :praised, :unjudged, :unjudged]),
    (Opinion.scolding, 2, [Standing.inherited, :unjudged, :scolded, :inherited]),
  )
  given = Verdict { apprentice: 1, opinion, passage: bits[i].passage }
  expect Reading(picture, true, verdicts: [given]).bits.map(bit => bit.standing) == standings
}

test "a praised hoop stays praised where it's nearer to another part of the stroke" {
  set_time_limit(120s)
  example = beside_the_long_wave([hoop(300, 165)])
  stroke = each(Shape.spiral.stroke(), Figure.eight.stroke(7), Figure.star.stroke(7))
  row = row_of(example, [stroke], 6, verdicts: [verdict_at(example, :praise, 300, 165)])
  for pupil in row[1..] {
    praised = pupil.lesson.reading.bits.filter(bit => bit.standing == :inherited)
    expect praised.all(
      bit => pupil.example.ink()[1..].any(ink => ink.all(it => bit.outline.has(it)))
    )
    expect copies_the_praise(pupil)
  }
}

// Ink that's added later can leave a verdict anywhere on the guide, over any ink or none.
test "any verdicts on any scrawl can be learned from and handed on" (
  guide: Corners,
  is_closed: Bool,
  ink: (Corners, Corners),
  extras: Extras,
  stretches: Anywhere,
  stroke: Corners,
) {
  set_time_limit(120s)
  plain = scrawl(guide)
  under = Track.of(if is_closed { plain + plain[..min(plain.size, 1)] } else { plain }) else return
  verdicts = stretches.map(((opinion, start, length)) => {
    from = Int(start) % under.steps()
    to = from
      + 1
      + Int(length) % (if under.is_closed { under.steps() } else { under.steps() - from })
    Verdict { apprentice: 0, opinion, passage: Passage(under, from, to) }
  })

  var row = Row(with_extras(Drawing(under, [scrawl(ink.0), scrawl(ink.1)]), extras), 40)
  onto = Track.of(scrawl(stroke)) else track_of(arc(60.0, 1.0))
  row.take_on(onto, verdicts: verdicts)
  for _ in 0..2 { row.take_on(onto) }
  for pupil in row.apprentices {
    ink_drawn = pupil.showpiece.ink()
    expect ink_drawn.all(it => it.all(point => point.distance(Point(64.0, 64.0)) < 600.0))
    expect ink_drawn[..pupil.showpiece.running_count()].all(
      it => line.is_loop(it) or not onto.is_closed
    )
  }

  // Each verdict has an outline, by which it can be taken back.
  bits = row.apprentices[0].lesson.reading.bits
  expect verdicts.all(
    given => bits.any(bit => bit.standing != :unjudged and bit.passage.meets(given.passage))
  )
}

test "praise is handed down among long marks, and never grows too long for the Ring" (
  dashing: Dashing,
  extras: Extras,
  shapes: Shapes,
  zeal: Zeal,
  choice: u8,
) {
  set_time_limit(120s)
  example = with_extras(on_the_long_guide(dashing.ink()), extras)
  plain = Reading(example, false)
  ink = plain.ribbon.ink_by_step().flat_map(it => it)
  tapped = plain.passage_near(ink[Int(choice) * ink.size / 256]) else panic("he copies it")
  strokes = shapes.map(it => it.stroke())
  for pupil in row_of(example, strokes, 8, zeal: zeal, verdicts: [praise_for(tapped)]) {
    expect copies_the_praise(pupil)
    expect pupil.lesson.slips.all(slip => slip.span.length() < 176)
  }
}

test "scolding any bit on an heir's example changes no outline, among long marks and praise" {
  set_time_limit(120s)
  (dashing, from) = each((Dashing.beside, 1), (Dashing.beside, 49), (Dashing.second_line, 1))
  strokes = [Shape.spiral, :ring].map(it => it.stroke())
  praise = praise_for(Passage { from, to: from + 43 })
  row = row_of(on_the_long_guide(dashing.ink()), strokes, 3, zeal: 20, verdicts: [praise])
  for pupil in row[1..] {
    stretches = pupil.lesson.reading.bits.map(bit => bit.passage)
    for stretch in stretches {
      scolding = Verdict { apprentice: 1, opinion: :scolding, passage: stretch }
      expect Reading(pupil.example, true, verdicts: [scolding]).bits.map(bit => bit.passage)
        == stretches
    }
  }
}
