import ./fixtures { arc, diamond, ruler, through, track_of, wave, wave_round, waves_with_a_diamond }
import ./lesson { Lesson }
import ./point { Point }
import ./work

test "a line above the guide is learned as that far to the left" {
  learned = study(Drawing(ruler(), [through([(100, 188), (500, 188)])]))
  expect learned.strands.size == 1
  expect learned.strands[0].all(point => point.across.is_near(12.0, 0.001))
}

test "marks that are hung back on their own guide land where they were drawn" {
  guide = track_of(arc(120.0, 0.6))
  learned = study(Drawing(guide, [arc(140.0, each(0.6, 0.3)), diamond()]))
  first = F64(learned.steps[0].origin)
  for point in learned.strands.flat_map(strand => strand) {
    expect point.hung_on(guide, first + point.at).distance(point.origin) < 0.2
  }
}

test "a wave crosses every cut once, whichever end it was drawn from" {
  ink = if each(true, false) { wave(100, 500, 10.0) } else { wave(100, 500, 10.0).reversed() }
  learned = study(Drawing(ruler(), [ink]))
  expect learned.steps.size >= 98
  expect ribbon.crossings(learned.strands, learned.steps.size).all(cut => cut.size == 1)
}

test "the undecorated ends of the guide are left off" {
  learned = study(Drawing(ruler(), [wave(200, 400, 10.0)]))
  expect learned.steps.first()?.origin == 26 and learned.steps.last()?.origin == 74
}

test "a diamond hangs from one place" {
  learned = study(waves_with_a_diamond())
  strand = learned.strands[1]
  expect strand.all(point => point.at == strand[0].at)
  expect (strand[0].at + F64(learned.steps[0].origin)).is_near(50.0, 0.5)
}

test "with only a diamond, the whole guide is the pattern" {
  expect study(Drawing(ruler(), [diamond()])).steps.size == 100
}

test "ink that goes round a ring is unrolled into one line" {
  ink = arc(120.0, 1.0)
  learned = study(Drawing(track_of(arc(100.0, 1.0)), [ink[60..] + ink[1..61]]))
  expect learned.strands.size == 1 and learned.steps.size >= 150
  expect ribbon.crossings(learned.strands, learned.steps.size).all(cut => cut.size == 1)
  expect learned.strands.all(strand => strand.all(point => point.across.is_near(20.0, 2.0)))
}

test "a long mark that starts beside a closed line's own start isn't taken for more of that line" {
  round = arc(104.0, 1.0)[..120] + [arc(104.0, 1.0)[0]]
  mark = arc(116.0, 1.0)[118..] + arc(116.0, 1.0)[1..15]
  learned = study(Drawing(track_of(arc(100.0, 1.0)), [round, mark]))
  [running] = learned.running_lines() else panic("one running line")
  expect running.all(it => it.across.is_near(4.0, 1.0))
}

test "a mark at the start of a closed guide is one odd bit" {
  mark = through([(285, 100), (300, 75), (315, 100), (300, 108), (285, 100)])
  example = Drawing(track_of(arc(100.0, 1.0)), [wave_round(0.5, 1.5), mark])
  expect Lesson(example).odd_bits == 1
}

test "it doesn't matter where on a closed guide the pencil went down" (start: u8, share: u8) {
  set_time_limit(120s)
  round = arc(100.0, 1.0)
  from = Int(start) % 120
  guide = track_of(round[from..] + round[1..from + 1])
  inked = if share < 192 { 0.4 + F64(share) / 400.0 } else { 1.0 }
  mark = fixtures.diamond().map(point => point.plus(Point(0.0, -78.0)))
  learned = Lesson(Drawing(guide, [wave_round(-inked / 2.0, inked / 2.0), mark]))
  expect learned.odd_bits == 1

  done = work.decorate(learned, track_of(arc(150.0, 1.0)))
  expect done.running_count() == 1 and done.ink().size > 1

  // Each stretch is still traced to the right part of the guide.
  for part in done.patches {
    expect guide.stations[done.origins[part.stretch.at]].point.distance(part.lines[0].origins[0])
      < 12.0
  }
}
