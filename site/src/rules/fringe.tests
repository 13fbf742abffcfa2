import ./drawing { Drawing }
import ./fixtures { arc, dash, hoop, long_wave, on_the_long_guide, through, track_of }
import ./line { Line }
import ./masters_ink
import ./point { Point }

fn ribbon_of(ink: List<Line>) -> Ribbon { masters_ink.study(on_the_long_guide(ink)) }

test "the ragged ends of running lines are no strays" (first: u8, last: u8) {
  rail = dash(70 + Int(first) / 5, 570 - Int(last) / 5, 180)
  learned = ribbon_of([long_wave(90, 540), rail])
  expect learned.running_count() == 2 and learned.strays.is_empty()
}

test "a line with a wide gap runs off the ribbon at both ends, even beside another" {
  broken: List<Line> = [long_wave(70, 280), long_wave(340, 570)]
  learned = ribbon_of(broken + each(List<Line>(), [dash(70, 570, 180)]))
  expect learned.strays.is_empty()
  expect learned.marks_through(0) == 1 and learned.marks_through(learned.steps.size) == 1
}

test "a mark beyond a line with a wide gap is a stray too" {
  learned =
    ribbon_of([long_wave(70, 220), long_wave(270, 420), each(hoop(500, 220), dash(400, 470, 170))])
  expect learned.strays == [:past_the_line] and learned.strands.size == 2
}

test "a mark that goes out and back is one stray" {
  hairpin = through([(250, 206), (520, 206), (520, 200), (260, 200)])
  expect ribbon_of([long_wave(70, 570), hairpin]).strands.size == 3
  expect ribbon_of([long_wave(70, 480), hairpin]).strays == [:past_the_line]
}

test "no ink can reach a mark that's past the guide's own end" {
  strays = ribbon_of([long_wave(each(70, 160), 570), hoop(each(30, 610), 170)]).strays
  expect strays == [:past_the_guide]
}

fn hoop_at(middle: Point) -> Line {
  hoop(100, 100).map(it => it.plus(middle).minus(Point(100.0, 100.0)))
}

test "a mark in the gap of a closed guide's line is one stray, wherever the pencil went down" (
  start: u8,
  place: u8,
) {
  (round, from) = (arc(100.0, 1.0), Int(start) % 120)
  middle = arc(130.0, 1.0)[88 + Int(place) % 25]
  mark = hoop_at(middle)
  guide = track_of(round[from..] + round[1..from + 1])
  expect masters_ink.study(Drawing(guide, [arc(108.0, 0.66), mark])).strays == [:past_the_line]
}

test "nothing is a stray if the line goes right round" (place: u8) {
  mark = hoop_at(arc(130.0, 1.0)[Int(place) % 120])
  learned = masters_ink.study(Drawing(track_of(arc(100.0, 1.0)), [arc(108.0, 1.0), mark]))
  expect learned.strays.is_empty() and learned.strands.size > 1
}
