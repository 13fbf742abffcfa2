import ./fixtures { arc, ruler, tap_at, track_of, waves, with_ink }
import ./measures { is_inside }
import ./point { Point }

fn with_blots(example: Drawing, places: [Point]) -> Drawing {
  with_ink(example, places.map(it => tap_at(it)))
}

// For each outline in turn, which of these places are inside it.
fn places_in(bits: [Bit], places: [Point]) -> List<List<Point>> {
  bits.map(bit => places.filter(place => is_inside(place, bit.outline.line())))
}

test "the bits are in order along the guide, and blots on one stretch share an outline" {
  [a, b, c] = [Point(400.0, 170.0), Point(200.0, 170.0), Point(204.0, 235.0)] else panic("three")
  bits = Reading(with_blots(waves(), [a, b, c]), false).bits
  expect places_in(bits, [a, b, c]) == [[b, c], [a]]
}

test "on a ring they're numbered from where the pencil went down, wherever he cuts it open" {
  ring = Drawing(track_of(arc(120.0, 1.0)), [arc(130.0, 1.0)])
  places = [arc(150.0, 1.0)[each(10, 30)], arc(150.0, 1.0)[each(50, 100)]]
  expect places_in(Reading(with_blots(ring, places), false).bits, places)
    == [[places[0]], [places[1]]]
}

test "a tag is on the sheet, and covers no ink" {
  example = with_blots(waves(), [Point(each(100.0, 300.0), each(7.0, 170.0, 205.0, 433.0))])
  outlines = Reading(example, false).bits.map(bit => bit.outline)
  [tag] = outline.tag_places(outlines, example.ink()) else panic("one tag")
  expect 14.0 <= tag.y <= 426.0
  expect example.ink().flat_map(it => it).all(point => point.distance(tag) > 14.0)
}

test "a tap on ordinary ink picks 40 of the guide, clear of the odd bits and the ribbon's ends" {
  plain = Reading(with_blots(waves(), [Point(300.0, 170.0)]), false)
  expect plain.bits.map(bit => bit.passage) == [Passage { from: 45, to: 55 }]
  (x, from) = each((201.0, 20), (105.0, 1), (275.0, 35), (301.0, 45), (325.0, 55))
  expect plain.passage_near(Point(x, 200.0)) == Passage { from, to: from + 10 }
}

test "a tap picks nothing on bare paper, or on ink that he leaves out" {
  example = with_blots(Drawing(ruler(), [fixtures.wave(100, 300, 10.0)]), [Point(450.0, 180.0)])
  expect Reading(example, false).passage_near(each(Point(200.0, 240.0), Point(450.0, 180.0)))
    is none
}
