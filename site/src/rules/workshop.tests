import ./fixtures { through }

const dash = through([(10, 10), (110, 10)])
const flick = through([(10, 10), (20, 10)])

test "a blank example takes a guide first, and then ink of any length" {
  var shop = Workshop()
  shop.clear_example()
  expect shop.draw_on_example(flick) fails Refusal.too_short
  expect shop.blot(Point(50.0, 50.0)) fails Refusal.no_guide
  shop.draw_on_example(dash)
  expect example_of(shop.guide, shop.ink) is none
  shop.draw_on_example(flick)
  shop.blot(Point(0.0, 0.0))
  expect shop.guide == dash and shop.ink.size == 2 and shop.ink[1].all(it => sheet.has(it))
  expect example_of(shop.guide, shop.ink) is not none
}

test "a hand that trembles on one spot hasn't drawn a line" {
  tremor = through(List.filled_by(70, i => (100 + i % 2 * 2, 200)))
  var shop = Workshop { ..Workshop(), guide: [], ink: [] }
  expect shop.draw_on_example(tremor) fails Refusal.too_short
  expect shop.add_stroke(tremor) fails Refusal.too_short

  // One that was saved before mustn't cost anyone the rest of their workshop.
  shop.strokes.push(tremor)
  expect read(json.encode(shop)) == shop
}

test "the ink runs out" {
  var shop = Workshop { ..Workshop(), ink: [] }
  for _ in 0..160 { shop.draw_on_example(dash) }
  expect shop.draw_on_example(flick) fails Refusal.out_of_ink
}

test "the sheet fills up" {
  var shop = Workshop { ..Workshop(), strokes: [] }
  for _ in 0..16 { shop.add_stroke(dash) }
  expect shop.add_stroke(dash) fails Refusal.sheet_is_full
  expect shop.add_shape(:heart) fails Refusal.sheet_is_full
}

test "a shape replaces the last shape, and leaves what was drawn by hand" {
  var shop = Workshop()
  shop.add_stroke(dash)
  shop.add_shape(:heart)
  expect shop.strokes == [dash, Shape.heart.stroke()]
}

test "the row grows only when its last apprentice hands something on" {
  var shop = Workshop()
  shop.hand_on(4, dash)
  expect shop.handed.map(stroke => stroke == dash) == [false, false, false, false, true, true]
  for giver in 5..11 { shop.hand_on(giver, dash) }
  expect shop.handed.size == 12
  expect shop.hand_on(11, dash) fails Refusal.row_is_full
}

test "a saved workshop reads back the same" {
  var shop = Workshop()
  shop.use_sample(each(Sample.all))
  shop.add_shape(each(Shape.all))
  shop.hand_on(5, dash)
  expect read(json.encode(shop)) == shop
}

test "a workshop that the page couldn't have made isn't read" {
  shop = Workshop()
  damaged = each(
    Workshop { ..shop, guide: [] },
    Workshop { ..shop, handed: [] },
    Workshop { ..shop, handed: [flick] },
    Workshop { ..shop, ink: [[Point(0.0, 0.0), Point(1e9, 0.0)]] },
    Workshop { ..shop, strokes: [List.filled(30, dash).flat_map(it => it)] },
  )
  expect read(json.encode(damaged)) is none
}

type Scrawl = List<(u8, u8)>

type Change = example(Scrawl) | blot(u8, u8) | stroke(Scrawl) | shape(Shape) | blank | hand_on(u8)

fn on_sheet(scrawl: Scrawl) -> Line { scrawl.map(((x, y)) => Point(F64(x) * 2.5, F64(y) * 1.7)) }

fn apply(edit shop: Workshop, change: Change) {
  match change {
    :example(scrawl) => shop.draw_on_example(on_sheet(scrawl))
    :blot(x, y) => shop.blot(on_sheet([(x, y)])[0])
    :stroke(scrawl) => shop.add_stroke(on_sheet(scrawl))
    :shape(shape) => shop.add_shape(shape)
    :blank => shop.clear_example()
    :hand_on(n) => if shop.strokes.last() is some(stroke) {
      shop.hand_on(Int(n) % shop.handed.size, copy stroke)
    }
  }
}

test "whatever is done, the workshop can be read back" (changes: List<Change>) {
  set_time_limit(120s)
  var shop = Workshop { guide: [], ink: [], strokes: [], handed: [dash], zeal: 0 }
  for change in changes {
    apply(edit shop, change) catch _ { continue }
  }

  expect read(json.encode(shop)) == shop
}
