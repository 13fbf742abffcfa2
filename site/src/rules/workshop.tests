import ./fixtures { through }
import ./verdict { Opinion }

const dash = through([(10, 10), (110, 10)])
const flick = through([(10, 10), (20, 10)])

test "a blank example takes a guide first, and then ink of any length" {
  var shop = Workshop()
  shop.clear_example()
  expect shop.draw_on_example(flick) fails Refusal.too_short
  expect shop.blot(Point(50.0, 50.0)) fails Refusal.no_guide
  shop.draw_on_example(dash)
  expect example_of(shop.guide, shop.ink) is none
  shop.draw_on_example(flick)
  shop.blot(Point(0.0, 0.0))
  expect shop.guide == dash and shop.ink.size == 2 and shop.ink[1].all(it => sheet.has(it))
  expect example_of(shop.guide, shop.ink) is not none
}

test "a hand that trembles on one spot hasn't drawn a line" {
  tremor = through(List.filled_by(70, i => (100 + i % 2 * 2, 200)))
  var shop = Workshop { ..Workshop(), guide: [], ink: [] }
  expect shop.draw_on_example(tremor) fails Refusal.too_short
  expect shop.add_stroke(tremor) fails Refusal.too_short

  // One that was saved before mustn't cost anyone the rest of their workshop.
  shop.strokes.push(tremor)
  expect read(json.encode(shop)) == shop
}

test "the ink runs out" {
  var shop = Workshop { ..Workshop(), ink: [] }
  for _ in 0..160 { shop.draw_on_example(dash) }
  expect shop.draw_on_example(flick) fails Refusal.out_of_ink
}

test "the sheet fills up" {
  var shop = Workshop { ..Workshop(), strokes: [] }
  for _ in 0..16 { shop.add_stroke(dash) }
  expect shop.add_stroke(dash) fails Refusal.sheet_is_full
  expect shop.add_shape(:heart) fails Refusal.sheet_is_full
}

test "a shape replaces the last shape, and leaves what was drawn by hand" {
  var shop = Workshop()
  shop.add_stroke(dash)
  shop.add_shape(:heart)
  expect shop.strokes == [dash, Shape.heart.stroke()]
}

test "a signature stays with its own stroke, and goes when that's replaced or cleared" {
  var shop = Workshop()
  for _ in 0..3 { shop.add_stroke(dash) }
  shop.sign(0, 2)
  shop.sign(1, 3)
  shop.sign(3, 5)
  expect shop.makers(1) == [2, 3, 1, 5]
  shop.add_shape(each(Shape.ring, Shape.heart))
  expect shop.makers(1) == [3, 1, 5, 1]
  shop.sign(2, none)
  expect shop.makers(4) == [3, 4, 4, 4]
  shop.clear_strokes()
  shop.add_stroke(dash)
  expect shop.makers(0) == [0]
}

test "the row grows only when its last apprentice hands something on" {
  var shop = Workshop()
  shop.hand_on(4, dash)
  expect shop.handed.map(stroke => stroke == dash) == [false, false, false, false, true, true]
  for giver in 5..11 { shop.hand_on(giver, dash) }
  expect shop.handed.size == 12
  expect shop.hand_on(11, dash) fails Refusal.row_is_full
}

fn verdict_on(apprentice: Size, opinion: Opinion, from: Size) -> Verdict {
  Verdict { apprentice, opinion, passage: Passage { from, to: from + 10 } }
}

test "a verdict replaces any other on its stretch, and a praise replaces the last praise" {
  var shop = Workshop { ..Workshop(), verdicts: [verdict_on(1, :praise, 20)] }
  example = example_of(shop.guide, shop.ink) else panic("there's an example")
  for (opinion, from) in [
    (Opinion.praise, 20),
    (:scolding, 120),
    (:scolding, 150),
    (:praise, 155),
  ] {
    shop.judge(verdict_on(0, opinion, from), example)
  }

  expect shop.verdicts
    == [verdict_on(1, :praise, 20), verdict_on(0, :scolding, 120), verdict_on(0, :praise, 155)]
  shop.take_back(0, Passage { from: 20, to: 121 })
  expect shop.verdicts == [verdict_on(1, :praise, 20), verdict_on(0, :praise, 155)]
}

type Upheaval =
  | nothing
  | blot
  | zeal
  | shape
  | signature
  | same_stroke
  | other_stroke
  | verdict
  | sample
  | wipe
  | blank

test "a change clears the verdicts that rested on it, and no others" {
  before = Workshop { ..Workshop(), verdicts: List.filled_by(4, i => verdict_on(i, :praise, 20)) }
  (upheaval, left) = each(
    (Upheaval.nothing, 4),
    (Upheaval.shape, 4),
    (Upheaval.signature, 4),
    (Upheaval.same_stroke, 4),
    (Upheaval.other_stroke, 3),
    (Upheaval.verdict, 1),
    (Upheaval.blot, 1),
    (Upheaval.zeal, 1),
    (Upheaval.sample, 0),
    (Upheaval.wipe, 0),
    (Upheaval.blank, 0),
  )

  var shop = copy before
  match upheaval {
    :nothing => {}
    :shape => shop.add_shape(:heart)
    :signature => shop.sign(0, 1)
    :same_stroke => shop.hand_on(0, Shape.ring.stroke())
    :other_stroke => shop.hand_on(2, dash)
    :verdict => shop.take_back(1, Passage { from: 20, to: 30 })
    :blot => shop.blot(Point(50.0, 50.0))
    :zeal => shop.zeal = 30
    :sample => shop.use_sample(:curls)
    :wipe => shop.wipe_ink()
    :blank => shop.clear_example()
  }

  shop.clear_outdated_verdicts(before)
  expect shop.verdicts == before.verdicts[..left]
}

test "a workshop that was saved before there were verdicts still opens" {
  stroke = `[{"x":10,"y":10},{"x":110,"y":10}]`
  text = `{"guide":S,"ink":[S],"strokes":[],"handed":[S],"zeal":10}`.replace("S", stroke)
  expect read(text) == Workshop { guide: dash, ink: [dash], strokes: [], handed: [dash], zeal: 10 }
}

test "a workshop that was saved before there were signatures opens with none" {
  stroke = `[{"x":10,"y":10},{"x":110,"y":10}]`
  text = `{"guide":S,"ink":[S],"strokes":[S],"handed":[S,S],"zeal":10,"verdicts":[]}`
  expect read(text.replace("S", stroke))?.makers(1) == [1]
}

test "a saved workshop reads back the same" {
  var shop = Workshop()
  shop.use_sample(each(Sample.all))
  shop.add_shape(each(Shape.all))
  shop.hand_on(5, dash)
  shop.sign(0, 6)
  shop.verdicts = [verdict_on(0, :praise, 240), verdict_on(6, :scolding, 15)]
  expect read(json.encode(shop)) == shop
}

test "a workshop that the page couldn't have made isn't read" {
  shop = Workshop()
  damaged = each(
    Workshop { ..shop, guide: [] },
    Workshop { ..shop, handed: [] },
    Workshop { ..shop, handed: [flick] },
    Workshop { ..shop, verdicts: [verdict_on(6, :praise, 10)] },
    Workshop { ..shop, verdicts: [verdict_on(1, :praise, 230)] },
    Workshop { ..shop, ink: [], verdicts: [verdict_on(0, :scolding, 10)] },
    Workshop { ..shop, signers: Map.of([1], stroke => (Size(stroke), Size(0))) },
    Workshop { ..shop, signers: Map.of([6], signer => (Size(0), Size(signer))) },
    Workshop { ..shop, ink: [[Point(0.0, 0.0), Point(1e9, 0.0)]] },
    Workshop { ..shop, strokes: [List.filled(30, dash).flat_map(it => it)] },
  )
  expect read(json.encode(damaged)) is none
}

type Scrawl = List<(u8, u8)>

type Change =
  | example(Scrawl)
  | blot(u8, u8)
  | stroke(Scrawl)
  | shape(Shape)
  | blank
  | hand_on(u8)
  | sign(u8, u8?)
  | clear

fn on_sheet(scrawl: Scrawl) -> Line { scrawl.map(((x, y)) => Point(F64(x) * 2.5, F64(y) * 1.7)) }

fn apply(edit shop: Workshop, change: Change) {
  match change {
    :example(scrawl) => shop.draw_on_example(on_sheet(scrawl))
    :blot(x, y) => shop.blot(on_sheet([(x, y)])[0])
    :stroke(scrawl) => shop.add_stroke(on_sheet(scrawl))
    :shape(shape) => shop.add_shape(shape)
    :blank => shop.clear_example()
    :hand_on(n) => if shop.strokes.last() is some(stroke) {
      shop.hand_on(Int(n) % shop.handed.size, copy stroke)
    }
    :sign(n, signer) => if not shop.strokes.is_empty() {
      shop.sign(Int(n) % shop.strokes.size, signer.map(it => Size(Int(it) % shop.handed.size)))
    }
    :clear => shop.clear_strokes()
  }
}

test "whatever is done, the workshop can be read back" (changes: List<Change>) {
  set_time_limit(120s)
  var shop = Workshop { guide: [], ink: [], strokes: [], handed: [dash], zeal: 0 }
  for change in changes {
    apply(edit shop, change) catch _ { continue }
  }

  expect read(json.encode(shop)) == shop
}

test "whatever is done, each stroke has the signer that it was last given" (changes: List<Change>) {
  set_time_limit(120s)
  var shop = Workshop(), model: List<(Line, Int?)> = [(Shape.ring.stroke(), none)]
  for change in changes {
    apply(edit shop, change) catch _ { continue }
    match change {
      :stroke(scrawl) => model.push((on_sheet(scrawl), none))
      :shape(shape) => {
        model.retain(it => not shapes.is_ready_made(it.0))
        model.push((shape.stroke(), none))
      }
      :sign(n, signer) => if not model.is_empty() {
        model[Int(n) % model.size].1 = signer.map(it => Int(it) % shop.handed.size)
      }
      :clear => model.clear()
      else => {}
    }

    expect shop.strokes == model.map(it => it.0)
    expect shop.makers(99).map(it => Int(it)) == model.map(it => it.1 else 99)
  }
}
