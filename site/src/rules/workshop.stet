// Everything that the master has drawn and decided. The apprentices' work all follows from this.
import json { Json }
import ./blot
import ./drawing { Drawing }
import ./enlarge { Zeal }
import ./line { Line }
import ./masters_ink
import ./passage { Passage }
import ./point { Point }
import ./reading { Reading }
import ./samples { Sample }
import ./shapes { Shape }
import ./sheet
import ./track { Track }
import ./verdict { Verdict }

// These limits keep the page quick. The longest stroke would go right round the sheet.
pub const longest_stroke = 2400.0
pub const most_ink = 16_000.0
pub const most_strokes = 16
pub const most_apprentices = 12

const first_apprentices = 6

// This is half of the shortest stroke.
const fewest_steps = 5

pub type Refusal =
  | too_short
  | too_long
  | no_guide
  | out_of_ink
  | sheet_is_full
  | row_is_full
  | too_little_left

// The example is `guide` and `ink`, and `strokes` are on the apprentice's sheet. `handed` has, for
// each apprentice, the stroke that he decorates for his frame and hands to the next. `signers` has
// the apprentice who signed each signed stroke, by its place in `strokes`.
pub data Workshop {
  guide: Line,
  ink: List<Line>,
  strokes: List<Line>,
  handed: List<Line>,
  zeal: Zeal,
  verdicts: List<Verdict> = [],
  signers: Map<Size, Size> = Map(),
}

Workshop is Json

pub fn Workshop.new() -> Workshop {
  ring = Shape.ring.stroke()
  Workshop {
    guide: samples.guide(),
    ink: Sample.curls.ink(),
    strokes: [ring],
    handed: List.filled(first_apprentices, ring),
    zeal: 25,
  }
}

// Reads a saved workshop. It's none if the page couldn't have made it, as when it's been edited.
pub fn read(text: Str) -> Workshop? {
  shop = try json.try_decode<Workshop>(text)
  is_sound = (if shop.guide.is_empty() { shop.ink.is_empty() } else { is_stroke(shop.guide) })
    and shop.ink.all(it => is_on_sheet(it))
    and shop.ink_left() >= -1.0
    and shop.strokes.size <= most_strokes
    and 1 <= shop.handed.size <= most_apprentices
    and (shop.strokes + shop.handed).all(it => is_stroke(it))
    and shop.verdicts.all(it => shop.has_a_place_for(it))
    and shop.signers.all(
      (stroke, signer) => stroke < shop.strokes.size and signer < shop.handed.size
    )
  if is_sound { shop } else { none }
}

// Ink across the guide's gap may have changed its length since a verdict was given.
fn Workshop.has_a_place_for(self, given: Verdict) -> Bool {
  if given.apprentice >= @handed.size or @ink.is_empty() { return false }
  guide = Track.of(if given.apprentice == 0 { @guide } else { @handed[given.apprentice - 1] })
  steps = guide?.steps() else return false
  lies_within(given.passage, steps)
    or (given.apprentice == 0
      and lies_within(given.passage, example_of(@guide, @ink)?.guide.steps() else steps))
}

fn lies_within(stretch: Passage, steps: Int) -> Bool {
  stretch.from < steps and 1 <= stretch.to <= steps
}

fn is_on_sheet(points: [Point]) -> Bool { points.all(point => sheet.has(point)) }

fn is_stroke(points: [Point]) -> Bool {
  is_on_sheet(points) and track.shortest_stroke <= line.length(points) <= longest_stroke
}

// There's nothing to learn from until there's both a guide and some ink.
pub fn example_of(guide: [Point], ink: [Line]) -> Drawing? {
  if ink.is_empty() { return none }
  masters_ink.drawing(try Track.of(guide), ink)
}

pub fn Workshop.ink_left(self) -> F64 { most_ink - @ink.sum(stroke => line.length(stroke)) }

fn check_length(stroke: [Point]) {
  // There's still a line to decorate once the tremor has been taken out.
  claim if succeeds {
    Track.of(stroke) is some(found) and found.steps() >= fewest_steps
  }

  if line.length(stroke) > longest_stroke { fail Refusal.too_long }
  if (Track.of(stroke)?.steps() else 0) < fewest_steps { fail Refusal.too_short }
}

// The first stroke on a blank example is its guide, and the rest are ink.
pub fn Workshop.draw_on_example(edit self, stroke: Line) {
  claim if fails { identical(self, old self) }

  if @guide.is_empty() {
    check_length(stroke)
    @guide = stroke
  } else {
    if line.length(stroke) > @ink_left() { fail Refusal.out_of_ink }
    @ink.push(stroke)
  }
}

pub fn Workshop.blot(edit self, place: Point) {
  claim if fails { identical(self, old self) }

  if @guide.is_empty() { fail Refusal.no_guide }
  middle = sheet.kept_on(place, margin: blot.radius)
  @draw_on_example(blot.dropped_at(middle).map(point => sheet.kept_on(point)))
}

pub fn Workshop.use_sample(edit self, sample: Sample) {
  @guide = samples.guide()
  @ink = sample.ink()
  @verdicts = []
}

pub fn Workshop.wipe_ink(edit self) {
  @ink = []
  @verdicts = []
}

pub fn Workshop.clear_example(edit self) {
  @guide = []
  @wipe_ink()
}

pub fn Workshop.add_stroke(edit self, stroke: Line) {
  claim if fails { identical(self, old self) }
  claim if succeeds {
    identical(self, Workshop { ..old self, strokes: old @strokes + [stroke] })
  }

  check_length(stroke)
  if @strokes.size >= most_strokes { fail Refusal.sheet_is_full }
  @strokes.push(stroke)
}

// The shapes all go in the middle of the sheet, so each takes the place of the last.
pub fn Workshop.add_shape(edit self, shape: Shape) {
  // It doesn't take over a signature.
  claim if succeeds and (old self).signs_only_strokes() {
    @signs_only_strokes() and not @signers.has(@strokes.size - 1)
  }

  for i in reverse 0..@strokes.size {
    invariant if (old self).signs_only_strokes() { @signs_only_strokes() }

    if shapes.is_ready_made(@strokes[i]) { @remove_stroke(i) }
  }

  @add_stroke(shape.stroke())
}

spec fn Workshop.signs_only_strokes(self) -> Bool {
  every i: Size { i < @strokes.size or not @signers.has(i) }
}

// Its signature goes with it, and the later strokes keep theirs.
fn Workshop.remove_stroke(edit self, stroke: Size) {
  require stroke < @strokes.size
  claim @strokes.size == old @strokes.size - 1
  claim every i, kept in @strokes {
    identical(kept, (old @strokes)[if i < stroke { i } else { i + 1 }])
  }

  claim every i: Size {
    @signers.get(i) == (old @signers).get(if i < stroke { i } else { i + 1 })
  }

  _ = @strokes.remove(stroke)
  var signers = Map<Size, Size>()
  for i, signer in @signers {
    invariant every place: Size {
      was = if place < stroke { place } else { place + 1 }
      signers.get(place) == if _rest.has(was) { none } else { @signers.get(was) }
    }

    if i != stroke {
      signers[if i < stroke { i } else { i - 1 }] = signer
    }
  }

  @signers = signers
}

pub fn Workshop.clear_strokes(edit self) {
  claim @strokes.is_empty() and @signers.is_empty()

  @strokes.clear()
  @signers.clear()
}

// Gives a stroke to an apprentice, or with none, takes its signature off.
pub fn Workshop.sign(edit self, stroke: Size, signer: Size?) {
  require stroke < @strokes.size
  claim @signers.get(stroke) == signer

  // It changes no other stroke, no verdict, and nothing that a frame follows from.
  claim identical(self, Workshop { ..old self, signers: @signers })
  claim every other: Size {
    other == stroke or @signers.get(other) == (old @signers).get(other)
  }

  match signer {
    some(apprentice) => @signers[stroke] = apprentice
    none => _ = @signers.swap_remove(stroke)
  }
}

// Who decorates each stroke, while this apprentice is at the desk.
pub fn Workshop.makers(self, seated: Size) -> List<Size> {
  claim result.size == @strokes.size
  claim every stroke, maker in result { maker == (@signers.get(stroke) else seated) }

  List.filled_by(@strokes.size, stroke => @signers.get(stroke) else seated)
}

// Seating another apprentice never gives a signed stroke to someone else.
pub proof fn signatures_outlast_seating(shop: Workshop, seated: Size, other: Size) {
  claim every stroke in 0..shop.strokes.size {
    if shop.signers.has(stroke) { shop.makers(seated)[stroke] == shop.makers(other)[stroke] }
  }
}

// Hangs an apprentice's work on `stroke` in his frame, and sends that stroke on down the row. If
// he's the last, another is taken on to receive it.
pub fn Workshop.hand_on(edit self, giver: Size, stroke: Line) {
  require giver < @handed.size
  claim fails == (giver + 1 >= most_apprentices)
  claim if fails { identical(self, old self) }
  claim if succeeds { @handed.size == max(old @handed.size, giver + 2) }

  // Those before him aren't affected.
  claim every i in 0..giver { identical(@handed[i], old @handed[i]) }
  claim if succeeds {
    every i in giver..@handed.size { identical(@handed[i], stroke) }
  }

  if giver + 1 >= most_apprentices { fail Refusal.row_is_full }
  count = max(@handed.size, giver + 2)
  @handed.truncate(giver)
  @handed.grow_by(count - giver, stroke)
}

// Gives a verdict on `example`, which is the one that its apprentice has. It takes the place of any
// other on that stretch, and a praise takes the place of his last praise.
pub fn Workshop.judge(edit self, given: Verdict, example: Drawing) {
  claim if fails { identical(self, old self) and given.opinion == :scolding }
  claim if succeeds { @verdicts.has(given) }
  claim identical(self, Workshop { ..old self, verdicts: @verdicts })

  // Each apprentice takes one praise.
  claim if succeeds and given.opinion == :praise {
    every it in @verdicts {
      it == given or it.apprentice != given.apprentice or it.opinion != :praise
    }
  }

  // No other apprentice loses a verdict, and no scolding is lost from another stretch.
  claim every it in old @verdicts {
    if it.apprentice != given.apprentice
        or (it.opinion == :scolding and not it.passage.meets(given.passage)) {
      @verdicts.has(it)
    }
  }

  var verdicts = @verdicts.filter(it => {
    are_both_praise = it.opinion == :praise and given.opinion == :praise
    it.apprentice != given.apprentice or not (are_both_praise or it.passage.meets(given.passage))
  })

  verdicts.push(given)
  if given.opinion == :scolding {
    his = verdict.given_to(verdicts, given.apprentice)
    if Reading(example, given.apprentice > 0, verdicts: his).is_starved() {
      fail Refusal.too_little_left
    }
  }

  @verdicts = verdicts
}

pub fn Workshop.take_back(edit self, apprentice: Size, stretch: Passage) {
  @verdicts.retain(it => it.apprentice != apprentice or not it.passage.meets(stretch))
}

// Clears the verdicts of each heir for whom something upstream has changed since `before`. That's
// the master's example, the zeal, or an earlier apprentice's stroke or verdicts.
pub fn Workshop.clear_outdated_verdicts(edit self, before: Workshop) {
  claim identical(self, Workshop { ..old self, verdicts: @verdicts })
  claim every it in @verdicts { (old @verdicts).has(it) }
  claim every it in old @verdicts {
    is_outdated = it.apprentice > 0
      and (@guide != before.guide
        or @ink != before.ink
        or @zeal != before.zeal
        or any earlier in 0..it.apprentice { (old self).differs_for(before, earlier) })

    @verdicts.has(it) == not is_outdated
  }

  is_as_it_was = @guide == before.guide and @ink == before.ink and @zeal == before.zeal
  last = @verdicts.map(it => it.apprentice).max() else 0
  var kept = 0
  while is_as_it_was and kept < last and not @differs_for(before, kept) { kept += 1 }
  @verdicts.retain(it => it.apprentice <= kept)
}

// Whether an apprentice has another stroke or other verdicts in the other workshop.
fn Workshop.differs_for(self, other: Workshop, apprentice: Int) -> Bool {
  @handed.get(apprentice) != other.handed.get(apprentice)
    or verdict.given_to(@verdicts, apprentice) != verdict.given_to(other.verdicts, apprentice)
}
