// What an apprentice has learned from his example, and how he chooses from it for a stroke.
import ./blot
import ./choice { Choice }
import ./corners
import ./drawing { Drawing }
import ./dues
import ./enlarge { Zeal }
import ./joins
import ./misfits
import ./reading { Reading }
import ./ribbon { Ribbon }
import ./slips { Slip }
import ./tally { Tally }
import ./track { Track }
import ./verdict { Verdict }
import ./wishes

// `slips_per_step` is how often he means to repeat his favorites among the slips. The blots that
// are left out are those beyond the ends of the example's running lines. `odd_bits` counts those
// that aren't praised or scolded, and `corner_bits` those of them that he's saving for corners. The
// scolded slips are only in `reading`.
pub type Lesson {
  pub readonly reading: Reading,
  pub readonly ribbon: Ribbon,
  pub readonly slips: List<Slip>,
  pub readonly odd_bits: Int,
  pub readonly corner_bits: Int,
  pub readonly blots_left_out: Int,
  favorites: List<Slip>,
  slips_per_step: F64,
  fewest_slips: Int,
  joins: List<List<F64>>,
  levers: List<F64>,
  tally: Tally,
}
  claim @joins.size == @ribbon.steps.size and @tally.is_of(@ribbon)
  claim every strand in @ribbon.strands { ribbon.goes_forward(strand) }
  claim every s, step in @ribbon.steps {
    not (@tally.may_copy[s] and verdict.is_scolded(@reading.verdicts, step.origin))
  }

// Zeal makes the slips both larger and more frequent.
pub fn Lesson.new(
  example: Drawing,
  zeal: Zeal = 0,
  is_heir: Bool = false,
  verdicts: [Verdict] = [],
) -> Lesson {
  claim every dab in result.ribbon.blots { example.has(dab.origins) }
  claim result.reading.verdicts == verdicts

  plain = Reading(example, is_heir, verdicts: verdicts)
  (enlarged, all_slips) = enlarge.enlarged(plain.ribbon, plain.slips, zeal)
  found = all_slips.filter(slip => slip.standing != :scolded)

  // New ink can shorten the ribbon, until there's nothing on it but what was scolded.
  var source = if enlarged.steps.any(it => plain.allows(it.origin)) {
    enlarged
  } else {
    enlarged.emptied()
  }

  counted = tally.tally_up(edit source, source.steps.map(it => plain.allows(it.origin)))
  favorites = if zeal > 0 { wishes.favorites_among(found) } else { found }

  // Dots are out of step with the line beside them, so every join seems odd. If he made up for each
  // with a copy of his favorite, those would soon crowd out the dots.
  is_out_of_step = source.is_dotted and source.running_count() > 0
  wanted = ((if is_out_of_step { favorites.size } else { found.size }) * (100 + zeal)).ceil_div(100)
  slips_per_step = F64(wanted) / F64(example.guide.steps())

  // With no zeal he promises to keep every slip, and a drawn mark would be missed if he didn't.
  has_marks = source.strands.size > source.running_count()
  fewest_slips = if zeal == 0 and has_marks { found.size } else { 0 }
  cuts = ribbon.crossings(source.strands, source.steps.size)
  unjudged = found.filter(slip => slip.standing == :unjudged)
  Lesson {
    reading: plain,
    joins: joins.costs(source, cuts, all_slips),
    levers: ribbon.levers(cuts),
    tally: counted,
    ribbon: source,
    slips: found,
    odd_bits: slips.odd_bits(unjudged, is_heir),
    corner_bits: slips.odd_bits(
      unjudged.filter(slip => corners.needs_a_warning(slip, source)),
      is_heir,
    ),
    blots_left_out: example.lines.count(it => blot.is_blot(it.points)) - enlarged.blots.size,
    favorites,
    slips_per_step,
    fewest_slips,
  }
}

// Chooses a step of the ribbon for each step of a stroke, for a similar bend and smooth joins.
pub fn Lesson.choose(self, stroke: Track) -> List<Size> {
  claim result.size == stroke.steps()
  claim every step in result { step < @ribbon.steps.size }

  // None of them came from a stretch that was scolded.
  claim every step in result {
    not verdict.is_scolded(@reading.verdicts, @ribbon.steps[step].origin)
  }

  // As many cut ends leave each step as arrive at the next, all the way round a ring.
  claim every t in 1..result.size {
    @ribbon.marks_through(result[t - 1] + 1) == @ribbon.marks_through(result[t])
  }

  claim if stroke.is_closed {
    @ribbon.marks_through(result[result.size - 1] + 1) == @ribbon.marks_through(result[0])
  }

  count = (@slips_per_step * F64(stroke.steps())).round().to_int_clamped(1, 1000)
  wished = wishes.spread(@ribbon, @levers, @favorites, max(count, @fewest_slips), stroke)

  costs = misfits.costs(@ribbon, @levers, @favorites, wished, stroke)
  var choice = Choice(@joins, @tally, costs, stroke.is_closed)

  // Verdicts and heirlooms can leave so few ways to what's due that the search misses them.
  if @reading.bits.any(bit => bit.standing != :unjudged) or not @ribbon.heirlooms.is_empty() {
    choice.rescue_dues(dues.all_on(@ribbon).map(due => due.spans(@favorites, @ribbon)), wished)
  }

  // A long mark can lead it away from every blot, and the example's empty parts from all the ink.
  if not choice.rescue_a_blot(@ribbon.lone_blots().map(dab => dab.step), wished) {
    choice.rescue_some_ink(@ribbon.inked_steps())
  }

  choice.steps
}
