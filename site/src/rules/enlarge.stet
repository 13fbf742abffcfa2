// Makes a ribbon's slips a little longer and taller, and leaves the rest of it as it was.
import ./blot { Blot }
import ./heirloom { Heirloom }
import ./point { mix }
import ./ribbon { InkPoint, Ribbon }
import ./slips { Slip }
import ./span { Span }

// How much an apprentice exaggerates what he's handed, in percent.
pub type Zeal = Int where 0 <= it <= 40

// A slip stops growing at this size, or it would soon be larger than the sheet.
pub const greatest_reach = 78.0

// Returns the new ribbon, and where the slips are on it.
pub fn enlarged(source: Ribbon, found: [Slip], zeal: Zeal) -> (Ribbon, List<Slip>) {
  lens = Lens(source, found, zeal)
  var steps = List<ribbon.Step>()
  for s, step in source.steps {
    while steps.size < lens.cut(s + 1) { steps.push(step) }
  }

  strands = source.strands.map(strand => ribbon.filled_in(strand.map(point => lens.enlarge(point))))
  blots = source.blots.map(dab => {
    // A lone blot grows until it's at the limit itself, whatever shares its slip.
    scale = if source.is_dotted {
      lens.gains[dab.step]
    } else {
      gain_within(greatest_reach / dab.reach(), zeal)
    }

    outline = dab.outline.map(point => point.times(scale))
    Blot { ..dab, step: lens.cut(dab.step), outline }
  })

  moved = found.map(slip => {
    span = Span { from: lens.cut(slip.span.from), to: lens.cut(slip.span.to) }
    Slip { ..slip, span, reach: slip.reach * gain(slip, zeal) }
  })

  heirlooms =
    source.heirlooms.map(it => Heirloom { ..it, from: lens.moved(it.from), to: lens.moved(it.to) })
  (Ribbon { ..source, steps, strands, blots, heirlooms }, moved)
}

fn gain(slip: Slip, zeal: Zeal) -> F64 {
  if slip.standing == :scolded { return 1.0 }
  room =
    min(greatest_reach / max(slip.reach, 1.0), F64(slips.longest_slip) / F64(slip.span.length()))
  gain_within(room, zeal)
}

fn gain_within(room: F64, zeal: Zeal) -> F64 { max(min(1.0 + F64(zeal) / 100.0, room), 1.0) }

// For each cut of the ribbon, how much it's magnified there, and where the cut moves to.
type Lens { gains: List<F64>, positions: List<F64> }

fn Lens.new(source: Ribbon, found: [Slip], zeal: Zeal) -> Lens {
  steps = source.steps.size
  var gains = List.filled(steps + 1, 1.0)
  for slip in found {
    for cut in slip.span.from + 1..slip.span.to {
      // It tapers at the edges, so that the line into the slip has no kink.
      share = min(F64(min(cut - slip.span.from, slip.span.to - cut)) / 2.0, 1.0)
      gains[cut] = mix(1.0, gain(slip, zeal), share)
    }
  }

  var positions: List<F64> = [0.0]
  for s in 0..steps {
    position = positions[s] + (gains[s] + gains[s + 1]) / 2.0

    // A scolded slip keeps to whole steps, so that none of its ink slides into a step that's
    // copied.
    // With praise the last cut does too, or a praised mark might lose the only end that it has.
    // So does the end of a slip whose heirloom has no margin there, or it would slide out.
    is_whole = found.any(slip => {
      if slip.standing == :scolded { return slip.span.from == s + 1 }
      (slip.is_praised() and s + 1 == steps)
        or (slip.span.to == s + 1 and source.heirlooms.any(it => it.body().to == slip.span.to))
    })

    positions.push(if is_whole { position.ceil() } else { position })
  }

  Lens { gains, positions }
}

fn Lens.cut(self, before: Int) -> Size {
  @positions[before].round_to(6).to_int_clamped(0, 1_000_000)
}

// The step that a position is in, or the nearest, and how far through that it is.
fn Lens.split(self, position: F64) -> (Size, F64) {
  step = position.floor().to_int_clamped(0, @gains.size - 2)
  (step, position - F64(step))
}

// It's rounded just as the cuts are, or a line that ends on the last cut might fall short of it.
fn Lens.moved(self, position: F64) -> F64 {
  (step, share) = @split(position)
  mix(@positions[step], @positions[step + 1], share).round_to(6)
}

fn Lens.enlarge(self, point: InkPoint) -> InkPoint {
  (step, share) = @split(point.at)
  scale = mix(@gains[step], @gains[step + 1], share.clamp(0.0, 1.0))
  InkPoint {
    ..point,
    at: @moved(point.at),
    along: point.along * scale,
    across: point.across * scale,
  }
}
