// What an apprentice makes of his example, before he enlarges any of it.
import ./outline { Outline }
import ./passage { Passage }
import ./ribbon { Ribbon }
import ./slips { Slip }
import ./study { Drawing }
import ./track { Track }

// A slip as the master sees it on the example.
pub data Bit { passage: Passage, outline: Outline }

// The bits are in order along the guide.
pub type Reading {
  pub readonly ribbon: Ribbon,
  pub readonly slips: List<Slip>,
  pub readonly bits: List<Bit>,
}

pub fn Reading.new(example: Drawing, is_heir: Bool) -> Reading {
  claim every dab in result.ribbon.blots { example.has(dab.origins) }

  source = study.study(example, is_heir: is_heir)
  found = slips.find(source, is_heir: is_heir)
  ink = source.ink_by_step()
  bits = found.map(slip => {
    stretch = passage_of(slip, source, example.guide)
    inside = ink[slip.from..slip.to].flat_map(it => it) + stretch.places_on(example.guide)
    Bit { passage: stretch, outline: Outline(inside) }
  })

  Reading { ribbon: source, slips: found, bits: bits.sorted_by(bit => bit.passage.from) }
}

fn passage_of(slip: Slip, source: Ribbon, guide: Track) -> Passage {
  first = source.steps[0].origin
  Passage(guide, first + slip.from, first + slip.to)
}
