// The odd bits that are on show on the seated apprentice's example.
import ./rules/outline
import ./rules/reading { Bit }
import ./school

pub var is_on = false

pub live bits: List<Bit> = if @is_on { school.seated?.lesson.reading.bits else [] } else { [] }

// Where each one's number goes.
pub live tags =
  outline.tag_places(@bits.map(bit => bit.outline), school.seated?.example.ink else [])

pub fn switch(is_now_on: Bool) { @is_on = is_now_on }
