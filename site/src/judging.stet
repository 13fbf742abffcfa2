// The odd bits that are on show on the seated apprentice's example, and the one that's picked.
import ./rules/drawing { Drawing }
import ./rules/line
import ./rules/outline
import ./rules/passage { Passage }
import ./rules/point { Point }
import ./rules/reading { Bit }
import ./rules/verdict { Opinion, Verdict }
import ./school
import ./studio

pub var is_on = false

// It's a stretch of guide, and not a number, since a verdict can renumber the outlines.
var picked_stretch: Passage? = none

// The seated apprentice's example. It's none while his teacher's frame is waiting to be redone.
live example: Drawing? = if not @is_on or school.trained < studio.seated {
  none
} else if studio.seated == 0 {
  studio.example
} else {
  school.apprentices[studio.seated - 1].showpiece.drawing()
}

// An outline on an outdated example mustn't be judged, since the verdict would fall on other ink.
live pupil = if school.seated?.example == @example { school.seated } else { none }

pub live bits: List<Bit> = @pupil?.lesson.reading.bits else []

// Where each one's number goes.
pub live tags = outline.tag_places(@bits.map(bit => bit.outline), @example?.ink() else [])

pub live picked: Size? = match @picked_stretch {
  some(stretch) => @bits.find_where(bit => bit.passage.meets(stretch))
  none => none
}

// The ordinary ink that's picked, if it isn't an odd bit that is.
pub live ordinary: Bit? = if @picked is none and @picked_stretch is some(stretch) {
  @pupil?.lesson.reading.ordinary_bit(stretch)
} else {
  none
}

task drop_the_pick {
  restart on @example, studio.seated

  @picked_stretch = none
}

pub fn switch(is_now_on: Bool) { @is_on = is_now_on }

pub fn pick(bit: Bit) { @picked_stretch = bit.passage }

// A tap picks the tag or the outline that it's in, or failing that, the ink that it's near. Of
// outlines that overlap, it picks the smallest.
pub fn pick_at(place: Point) {
  tagged = @tags.find_where(tag => tag.distance(place) <= outline.tag_radius)
  around = @bits.filter(bit => bit.outline.has(place))
  @picked_stretch = tagged.map(i => @bits[i].passage)
    else around.min_by(bit => line.length(bit.outline.line()))?.passage
    else @pupil?.lesson.reading.passage_near(place)
}

pub fn judge(opinion: Opinion) {
  stretch = @picked.map(i => @bits[i].passage) else @ordinary?.passage else return
  given = Verdict { apprentice: studio.seated, opinion, passage: stretch }
  studio.judge(given, @example else return)
}

pub fn take_back() { studio.take_back(@bits[@picked else return].passage) }
