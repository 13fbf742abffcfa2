// What the master thinks of a stretch of an apprentice's example.
import json { Json }
import ./passage { Passage }

pub type Opinion = praise | scolding
Opinion is Json

// `apprentice` is the one whose example it's on, where the first is 0.
pub data Verdict { apprentice: Size, opinion: Opinion, passage: Passage }
Verdict is Json

// Those that are on one apprentice's example.
pub fn given_to(verdicts: [Verdict], apprentice: Int) -> List<Verdict> {
  verdicts.filter(it => it.apprentice == apprentice)
}

// Whether any of them scolds this step of the guide.
pub fn is_scolded(verdicts: [Verdict], step: Int) -> Bool {
  claim every it in verdicts {
    if it.opinion == :scolding and it.passage.from <= step < it.passage.to { result }
  }

  verdicts.any(it => it.opinion == :scolding and it.passage.has(step))
}

// How an odd bit stands. It's `inherited` if it's a copy of one that was praised. Where two share a
// stretch, the later of these goes for both.
pub type Standing = unjudged | inherited | praised | scolded

pub fn Standing.or_weightier(self, other: Standing) -> Standing {
  if Int(other) > Int(self) { other } else { self }
}

pub fn Verdict.standing(self) -> Standing {
  if @opinion == :praise { :praised } else { :scolded }
}
