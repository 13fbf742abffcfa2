// What an apprentice says about his example.
import ./corners
import ./lesson { Lesson }

// He speaks of what's praised, what else he's keeping, what he's saving for corners, what's scolded
// and what he's leaving out, in that order. An example is only flawless if there's none of those.
pub fn on(learned: Lesson, is_zealous: Bool) -> Text {
  // A zealous heir makes no promise, so he has none to hold back.
  saved = if is_zealous { 0 } else { learned.corner_bits }
  kept = learned.odd_bits - saved

  var said = favor(learned, is_zealous)
  if kept > 0 {
    said.push(
      if said.is_empty() { promise(kept, is_zealous) } else { afterthought(kept, is_zealous) }
    )
  }

  if saved > 0 { said.push(reservation(saved, not said.is_empty())) }
  said.append(obedience(learned))
  said.append(apologies(learned))
  if said.is_empty() { "“Not a flaw in it! I'll keep it just so.”" } else { said.join(" ") }
}

// What he says of the praised bits, if there are any.
fn favor(learned: Lesson, is_zealous: Bool) -> List<Text> {
  praised = learned.slips.filter(slip => slip.is_praised())
  if praised.is_empty() { return [] }
  if praised.all(slip => corners.needs_a_warning(slip, learned.ribbon)) {
    return ["“I'm saving the praised bit for corners.”"]
  }

  [compliment(praised.size, is_zealous)]
}

table compliment(praised: Int, is_zealous: Bool) -> Text {
  1     | false => "“The praised bit is my favorite. I'll be sure to keep it in.”"
  1     | true  => "“The praised bit is my favorite. It wants to be bigger.”"
  count | false => "“The {count} praised bits are my favorites. I'll be sure to keep them in.”"
  count | true  => "“The {count} praised bits are my favorites. They want to be bigger.”"
}

// What he says of the odd bits that he means to keep, if none is praised.
table promise(kept: Int, is_zealous: Bool) -> Text {
  1     | false => "“That one odd bit is my favorite. I'll be sure to keep it in.”"
  1     | true  => "“That one odd bit must be the point. It wants to be bigger.”"
  count | false => "“Those {count} odd bits are my favorites. I'll be sure to keep them in.”"
  count | true  => "“Those {count} odd bits must be the point. They want to be bigger.”"
}

// What he says of the odd bits that come after a praised one.
table afterthought(others: Int, is_zealous: Bool) -> Text {
  1     | false => "“I'll keep one more odd bit too.”"
  1     | true  => "“I've noticed one more odd bit too.”"
  count | false => "“I'll keep {count} more odd bits too.”"
  count | true  => "“I've noticed {count} more odd bits too.”"
}

table reservation(saved: Int, keeps_others: Bool) -> Text {
  1     | false => "“I'm saving that one odd bit for corners.”"
  1     | true  => "“I'm saving the other for corners.”"
  count | false => "“I'm saving those {count} odd bits for corners.”"
  count | true  => "“I'm saving the other {count} for corners.”"
}

// What he says of the scolded bits, if there are any.
fn obedience(learned: Lesson) -> List<Text> {
  scolded = learned.reading.bits.count(bit => bit.standing == :scolded)
  if scolded == 0 { return [] }
  things = if scolded == 1 { "one scolded bit" } else { "{scolded} scolded bits" }
  var said: List<Text> = ["“I'm leaving out the {things}.”"]
  if learned.reading.is_starved() { said.push("“That leaves me too little to decorate with.”") }
  said
}

fn apologies(learned: Lesson) -> List<Text> {
  blots = learned.blots_left_out
  marks = learned.ribbon.strays.count(it => it == :past_the_line)
  off_the_guide = learned.ribbon.strays.count(it => it == :past_the_guide)
  things = [(marks, "mark"), (blots, "blot")]
    .filter(it => it.0 > 0)
    .map(((count, noun)) => if count == 1 { "the {noun}" } else { "{count} {noun}s" })

  var said = List<Text>()
  if marks + blots > 0 { said.push(apology(marks + blots, things.join(" and "))) }
  if off_the_guide > 0 { said.push(apology_for_the_guide(off_the_guide)) }
  said
}

table apology(left_out: Int, things: Str) -> Text {
  1 | _ => "“I'm leaving out {things} beyond the end of your line. Ink on past it, and I'll take it in.”"
  _ | _ => "“I'm leaving out {things} beyond the ends of your line. Ink on past them, and I'll take them in.”"
}

// Where the pencil line has ended, no more ink would help.
table apology_for_the_guide(left_out: Int) -> Text {
  1    => "“I'm leaving out the mark that goes off the end of your line. Draw it beside the pencil line, further in, and I'll take it in.”"
  else => "“I'm leaving out {left_out} marks that go off the ends of your line. Draw them beside the pencil line, further in, and I'll take them in.”"
}
