// What an apprentice has to have on every stroke that has room for it, before any more of anything.
import ./ribbon { Ribbon }
import ./slips { Slip }

// A `mark` is any that he finds to be lone, off the corners. It's only due if he has no heirloom.
pub type Due = praise | blot | heirloom(kin: Size) | mark

// A slip, and the dues that a copy of it would pay.
pub data Offer { slip: Slip, pays: List<Due> }

pub fn offer(slip: Slip, source: Ribbon) -> Offer {
  var pays = slip.heirlooms(source).map(it => Due.heirloom(it.kin))
  if slip.is_praised() { pays.push(:praise) }
  if slip.blots > 0 { pays.push(:blot) }
  if slip.has_mark and not source.has_corner(slip.span) { pays.push(:mark) }
  Offer { slip, pays }
}

// All that these offers could pay, with the most pressing first.
pub fn owed(offers: [Offer]) -> List<Due> {
  payable = Set.of(offers.flat_map(it => it.pays))
  var kins = List<Size>()
  for due in payable {
    if due is :heirloom(kin) { kins.push(kin) }
  }

  // The master's own marks are of the earliest kins.
  marks: List<Due> = if kins.is_empty() {
    [:mark]
  } else {
    kins.sorted().map(kin => Due.heirloom(kin))
  }

  ([Due.praise, :blot] + marks).filter(due => payable.has(due))
}

// How much of a stroke is free: how many more slips it has places for, how many steps they can
// take up, and how many lone blots it may have.
pub data Room { places: Int, steps: Int, blots: Int }

// Whether it can take another turn beside these. Blots that share one slip may be any number.
pub fn Room.takes(self, turns: [Offer], next: Offer) -> Bool {
  blots = turns.sum(it => it.slip.blots)
  turns.size < @places
    and turns.sum(it => it.slip.span.length()) + next.slip.span.length() <= @steps
    and (blots == 0 or next.slip.blots == 0 or blots + next.slip.blots <= @blots)
}

pub fn is_paid(due: Due, turns: [Offer]) -> Bool { turns.any(it => it.pays.has(due)) }

// A turn for each due in order, unless it's paid already or there's no room left for it.
pub fn turns_for(dues: [Due], offers: [Offer], room: Room) -> List<Offer> {
  // They fit, and have too few blots between them to be taken for dots, unless they're in one slip.
  claim result.is_empty()
    or (result.size <= room.places and result.sum(it => it.slip.span.length()) <= room.steps)
  claim result.count(it => it.slip.blots > 0) <= 1 or result.sum(it => it.slip.blots) <= room.blots

  // A due only goes unpaid if no offer of it would fit beside the turns for more pressing ones.
  claim every i, due in dues {
    is_paid(due, result) or any count in 0..=result.size {
      is_crowded_out(due, dues[..i], result[..count], offers, room)
    }
  }

  var turns = List<Offer>()
  for n, due in dues {
    invariant every turn in turns { dues[..n].any(it => turn.pays.has(it)) }
    invariant every i, done in dues[..n] {
      is_paid(done, turns) or any count in 0..=turns.size {
        is_crowded_out(done, dues[..i], turns[..count], offers, room)
      }
    }

    if is_paid(due, turns) { continue }
    fitting = offers.filter(it => it.pays.has(due) and room.takes(turns, it))
    if fitting.min_by(it => (-dues.count(other => it.pays.has(other)), it.slip.span.length()))
        is some(best) {
      turns.push(best)
    }
  }

  turns
}

spec fn is_crowded_out(
  due: Due,
  earlier: [Due],
  turns: [Offer],
  offers: [Offer],
  room: Room,
) -> Bool {
  (every turn in turns { earlier.any(it => turn.pays.has(it)) })
    and every it in offers { not it.pays.has(due) or not room.takes(turns, it) }
}
