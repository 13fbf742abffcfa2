// The pass that he falls back on when even shares leave a due unpaid. It pays each due once, in
// order, and gives each slip only as much of the stroke as it needs.
import ./blot
import ./corners
import ./dues { Due, Offer, is_paid }
import ./layout { Layout, breathing_room, hem, least_share }
import ./slips { Slip }

// Fills an empty layout. Once the dues are paid, it keeps as many of the turns that the even
// `shares` gave as it has room for.
pub fn lay_out(edit layout: Layout, favorites: [Slip], owed: [Due], shares: [Offer]) {
  (source, steps) = (layout.source, layout.stroke.steps())
  cornered = favorites.filter(it => corners.placing(it, source) == :corners_only)
  if cornered.first_where(Slip.is_praised) is some(slip) { layout.fit_by_bend(slip) }

  gap = layout.widest_gap() else return
  room = Room {
    places: max(steps / least_share, 1) - layout.turns.size,
    steps: gap.length() - 2 * hem,
    blots: blot.most_on(steps),
  }

  offers = favorites
    .filter(it => corners.placing(it, source) != :corners_only)
    .map(it => dues.offer(it, source))
  var turns = turns_for(owed.filter(due => not is_paid(due, layout.turns)), offers, room)

  // Those that have had a turn go last, so that they don't take the place of any that hasn't.
  for spare in shares.filter(it => offers.has(it)).sorted_by(it => turns.has(it)) {
    roomy = Room { ..room, steps: room.steps - (turns.size + 1) * breathing_room }
    if turns.size < shares.size and roomy.takes(turns, spare) { turns.push(spare) }
  }

  slack = room.steps - turns.sum(it => it.slip.span.length())
  var from = gap.from + hem
  for n, turn in turns {
    to = from + turn.slip.span.length() + slack * (n + 1) / turns.size - slack * n / turns.size
    layout.fit_in(turn.slip, from, to)
    from = to
  }
}

// How much of a stroke is free: how many more slips it has places for, how many steps they can
// take up, and how many lone blots it may have.
data Room { places: Int, steps: Int, blots: Int }

// Whether it can take another turn beside these. Blots that share one slip may be any number.
fn Room.takes(self, turns: [Offer], next: Offer) -> Bool {
  blots = turns.sum(it => it.slip.blots)
  turns.size < @places
    and turns.sum(it => it.slip.span.length()) + next.slip.span.length() <= @steps
    and (blots == 0 or next.slip.blots == 0 or blots + next.slip.blots <= @blots)
}

// A turn for each due in order, unless it's paid already or there's no room left for it.
fn turns_for(dues: [Due], offers: [Offer], room: Room) -> List<Offer> {
  // They fit, and have too few blots between them to be taken for dots, unless they're in one slip.
  claim result.is_empty()
    or (result.size <= room.places and result.sum(it => it.slip.span.length()) <= room.steps)
  claim result.count(it => it.slip.blots > 0) <= 1 or result.sum(it => it.slip.blots) <= room.blots

  // A due only goes unpaid if no offer of it would fit beside the turns for more pressing ones.
  claim every i, due in dues {
    is_paid(due, result) or any count in 0..=result.size {
      is_crowded_out(due, dues[..i], result[..count], offers, room)
    }
  }

  var turns = List<Offer>()
  for n, due in dues {
    invariant every turn in turns { dues[..n].any(it => turn.pays.has(it)) }
    invariant every i, done in dues[..n] {
      is_paid(done, turns) or any count in 0..=turns.size {
        is_crowded_out(done, dues[..i], turns[..count], offers, room)
      }
    }

    if is_paid(due, turns) { continue }
    fitting = offers.filter(it => it.pays.has(due) and room.takes(turns, it))
    if fitting.min_by(it => (-dues.count(other => it.pays.has(other)), it.slip.span.length()))
        is some(best) {
      turns.push(best)
    }
  }

  turns
}

spec fn is_crowded_out(
  due: Due,
  earlier: [Due],
  turns: [Offer],
  offers: [Offer],
  room: Room,
) -> Bool {
  (every turn in turns { earlier.any(it => turn.pays.has(it)) })
    and every it in offers { not it.pays.has(due) or not room.takes(turns, it) }
}
