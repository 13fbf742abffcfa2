// The pass that he always begins with, which gives each turn an even share of the stroke. It goes
// by rank alone, so it may spend turns on second copies. That's why rations come after it.
import ./blot
import ./corners
import ./dues
import ./layout { Layout, breathing_room, least_share }
import ./slips { Slip }

// Fills an empty layout with about `count` turns.
pub fn lay_out(edit layout: Layout, favorites: [Slip], count: Int) {
  steps = layout.stroke.steps()
  longest = favorites.map(slip => slip.span.length()).max() else return
  room = max(steps / max(longest + breathing_room, least_share), 1)
  if favorites.any(Slip.is_praised) {
    // A long praised slip doesn't take all the room, if it leaves plenty for another.
    places = if steps >= longest + 2 * least_share { max(room, 2) } else { room }
    turns = turns_beside_praise(edit layout, favorites, min(max(count, favorites.size), places))
    place_praise_first(edit layout, turns)
  } else {
    // He's promised to keep each lone blot and mark, so no favorite has to give up its turn to one.
    wanted = if favorites.any(Slip.is_keepsake) { max(count, favorites.size) } else { count }
    turns = helpings([], favorites, min(wanted, room), blot.most_on(steps))
    for n, slip in turns {
      layout.fit_in(slip, steps * n / turns.size, steps * (n + 1) / turns.size)
    }
  }
}

// The turns for so many places, where some favorites are praised. If all of those belong on
// corners, he places one straight away, and the turns are for the others.
fn turns_beside_praise(edit layout: Layout, favorites: [Slip], places: Int) -> List<Slip> {
  most_blots = blot.most_on(layout.stroke.steps())
  (praised, others) =
    (favorites.filter(Slip.is_praised), favorites.filter(it => not it.is_praised()))
  var movable = praised.filter(slip => corners.placing(slip, layout.source) == :anywhere)
  if movable.is_empty() {
    // It takes the corner that suits it best, and the search is welcome to put it on the rest.
    is_placed = layout.fit_by_bend(praised[0])
    left = min(places - Int(is_placed), max(places - praised.size, others.size))
    return if left == 0 or others.is_empty() { [] } else { helpings([], others, left, most_blots) }
  }

  // A lone mark mustn't lose its turn just because it's joined a praised copy on a corner.
  if not movable.any(slip => slip.has_mark) {
    movable.append(praised.filter(slip => slip.has_mark and slip.standing == :inherited))
  }

  helpings(movable, others, places, most_blots)
}

// The praised turns have evenly spaced parts of the stroke, and the others have those between.
fn place_praise_first(edit layout: Layout, turns: [Slip]) {
  (steps, own) = (layout.stroke.steps(), turns.count(Slip.is_praised))
  parts = List.filled_by(turns.size, n => n).sorted_by(n => n * own % turns.size >= own)

  // A praised copy that has a blot goes before the rest, in case they leave it no room.
  for n in List.filled_by(turns.size, n => n).sorted_by(n => n >= own or not turns[n].has_blot()) {
    (from, to) = (steps * parts[n] / turns.size, steps * (parts[n] + 1) / turns.size)
    if layout.fit_in(turns[n], from, to) { continue }

    // Its part is too short for it, or a praised slip has spilled into it.
    gap = layout.widest_gap() else break
    layout.fit_in(turns[n], gap.from, gap.to)
  }
}

// The slips for as many of `count` places as can be filled without too many blots. The praised
// ones' turns come first in the list.
fn helpings(praised: [Slip], others: [Slip], count: Int, most_blots: Int) -> List<Slip> {
  require count >= 1 and praised.size + others.size >= 1
  claim result.size >= 1
    and if praised.size >= 1 and praised.all(Slip.is_praised) { result[0].is_praised() }
  claim if praised.any(Slip.has_blot)
      or (others.any(Slip.has_blot) and (praised.is_empty() or count >= 2)) {
    result.any(Slip.has_blot)
  }

  claim if praised.is_empty() and others.any(Slip.is_keepsake) { result.any(Slip.is_keepsake) }

  // There are only too many blots if they share one slip, which with no praise is the only turn.
  claim result.count(Slip.has_blot) <= 1 or result.sum(slip => slip.blots) <= most_blots
  claim if praised.is_empty() {
    result.size == 1 or result.sum(slip => slip.blots) <= most_blots
  }

  for places in reverse 2..=count {
    turns = if praised.is_empty() {
      in_turn(others, places)
    } else {
      praised_first(praised, others, places)
    }

    if turns.sum(slip => slip.blots) <= most_blots { return turns }
  }

  if praised.is_empty() { return in_turn(others, 1) }

  // Blots that share one slip keep their turn, however many they are.
  if count >= 2 and not praised.any(Slip.has_blot) {
    praised_first(praised, others, 2)
  } else {
    in_turn(praised, 1)
  }
}

// A slip for each place. The praised ones have the first turn and any spare ones. Each of them has
// a turn before the others do, except for those that it takes to keep a blot and a lone mark.
fn praised_first(praised: [Slip], others: [Slip], places: Int) -> List<Slip> {
  require places >= 2 and praised.size >= 1
  claim result.size == places and if praised.all(Slip.is_praised) { result[0].is_praised() }
  claim if praised.any(Slip.has_blot) { result.any(Slip.has_blot) }
  claim if result[0].has_blot() { praised.any(Slip.has_blot) }
  claim if others.any(Slip.has_blot) { result[1..].any(Slip.has_blot) }
  claim if others.any(Slip.is_keepsake) { result[1..].any(Slip.is_keepsake) }

  // `in_turn` only reaches a lone mark if it has more places than there are slips with blots.
  blots = others.count(Slip.has_blot)
  spared = if others.count(Slip.is_keepsake) > blots { blots + 1 } else { min(blots, 1) }
  own = max(min(max(praised.size, places - others.size), places - spared), 1)
  turns = in_turn(praised, own)
  if own == places { turns } else { turns + in_turn(others, places - own) }
}

// A slip for each place. If there isn't a place for each, he drops the least pressing, from the
// last one back, until those that are left fit or are all of one rank.
fn in_turn(slips: [Slip], places: Int) -> List<Slip> {
  require places >= 1 and slips.size >= 1
  claim result.size == places
  claim if slips.all(Slip.is_praised) { result.all(Slip.is_praised) }
  claim result.any(Slip.has_blot) == slips.any(Slip.has_blot)
  claim if slips.any(Slip.is_keepsake) { result.any(Slip.is_keepsake) }

  var kept: List<Slip> = slips
  while kept.size > places {
    invariant kept.count(Slip.has_blot) == slips.count(Slip.has_blot) and kept.size >= 1
    invariant kept.any(Slip.is_keepsake) == slips.any(Slip.is_keepsake)
    invariant if slips.all(Slip.is_praised) { kept.all(Slip.is_praised) }

    _ = kept.remove(least_pressing(kept) else break)
  }

  turns = List.filled_by(places, n => kept[n * kept.size / places])
  if kept.find_where(Slip.has_blot) is some(i) {
    // The first slip with a blot gets this turn.
    spec turn = (i * places + kept.size - 1) / kept.size
    prove turn < places and turn * kept.size / places == i
    prove turns[turn].has_blot()
  } else if kept.find_where(Slip.is_keepsake) is some(i) {
    spec turn = (i * places + kept.size - 1) / kept.size
    prove turns[turn].is_keepsake()
  }

  turns
}

// The last of the slips that rank lowest. It's none if they all rank alike.
fn least_pressing(slips: [Slip]) -> Size? {
  claim if result is some(i) {
    i < slips.size and any other in slips { rank_of(other) < rank_of(slips[i]) }
  }

  claim if result is none {
    every a in slips {
      every b in slips { rank_of(a) == rank_of(b) }
    }
  }

  lowest = try slips.map(rank_of).max()
  if slips.all(slip => rank_of(slip) == lowest) { return none }
  slips.find_last_where(slip => rank_of(slip) == lowest)
}

// Praise is left out of it, since praised slips only take turns with each other.
fn rank_of(slip: Slip) -> Int {
  if slip.has_blot() {
    dues.rank(:blot)
  } else if slip.has_mark {
    dues.rank(:mark)
  } else {
    dues.unranked
  }
}
