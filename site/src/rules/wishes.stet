// An apprentice takes his master's slips for the best part, and makes room for them before he
// chooses anything else.
import ./blot
import ./corners
import ./dues { Due, Offer, Room }
import ./layout { Layout, hem }
import ./ribbon { Ribbon }
import ./slips { Slip }
import ./track { Track }

// He leaves at least this many ordinary steps between two slips.
const breathing_room = 7

// And he gives each at least this much of a stroke, so that its copies don't echo each other.
const least_share = slips.farthest_echo + 6

// A zealous apprentice only has eyes for the slips that are nearly as striking as the most
// striking. That's how a row of them settles on one style. But he never gives up a lone blot or
// mark, or anything that's praised.
pub fn favorites_among(found: [Slip]) -> List<Slip> {
  claim result.count(has_blot) == found.count(has_blot)
  claim result.count(is_keepsake) == found.count(is_keepsake)
  claim result.count(is_praised) == found.count(is_praised)

  most = found.map(slip => slip.oddness * slip.reach).max() else return []
  found.filter(
    slip => is_keepsake(slip) or is_praised(slip) or slip.oddness * slip.reach >= most * 0.8
  )
}

fn has_blot(slip: Slip) -> Bool { slip.blots > 0 }

fn is_keepsake(slip: Slip) -> Bool { has_blot(slip) or slip.has_mark }

fn is_praised(slip: Slip) -> Bool { slip.is_praised() }

// For each step of the stroke, the step of a slip that he'd like there, if any. The slips take
// turns, and are spread evenly, about `count` in all.
pub fn spread(
  source: Ribbon,
  levers: [F64],
  favorites: [Slip],
  count: Int,
  stroke: Track,
) -> List<Int?> {
  steps = stroke.steps()
  var layout = Layout(source, levers, stroke)
  longest = favorites.map(slip => slip.span.length()).max() else return layout.wished
  room = max(steps / max(longest + breathing_room, least_share), 1)

  if favorites.any(is_praised) {
    // A long praised slip doesn't take all the room, if it leaves plenty for another.
    places = if steps >= longest + 2 * least_share { max(room, 2) } else { room }
    favor(edit layout, favorites, min(max(count, favorites.size), places))
  } else {
    // He's promised to keep each lone blot and mark, so no favorite has to give up its turn to one.
    wanted = if favorites.any(is_keepsake) { max(count, favorites.size) } else { count }
    turns = helpings(favorites, min(wanted, room), blot.most_on(steps))
    for n, slip in turns {
      layout.fit_in(slip, steps * n / turns.size, steps * (n + 1) / turns.size)
    }
  }

  // Even shares may have left no turn or no room for something that's due.
  owed = dues.owed(favorites.map(slip => dues.offer(slip, source)))
  if layout.pays(owed).has(false) {
    tight = rationed(Layout(source, levers, stroke), favorites, owed, layout.turns)
    if tight.pays(owed) > layout.pays(owed) { layout = tight }
  }

  // A blot on the example's corner also goes on every corner that's still free.
  for dab in source.lone_blots() {
    if source.steps[dab.step].bend.terrain() != :corner { continue }
    slip = favorites.first_where(it => it.span.has(dab.step)) else continue
    for corner in stroke.corners() {
      if layout.blots.size + slip.blots > blot.most_on(steps) { break }
      (from, to) = (corner - slip.span.length(), corner + slip.span.length() + breathing_room)
      layout.fit_in(slip, max(from, 0), min(to, steps))
    }
  }

  layout.wished
}

// A fresh layout that pays the dues first, and then keeps as many of these turns as it has room
// for. Each slip gets a part of the stroke that's long enough for it.
fn rationed(
  take layout: Layout,
  favorites: [Slip],
  owed: [Due],
  take spares: List<Offer>,
) -> Layout {
  (source, steps) = (layout.source, layout.stroke.steps())
  if favorites.first_where(it => it.is_praised() and corners.placing(it, source) == :corners_only)
      is some(slip) {
    layout.fit_by_bend(slip)
  }

  gap = layout.widest_gap() else return layout
  room = Room {
    places: max(steps / least_share, 1) - layout.turns.size,
    steps: gap.length() - 2 * hem,
    blots: blot.most_on(steps),
  }

  offers = favorites
    .filter(it => corners.placing(it, source) != :corners_only)
    .map(it => dues.offer(it, source))
  unpaid = owed.filter(due => not dues.is_paid(due, layout.turns))
  var turns = dues.turns_for(unpaid, offers, room)

  // Those that have had a turn go last, so that they don't take the place of any that hasn't.
  for spare in spares.filter(it => offers.has(it)).sorted_by(it => turns.has(it)) {
    roomy = Room { ..room, steps: room.steps - (turns.size + 1) * breathing_room }
    if turns.size < spares.size and roomy.takes(turns, spare) { turns.push(spare) }
  }

  slack = room.steps - turns.sum(it => it.slip.span.length())
  var from = gap.from + hem
  for n, turn in turns {
    to = from + turn.slip.span.length() + slack * (n + 1) / turns.size - slack * n / turns.size
    layout.fit_in(turn.slip, from, to)
    from = to
  }

  layout
}

// Shares out `places` turns among favorites of which some are praised. Those are placed first.
fn favor(edit layout: Layout, favorites: [Slip], places: Int) {
  (source, steps) = (layout.source, layout.stroke.steps())
  (praised, others) = (favorites.filter(is_praised), favorites.filter(it => not is_praised(it)))
  var movable = praised.filter(slip => corners.placing(slip, source) == :anywhere)

  // A lone mark mustn't lose its turn just because it's joined a praised copy on a corner.
  if not movable.is_empty() and not movable.any(slip => slip.has_mark) {
    movable.append(praised.filter(slip => slip.has_mark and slip.standing == :inherited))
  }

  turns = if not movable.is_empty() {
    praised_helpings(movable, others, places, blot.most_on(steps))
  } else {
    // It takes the corner that suits it best, and the search is welcome to put it on the rest.
    is_placed = layout.fit_by_bend(praised[0])
    left = min(places - Int(is_placed), max(places - praised.size, others.size))
    if left == 0 or others.is_empty() { return }
    helpings(others, left, blot.most_on(steps))
  }

  // The praised slips have evenly spaced parts of the stroke, and the others have those between.
  own = turns.count(is_praised)
  parts = List.filled_by(turns.size, n => n).sorted_by(n => n * own % turns.size >= own)

  // A praised copy that has a blot goes before the rest, in case they leave it no room.
  for n in List.filled_by(turns.size, n => n).sorted_by(n => n >= own or not has_blot(turns[n])) {
    slip = turns[n]
    (from, to) = (steps * parts[n] / turns.size, steps * (parts[n] + 1) / turns.size)
    if layout.fit_in(slip, from, to) { continue }

    // Its part is too short for it, or a praised slip has spilled into it.
    gap = layout.widest_gap() else break
    layout.fit_in(slip, gap.from, gap.to)
  }
}

// The slips for as many of `count` places as can be filled without too many blots.
fn helpings(favorites: [Slip], count: Int, most_blots: Int) -> List<Slip> {
  require count >= 1 and favorites.size >= 1
  claim if favorites.any(has_blot) { result.any(has_blot) }
  claim if favorites.any(is_keepsake) { result.any(is_keepsake) }
  claim result.size == 1 or result.sum(slip => slip.blots) <= most_blots

  for places in reverse 2..=count {
    turns = in_turn(favorites, places)
    if turns.sum(slip => slip.blots) <= most_blots { return turns }
  }

  in_turn(favorites, 1)
}

// The same, where some slips are praised. Their turns come first in the list.
fn praised_helpings(praised: [Slip], others: [Slip], count: Int, most_blots: Int) -> List<Slip> {
  require count >= 1 and praised.size >= 1
  claim result.size >= 1 and if praised.all(is_praised) { is_praised(result[0]) }
  claim if praised.any(has_blot) or (count >= 2 and others.any(has_blot)) { result.any(has_blot) }
  claim result.count(has_blot) <= 1 or result.sum(slip => slip.blots) <= most_blots

  for places in reverse 2..=count {
    turns = praised_first(praised, others, places)
    if turns.sum(slip => slip.blots) <= most_blots { return turns }
  }

  // Blots that share one slip keep their turn, however many they are.
  if count >= 2 and not praised.any(has_blot) {
    praised_first(praised, others, 2)
  } else {
    in_turn(praised, 1)
  }
}

// A slip for each place. The praised ones have the first turn and any spare ones. Each of them has
// a turn before the others do, except for those that it takes to keep a blot and a lone mark.
fn praised_first(praised: [Slip], others: [Slip], places: Int) -> List<Slip> {
  require places >= 2 and praised.size >= 1
  claim result.size == places and if praised.all(is_praised) { is_praised(result[0]) }
  claim if praised.any(has_blot) { result.any(has_blot) }
  claim if has_blot(result[0]) { praised.any(has_blot) }
  claim if others.any(has_blot) { result[1..].any(has_blot) }
  claim if others.any(is_keepsake) { result[1..].any(is_keepsake) }

  // A lone mark's turn comes after all the blots'.
  blots = others.count(has_blot)
  spared = if others.count(is_keepsake) > blots { blots + 1 } else { min(blots, 1) }
  own = max(min(max(praised.size, places - others.size), places - spared), 1)
  turns = in_turn(praised, own)
  if own == places { turns } else { turns + in_turn(others, places - own) }
}

// A slip for each place. If there isn't a place for every favorite, those with blots come first,
// and then those with lone marks.
fn in_turn(favorites: [Slip], places: Int) -> List<Slip> {
  require places >= 1 and favorites.size >= 1
  claim result.size == places
  claim if favorites.all(is_praised) { result.all(is_praised) }
  claim result.any(has_blot) == favorites.any(has_blot)
  claim if favorites.any(is_keepsake) { result.any(is_keepsake) }

  var kept: List<Slip> = favorites
  while kept.size > places and favorites.any(is_keepsake) {
    invariant kept.count(has_blot) == favorites.count(has_blot) and kept.size >= 1
    invariant kept.any(is_keepsake) == favorites.any(is_keepsake)
    invariant if favorites.all(is_praised) { kept.all(is_praised) }

    if kept.find_last_where(slip => not is_keepsake(slip)) is some(i) {
      _ = kept.remove(i)
    } else if favorites.any(has_blot) {
      _ = kept.remove(kept.find_last_where(slip => not has_blot(slip)) else break)
    } else {
      break
    }
  }

  turns = List.filled_by(places, n => kept[n * kept.size / places])
  if kept.find_where(has_blot) is some(i) {
    // The first slip with a blot gets this turn.
    spec turn = (i * places + kept.size - 1) / kept.size
    prove turn < places and turn * kept.size / places == i
    prove has_blot(turns[turn])
  } else if kept.find_where(is_keepsake) is some(i) {
    spec turn = (i * places + kept.size - 1) / kept.size
    prove is_keepsake(turns[turn])
  }

  turns
}
