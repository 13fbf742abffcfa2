// An apprentice takes his master's slips for the best part, and makes room for them before he
// chooses anything else.
import ./blot
import ./dues
import ./layout { Layout, breathing_room }
import ./rations
import ./ribbon { Ribbon }
import ./shares
import ./slips { Slip }
import ./track { Track }

// A zealous apprentice only has eyes for the slips that are nearly as striking as the most
// striking. That's how a row of them settles on one style. But he never gives up a lone blot or
// mark, or anything that's praised.
pub fn favorites_among(found: [Slip]) -> List<Slip> {
  claim result.count(Slip.has_blot) == found.count(Slip.has_blot)
  claim result.count(Slip.is_keepsake) == found.count(Slip.is_keepsake)
  claim result.count(Slip.is_praised) == found.count(Slip.is_praised)

  most = found.map(slip => slip.oddness * slip.reach).max() else return []
  found.filter(
    slip => slip.is_keepsake() or slip.is_praised() or slip.oddness * slip.reach >= most * 0.8
  )
}

// For each step of the stroke, the step of a slip that he'd like there, if any. The slips take
// turns, about `count` in all. `levers` is the ribbon's.
pub fn spread(
  source: Ribbon,
  levers: [F64],
  favorites: [Slip],
  count: Int,
  stroke: Track,
) -> List<Int?> {
  if favorites.is_empty() { return List.filled(stroke.steps(), none) }

  // He always begins with even shares of the stroke, since those look best.
  var layout = Layout(source, levers, stroke)
  shares.lay_out(edit layout, favorites, count)

  // They may leave no turn or no room for something that's due. Then he starts again with rations,
  // and keeps those if they pay more of what's most pressing.
  owed = dues.owed(favorites, source)
  if layout.pays(owed).has(false) {
    var rationed = Layout(source, levers, stroke)
    rations.lay_out(edit rationed, favorites, owed, layout.turns)
    if rationed.pays(owed) > layout.pays(owed) { layout = rationed }
  }

  // These come last, so that they take no room from any turn.
  blot_free_corners(edit layout, favorites)
  layout.wished
}

// A blot on the example's corner also goes on every corner that's still free.
fn blot_free_corners(edit layout: Layout, favorites: [Slip]) {
  (source, stroke) = (layout.source, layout.stroke)
  for dab in source.lone_blots() {
    if source.steps[dab.step].bend.terrain() != :corner { continue }
    slip = favorites.first_where(it => it.span.has(dab.step)) else continue
    for corner in stroke.corners() {
      if layout.blots.size + slip.blots > blot.most_on(stroke.steps()) { break }
      (from, to) = (corner - slip.span.length(), corner + slip.span.length() + breathing_room)
      layout.fit_in(slip, max(from, 0), min(to, stroke.steps()))
    }
  }
}
