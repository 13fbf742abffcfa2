// Who gets a turn, where a stroke hasn't room for everything: a praised bit, then one blot, then
// one copy of each lone mark, and only then any more. Each of those copies is a due.
import ./ribbon { Ribbon }
import ./slips { Slip }
import ./span { Span }

// A `mark` is any that he finds to be lone, off the corners. It's only due if he has no heirloom.
pub type Due = praise | blot | heirloom(kin: Size) | mark

// This is the order, with the most pressing first. Shares, rations and the search all go by it.
pub table rank(due: Due) -> Int {
  :praise               => 0
  :blot                 => 1
  :heirloom(_) or :mark => 2
}

// A slip that's only a break in the rhythm comes after them all.
pub const unranked = 3

// Every due that there can be on a ribbon, in order. The master's own marks are of the earliest
// kins.
pub fn all_on(source: Ribbon) -> List<Due> {
  kins = Set.of(source.heirlooms.map(it => it.kin).sorted())
  var found: List<Due> = [:praise, :blot, :mark]
  for kin in kins { found.push(:heirloom(kin)) }
  found.sorted_by(due => rank(due))
}

// A slip, and the dues that a copy of it would pay.
pub data Offer { slip: Slip, pays: List<Due> }

pub fn offer(slip: Slip, source: Ribbon) -> Offer {
  var pays = slip.heirlooms(source).map(it => Due.heirloom(it.kin))
  if slip.is_praised() { pays.push(:praise) }
  if slip.has_blot() { pays.push(:blot) }
  if slip.has_mark and not source.has_corner(slip.span) { pays.push(:mark) }
  Offer { slip, pays }
}

pub fn is_paid(due: Due, turns: [Offer]) -> Bool { turns.any(it => it.pays.has(due)) }

// The dues that his favorites could pay, in order.
pub fn owed(favorites: [Slip], source: Ribbon) -> List<Due> {
  offers = favorites.map(slip => offer(slip, source))
  payable = all_on(source).filter(due => is_paid(due, offers))
  has_heirloom = payable.any(due => due is :heirloom(_))
  payable.filter(due => due != :mark or not has_heirloom)
}

// The steps that the search has to copy whole for a due, of which any one span will do. It doesn't
// insist on a mark that's no heirloom.
pub fn Due.spans(self, favorites: [Slip], source: Ribbon) -> List<Span> {
  match self {
    :praise => favorites.filter(it => it.is_praised()).map(it => it.span)
    :blot => source.lone_blots().map(dab => Span { from: dab.step, to: dab.step + 1 })
    :heirloom(kin) => source.heirlooms.filter(it => it.kin == kin).map(it => it.body())
    :mark => []
  }
}
