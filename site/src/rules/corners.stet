// What sits on an example's corner may be meant for corners. This says where such a slip may go.
import ./lone
import ./ribbon { Ribbon }
import ./slips { Slip }

// One that goes on `corners_first` takes a corner if one suits it, and otherwise any place.
pub type Placing = anywhere | corners_first | corners_only

pub fn placing(slip: Slip, source: Ribbon) -> Placing {
  if source.has_corner(slip.span) { placing_from_a_corner(slip, source) } else { :anywhere }
}

// A blot can go anywhere, and so can an heirloom. Inherited praise may only be on a corner because
// his teacher had nowhere else to put it.
fn placing_from_a_corner(slip: Slip, source: Ribbon) -> Placing {
  if slip.has_blot() or slip.has_heirloom(source) { return :anywhere }
  if slip.standing == :inherited { :corners_first } else { :corners_only }
}

// Whether he warns that he's saving the slip for corners. He does for each that goes only there,
// and for one end of a mark that goes round a corner, since that can't be drawn without the rest.
pub fn needs_a_warning(slip: Slip, source: Ribbon) -> Bool {
  placing_from_a_corner(slip, source) == :corners_only
    and (source.has_corner(slip.span) or lone.splits_a_corner_mark(source, slip.span))
}
