// A hand is lifted now and then in the middle of a long line. An apprentice reads the line as
// unbroken, or else none of his rings would close.
import ./ribbon { Mark, Strand }

// The pen has to come down again within this distance of where it was lifted.
const widest_break = 36.0

// Joins each strand that travels at least `shortest` steps to the one that carries on from it.
pub fn mended(strands: [Strand], shortest: Int) -> List<Strand> {
  var lines = strands.filter(strand => travel(strand).abs() >= shortest)
  for edit strand in lines {
    if travel(strand) < 0 { strand.reverse() }
  }

  lines.sort_by(strand => strand[0].at)
  var joined = List<Strand>()
  for strand in lines {
    gaps = joined.map(before => before[before.size - 1].flat().distance(strand[0].flat()))
    if gaps.min() is some(gap) and gap <= widest_break and gaps.find(gap) is some(i) {
      joined[i].extend(strand)
    } else {
      joined.push(strand)
    }
  }

  joined.map(strand => ribbon.filled_in(strand))
    + strands.filter(strand => travel(strand).abs() < shortest)
}

// How many steps ahead of its start a strand ends.
fn travel(strand: [Mark]) -> Int {
  (strand.last()?.step() else 0) - (strand.first()?.step() else 0)
}
