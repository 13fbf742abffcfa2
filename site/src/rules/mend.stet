// A hand is lifted now and then in the middle of a long line. An apprentice reads the line as
// unbroken, or else none of his rings would close.
import ./line { Line }
import ./ribbon { InkPoint, Strand }
import ./track

// The pen has to come down again within this distance of where it was lifted.
pub const widest_lift = 36.0

// Where one lap of a closed line meets the next, there's no more of a break than this.
pub const no_break = 0.5

// A short stroke could be a leaf, so it's only part of a line if the two all but touch.
const widest_touch = 6.0

// Joins each stroke to an earlier one that it carries straight on from, if either is no more than
// `largest` across. Longer ones are left for `mended`, which can see which way they run.
pub fn carried_on(strokes: [Line], largest: F64) -> List<Line> {
  var joined = List<Line>()
  for stroke in strokes {
    start = stroke.first() else continue
    earlier = joined.find_last_where(before => {
      before[before.size - 1].distance(start) <= widest_touch
        and min(line.breadth(before), line.breadth(stroke)) <= largest
    })

    if earlier is some(i) { joined[i].extend(stroke) } else { joined.push(stroke) }
  }

  joined
}

// Joins each strand that travels at least `shortest` steps to the one that carries on from it,
// across a break no wider than `widest`. The narrowest breaks are mended first, so that a long mark
// nearby doesn't take a line's place.
pub fn mended(strands: [Strand], shortest: Int, widest: F64) -> List<Strand> {
  lines = strands.filter(strand => travel(strand) >= shortest).sorted_by(strand => strand[0].at)
  mends = narrowest_first(breaks_within(lines, widest))
  var joined = List<Strand>()
  for first in 0..lines.size {
    if mends.any(it => it.after == first) { continue }
    var whole = copy lines[first], last = first
    while mends.first_where(it => it.before == last) is some(next) {
      last = next.after
      whole.extend(lines[last])
    }

    joined.push(ribbon.filled_in(whole))
  }

  joined + strands.filter(strand => travel(strand) < shortest)
}

// The way from the end of one line to the start of another that starts after it.
data Break { before: Size, after: Size, width: F64 }

fn Break.shares_an_end(self, other: Break) -> Bool {
  @before == other.before or @after == other.after
}

// The breaks that are no wider than this, from the narrowest up.
fn breaks_within(lines: [Strand], widest: F64) -> List<Break> {
  var breaks = List<Break>()
  for after, resumed in lines {
    for before, lifted in lines[..after] {
      width = break_between(lifted[lifted.size - 1], resumed[0])
      if width <= widest { breaks.push(Break { before, after, width }) }
    }
  }

  breaks.sorted_by(it => it.width)
}

// Of breaks that are in that order, the ones to mend.
fn narrowest_first(breaks: [Break]) -> List<Break> {
  // No end is joined twice.
  claim every later in 0..result.size {
    every earlier in 0..later { not result[earlier].shares_an_end(result[later]) }
  }

  // A break is only left open if one of its ends has gone to a break that comes before it.
  claim every i, gap in breaks {
    any mend in result {
      mend.shares_an_end(gap) and any j in 0..=i { identical(breaks[j], mend) }
    }
  }

  var mends = List<Break>()
  for gap in breaks {
    if not mends.any(it => it.shares_an_end(gap)) { mends.push(gap) }
  }

  mends
}

// The end of one line of a braid isn't carried on by the start of the other, however near it is.
fn break_between(lifted: InkPoint, resumed: InkPoint) -> F64 {
  max(lifted.flat().distance(resumed.flat()), (lifted.at - resumed.at) * track.step_length)
}

// A hand that goes round a ring may run on past its start. This leaves off what's drawn twice.
pub fn without_overshoot(strand: [InkPoint], lap: Int) -> Strand {
  laps = travel(strand) / lap
  if laps < 1 or travel(strand) % lap > lap / 2 { return strand }
  start = InkPoint { ..strand[0], at: strand[0].at + F64(laps * lap) }
  gaps = strand.map(point => break_between(point, start))
  strand[..(gaps.find(gaps.min() else 0.0) else strand.size - 1) + 1]
}

// How many steps ahead of its start a strand ends.
fn travel(strand: [InkPoint]) -> Int {
  (strand.last()?.step() else 0) - (strand.first()?.step() else 0)
}
