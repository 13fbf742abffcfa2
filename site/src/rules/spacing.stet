// A leaf or a dot hangs from one place, so no cut goes through it. Two cuts on either side of one
// look almost alike, but a join between them would skip it or draw it twice.
import ./pattern
import ./ribbon { Ribbon }

// How many steps a cut is from the last small mark of the pattern, and from the next.
pub data Spacing { behind: F64, ahead: F64 }

// Any further than this, and there's no pattern there to keep in step with.
const horizon = 25.0

// The spacing at each cut. It's the same at all of them, unless small marks or dots are a pattern.
pub fn at_each_cut(source: Ribbon) -> List<Spacing> {
  steps = source.steps.size
  var pegs = source.strands.filter(it => it[0].at == it[it.size - 1].at).map(it => it[0].at)
  if source.is_dotted { pegs.append(source.blots.map(dab => F64(dab.step) + 0.5)) }
  if not pattern.is_formed_by(pegs.count(at => 0.0 <= at < F64(steps)), steps) {
    return List.filled(steps + 1, Spacing { behind: horizon, ahead: horizon })
  }

  // The pattern is taken to go on past both ends.
  pegs.sort_by(at => at)
  (first, last) = (pegs[0], pegs[pegs.size - 1])
  usual = (last - first) / F64(pegs.size - 1)
  pegs.insert(0, min(first - usual, -0.5))
  pegs.push(max(last + usual, F64(steps) + 0.5))
  List.filled_by(steps + 1, cut => {
    next = pegs.partition_point(at => at < F64(cut))
    (behind, ahead) = (F64(cut) - pegs[next - 1], pegs[next] - F64(cut))
    Spacing { behind: min(behind, horizon), ahead: min(ahead, horizon) }
  })
}
