import random

const ribbon_steps = 4

data Puzzle { misfits: List<List<F64>>, joins: List<List<F64>> }

fn puzzle(seed: u16, stroke_steps: Int) -> Puzzle {
  var rng = random.new(seed)
  misfits = List.filled_by(stroke_steps, _ => List.filled_by(ribbon_steps, _ => F64(rng.below(30))))
  joins = List.filled_by(ribbon_steps, _ => List.filled_by(ribbon_steps, _ => F64(rng.below(30))))
  Puzzle { misfits, joins }
}

fn Puzzle.solve(self, is_ring: Bool) -> List<Size> { cheapest(@misfits, @joins, is_ring) }

fn Puzzle.price(self, path: [Size], is_ring: Bool) -> F64 {
  var total = if is_ring { @joins[path[path.size - 1]][path[0]] } else { 0.0 }
  for t, step in path {
    total += @misfits[t][step]
    if t > 0 { total += @joins[path[t - 1]][step] }
  }

  total
}

fn every_path(length: Int) -> List<List<Size>> {
  List.filled_by(ribbon_steps.pow(length), n => {
    List.filled_by(length, t => Size(n / ribbon_steps.pow(t) % ribbon_steps))
  })
}

test "no way to cover an open stroke is cheaper" (seed: u16) {
  length = each(1, 2, 5)
  given = puzzle(seed, length)
  least = every_path(length).map(path => given.price(path, false)).min()
  expect given.price(given.solve(false), false) == least
}

test "no way round a ring from the same first step is cheaper" (seed: u16) {
  given = puzzle(seed, 5)
  found = given.solve(true)
  rivals = every_path(5).filter(path => path[0] == found[0])
  expect given.price(found, true) == rivals.map(path => given.price(path, true)).min()
}
