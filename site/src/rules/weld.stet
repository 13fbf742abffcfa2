// Joins the parts that are tied together, as if one pen had drawn them all.
import ./course { Course }
import ./line { Line }

// The two ends of a piece. The next patch starts at this one's tails.
pub type End = head | tail

// A snipped end of one of a patch's separate marks.
pub data Knot { patch: Size, mark: Size, end: End }

// A piece or a stitch. It starts at the knot `from` and ends at `to`, or else that end is free.
pub data Part { points: Line, course: Course, from: Knot?, to: Knot? } where points.size >= 1

// Parts in the order that they're drawn in. Each starts at the knot where the one before it ends.
pub type Thread { pub readonly parts: List<Part> }
  claim @parts.size >= 1
  claim every i in 1..@parts.size {
    @parts[i].from is not none and @parts[i].from == @parts[i - 1].to
  }

pub fn Thread.from(self) -> Knot? { @parts[0].from }

pub fn Thread.to(self) -> Knot? { @parts[@parts.size - 1].to }

// As many parts start at each knot as end there.
pub spec fn is_balanced(parts: [Part]) -> Bool {
  every knot: Knot {
    parts.count(it => it.from == knot) == parts.count(it => it.to == knot)
  }
}

pub fn welded(parts: [Part]) -> List<Thread> {
  // Every part is used once, and nothing else is.
  claim is_permutation(result.flat_map(thread => thread.parts), parts)

  // No thread stops at a knot, unless it's come back to where it began.
  claim if is_balanced(parts) {
    every thread in result { thread.from() == thread.to() }
  }

  var loose = parts.reversed(), threads = List<Thread>()
  while loose.pop() is some(first) {
    invariant is_permutation(threads.flat_map(thread => thread.parts) + loose, parts)
    invariant if is_balanced(parts) {
      is_balanced(loose) and every thread in threads { thread.from() == thread.to() }
    }

    threads.push(thread_through(first, edit loose))
  }

  threads
}

// Follows the knots both ways from one part, and takes the parts that it finds out of `loose`.
fn thread_through(first: Part, edit loose: List<Part>) -> Thread {
  claim is_permutation(result.parts + loose, old loose + [first])
  claim if is_balanced(old loose + [first]) { is_balanced(loose) and result.from() == result.to() }

  var parts: List<Part> = [first]
  loop {
    // The thread so far counts as one part.
    invariant if is_balanced(old loose + [first]) {
      every knot: Knot {
        loose.count(it => it.from == knot) + Int(parts[0].from == knot)
          == loose.count(it => it.to == knot) + Int(parts[parts.size - 1].to == knot)
      }
    }

    (from, to) = (parts[0].from, parts[parts.size - 1].to)
    if to is not none and loose.find_last_where(it => it.from == to) is some(i) {
      parts.push(loose.remove(i))
    } else if from is not none and loose.find_last_where(it => it.to == from) is some(i) {
      parts.insert(0, loose.remove(i))
    } else {
      return Thread { parts }
    }
  }
}

pub fn Thread.line(self) -> Line {
  claim @is_drawn_by(result)
  claim identical(result[0], @parts[0].points[0])
  claim if @from() is none {
    last = @parts[@parts.size - 1].points
    identical(result[result.size - 1], last[last.size - 1])
  }

  var points = @parts.flat_map(part => part.points)
  prove identical(points[0], @parts[0].points[0]) by {
    flat_map_join(@parts[..1], @parts[1..], part => part.points)
    prove identical(@parts[..1] + @parts[1..], @parts[..])
  }

  if @from() is not none { points.push(points[0]) }
  points
}

// It's the points of each part in turn. If it starts at a knot, it goes on to where it began.
pub spec fn Thread.is_drawn_by(self, drawn: Line) -> Bool {
  points = @parts.flat_map(part => part.points)
  points.size > 0 and identical(drawn, if @from() is none { points } else { points + [points[0]] })
}
