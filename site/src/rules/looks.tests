// Measures what each apprentice draws against the picture that he was shown. The lengths are in the
// sheet's units, where the pen is about 2 wide and an ordinary curl about 20.
import ./enlarge { Zeal }
import ./fixtures { Figure, Style, row_of, with_ink }
import ./line { Line }
import ./measures { least_leaf_gap, longest_bare_run, middle_of, traced_lines }
import ./patch
import ./point { Point }
import ./row { Apprentice }
import ./shapes { Shape }
import ./track { Track }

// How far a copy's points typically are from its source's, once that's been moved, turned and
// enlarged to fit as well as it can.
fn warp(copied: [Point], source: [Point]) -> F64 {
  (here, there) = (middle_of(copied), middle_of(source))
  var along = 0.0, across = 0.0, copy_spread = 0.0, source_spread = 1e-9
  for i in 0..copied.size {
    (a, b) = (copied[i].minus(here), source[i].minus(there))
    along += a.dot(b)
    across += a.cross(b)
    copy_spread += a.dot(a)
    source_spread += b.dot(b)
  }

  left_over = copy_spread - (along * along + across * across) / source_spread
  (max(left_over, 0.0) / F64(copied.size)).sqrt()
}

fn corners_of(guide: Track) -> Line {
  guide.stations.filter(it => it.bend.terrain() == :corner).map(it => it.point)
}

// The warp of each 50 units of ink, and whether that's near a corner in either picture.
fn warps(pupil: Apprentice) -> List<(F64, Bool)> {
  (here, there) = (corners_of(pupil.showpiece.guide), corners_of(pupil.example.guide))
  var found = List<(F64, Bool)>()
  for (copied, source) in traced_lines(pupil) {
    reached = line.distances(source)
    for from in 0..source.size by 4 {
      to = reached.partition_point(it => it <= reached[from] + 50.0)
      is_cornered = here.any(it => it.distance(copied[(from + to) / 2]) < 50.0)
        or there.any(it => it.distance(source[(from + to) / 2]) < 50.0)
      found.push((warp(copied[from..to], source[from..to]), is_cornered))
    }
  }

  found
}

fn keeps_its_shape(pupil: Apprentice) -> Bool {
  found = warps(pupil)
  found.sum(it => it.0) < 2.5 * F64(found.size)
    and found.all(((amount, is_cornered)) => amount < if is_cornered { 20.0 } else { 8.0 })
}

test "a line has the shape of the ink that it's traced to, for the heirs and at corners too" (
  style: Style,
  figure: Figure,
  seed: u16,
  zeal: Zeal,
) {
  set_time_limit(120s)
  for pupil in row_of(style.example(seed), [figure.stroke(seed)], 6, zeal: zeal) {
    expect keeps_its_shape(pupil)
    pairs = traced_lines(pupil)
    growth = pairs.sum(it => line.length(it.0)) / pairs.sum(it => line.length(it.1))
    expect 0.9 < growth < 1.1 + F64(zeal) / 100.0
  }
}

test "the curls keep their shape in every frame of the star" {
  for pupil in row_of(Style.ready_made(:curls).example(0), [fixtures.pentacle()], 6) {
    expect warps(pupil).all(it => it.0 < 6.0)
  }
}

test "a large curl isn't laid across a star's point" {
  set_time_limit(120s)
  seed = u16(each(8, 46, 54))
  expect row_of(Style.curly.example(seed), [Figure.star.stroke(seed)], 6, zeal: 40)
    .all(pupil => keeps_its_shape(pupil))
}

test "an heir reads the ink where a ring begins as well as the rest" {
  set_time_limit(120s)
  eights = row_of(Style.curly.example(52_157), [Figure.eight.stroke(52_157)], 6, zeal: 40)
  expect eights.all(pupil => keeps_its_shape(pupil))
  frames = row_of(Style.curly.example(55_201), [Shape.frame.stroke()], 6, zeal: 17)
  expect frames.flat_map(pupil => joins_of(pupil)).all(it => it.pull < 16.0)
}

fn distance_to(ink: [Line], place: Point) -> F64 {
  var least = F64.infinity()
  for points in ink {
    for i in 1..points.size {
      way = points[i].minus(points[i - 1])
      share = place.minus(points[i - 1]).dot(way) / max(way.dot(way), 1e-9)
      least = min(least, points[i - 1].toward(points[i], share.clamp(0.0, 1.0)).distance(place))
    }
  }

  least
}

test "what tracing lights up on the example is the example's own ink" (
  style: Style,
  figure: Figure,
  seed: u16,
) {
  set_time_limit(120s)
  for pupil in row_of(style.example(seed), [figure.stroke(seed)], 6) {
    lit = traced_lines(pupil).flat_map(it => it.1)
    shown = pupil.example.ink()
    for i in 0..lit.size by 97 { expect distance_to(shown, lit[i]) < 1.5 }
  }
}

// For each step of the stroke, how unlike its source's bend is, and how unlike the example's most
// similar bend is, and a typical one.
fn bend_gaps(pupil: Apprentice) -> List<(F64, F64, F64)> {
  offered = pupil.example.guide.stations.map(it => it.bend)
  List.filled_by(pupil.showpiece.origins.size, step => {
    wanted = pupil.showpiece.guide.stations[step].bend
    gaps = offered.map(it => (it.sharp - wanted.sharp).abs() + (it.broad - wanted.broad).abs())
    (gaps[pupil.showpiece.origins[step]], gaps.min() else 0.0, gaps.sum(it => it) / F64(gaps.size))
  })
}

test "on a stroke with corners, the bends that he copies are far more alike than chance" (
  style: Style,
  seed: u16,
  zeal: Zeal,
) {
  set_time_limit(120s)
  figure = if seed % 3 == 0 { Figure.ready_made(:frame) } else { Figure.star }
  gaps = row_of(style.example(seed), [figure.stroke(seed)], 6, zeal: zeal)
    .flat_map(pupil => bend_gaps(pupil))
  (chosen, best, chance) = (gaps.sum(it => it.0), gaps.sum(it => it.1), gaps.sum(it => it.2))
  expect chosen - best < 0.5 * (chance - best)
}

// How far a running line had to be bent to meet itself at a join, how far apart its two ends were
// left, and by how many degrees it turns there more than the example does on either side.
data Join { pull: F64, gap: F64, kink: F64, is_cornered: Bool }

fn joins_of(pupil: Apprentice) -> List<Join> {
  (done, example) = (pupil.showpiece, pupil.example)
  (ink, shown) = (done.ink(), example.ink())
  unbent = done.patches.map(part => patch.cut_out(pupil.lesson.ribbon, part.stretch, done.guide))
  var found = List<Join>()
  for i in Int(not done.guide.is_closed)..done.patches.size {
    before = (i - 1).floor_mod(done.patches.size)
    at = done.patches[i].stretch.at
    sources = [at - 1, at].map(step => done.origins[step.floor_mod(done.origins.size)])
    is_cornered = done.guide.stations[at].bend.terrain() == :corner
      or sources.any(step => example.guide.stations[step].bend.terrain() == :corner)
    for k, arriving in done.patches[i].lines {
      leaving = done.patches[before].lines[k]
      last = leaving.points.size - 1
      own = max(turn_at(shown, leaving.origins[last]), turn_at(shown, arriving.origins[0]))
      found.push(Join {
        pull: unbent[before].lines[k].points[last].distance(unbent[i].lines[k].points[0]),
        gap: leaving.points[last].distance(arriving.points[0]),
        kink: max(turn_at(ink[k..k + 1], arriving.points[0]) - own, 0.0),
        is_cornered,
      })
    }
  }

  found
}

// How sharply the ink turns at its nearest point to a place, looking 3 units each way.
fn turn_at(ink: [Line], place: Point) -> F64 {
  var nearest = (0, 0), least = F64.infinity()
  for n, points in ink {
    for i, point in points {
      if point.distance(place) < least { (nearest, least) = ((n, i), point.distance(place)) }
    }
  }

  points = ink[nearest.0]
  middle = points[nearest.1]
  [behind, ahead] = [-1, 1].map(way => {
    var i = nearest.1
    for _ in points {
      if points[i].distance(middle) < 3.0 { i = (i + way).floor_mod(points.size) }
    }

    points[i]
  }) else panic("there are two ways")

  middle.minus(behind).turn_to(ahead.minus(middle)).abs()
}

test "lines meet at every join, with little bending and seldom a kink" (
  style: Style,
  figure: Figure,
  seed: u16,
  zeal: Zeal,
) {
  set_time_limit(120s)
  joins = row_of(style.example(seed), [figure.stroke(seed)], 6, zeal: zeal)
    .flat_map(pupil => joins_of(pupil))
  expect joins.all(it => it.gap < 0.001 and it.pull < 16.0)
  expect joins.sum(it => it.pull) <= 5.0 * F64(joins.size)

  // A line has every right to turn sharply where the stroke does.
  kinks = joins.filter(it => not it.is_cornered).map(it => it.kink)
  expect kinks.sum(it => it) <= 15.0 * F64(kinks.size) + 90.0
  expect kinks.count(it => it > 60.0) <= 1 + kinks.size / 8
}

test "away from corners, a vine has no bare stem and no leaf on another" (
  shape: Shape,
  zeal: Zeal,
) {
  set_time_limit(120s)
  for pupil in row_of(Style.ready_made(:vine).example(0), [shape.stroke()], 6, zeal: zeal) {
    (vine, corners) = (pupil.showpiece.ink(), corners_of(pupil.showpiece.guide))
    expect longest_bare_run(vine, corners) <= 50.0
    expect least_leaf_gap(vine, corners) > 7.0
  }
}

fn check_spacing(apart: Int, are_dots: Bool, size: u8) {
  marks = List.filled_by(380 / apart + 1, i => {
    x = 110 + i * apart
    if are_dots {
      fixtures.tap_at(Point(F64(x), 185.0))
    } else {
      fixtures.through([(x, 180), (x, 190)])
    }
  })

  radius = 90.0 + F64(size) / 3.0
  masters = with_ink(fixtures.waves(), marks)

  // The marks and the wave are out of step, so a ring has to stretch or squeeze a gap somewhere.
  var shown: List<F64> = [F64(apart)]
  for pupil in row_of(masters, [fixtures.arc(radius, 1.0)], 3, zeal: 0) {
    ways = pupil.showpiece.ink()[1..].map(it => middle_of(it).minus(Point(300.0, 220.0)))
    round = ways.sorted_by(it => it.y.atan2(it.x))
    gaps = List.filled_by(
      round.size,
      i => round[i].turn_to(round[(i + 1) % round.size]).to_radians() * radius,
    )
    (least, most) = (shown.min() else 0.0, shown.max() else 0.0)
    expect gaps.all(gap => 0.3 * least < gap < 1.75 * most)
    shown = gaps
  }
}

test "a pattern of small marks or dots has none skipped or doubled at a join" (
  pitch: u8,
  are_dots: Bool,
  size: u8,
) {
  set_time_limit(120s)
  check_spacing(20 + Int(pitch) % 30, are_dots, size)
}

test "several small joins in one gap don't skip a dot between them" {
  set_time_limit(120s)
  check_spacing(24, true, each(99, 171, 235))
}
