// Strokes, examples and rows for the tests to share.
import math { pi, tau }
import random
import ./drawing { Drawing }
import ./enlarge { Zeal }
import ./lesson { Lesson }
import ./line { Line }
import ./passage { Passage }
import ./point { Point }
import ./reading { Reading }
import ./row { Apprentice, Row }
import ./samples { Sample }
import ./shapes { Shape, polar }
import ./sheet
import ./track { Track }
import ./verdict { Opinion, Verdict }
import ./work { Work }
import ./workshop { Workshop }

pub fn through(corners: [(Int, Int)]) -> Line { corners.map(((x, y)) => Point(F64(x), F64(y))) }

// An arc about (300, 220), which goes clockwise from the top if `turns` is positive.
pub fn arc(radius: F64, turns: F64) -> Line {
  List.filled_by(121, i => {
    angle = tau * turns * F64(i) / 120.0
    Point(300.0 + radius * angle.sin(), 220.0 - radius * angle.cos())
  })
}

pub fn track_of(stroke: [Point]) -> Track { Track.of(stroke) else panic("the stroke is too short") }

// A row of so many apprentices. The strokes take turns, and each verdict goes to its apprentice.
pub fn row_of(
  masters: Drawing,
  strokes: [Line],
  size: Size,
  zeal: Zeal = 25,
  verdicts: [Verdict] = [],
) -> List<Apprentice> {
  var taught = Row(masters, zeal)
  for i in 0..size {
    taught.take_on(track_of(strokes[i % strokes.size]), verdicts: verdict.given_to(verdicts, i))
  }

  taught.apprentices
}

pub fn with_ink(example: Drawing, more: List<Line>) -> Drawing {
  Drawing(example.guide, example.ink() + more)
}

// A straight track of 100 steps, from (100, 200) to (500, 200).
pub fn ruler() -> Track { track_of(through([(100, 200), (500, 200)])) }

// A wave along the ruler from x = `from` to x = `to`, which repeats every 40 units.
pub fn wave(from: Int, to: Int, height: F64) -> Line {
  List.filled_by((to - from) / 2 + 1, i => {
    x = F64(from + 2 * i)
    Point(x, 200.0 - height * (tau * (x - 100.0) / 40.0).sin())
  })
}

pub fn waves() -> Drawing { Drawing(ruler(), [wave(100, 500, 10.0)]) }

// A diamond, 12 units wide, whose middle is 30 above the ruler at x = 300.
pub fn diamond() -> Line {
  through([(294, 170), (300, 164), (306, 170), (300, 176), (294, 170)])
}

pub fn waves_with_a_diamond() -> Drawing { Drawing(ruler(), [wave(100, 500, 10.0), diamond()]) }

// A guide across most of the sheet, and a wave along part of it, which repeats every 45 units.
pub const long_guide = through([(70, 220), (570, 220)])

pub fn long_wave(from: Int, to: Int) -> Line {
  List.filled_by((to - from) / 2 + 1, i => {
    x = F64(from + 2 * i)
    sheet.kept_on(Point(x, 220.0 - 11.0 * (tau * (x - 70.0) / 45.0).sin()))
  })
}

pub fn on_the_long_guide(ink: List<Line>) -> Drawing { Drawing(track_of(long_guide), ink) }

// The same, with the wave all along it.
pub fn beside_the_long_wave(marks: List<Line>) -> Drawing {
  on_the_long_guide([long_wave(70, 570)] + marks)
}

// A guide with one square corner, at (100, 110).
pub const cornered = through([(100, 380), (100, 110), (540, 110)])

pub fn dash(from: Int, to: Int, y: Int) -> Line {
  through(List.filled_by((to - from) / 2 + 1, i => (from + 2 * i, y)))
}

// A drawn circle of radius 15.
pub fn hoop(x: Int, y: Int) -> Line {
  List.filled_by(
    49,
    i => sheet.kept_on(Point(F64(x), F64(y)).plus(polar(15.0, tau * F64(i) / 48.0))),
  )
}

// The ink that a tap leaves on the example.
pub fn tap_at(place: Point) -> Line {
  var shop = Workshop()
  shop.blot(place) catch _ { panic("there's room for a blot") }
  shop.ink[shop.ink.size - 1]
}

// The star that the double curls once turned to scratches on.
pub fn pentacle() -> Line {
  through([
    (320, 80), (361, 173), (463, 184), (387, 252), (408, 351), (320, 300), (232, 351), (253, 252),
    (177, 184), (279, 173), (320, 80),
  ])
}

// A kind of stroke. A seed decides its size and proportions.
pub type Figure = ready_made(Shape) | star | oval | eight | wiggle

pub fn Figure.stroke(self, seed: u16) -> Line {
  var rng = random.new(seed)
  (a, b, c) = (rng.float(), rng.float(), rng.float())
  corners = 8 + 2 * rng.below(4)
  around_the_middle = match self {
    :ready_made(shape) => return shape.stroke()
    :star => List.filled_by(corners + 1, i => {
      radius = (110.0 + 90.0 * a) * (if i % 2 == 0 { 1.0 } else { 0.4 + 0.3 * b })
      polar(radius, tau * (c + F64(i) / F64(corners)))
    })
    :oval => shapes.traced(share => {
      Point((40.0 + 200.0 * a) * (tau * share).cos(), (40.0 + 130.0 * b) * (tau * share).sin())
    })
    :eight => shapes.traced(share => {
      Point((150.0 + 90.0 * a) * (tau * share).cos(), (70.0 + 70.0 * b) * (2.0 * tau * share).sin())
    })
    :wiggle => shapes.traced(share => {
      Point((300.0 + 220.0 * a) * (share - 0.5), 80.0 * b * (3.0 * pi * c * share).sin())
    })
  }

  around_the_middle.map(point => point.plus(sheet.middle))
}

// A ring or a dash that's hardly larger than the curls that go on it.
pub fn tiny_stroke(is_ring: Bool, size: u8) -> Line {
  if is_ring { return arc(20.0 + F64(size) / 10.0, 1.0) }
  through([(200, 200), (241 + Int(size) / 3, 200)])
}

// A kind of example on the samples' guide. All but the ready-made ones are one unbroken line, of
// uneven size and spacing, and a seed decides the rest.
pub type Style = ready_made(Sample) | curly | wavy

pub fn Style.example(self, seed: u16) -> Drawing {
  guide = track_of(samples.guide())
  if self is :ready_made(sample) { return Drawing(guide, sample.ink()) }

  var rng = random.new(seed), ink: Line = [], position = 0.0, angle = 0.0
  (usual_size, pace) = (4.0 + 12.0 * rng.float(), 0.25 + 0.4 * rng.float())
  var size = usual_size
  while position < F64(guide.steps()) {
    (place, heading) = guide.pose(position)
    swing = heading.times(if self == :curly { angle.sin() } else { 0.0 })
    ink.push(place.plus(swing.minus(heading.left().times(angle.cos())).times(size)))
    size += (usual_size - size) * 0.05 + rng.normal() * 0.5
    position += pace * (0.5 + rng.float())
    angle += 0.35
  }

  Drawing(guide, [ink])
}

// A stroke that goes over itself, or close by. A seed decides its size, how many passes it makes
// and how far apart they are.
pub type Tangle = shuttle | coil | scribble | hooked

pub fn Tangle.stroke(self, seed: u16) -> Line {
  var rng = random.new(seed)
  (size, passes, drift) = (rng.float(), 2 + rng.below(4), 40.0 * rng.float().powi(3))
  around_the_middle = match self {
    :shuttle => List.filled_by(passes + 1, i => {
      Point((F64(i % 2) - 0.5) * (40.0 + 360.0 * size), drift * (F64(i) - 2.5))
    })
    :coil => List.filled_by(60 * passes + 1, i => {
      turns = F64(i) / 60.0
      polar(15.0 + 45.0 * size + drift * (1.0 + (2.3 * turns).sin()) / 4.0, tau * turns)
    })
    :scribble => List.filled_by(2 * passes + 2, _ => {
      Point(rng.float() - 0.5, rng.float() - 0.5).times(60.0 + 200.0 * size)
    })

    // Only its end goes back over it.
    :hooked => [Point(-250.0, 0.0), Point(250.0, 0.0), Point(210.0 - 150.0 * size, drift)]
  }

  around_the_middle.map(point => point.plus(sheet.middle))
}

// An example whose ordinary pattern is leaves, dots or other small marks. A seed decides how far
// apart they are, and how far they reach.
pub type Pattern = vine | dots | hoops | ticks | thorns

pub fn Pattern.example(self, seed: u16) -> Drawing {
  if self == :vine { return Style.ready_made(:vine).example(seed) }
  var rng = random.new(seed)
  (apart, y) = (20 + rng.below(30), 170 + rng.below(101))
  stem = long_wave(70, 570)
  marks = List.filled_by(450 / apart + 1, i => {
    x = 95 + apart * i
    match self {
      :dots => tap_at(Point(F64(x), F64(y)))
      :hoops => hoop(x, y)
      :ticks => through([(x, y - 8), (x, y + 8)])
      else => [stem[(x - 70) / 2], Point(F64(x + 10), F64(y))]
    }
  })

  Drawing(track_of(long_guide), [stem] + marks)
}

// An arc of radius 140 about the middle of the sheet, which goes clockwise from the top and stops
// so far `short` of its start. It's `astray` further out by then.
pub fn nearly_closed(short: F64, astray: F64 = 0.0) -> Line {
  shapes.traced(share => {
    sheet.middle.plus(polar(140.0 + astray * share, share * (tau - short / 140.0) - tau / 4.0))
  })
}

// A wave that repeats 20 times round that, between two distances from the top.
pub fn wave_round_it(from: F64, to: F64) -> Line {
  List.filled_by(441, i => {
    angle = (from + (to - from) * F64(i) / 440.0) / 140.0
    sheet.kept_on(sheet.middle.plus(polar(140.0 + 11.0 * (20.0 * angle).sin(), angle - tau / 4.0)))
  })
}

pub const once_round = tau * 140.0

pub type Corners = List<(u8, u8)> where it.size <= 6

pub fn scrawl(corners: Corners) -> Line {
  corners.map(((x, y)) => Point(F64(x) / 2.0, F64(y) / 2.0))
}

// The master's praise for a stretch of his own example.
pub fn praise_for(passage: Passage) -> Verdict {
  Verdict { apprentice: 0, opinion: :praise, passage }
}

// The master's verdict on the odd bit that a place is in.
pub fn verdict_at(example: Drawing, opinion: Opinion, x: Int, y: Int) -> Verdict {
  bit = Reading(example, false).bits.first_where(it => it.outline.has(Point(F64(x), F64(y))))
  Verdict { apprentice: 0, opinion, passage: bit?.passage else panic("there's no odd bit there") }
}

// Praise for the ink that's nearest to a step of the guide.
pub fn praise_at(example: Drawing, step: Int) -> Verdict {
  passage = Reading(example, false).passage_near(example.guide.pose(F64(step)).0)
  Verdict { apprentice: 0, opinion: :praise, passage: passage else panic("there's ink there") }
}

// Curls of uneven size and spacing, from one end of the ruler to the other.
pub fn unsteady_curls(seed: u16) -> Line {
  var rng = random.new(seed), curls: Line = [], x = 100.0, angle = 0.0
  (usual_size, pace) = (4.0 + 22.0 * rng.float(), 1.0 + 3.0 * rng.float())
  var size = usual_size
  while x < 500.0 {
    curls.push(Point(x + size * angle.sin(), 200.0 + size * angle.cos()))
    size += (usual_size - size) * 0.05 + rng.normal() * 0.8
    x += pace * (0.5 + rng.float())
    angle += 0.35
  }

  curls
}

pub fn tapped(sample: Sample, places: [Point]) -> Drawing {
  Drawing(track_of(samples.guide()), sample.ink() + places.map(it => tap_at(it)))
}

// What the first apprentice draws.
pub fn copy_of(example: Drawing, stroke: Track) -> Work { work.decorate(Lesson(example), stroke) }

// How far to the left of a guide a tap or a hoop is.
pub type Across = Int where -40 <= it <= 40

// Verdicts on any stretches: where each starts, and how long it is.
pub type Anywhere = List<(Opinion, u8, u8)> where it.size <= 3

// A second line with a gap, a line with a gap, and dashes beside a line or by themselves.
pub type Dashing = second_line | gap | beside | alone

pub fn Dashing.ink(self) -> List<Line> {
  match self {
    :second_line => [long_wave(70, 570), dash(70, 250, 180), dash(300, 570, 180)]
    :gap => [long_wave(70, 270), long_wave(360, 570)]
    :beside => [long_wave(70, 570)] + List.filled_by(5, i => dash(80 + 100 * i, 135 + 100 * i, 185))
    :alone => List.filled_by(4, i => dash(80 + 120 * i, 150 + 120 * i, 200))
  }
}

// A level dash that starts so far along the ruler, and is so long and so high.
pub data Dash { start: u8, length: u8, height: u8 }

pub type Dashes = List<Dash> where it.size <= 8

pub fn Dash.ink(self) -> Line {
  (from, y) = (100 + Int(@start) * 3 / 2, 160 + Int(@height) / 3)
  through([(from, y), (min(from + 20 + Int(@length), 500), y)])
}

// A wavy line round the ring of radius 100, from one share of the way round to another.
pub fn wave_round(from: F64, to: F64) -> Line {
  List.filled_by(400, i => {
    angle = tau * (from + (to - from) * F64(i) / 399.0)
    Point(300.0, 220.0).plus(polar(100.0 + 8.0 * (15.0 * angle).sin(), angle - tau / 4.0))
  })
}
