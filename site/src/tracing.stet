// Which part of the decoration is being traced, and where it leads.
import ./judging
import ./rules/drawing { Drawing }
import ./rules/point { Point }
import ./rules/trace
import ./rules/track { Spot }
import ./school
import ./studio

pub var spot: Spot? = none
pub var shows_colors = false

pub live found = followed()

// The apprentice who decorated the traced stroke.
pub live maker: Size = studio.makers.get(@spot?.track else -1) else studio.seated

// His example, if it isn't the one that's on show already.
pub live other_example: Drawing? = if @found is not none and @maker != studio.seated {
  school.apprentices.get(@maker)?.example
} else {
  none
}

// The apprentice whose example is on show. Only his strokes are colored, since the same colors
// would mean other places on anyone else's.
pub live exhibitor: Size = if @other_example is none { studio.seated } else { @maker }

// The others who have a stroke on the sheet, while the colors are on.
pub live uncolored: List<Size> = if @shows_colors and studio.example is not none {
  List
    .filled_by(studio.handed.size, i => Size(i))
    .filter(i => i != @exhibitor and studio.makers.has(i))
} else {
  []
}

// A finger's trace stays until the next touch, and mustn't hide an example that's just been asked
// for.
task put_away_other_example {
  restart on studio.seated, studio.example, judging.is_on

  if @maker != studio.seated { @spot = none }
}

// Where the traced step came from in each frame, up to its maker's.
pub live ancestors = lineage()

pub fn point_at(place: Point?) {
  @spot = match place {
    some(near) => trace.spot_at(near, studio.strokes, school.works)
    none => none
  }
}

pub fn go_to_step(step: Size) { @spot = Spot { track: studio.chosen else return, step } }

pub fn show_colors(is_on: Bool) { @shows_colors = is_on }

fn followed() -> trace.Trace? {
  traced = try @spot
  stroke = try try school.sheet.get(traced.track)
  trace.follow(stroke.done, traced.step, stroke.maker.example.guide)
}

fn lineage() -> List<Point> {
  var step = @found?.origin else return []
  if school.trained <= @maker { return [] }
  var places = List<Point>()
  for earlier in reverse 0..@maker {
    showpiece = school.apprentices[earlier].showpiece
    places.insert(0, (showpiece.guide.stations.get(step) else return []).point)
    step = showpiece.origins.get(step) else return []
  }

  places
}
