// A stretch of a guide. It stays where it is, however the ink beside it is read.
import json { Json }
import ./point { Point }
import ./track { Track }

// The steps from `from` up to, but not including, `to`. On a ring it may go on past the start, and
// then `to` is no more than `from`.
pub data Passage { from: Size, to: Size }
Passage is Json

// On a ring, these counts may run on past the start in either direction.
pub fn Passage.new(guide: Track, from: Int, to: Int) -> Passage {
  Passage { from: from.floor_mod(guide.steps()), to: (to - 1).floor_mod(guide.steps()) + 1 }
}

pub fn Passage.has(self, step: Int) -> Bool {
  if @from < @to { @from <= step < @to } else { step >= @from or 0 <= step < @to }
}

pub fn Passage.meets(self, other: Passage) -> Bool { @has(other.from) or other.has(@from) }

// The part of the guide's line that it goes along, though not in order.
pub fn Passage.places_on(self, guide: Track) -> List<Point> {
  List
    .filled_by(guide.steps(), step => step)
    .filter(step => @has(step))
    .map(step => guide.pose(F64(step) + 0.5).0)
}
