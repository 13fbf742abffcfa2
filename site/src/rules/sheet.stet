// The paper that everything is drawn on.
import ./point { Point }

pub const width = 640.0
pub const height = 440.0
pub const middle = Point(width / 2.0, height / 2.0)
