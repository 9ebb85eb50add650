// What's saved about each position.
import ./geo { Point }

// A position: where a vehicle was, and when, in seconds since 1970 by its tracker's clock.
pub data Fix { time: Int, point: Point }

pub data Sighting { fix: Fix }
