// A hold, which has a vehicle wait at a stop: where it can be, for how long, and how it ends.
import ./route { Route }
import ./track { Place }

// A driver needs this many seconds to take the call and pull in.
const notice = 60

// A hold that's over this many seconds old has lapsed.
const lifetime = 30 * 60

// Times are in seconds since 1970.
pub data Hold {
  number: Int,  // This counts up, and so puts those of one second in order.
  vehicle: Text,
  by: Text,
  minutes: Int,
  stop: Size,
  given: Int,

  // The place and the time of the vehicle's latest position when it was given.
  from: Place,
  since: Int,
}

pub type Ending = released(time: Int) | lapsed

// Why a hold isn't given. The dispatcher is told the case's name.
pub type Refusal = not_on_route | no_stop | already_held | bad_minutes

pub fn Hold.has_lapsed(self, now: Int) -> Bool { now - @given > lifetime }

// The stop at which a vehicle would be held, given where its latest position put it and how many
// seconds old that is. Returns none if the route has no stops.
pub fn holding_stop(line: Route, offset: Int, is_moving: Bool, age: Int) -> Size? {
  if not is_moving and first_stop_from(line, offset) is some(stop) and line.is_at(stop, offset) {
    return stop
  }

  // If the clock has been put back, the position may still lie in the future a minute from now.
  seconds = max(age + notice, 0)
  first_stop_from(line, offset + (seconds * line.usual_speed * 1000).ceil_div(3600))
}

// Of two stops at one spot, this takes the one that begins its direction.
fn first_stop_from(line: Route, offset: Int) -> Size? {
  line.stops.find_min_by(stop => {
    (line.ahead(offset, stop.offset), stop.offset != line.directions[stop.direction].start)
  })
}

// The most minutes for which a vehicle may be held at a stop.
pub fn limit(line: Route, stop: Size) -> Int {
  if line.is_terminus(line.stops[stop].offset) { 10 } else { 3 }
}
