// Where a vehicle can be held, and for how long.
import ./route { Route }

// A driver needs this many seconds to take the call and pull in.
const notice = 60

// The stop at which a vehicle would be held, given where its latest position put it and how many
// seconds old that is. Returns none if the route has no stops.
pub fn holding_stop(line: Route, offset: Int, is_moving: Bool, age: Int) -> Size? {
  if not is_moving and first_stop_from(line, offset) is some(stop) and line.is_at(stop, offset) {
    return stop
  }

  // If the clock has been put back, the position may still lie in the future a minute from now.
  seconds = max(age + notice, 0)
  first_stop_from(line, offset + (seconds * line.usual_speed * 1000).ceil_div(3600))
}

// Of two stops at one spot, this takes the one that begins its direction.
fn first_stop_from(line: Route, offset: Int) -> Size? {
  line.stops.find_min_by(stop => {
    (line.ahead(offset, stop.offset), stop.offset != line.directions[stop.direction].start)
  })
}

// The most minutes for which a vehicle may be held at a stop.
pub fn limit(line: Route, stop: Size) -> Int {
  if line.is_terminus(line.stops[stop].offset) { 10 } else { 3 }
}
