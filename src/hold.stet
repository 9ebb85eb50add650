// A hold, which has a vehicle wait at a stop: where it can be, for how long, and how it ends.
import ./route { Route }
import ./sighting { Call, Outcome, Sighting }
import ./track { Place }

// A driver needs this many seconds to take the call and pull in.
const notice = 60

// A hold that's over this many seconds old has lapsed.
const lifetime = 30 * 60

// Times are in seconds since 1970.
pub data Hold {
  number: Int,  // This counts up, and so puts those of one second in order.
  vehicle: Text,
  by: Text,
  minutes: Int,
  stop: Size,
  given: Int,

  // The place and the time of the vehicle's latest position when it was given.
  from: Place,
  since: Int,
}

// A vehicle has moved on if a position, of that time, put it outside its hold's stretch.
pub type Ending = released(time: Int) | lapsed | moved_on(time: Int)

// A hold with what its vehicle's history says of its span. It has no ending while it's open. None
// of the rest is saved, so a delayed position corrects it.
pub data Review { hold: Hold, ending: Ending?, outcome: Outcome?, stood_seconds: Int }

pub fn Hold.has_lapsed(self, now: Int) -> Bool { now - @given > lifetime }

// Whether a place is from where the vehicle was up to its stop. `line` is the hold's route.
pub fn Hold.is_on_stretch(self, line: Route, place: Place) -> Bool {
  place.route == @from.route
    and line.ahead(@from.offset, place.offset) <= line.ahead(@from.offset, line.stops[@stop].offset)
}

// The last second of the hold's span, or the last that it can come to if it's open.
pub fn Hold.until(self, ending: Ending?) -> Int {
  match ending {
    some(:released(time)) | some(:moved_on(time)) => time
    some(:lapsed) | none => @given + lifetime
  }
}

// The last call at the hold's stop in its span, which ends at `until`. `trail` has the vehicle's
// sightings that bear on the span, the oldest first.
pub fn Hold.last_call(self, trail: [Sighting], until: Int) -> Call? {
  for _, seen in reverse trail {
    if seen.call_at(@from.route, @stop) is some(call) and @since <= call.visit.time <= until {
      return call
    }
  }

  none
}

// The time between the span's first and last positions at the stop. `line` is the hold's route.
pub fn Hold.stood_seconds(self, line: Route, trail: [Sighting], until: Int) -> Int {
  var arrived: Int? = none, seconds = 0
  for seen in trail {
    time = seen.track.fix.time
    :on_route(place) = seen.track.status else continue
    if @since <= time <= until and place.route == @from.route and line.is_at(@stop, place.offset) {
      if arrived is some(first) { seconds = time - first } else { arrived = time }
    }
  }

  seconds
}

// The stop at which a vehicle would be held, given where its latest position put it and how many
// seconds old that is. Returns none if the route has no stops.
pub fn holding_stop(line: Route, offset: Int, is_moving: Bool, age: Int) -> Size? {
  if not is_moving and first_stop_from(line, offset) is some(stop) and line.is_at(stop, offset) {
    return stop
  }

  // If the clock has been put back, the position may still lie in the future a minute from now.
  seconds = max(age + notice, 0)
  first_stop_from(line, offset + (seconds * line.usual_speed * 1000).ceil_div(3600))
}

// Of two stops at one spot, this takes the one that begins its direction.
fn first_stop_from(line: Route, offset: Int) -> Size? {
  line.stops.find_min_by(stop => {
    (line.ahead(offset, stop.offset), stop.offset != line.directions[stop.direction].start)
  })
}

pub spec fn is_allowed(line: Route, stop: Size, minutes: Int) -> Bool {
  line.stops.get(stop) is some(found)
    and 1 <= minutes <= if line.is_terminus(found.offset) { 10 } else { 3 }
}

// The most minutes for which a vehicle may be held at a stop.
pub fn limit(line: Route, stop: Size) -> Int {
  if line.is_terminus(line.stops[stop].offset) { 10 } else { 3 }
}
