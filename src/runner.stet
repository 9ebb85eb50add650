// A vehicle on a board, and when its trail has it pass another one's place.
import ./route { Route }
import ./state { Location, State }
import ./track { jitter, Place }

// A vehicle that's on the board. If it's on a detour, `place` is where it left the route.
pub data Runner { id: Text, place: Place, direction: Size, location: Location }

pub fn Runner.is_on_route(self) -> Bool { @location.track.status is :on_route(_) }

// How many seconds before `behind` was at its place `beyond` passed there. Returns none unless
// `beyond` was seen to drive through that place on its way to where it is now.
pub fn lead(line: Route, saved: State, beyond: Runner, behind: Runner) -> Int? {
  var metres_left = line.ahead(behind.place.offset, beyond.place.offset)
  var passed: Int? = none
  saved.walk_back(beyond.id, each => {
    place = each.track.last_place() else return false
    metres = line.ahead(behind.place.offset, place.offset)

    // The distance grows if the vehicle skipped the place. Its lap before that doesn't count.
    if place.route != behind.place.route or metres > metres_left + jitter { return false }
    metres_left = metres
    if each.leg is some(leg) and metres <= leg.metres {
      passed = leg.time_at(metres, each.track.fix.time)
    }

    passed is none
  })

  behind.location.track.fix.time - try passed
}

// How many seconds after a vehicle's latest position `other` was last seen to drive on from that
// place. Unlike `lead`, this counts wherever `other` has gone since, and not while it's still
// there.
pub fn lag(line: Route, saved: State, other: Runner, runner: Runner) -> Int? {
  since = runner.location.track.fix.time
  var passed: Int? = none
  saved.walk_back(other.id, each => {
    if each.track.fix.time <= since { return false }
    if each.leg is some(leg) and each.track.status is :on_route(end) {
      metres = line.ahead(runner.place.offset, end.offset)
      if end.route == runner.place.route and 0 < metres <= leg.metres {
        passed = leg.time_at(metres, each.track.fix.time)
      }
    }

    passed is none
  })

  (try passed) - since
}
