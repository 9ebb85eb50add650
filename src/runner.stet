// A vehicle on a board, and when its trail has it pass another one's place.
import ./route { Route }
import ./state { Location, State }
import ./track { jitter, Place }

// A vehicle that's on the board. If it's on a detour, `place` is where it left the route.
pub data Runner { id: Text, place: Place, direction: Size, location: Location }

pub fn Runner.is_on_route(self) -> Bool { @location.track.status is :on_route(_) }

// ## Two searches of a vehicle's trail, each for the time at which it passed a place

// When it passed a place on its way to where it is now. Returns none unless it was seen to drive
// through there. This is what orders two vehicles, and times the gap between them.
pub fn Runner.passed_on_its_way(self, line: Route, saved: State, spot: Place) -> Int? {
  var metres_left = line.ahead(spot.offset, @place.offset)
  var passed: Int? = none
  saved.walk_back(@id, each => {
    place = each.track.last_place() else return false
    metres = line.ahead(spot.offset, place.offset)

    // The distance grows if the vehicle skipped the spot. Its lap before that doesn't count.
    if place.route != spot.route or metres > metres_left + jitter { return false }
    metres_left = metres
    if each.leg is some(leg) and metres <= leg.metres {
      passed = leg.time_at(metres, each.track.fix.time)
    }

    passed is none
  })

  passed
}

// When it was last seen to drive on from a place, by a position that's later than `since`. This
// counts wherever it has gone since, and not while it's still there. It shows that a quiet vehicle
// has been passed.
pub fn Runner.passed_since(self, line: Route, saved: State, spot: Place, since: Int) -> Int? {
  var passed: Int? = none
  saved.walk_back(@id, each => {
    if each.track.fix.time <= since { return false }
    if each.leg is some(leg) and each.track.status is :on_route(end) {
      metres = line.ahead(spot.offset, end.offset)
      if end.route == spot.route and 0 < metres <= leg.metres {
        passed = leg.time_at(metres, each.track.fix.time)
      }
    }

    passed is none
  })

  passed
}
