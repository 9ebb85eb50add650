// Plays a vehicle's tracker. Every test that gives the state a position does it through here.
//
// Unless a test says otherwise, the server's clock is at the position's own time, so it's never too
// old or from the future, and the vehicle may work every route.
import ../network { Network }
import ../state { Receipt, State }
import ../track { Fix }
import ./town

// The seconds, and the metres east and north.
pub type Position = (Int, Int, Int)

pub fn fix_at(position: Position) -> Fix {
  (time, east, north) = position
  Fix { time, point: town.at(east, north) }
}

// Positions on the straight road, from the seconds and the metres along it.
pub fn along(places: [(Int, Int)]) -> List<Position> {
  places.map(((time, metres)) => (time, metres, 0))
}

// Records one position, and leaves its receipt for the test to check.
pub fn send(
  edit saved: State,
  network: Network,
  id: Str,
  fix: Fix,
  now: Int? = none,
  allowed: List<Size>? = none,
) -> Receipt {
  routes = allowed else List.filled_by(network.routes.size, at => Size(at))
  saved.record(network, id, routes, fix, now else fix.time)
}

// Records positions in the order given, and expects each to be saved.
pub fn report(
  edit saved: State,
  network: Network,
  id: Str,
  positions: [Position],
  allowed: List<Size>? = none,
) {
  for position in positions {
    expect send(edit saved, network, id, fix_at(position), allowed: allowed).is_saved()
  }
}

// The state once vehicle V, which works only the first route, has reported these positions.
pub fn driven(network: Network, positions: [Position]) -> State {
  var saved = State()
  report(edit saved, network, "V", positions, allowed: [0])
  saved
}
