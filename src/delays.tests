// Where a vehicle is shown once delayed positions have corrected its trail, on a straight road
// that's 6 km out and 6 km back.
import ./listings
import ./state { State }
import ./town
import ./track { Fix }

const road = town.straight_road()

// Records V's positions of (seconds, east, north), in the order given.
fn drive(fixes: [(Int, Int, Int)]) -> State {
  var saved = State()
  for (time, east, north) in fixes {
    _ = saved.record(road, "V", [0], Fix { time, point: town.at(east, north) }, 3600)
  }

  saved
}

// V's status, direction and kilometres after those positions.
fn shown(fixes: [(Int, Int, Int)]) -> Text {
  listing = listings.fleet(road, drive(fixes), ["V"], 0)
  cells = listing.lines()[2].words().list()
  "{cells[1]} {cells[4]} {cells[5]}"
}

// It seems to have turned at the terminus, until a delayed position shows that it left the road.
const turned_short: List<(Int, Int, Int)> = [
  (0, 5200, 0),
  (60, 5700, 0),
  (240, 5400, 0),
  (150, 5600, 200),
]

test "a vehicle whose correction is behind it begins a detour from where it was shown" {
  expect shown(turned_short + [(270, 5400, 200)]) == "detour back 0.6"
}

test "a vehicle whose correction is behind it is moving if it has left where it was shown" {
  expect drive(turned_short + [(250, 5400, 0)]).location("V")?.is_moving == false
  expect drive(turned_short + [(250, 5350, 0)]).location("V")?.is_moving == true
}

test "a correction doesn't let a GPS fault take a vehicle back" {
  jump = (250, 4900, 0)
  expect shown(turned_short[..3] + [jump, (310, 5400, 0)]) == "on_route back 0.6"
  expect shown(turned_short + [jump]) == "on_route back 0.6"
  expect shown(turned_short + [jump, (310, 5400, 0)]) == "on_route back 0.6"
}

test "a correction that's further on is taken up at the next position" {
  fixes: List<(Int, Int, Int)> = [(0, 5200, 0), (60, 5600, 0), (240, 5600, 0), (150, 6000, 0)]
  expect shown(fixes) == "on_route out 5.6"
  expect shown(fixes + [(250, 5600, 0)]) == "on_route back 0.4"
}

test "a correction is taken up if it's half a lap ahead, and not if it's any more" {
  for (east, expected) in [(3000, "on_route back 3.0"), (2960, "on_route out 3.0")] {
    fixes = [(0, 2500, 0), (60, east, 0), (240, east, 0), (150, 3400, 0), (250, east, 0)]
    expect shown(fixes) == expected
  }
}

test "a vehicle that's unplaced takes up any correction at the next position" {
  fixes: List<(Int, Int, Int)> = [(120, 2000, 0), (0, 1400, 0), (60, 1700, 0)]
  expect shown(fixes) == "unplaced - -"
  expect shown(fixes + [(180, 2000, 0)]) == "on_route out 2.0"
}
