// The gaps between vehicles that stand or crawl, on a straight road that's 6 km out and 6 km back.
import ./board
import ./listings
import ./network { Network, RouteEntry, RoutesFile }
import ./route { Speed }
import ./state { State }
import ./town
import ./track { Fix }

fn straight_road(usual_kmh: Speed) -> Network {
  stops: List<(Int, Int, Str)> = List.filled_by(7, km => (1000 * km, 0, "Stage"))
  directions = [town.direction("out", stops), town.direction("in", stops.reversed())]
  file = RoutesFile { routes: [RouteEntry { name: "1", usual_kmh, directions }] }
  Network(file) catch e { panic("{e.reason}") }
}

// A position of (seconds, metres) for each minute.
fn stands(metres: Int, from: Int, to: Int) -> List<(Int, Int)> {
  List.filled_by((to - from) / 60 + 1, i => (from + 60 * i, metres))
}

// W's `gap_min` and `spacing` behind V, just after their last position.
fn shown(v: [(Int, Int)], w: [(Int, Int)]) -> Text {
  all = straight_road(20)
  var saved = State(), now = 0
  for (id, fixes) in [("V", v), ("W", w)] {
    for (time, metres) in fixes {
      expect saved.record(all, id, [0], Fix { time, point: town.at(metres) }, time) is :current
      now = max(now, time)
    }
  }

  listing = listings.spacing(all, board.entries(all, saved, ["V", "W"], 0, now), now)
  row = listing.lines().first_where(line => line.starts_with("W")) else panic("W isn't shown")
  cells = row.words().list()
  expect cells[4] == "V"
  "{cells[5]} {cells[6]}"
}

test "vehicles that stand nose to tail stay a bunch" {
  expect shown([(0, 2000), (120, 2600)], [(0, 1950), (120, 2550)]) == "0.2 bunched"
  (v, w) = ([(0, 2000)] + stands(2600, 120, 1920), [(0, 1950)] + stands(2550, 120, 1920))
  expect shown(v, w) == "~0.6 bunched"
}

test "the limit grows if the follower's position is the newer, and doesn't shrink if it's not" {
  (v, w) = ([(0, 2000)] + stands(2600, 120, 1920), [(0, 1950)] + stands(2550, 120, 1920))
  expect shown(v, w + [(1980, 2550)]) == "~1.6 bunched"
  expect shown(v + [(1980, 2600)], w) == "~0.6 bunched"
}

test "a vehicle that catches up with one that waits is bunched" {
  expect shown([(0, 2000)] + stands(2600, 120, 1020), [(900, 1900), (1020, 2500)]) == "~1.2 bunched"
}

test "vehicles that leave a jam together are still a bunch" {
  v = [(0, 2200)] + stands(2800, 120, 1020) + [(1050, 2950)]
  expect shown(v, v.map(((time, metres)) => (time, metres - 300))) == "~3.6 bunched"
}

test "a queue at a terminus isn't a long gap" {
  (v, w) = ([(0, 5400)] + stands(6000, 120, 1920), [(0, 5350)] + stands(5950, 120, 1920))
  expect shown(v, w) == "~0.6 at_terminus"
}

test "a gap is as timed if the vehicle ahead has driven on, or may have" {
  expect shown([(0, 2000), (120, 2600)], [(480, 1950), (600, 2550)]) == "8.2 even"
  v = List.filled_by(13, i => (60 * i, 2000 + 300 * i))
  expect shown(v, [(0, 1950)] + stands(2550, 120, 720)) == "10.2 even"
}

test "on a road that's slower than a quarter of the usual speed, the limit understates a gap" {
  v = List.filled_by(11, i => (120 * i, 1100 + 120 * i))
  expect shown(v, v.map(((time, metres)) => (time, metres - 600))) == "~7.2 even"
}
