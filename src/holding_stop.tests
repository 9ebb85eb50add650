// Where a vehicle would be held, and for how many minutes at most.
import ./helpers/town
import ./hold { holding_stop, limit }
import ./network { Network }

const road = town.straight_road()

fn stop_for(offset: Int, is_moving: Bool, age: Int = 0, network: Network = road) -> Text {
  line = network.routes[0]
  at = holding_stop(line, offset, is_moving, age) else return "none"
  "{line.directions[line.stops[at].direction].name} {line.stops[at].name} {limit(line, at)}"
}

// The straight road, with these stops on the way out and none on the way back.
fn road_with(stops: [(Int, Int, Str)]) -> Network {
  var file = town.straight_road_file()
  ends: List<(Int, Int, Str)> = [(0, 0, ""), (6000, 0, "")]
  file.routes[0].directions = [
    town.direction("out", ends[..1] + stops + ends[1..]),
    town.direction("back", ends.reversed()),
  ]
  Network(file) catch e { panic("{e.reason}") }
}

test "a vehicle is held at the stop that it's at only if it stands there" {
  expect stop_for(2000, false, 500) == "out S2000 3"
  expect stop_for(2000, true) == "out S3000 3"
  expect stop_for(1900, false) == "out S3000 3"
}

test "a vehicle is held at the first stop that it won't have passed a minute from now" {
  // It drives 500 m in 90 seconds, and 333.3 m in 60.
  expect stop_for(2500, true, 30) == "out S3000 3"
  expect stop_for(2501, true, 30) == "out S4000 3"
  expect stop_for(2666, true) == "out S3000 3"
  expect stop_for(2667, true) == "out S4000 3"
  expect stop_for(11_900, true) == "out S1000 3"
}

test "a position from the future doesn't put the holding stop behind the vehicle" {
  expect stop_for(2400, true, -3600) == "out S3000 3"
}

test "where two directions meet, a vehicle is held in the one that begins there" {
  expect [stop_for(5400, true), stop_for(6000, false)] == ["back Far End 10", "back Far End 10"]
  expect [stop_for(11_400, true), stop_for(0, false)] == ["out S0 10", "out S0 10"]

  var file = town.straight_road_file()
  corners = [(0, 0, "First"), (2500, 0, ""), (0, 2500, ""), (0, 0, "Last")]
  file.routes[0].directions = [town.direction("round", corners)]
  expect stop_for(7000, true, network: Network(file)) == "round First 10"
}

test "a stop's limit is ten minutes up to 100 m from a terminus, on either side" {
  network = road_with([(100, 0, "A"), (101, 0, "B"), (5899, 0, "C"), (5900, 0, "D")])
  expect [100, 101, 5899, 5900].map(offset => stop_for(offset, false, network: network))
    == ["out A 10", "out B 3", "out C 3", "out D 10"]
}

test "a route with no stops has no holding stop" {
  expect stop_for(2000, each(false, true), network: road_with([])) == "none"
}
