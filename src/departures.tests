// A vehicle serves the stop that it sets out from, however often it reports as it pulls away.
import random
import ./helpers/desk { alerts, history, stops }
import ./helpers/made_up { Step }
import ./helpers/town
import ./helpers/tracker { driven }
import ./network { Network }
import ./state { window }

const road = town.straight_road()

test "at its first departure" {
  loading = [(-300, 0, 0), (-90, 0, 0)]
  pulling_away = (-81, each(50, 31, 79), 0)
  saved = driven(road, loading + each([pulling_away, (0, 500, 0)], [(0, 500, 0), pulling_away]))
  expect history(road, saved) == ["served back S0 -90", "served out S0 -90"]
  expect stops(road, saved).has("1.5 V R out S0")
}

test "after a layover with the tracker off" {
  arriving = [(-1290, 5500, 0), (-1200, 6000, 0)]
  saved = driven(road, arriving + [(-300, 6000, 0), (-90, 6000, 0), (-81, 5950, 0), (0, 5500, 0)])
  expect stops(road, saved).has("1.5 V R back Far End")
}

test "when it turns early at the stop" {
  arriving = [(-270, 2500, 0), (-180, 3000, 0)]
  saved = driven(road, arriving + [(-60, 3000, 0), (-45, 2950, 0), (0, 2700, 0)])
  expect history(road, saved).last() == "served back S3000 -60"
  expect alerts(road, saved) == ["turnaround R out 3.0 6"]
}

test "when it has come back from a detour at the stop" {
  detour = [(-500, 1200, 0), (-440, 1500, 0), (-380, 1700, 200), (-300, 2000, 0)]
  saved = driven(road, detour + [(-120, 2000, 0), (-105, 1940, 0), (0, 1500, 0)])
  expect history(road, saved).filter(row => row.contains("back S2000"))
    == ["served back S2000 -120"]
}

test "when it has come out of a yard, and shows its direction only after the terminus" {
  saved = driven(road, [(-930, 5055, -55), (-600, 5000, 0), (-508, 5726, 0), (-412, 5492, 0)])
  expect history(road, saved)
    == ["served out S5000 -600", "unconfirmed out Far End -474", "unconfirmed back Far End -474"]
}

test "when it has come back from a detour at a stop that's 100 m from the terminus" {
  var file = town.straight_road_file()
  file.routes[0].directions[0].path[5].lon = town.longitude(town.at(5900))
  file.routes[0].directions[0].path[5].stop = "S5900"
  network = Network(file)
  detour = [(-300, 5000, 0), (-240, 5300, 0), (-150, 5600, 200)]
  saved = driven(network, detour + [(-30, 5900, 0), (0, 6000, 0)])
  expect history(network, saved)
    == ["served out S5900 -30", "served out Far End 0", "served back Far End 0"]
}

// It stands at any stop until time -600, and then drives 1500 m or more.
test "whichever way it came to the stop, and whatever order its positions arrive in" (seed: u32) {
  var rng = random.new(seed)
  network = made_up.towns[rng.below(2)]
  line = network.routes[0]
  stop = rng.below(line.stops.size)
  offset = line.stops[stop].offset

  // It comes from before the stop, or from beyond it and so turns there. To come to Tip from beyond
  // is to drive the other direction's spur, whose own Tip is then the stop.
  side = if line.stops[stop].name == "Tip" { -1 } else { 1 - 2 * rng.below(2) }
  coming = [(-1240, 1500), (-1180, 1200), (-1040, 500)].map(((time, metres)) => Step {
    time,
    metres: offset + side * metres,
  })

  var fixes = made_up.positions(edit rng, network, coming, 10)
  point = line.point_at(offset)
  beside = (-930, point.east + 55 * side, point.north - 55)
  match rng.below(5) {
    0 => fixes.clear()
    1 => fixes = [beside]
    2 => fixes.push(beside)
    3 => fixes = fixes.map(((time, east, north)) => (time - 600, east, north))
    else => {}
  }

  var steps = List.filled_by(1 + rng.below(3), at => Step { time: -600 - 150 * at, metres: offset })
  (speed, max_interval) = (3 + rng.below(6), [3, 10, 30, 100][rng.below(4)])
  var time = -600
  while speed * (time + 600) < 1500 {
    time += 1 + rng.below(max_interval)
    steps.push(Step { time, metres: offset + speed * (time + 600) })
  }

  fixes.append(made_up.positions(edit rng, network, steps, 10))
  saved = driven(network, made_up.in_any_order(edit rng, fixes.sorted()))
  last = saved.calls(network, "V", -window).last_where(call => call.visit.stop == stop)?.visit
  expect last?.outcome == :served

  // Where the line doubles back, it seems to stand until it has slipped 120 m, plus GPS error.
  expect last is some(visit) and -600 <= visit.time <= -600 + 140 / speed
}
