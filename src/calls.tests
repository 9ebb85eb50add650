// HISTORY has a row for each stop, even where a position could be on either side of a turn.
import random
import ./helpers/desk { alerts, history, outcomes }
import ./helpers/made_up { Step }
import ./helpers/town
import ./helpers/tracker { driven, report }
import ./network { Network }
import ./sighting
import ./state { State, window }

const road = town.straight_road()
const spur = town.spur_road()

test "a terminus has its rows when the first position after it seemed to be short of it" {
  var saved = driven(road, town.doubtful_turn)
  expect history(road, saved)
    == ["served out S5000 -288", "unconfirmed out Far End -108", "unconfirmed back Far End -108"]
  expect alerts(road, saved) == []
  expect saved.confirm(road, "V", "back", "Far End", 0).time == -108
}

test "confirming that call leaves the lap before it alone" {
  var saved = driven(road, town.lap_before_turn() + town.doubtful_turn)
  expect saved.confirm(road, "V", "back", "Far End", 0).time == -108
  expect history(road, saved).filter(row => row.contains("Far End")) == [
    "unconfirmed out Far End -2268",
    "unconfirmed back Far End -2268",
    "unconfirmed out Far End -108",
    "served back Far End -108",
  ]
}

test "so has a stop up a spur" {
  saved = driven(spur, [(-500, 2600, 0), (-392, 3000, 200), (-140, 3000, 400), (-32, 3200, 0)])
  expect history(spur, saved) == ["unconfirmed out Tip -248"]
}

test "so has a terminus just after a detour, which may have bypassed it" {
  saved = driven(road, [
    (-720, 3600, 0),
    (-540, 4600, 0),
    (-360, 5100, 400),
    (-180, 5600, 0),
    (0, 4900, 0),
  ])
  expect outcomes(road, saved) == [
    "served out S4000",
    "bypassed out S5000",
    "bypassed out Far End",
    "bypassed back Far End",
    "served back S5000",
  ]
  expect alerts(road, saved) == ["rejoined R out 4.6 1", "detour R out 4.6 0"]
}

test "so has the side that a vehicle doesn't drive, of a stop where it comes back from a detour" {
  start: List<(Int, Int, Int)> = [(-700, 4200, 0), (-640, 4500, 0), (-540, 4800, 400)]
  saved =
    driven(road, start + [(-460, 5000, 0), (-400, 5000, 0), each((0, 4500, 0), (-340, 4700, 0))])
  expect outcomes(road, saved)
    == ["bypassed out S5000", "bypassed out Far End", "bypassed back Far End", "served back S5000"]
}

test "a stop that a vehicle served before it went round the block has no second row" {
  saved = driven(road, [
    (-300, 4700, 0),
    (-240, 5000, 0),
    (-180, 5000, 200),
    (-60, 5000, 0),
    (0, 4700, 0),
  ])
  expect outcomes(road, saved).filter(row => row.ends_with("S5000"))
    == ["served out S5000", "served back S5000"]
}

// ## Made-up trips

// The first two positions settle its direction.
fn settled_trip(
  edit rng: random.Rng,
  network: Network,
  max_interval: Int,
) -> List<(Int, Int, Int)> {
  steps = [Step { time: -4030, metres: 500 }]
    + made_up.steps_from(edit rng, Step { time: -4000, metres: 700 }, max_interval)
  made_up.positions(edit rng, network, steps, 10)
}

// Each row is for the stop after the last row's, and is no earlier.
fn expect_no_stop_skipped(network: Network, saved: State) {
  rows = saved.calls(network, "V", -window).map(call => call.visit)
  for at in 1..rows.size {
    expect rows[at].stop == (rows[at - 1].stop + 1) % network.routes[0].stops.size
    expect rows[at].time >= rows[at - 1].time
  }
}

test "a driver who keeps to the route has a row for each stop, and no alert" (seed: u32) {
  var rng = random.new(seed)
  network = made_up.towns[rng.below(made_up.towns.size)]
  fixes = settled_trip(edit rng, network, [40, 90, 240, 600][rng.below(4)])
  saved = driven(network, made_up.in_any_order(edit rng, fixes))
  expect saved.trail("V", -window) == driven(network, fixes).trail("V", -window)
  expect alerts(network, saved) == []
  expect not outcomes(network, saved).any(row => row.starts_with("bypassed"))
  expect_no_stop_skipped(network, saved)
}

// It turns, cuts spurs and leaves the road. Wherever it comes back, it drives on for 2 km.
test "a driver who doesn't has one too" (seed: u32) {
  var rng = random.new(seed)
  network = made_up.towns[rng.below(2)]
  var fixes = List<(Int, Int, Int)>(), step = Step { time: -9000, metres: 500 }
  while step.time < -3000 {
    goal = step.metres + 2000
    while step.metres < goal {
      fixes.append(made_up.positions(edit rng, network, [step], 0))
      metres = 100 * (1 + rng.below(4))
      step = Step { time: step.time + metres / 5, metres: step.metres + metres }
    }

    if rng.below(2) == 0 {
      fixes.push((step.time + 30, fixes[fixes.size - 1].1 + 100, -200))
    }

    step = Step { time: step.time + 120, metres: step.metres + 100 * rng.below(25) }
  }

  saved = driven(network, made_up.in_any_order(edit rng, fixes))
  expect_no_stop_skipped(network, saved)
}

test "positions that keep to the route never take away a confirmed call" (seed: u32) {
  var rng = random.new(seed)
  network = made_up.towns[rng.below(2)]
  fixes = settled_trip(edit rng, network, 90)
  var on_time = copy fixes[..2], delayed = List<(Int, Int, Int)>()
  for fix in fixes[2..] {
    is_delayed = rng.below(5) < 2 and fix.0 - on_time[on_time.size - 1].0 < 200
    if is_delayed { delayed.push(fix) } else { on_time.push(fix) }
  }

  var saved = State(), confirmed = List<sighting.Visit>()
  for at, fix in on_time + delayed {
    report(edit saved, network, "V", [fix])
    stop = ["Far End", "Tip"][rng.below(2)]
    if at >= on_time.size { continue }
    visit = saved.confirm(network, "V", "back", stop, 0) catch _ { continue }
    confirmed.push_unique(visit)
  }

  rows = saved.calls(network, "V", -window).map(call => call.visit)
  for visit in confirmed {
    expect rows.any(row => {
      row.stop == visit.stop and row.outcome is :served and (row.time - visit.time).abs() < 600
    })
  }
}
