// Which drivers are reported for turning early.
import random
import ./helpers/desk { alerts, history, outcomes }
import ./helpers/made_up { Step }
import ./helpers/town
import ./helpers/tracker { driven }
import ./listings

const road = town.straight_road()
const spur = town.spur_road()

test "a vehicle that reports often after a gap in its positions is reported for turning early" {
  seconds = each(8, 4)
  often = List.filled_by(360 / seconds + 1, at => {
    time = seconds * at - 360
    (time, 4600 - 5 * (time + 240).abs(), 0)
  })

  saved = driven(road, [(-960, 2200, 0), (-900, 2500, 0)] + often)
  expect alerts(road, saved) == ["turnaround R out 4.6 4"]
  expect outcomes(road, saved) == [
    "served out S3000",
    "served out S4000",
    "bypassed out S5000",
    "bypassed out Far End",
    "bypassed back Far End",
    "bypassed back S5000",
    "served back S4000",
  ]
}

// It comes 3 km with gaps of up to ten minutes, and then reports steadily. It's seen to drive on
// for 200 m or more, and turns between two stops, too far from Far End to have been there.
test "a turn that the positions show is reported, whatever gaps came before it" (seed: u32) {
  var rng = random.new(seed)
  var steps = [(-5000, 500), (-4940, 800)].map(((time, metres)) => Step { time, metres })
  var (time, metres) = (-4940, 800)
  while metres < 3800 {
    time += 200 + rng.below(401)
    metres = min(metres + 500 + rng.below(1000), 3800)
    steps.push(Step { time, metres })
  }

  (interval, speed, turn) = (1 + rng.below(20), 2 + rng.below(8), 4300 + rng.below(500))
  while 2 * turn - metres > 3400 {
    time += interval
    metres += interval * speed
    steps.push(Step { time, metres: min(metres, 2 * turn - metres) })
  }

  saved = driven(road, made_up.in_any_order(edit rng, made_up.positions(edit rng, road, steps, 10)))
  expect alerts(road, saved).map(alert => alert.cut(' ').0) == ["turnaround"]
  expect outcomes(road, saved).filter(row => row.starts_with("bypassed")) == [
    "bypassed out S5000",
    "bypassed out Far End",
    "bypassed back Far End",
    "bypassed back S5000",
  ]
}

// ## A vehicle that has just been placed

test "one whose first positions fit a call at the terminus isn't reported" {
  saved = driven(road, [(-360, 5500, 0), (-216, 5700, 0), (-162, 5400, 0)])
  expect alerts(road, saved) == []
  expect history(road, saved) == ["unconfirmed out Far End -270", "unconfirmed back Far End -270"]
}

test "one whose first positions don't is" {
  saved = driven(road, [(-360, 1500, 0), (-180, 2500, 0), (0, 1500, 0)])
  expect alerts(road, saved) == ["turnaround R out 2.5 8"]
}

test "the limit is twice the usual speed" {
  (seconds, expected) = each<(Int, List<Text>)>((72, []), (71, ["turnaround R out 5.7 2"]))
  saved = driven(road, [(-30 - seconds, 5500, 0), (-30, 5700, 0), (0, 5400, 0)])
  expect alerts(road, saved) == expected
}

test "one that's first heard on a spur may leave it either way" {
  fixes = [(-240, 3000, 600), (-180, 3000, 300), (-120, 3000, 0), (-60, 2700, 0), (0, 2400, 0)]
  saved = driven(spur, fixes)
  expect alerts(spur, saved) == [] and history(spur, saved) == []
  expect desk.rows(listings.fleet(spur, saved, ["V"], 0), 4) == ["back 5.6"]
}

test "a driver who keeps to the route is never reported, wherever it's first heard" (seed: u32) {
  var rng = random.new(seed)
  network = made_up.towns[rng.below(made_up.towns.size)]
  start = Step { time: -1500, metres: rng.below(network.routes[0].length) }
  steps = made_up.steps_from(edit rng, start, [15, 90, 240, 600][rng.below(4)])
  saved =
    driven(network, made_up.in_any_order(edit rng, made_up.positions(edit rng, network, steps, 10)))
  expect alerts(network, saved) == []
  expect not outcomes(network, saved).any(row => row.starts_with("bypassed"))
}
