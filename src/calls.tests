// HISTORY has a row for each stop, even where a position could be on either side of a turn.
import ./town
import ./trips { alerts, driven, history, outcomes }

const road = town.far_end_road()
const spur = town.spur_road()

// A steady 20 km/h by way of Far End. The third position could as well be on the way out.
const turn: List<(Int, Int, Int)> = [(-360, 4600, 0), (-180, 5600, 0), (-54, 5700, 0), (0, 5400, 0)]

test "a terminus has its rows when the first position after it seemed to be short of it" {
  var saved = driven(road, turn)
  expect history(road, saved)
    == ["served out S5000 -288", "unconfirmed out Far End -108", "unconfirmed back Far End -108"]
  expect alerts(road, saved) == []
  expect saved.confirm(road, "V", "back", "Far End", 0)?.time == -108
}

test "confirming that call leaves the lap before it alone" {
  lap = List.filled_by(12, at => {
    offset = (4600 + 1000 * at) % 12_000
    (180 * at - 2520, min(offset, 12_000 - offset), 0)
  })

  var saved = driven(road, lap + turn)
  expect saved.confirm(road, "V", "back", "Far End", 0)?.time == -108
  expect history(road, saved).filter(row => row.contains("Far End")) == [
    "unconfirmed out Far End -2268",
    "unconfirmed back Far End -2268",
    "unconfirmed out Far End -108",
    "served back Far End -108",
  ]
}

test "so has a stop up a spur" {
  saved = driven(spur, [(-500, 2600, 0), (-392, 3000, 200), (-140, 3000, 400), (-32, 3200, 0)])
  expect history(spur, saved) == ["unconfirmed out Tip -248"]
}

test "so has a terminus just after a detour, which may have bypassed it" {
  saved = driven(road, [
    (-720, 3600, 0),
    (-540, 4600, 0),
    (-360, 5100, 400),
    (-180, 5600, 0),
    (0, 4900, 0),
  ])
  expect outcomes(road, saved) == [
    "served out S4000",
    "bypassed out S5000",
    "bypassed out Far End",
    "bypassed back Far End",
    "served back S5000",
  ]
  expect alerts(road, saved) == ["rejoined R out 4.6 1", "detour R out 4.6 0"]
}
