// When a hold is given or refused, and what becomes of it, on the straight road.
import ../helpers/desk
import ../helpers/town
import ../helpers/tracker { along, driven, fix_at, report, send }
import ../hold { Review }
import ../network { Network }

const road = town.straight_road()

// V is driving, and is this far round the circuit at time 0.
fn driving(offset: Int, network: Network = road) -> State {
  driven(network, along(town.driving(offset)))
}

// V is driving out at 4400, and at time 0 is held at 5000.
fn held() -> State {
  var saved = driving(4400)
  _ = saved.give_hold(road, "V", 2, "d1", 0) catch e { panic("{e}") }
  saved
}

// Each hold's `stood_min` and state, the latest first.
fn states(saved: State, now: Int) -> List<Text> {
  desk.cells(desk.holds_listing(road, saved, now)).map(row => row[4..6].join(" "))
}

test "a vehicle that's silent, unplaced or on a detour can't be held" {
  var saved = driving(4400)
  expect saved.give_hold(road, "V", 1, "d1", 601) fails :not_on_route
  expect saved.give_hold(road, "V", 1, "d1", 600).stop == 10
  report(edit saved, road, "V", [(60, 4600, 200)])
  expect saved.give_hold(road, "V", 1, "d1", 600) fails :not_on_route
  report(edit saved, road, "V", [(700, 5000, 0)])
  expect saved.give_hold(road, "V", 1, "d1", 700) fails :not_on_route
}

test "a vehicle can't be held on a route with no stops" {
  var file = town.straight_road_file()
  for edit direction in file.routes[0].directions {
    for edit point in direction.path { point.stop = none }
  }

  network = Network(file)
  var saved = driving(4400, network)
  expect saved.give_hold(network, "V", none, "d1", 0) fails :no_stop
}

test "a vehicle can be held for ten minutes at a terminus" {
  var saved = driving(5400)
  expect saved.give_hold(road, "V", 11, "d1", 0) fails :bad_minutes
  expect saved.give_hold(road, "V", 10, "d1", 0).minutes == 10
}

test "a vehicle can be held again once its hold has lapsed" {
  var saved = held()
  report(edit saved, road, "V", [(600, 4500, 0), (1200, 4600, 0), (1800, 4700, 0)])
  expect saved.give_hold(road, "V", 1, "d2", 1800) fails :already_held
  _ = saved.give_hold(road, "V", 1, "d2", 1801)
  expect states(saved, 1801) == ["0.0 open", "0.0 lapsed"]
}

test "old holds are removed a batch at a time, whether or not their endings were saved" {
  var saved = held()
  for time in [0, 0, 1] {
    expect saved.release_hold("V", time) succeeds
    _ = saved.give_hold(road, "V", 1, "d1", time)
  }

  expect saved.forget_before(1, 12) == 12 and saved.forget_before(1, 12) == 2
  expect states(saved, 1) == ["0.0 open"]
  expect saved.forget_before(2, 12) == 1 and saved.holds.is_empty()
}

// ## Positions

// V's latest hold after each of these positions, which arrive in this order.
fn course(take saved: State, fixes: [(Int, Int, Int)]) -> List<Text> {
  var seen = List<Text>(), now = 0
  for fix in fixes {
    now = max(now, fix.0)
    report(edit saved, road, "V", [fix])
    seen.push(states(saved, now)[0])
  }

  seen
}

test "a hold is open while its vehicle stands, and served once it drives on" {
  expect course(held(), [(110, 5000, 0), (230, 5000, 0), (290, 5300, 0), (260, 5000, 0)])
    == ["0.0 open", "2.0 open", "2.0 served", "2.5 served"]
}

test "a detour round the stop makes a hold bypassed, even if it's reported late" {
  expect course(held(), [(180, 5400, 0), (90, 4900, 200)]) == ["0.0 served", "0.0 bypassed"]
  expect course(held(), [(90, 4900, 200), (180, 5400, 0)]) == ["0.0 open", "0.0 bypassed"]
}

test "turning round short of the stop makes a hold bypassed" {
  expect course(held(), [(80, 4000, 0)]) == ["0.0 bypassed"]
}

test "a hold is missed if its vehicle gets past the stop in silence, until the backlog comes" {
  expect course(held(), [(700, 5300, 0), (760, 5600, 0), (300, 5000, 0)])
    == ["0.0 open", "0.0 missed", "0.0 served"]
}

test "a hold is unconfirmed at a terminus that its vehicle could have cut off" {
  var saved = driving(5400)
  _ = saved.give_hold(road, "V", 5, "d1", 0)
  expect course(saved, [(100, 5800, 0), (300, 5300, 0)]) == ["0.0 open", "0.0 unconfirmed"]
}

test "a hold's stretch includes both ends, and may run on round the circuit" {
  expect course(held(), [(60, 4400, 0), (120, 4300, 0), (240, 5030, 0), (250, 5031, 0)])
    == ["0.0 open", "0.0 open", "0.0 open", "0.0 served"]

  var saved = driving(11_900)
  _ = saved.give_hold(road, "V", 1, "d1", 0)
  expect course(saved, [(30, 0, 0), (120, 500, 0), (210, 1000, 0), (270, 1300, 0)])
    == ["0.0 open", "0.0 open", "0.0 open", "0.0 served"]
}

test "a vehicle that stands at its stop has stood from its latest position before the hold" {
  var saved = driving(5000)
  report(edit saved, road, "V", [(60, 5000, 0)])
  _ = saved.give_hold(road, "V", 1, "d1", 100)
  expect course(saved, [(180, 5000, 0), (240, 5300, 0)]) == ["2.0 open", "2.0 served"]
}

test "neither the stop across the road, nor a detour from the stop, is time at the stop" {
  expect course(held(), [(110, 5000, 0), (470, 5000, 200)]) == ["0.0 open", "0.0 open"]
  expect course(held(), [(110, 5000, 0), (500, 6000, 0), (680, 5000, 0)])[2] == "0.0 served"
}

test "a delayed position doesn't end a hold, wherever it was" {
  expect course(held(), [(300, 4900, 0), (150, 5500, 0)]) == ["0.0 open", "0.0 open"]
}

test "a span ends at the release, and a position that arrives later can only correct it" {
  var saved = held()
  report(edit saved, road, "V", [(110, 5000, 0)])
  expect saved.release_hold("V", 200) succeeds
  expect course(saved, [(230, 5000, 0), (200, 5000, 0), (290, 5300, 0)])
    == ["0.0 released", "1.5 released", "1.5 released"]
}

test "a span ends at the lapse, and a backlog that arrives after that leaves the hold lapsed" {
  var saved = held()
  report(edit saved, road, "V", [(600, 5000, 0), (1200, 5000, 0)])
  expect course(copy saved, [(1800, 5000, 0), (1860, 5000, 0), (1920, 5300, 0)])
    == ["20.0 open", "20.0 lapsed", "20.0 lapsed"]
  expect send(edit saved, road, "V", fix_at((1260, 5300, 0)), now: 1801) is :current
  expect states(saved, 1801) == ["10.0 lapsed"]
}

test "a hold is missed if its vehicle changes route, whatever it serves there" {
  network = town.routes()
  var saved = State()
  for at, point in [(200, 0), (600, 0), (2000, 400), (2000, 900)] {
    if at == 2 { _ = saved.give_hold(network, "V", 1, "d1", 120) }
    expect send(edit saved, network, "V", fix_at((120 * at, point.0, point.1))) is :current
  }

  expect saved.reviews(network, town.route_46, 360)[0]
    is Review { ending: some(:moved_on(360)), outcome: none, .. }
}
