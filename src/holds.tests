// What becomes of a hold on the straight road.
import ./listings
import ./network { Network }
import ./state { State }
import ./town
import ./track { Fix }

const road = town.straight_road()

// Records V's positions of (seconds, east, north), each as it's taken.
fn report(edit saved: State, fixes: [(Int, Int, Int)], all: Network = road) {
  for (time, east, north) in fixes {
    expect saved.record(all, "V", [0], Fix { time, point: town.at(east, north) }, time).is_saved()
  }
}

// V is driving, and is this far round the circuit at time 0.
fn driving(offset: Int, all: Network = road) -> State {
  var saved = State()
  report(edit saved, town.driving(offset).map(((time, east)) => (time, east, 0)), all)
  saved
}

// V is driving out at 4400, and at time 0 is held at 5000.
fn held() -> State {
  var saved = driving(4400)
  _ = saved.give_hold(road, "V", 2, "d1", 0) catch e { panic("{e}") }
  saved
}

// Each hold's state, the latest first.
fn states(saved: State, now: Int) -> List<Text> {
  listing = listings.holds(road, saved.holds.given_since(0, now), now)
  listing.lines()[2..].map(row => row.words().list()[4..5].join(" "))
}

test "a vehicle that's silent, unplaced or on a detour can't be held" {
  var saved = driving(4400)
  expect saved.give_hold(road, "V", 1, "d1", 601) fails :not_on_route
  expect saved.give_hold(road, "V", 1, "d1", 600).stop == 10
  report(edit saved, [(60, 4600, 200)])
  expect saved.give_hold(road, "V", 1, "d1", 600) fails :not_on_route
  report(edit saved, [(700, 5000, 0)])
  expect saved.give_hold(road, "V", 1, "d1", 700) fails :not_on_route
}

test "a vehicle can't be held on a route with no stops" {
  var file = town.straight_road_file()
  for edit direction in file.routes[0].directions {
    for edit point in direction.path { point.stop = none }
  }

  all = Network(file)
  var saved = driving(4400, all)
  expect saved.give_hold(all, "V", none, "d1", 0) fails :no_stop
}

test "a vehicle can be held for ten minutes at a terminus" {
  var saved = driving(5400)
  expect saved.give_hold(road, "V", 11, "d1", 0) fails :bad_minutes
  expect saved.give_hold(road, "V", 10, "d1", 0).minutes == 10
}

test "a vehicle can be held again once its hold has lapsed" {
  var saved = held()
  report(edit saved, [(600, 4500, 0), (1200, 4600, 0), (1800, 4700, 0)])
  expect saved.give_hold(road, "V", 1, "d2", 1800) fails :already_held
  _ = saved.give_hold(road, "V", 1, "d2", 1801)
  expect states(saved, 1801) == ["open", "lapsed"]
}

test "old holds are removed a batch at a time, whether or not their endings were saved" {
  var saved = held()
  for time in [0, 0, 1] {
    expect saved.release_hold("V", time)
    _ = saved.give_hold(road, "V", 1, "d1", time)
  }

  expect not saved.forget_before(1, 12) and saved.forget_before(1, 12)
  expect states(saved, 1) == ["open"]
  expect saved.forget_before(2, 12) and saved.holds.is_empty()
}
