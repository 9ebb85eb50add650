import ./board
import ./helpers/desk
import ./helpers/town { driving }
import ./helpers/tracker { along, fix_at, report, send }
import ./listings
import ./state { State }

const road = town.straight_road()

fn state_of(vehicles: [(Str, List<(Int, Int)>)]) -> State {
  var saved = State()
  for (id, places) in vehicles { report(edit saved, road, id, along(places)) }
  saved
}

fn board_of(saved: State, now: Int = 0) -> List<Entry> {
  board.entries(road, saved, ["U", "V", "W", "X", "Y"], 0, now)
}

fn advice_rows(saved: State, now: Int = 0) -> List<Text> {
  advised = for_board(road.routes[0], board_of(saved, now), saved.holds, now)
  desk.rows(listings.advice(road, 0, advised))
}

fn bunch() -> State {
  state_of([("U", driving(4500)), ("V", driving(4400)), ("W", driving(2400))])
}

test "a vehicle is held for half the difference of the gaps, up to its stop's limit" {
  expect board_of(bunch()).map(entry => entry.gap?.seconds else -1) == [1782, 18, 360]
  expect advice_rows(bunch()) == ["V 2 out S5000", "W 3 out S3000"]
}

test "advice moves on to later stops as positions age, and ends after five minutes" {
  expect advice_rows(bunch(), 60) == ["V 2 back Far End", "W 3 out S4000"]
  expect advice_rows(bunch(), 300) == ["V 2 back S5000", "W 3 out S5000"]
  expect advice_rows(bunch(), 301) == []
}

test "advice is in the board's order, and is for up to ten minutes at a terminus" {
  saved = state_of([("U", driving(7500)), ("V", driving(7400)), ("W", driving(5400))])
  expect advice_rows(saved) == ["W 10 back Far End", "V 2 back S4000"]
}

fn sparse(last_of_w: Int) -> State {
  state_of([
    ("U", [(-390, 2000), (-210, 3000), (-30, 4000)]),
    ("V", [(-270, 2000), (-90, 3000)]),
    ("W", [(-210, 1000), (last_of_w, 2000)]),
  ])
}

test "a hold is rounded down from the gaps in seconds, and one under a minute is left out" {
  expect advice_rows(sparse(-30)) == ["V 1 out S4000", "W 3 out S3000"]

  var saved = sparse(-31)
  expect advice_rows(saved) == ["W 3 out S3000"]
  report(edit saved, road, "W", along([(0, 2000)]))
  expect advice_rows(saved) == ["V 1 out S4000", "W 3 out S2000"]
}

test "a vehicle gets no advice while its gap is unknown, or that of either of the next two" {
  var saved = state_of([
    ("X", driving(9100)),
    ("U", driving(9000)),
    ("V", [(-290, 5100), (-230, 5500)]),
    ("W", [(-200, 5100), (-160, 5500), (-70, 6000), (0, 5700)]),
  ])
  expect board_of(saved).map(entry => "{entry.runner.id} {entry.gap?.seconds else -1}")
    == ["V -1", "X 1512", "U 18", "W 486"]
  expect advice_rows(saved) == []

  report(edit saved, road, "V", along([(-140, 6000), (0, 5200)]))
  expect advice_rows(saved) == ["U 3 back S2000", "W 3 back S5000"]
}

test "a vehicle still gets advice if only the third behind it has an unknown gap" {
  saved = state_of([
    ("Y", driving(9100)),
    ("X", driving(9000)),
    ("U", driving(8000)),
    ("V", [(-290, 5100), (-230, 5500)]),
    ("W", [(-200, 5100), (-160, 5500), (-70, 6000), (0, 5700)]),
  ])
  expect advice_rows(saved) == ["X 1 back S2000"]
}

test "a vehicle that's alone or on a detour gets no advice, and has no part in another's" {
  expect advice_rows(state_of([("V", driving(4400))])) == []

  var saved = bunch()
  expect send(edit saved, road, "V", fix_at((20, 4500, 200))) is :current
  expect advice_rows(saved, 20) == ["W 3 out S3000"]
}

// V stands 100 m behind U, and W is far behind them. They all report at this time.
fn report_standing(edit saved: State, time: Int) {
  for (id, metres) in [("U", 4100), ("V", 4000), ("W", 400)] {
    report(edit saved, road, id, along([(time, metres)]))
  }
}

test "a vehicle gets no advice while it's held, or for ten minutes after any hold was given" {
  var saved = state_of([("U", driving(4100)), ("V", driving(4000)), ("W", driving(400))])
  report_standing(edit saved, 60)
  advised = advice_rows(saved, 60)
  expect advised == ["V 3 out S4000", "W 3 out S1000"]

  _ = saved.give_hold(road, "V", 2, "d1", 60)
  var released = copy saved
  expect released.release_hold("V", 70) succeeds
  report_standing(edit released, 600)
  expect advice_rows(released, 660) == ["W 3 out S2000"]
    and advice_rows(released, 661)[0] == advised[0]

  for time in [600, 1200, 1800] { report_standing(edit saved, time) }
  expect advice_rows(saved, 1860) == ["W 3 out S2000"] and advice_rows(saved, 1861)[0] == advised[0]
}
