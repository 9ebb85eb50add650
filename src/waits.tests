import ./town
import ./track { Fix }

test "each route and direction has its own wait at a shared stop" {
  all = town.routes()
  var saved = State()
  for (time, east) in [(0, 500), (120, 1500)] {
    expect saved.record(all, "KAA", [0, 1], Fix { time, point: town.at(east) }, time).is_saved()
  }

  var at_market = List<Text>()
  for wait in longest_first(all, saved, none, 120) {
    line = all.routes[wait.route]
    stop = line.stops[wait.stop]
    if stop.name != "Market" { continue }
    served_by = wait.last?.vehicle else "-"
    at_market.push("{line.name} {line.directions[stop.direction].name} {served_by}")
  }

  expect at_market == ["46 in -", "8 out -", "8 in -", "46 out KAA"]
}
