import random
import ./helpers/town
import ./helpers/tracker { report, Position }

test "each route and direction has its own wait at a shared stop" {
  network = town.routes()
  var saved = State()
  report(edit saved, network, "KAA", [(0, 500, 0), (120, 1500, 0)])
  var at_market = List<Text>()
  for wait in longest_first(network, saved, none, 120) {
    line = network.routes[wait.route]
    stop = line.stops[wait.stop]
    if stop.name != "Market" { continue }
    served_by = wait.last?.vehicle else "-"
    at_market.push("{line.name} {line.directions[stop.direction].name} {served_by}")
  }

  expect at_market == ["46 in -", "8 out -", "8 in -", "46 out KAA"]
}

// Reads every saved visit, with no index, for the last time that a stop was served.
fn last_served(saved: State, ids: [Text], wait: Wait, since: Int) -> Int? {
  ids
    .flat_map(id => saved.trail(id, 0))
    .flat_map(each => each.visits)
    .filter(visit => visit.route == wait.route and visit.stop == wait.stop)
    .filter(visit => visit.outcome is :served and visit.time >= since)
    .map(visit => visit.time)
    .max()
}

// Two vehicles go up and down the main road, leave it and turn at random. Their positions come in
// any order, so that later ones take back stops that were counted.
test "each stop has waited since its latest served visit in the last three hours" (seed: u32) {
  var rng = random.new(seed)
  network = town.routes()
  ids: List<Text> = ["KAA", "KBB"]
  var reports = List<(Text, Position)>()
  for id in ids {
    var east = 100 * rng.below(60), heading = 1
    for minute in 0..25 {
      if rng.below(8) == 0 { heading = -heading }
      east = (east + heading * 100 * rng.below(7)).clamp(0, 6000)
      north = if rng.below(6) == 0 { -300 } else { 0 }
      reports.push((id, (60 * minute, east, north)))
    }
  }

  rng.shuffle(edit reports)
  var saved = State()
  for (id, position) in reports { report(edit saved, network, id, [position]) }

  since = 30 * rng.below(40)
  waits = longest_first(network, saved, none, since + 3 * 3600)
  expect waits.size == 25
  for wait in waits {
    expect wait.last?.time == last_served(saved, ids, wait, since)
  }
}
