// Drives made-up journeys whose truth is known, and compares it with what the server makes of their
// sparse, noisy, repeated and delayed positions. The driving uses none of the server's geometry.
import random
import ../board
import ../helpers/town
import ../helpers/tracker { send }
import ../sighting { Visit }
import ../state { State }
import ../track { Fix }

const town_routes = town.routes()

// A vehicle goes from corner to corner at a steady speed, on streets that run east or north.
data Journey { corners: List<(Int, Int)>, metres_per_second: Int }

// Returns none once the journey is over.
fn Journey.position(self, time: Int) -> (Int, Int)? {
  var left = time * @metres_per_second
  for at in 1..@corners.size {
    (east, north) = @corners[at - 1]
    (across, up) = (@corners[at].0 - east, @corners[at].1 - north)
    length = across.abs() + up.abs()
    if left <= length {
      return (east + across.sign() * left, north + up.sign() * left)
    }

    left -= length
  }

  none
}

// What its tracker sends, with up to 20 m of error each way.
fn Journey.fixes(self, edit rng: random.Rng, max_interval: Int) -> List<Fix> {
  var fixes = List<Fix>(), time = 0
  while @position(time) is some((east, north)) {
    point = town.at(east + rng.below(41) - 20, north + rng.below(41) - 20)
    fixes.push(Fix { time, point })
    time += 10 + rng.below(max_interval - 9)
  }

  fixes
}

// Whether the vehicle really was at a visit's stop, within `slack` seconds of its time.
fn Journey.bears_out(self, visit: Visit, slack: Int) -> Bool {
  line = town_routes.routes[visit.route]
  stop = line.point_at(line.stops[visit.stop].offset)
  for time in max(visit.time - slack, 0)..=visit.time + slack {
    (east, north) = @position(time) else break
    if (east - stop.east).abs() + (north - stop.north).abs() <= 10 { return true }
  }

  false
}

// Holds back a quarter of the positions for up to ten minutes, and sends a tenth of them twice.
fn delayed(edit rng: random.Rng, fixes: [Fix]) -> List<Fix> {
  var arrivals = List<(Int, Fix)>()
  for fix in fixes {
    arrivals.push((fix.time + if rng.below(4) == 0 { rng.below(600) } else { 0 }, fix))
    if rng.below(10) == 0 { arrivals.push((fix.time + rng.below(600), fix)) }
  }

  arrivals.sorted_by(arrival => arrival.0).map(arrival => arrival.1)
}

// Records positions in the order given, and checks the first two rules in NOTES.md after each.
fn deliver(fixes: [Fix]) -> State {
  var saved = State(), newest = -1
  for fix in fixes {
    location = saved.location("KAA")?.track
    expect send(edit saved, town_routes, "KAA", fix, now: max(newest, fix.time)).is_saved()
    if fix.time <= newest { expect saved.location("KAA")?.track == location }
    newest = max(newest, fix.time)
    expect saved.location("KAA")?.track.fix.time == newest
    routes = [town.route_46, town.route_8, town.ring]
    expect routes.sum(route => board.entries(town_routes, saved, ["KAA"], route, newest).size) <= 1
  }

  saved
}

fn served(saved: State) -> List<Visit> {
  saved.trail("KAA", 0).flat_map(each => each.visits).filter(visit => visit.outcome is :served)
}

fn stop_name(visit: Visit) -> Text { town_routes.routes[visit.route].stops[visit.stop].name }

fn alerts(saved: State) -> List<Text> {
  saved.trail("KAA", 0).filter_map(each => each.alert.map(alert => "{alert.kind.name}"))
}

test "a driver who keeps to the route raises no alert, and is timed at its stops" (seed: u32) {
  var rng = random.new(seed)
  lap: List<(Int, Int)> = [(3000, 0), (3000, 600), (3000, 0), (6000, 0), (0, 0), (500, 0)]
  journey = Journey { corners: lap[5..] + lap + lap, metres_per_second: 3 + rng.below(7) }
  saved = deliver(delayed(edit rng, journey.fixes(edit rng, 90)))
  expect alerts(saved) == []
  for visit in served(saved) {
    // Where the line doubles back, a vehicle that was seen 60 m short of the stop seems to stand
    // there until it's 180 m past it.
    is_turn = stop_name(visit) is "Town" | "Estate" | "Terminus"
    expect journey.bears_out(visit, 30 + if is_turn { 180 / journey.metres_per_second } else { 0 })
  }

  expect Set.of(
    served(saved).filter(visit => stop_name(visit) == "Market").map(visit => visit.stop)
  ).size == 2
}

test "the stops that a driver goes round are never served" (seed: u32) {
  var rng = random.new(seed)
  (leave, back) = (500 + rng.below(400), 2100 + rng.below(400))
  journey = Journey {
    corners: [(100, 0), (leave, 0), (leave, -300), (back, -300), (back, 0), (5900, 0)],
    metres_per_second: 3 + rng.below(7),
  }

  saved = deliver(delayed(edit rng, journey.fixes(edit rng, 90)))
  expect Set.of(served(saved).map(stop_name)).keys() == ["Clinic", "Church"]
}

test "the stops beyond an early turn are never served" (seed: u32) {
  var rng = random.new(seed)
  journey = Journey {
    corners: [(3200, 0), (4100 + rng.below(700), 0), (100, 0)],
    metres_per_second: 3 + rng.below(7),
  }

  saved = deliver(delayed(edit rng, journey.fixes(edit rng, 90)))
  expect alerts(saved) == ["turnaround"]
  for visit in served(saved) { expect journey.bears_out(visit, 90) }
}

test "a driver who wanders between routes is on one board, and serves only what it passes" (
  seed: u32,
) {
  var rng = random.new(seed)
  journey = Journey {
    corners: [(100, 0), (2000, 0), (2000, 500 + rng.below(1400)), (2000, 0), (4500, 0), (100, 0)],
    metres_per_second: 3 + rng.below(7),
  }

  var fixes = journey.fixes(edit rng, 240)
  saved = deliver(fixes)
  rng.shuffle(edit fixes)

  // Their order makes no difference.
  expect deliver(fixes).trail("KAA", 0) == saved.trail("KAA", 0)
  for visit in served(saved) { expect journey.bears_out(visit, 240) }
}

// The driver is going out, leaves the road, and is next seen on it near Church. There it stands for
// a while, and then goes on or goes back. It may crawl, and its positions may be minutes apart.
test "after a detour, a stop is served only on the side that the vehicle drives" (seed: u32) {
  var rng = random.new(seed)
  heading = 1 - 2 * rng.below(2)
  var east = 5000 - heading * 50 * rng.below(4), time = 240
  var fixes = [(0, 4100, 0), (60, 4400, 0), (150, 4700, 400), (time, east, 0)].map(
    ((at, x, y)) => Fix { time: at, point: town.at(x, y) }
  )

  stands = rng.below(3)
  for turn in 0..100 {
    metres = if turn < stands { 0 } else { [20, 40, 70, 200, 500][rng.below(5)] }
    east += heading * metres
    time += 60 + rng.below(300)
    fixes.push(Fix { time, point: town.at(east + rng.below(11) - 5) })
    if heading * (east - 5000) > 200 { break }
  }

  stops = town_routes.routes[town.route_46].stops
  sides = Set.of(served(deliver(delayed(edit rng, fixes))).map(visit => visit.stop))
    .keys()
    .map(stop => "{stops[stop].name} {stops[stop].direction}")
  if heading > 0 { expect sides == ["Church 0"] } else { expect not sides.has("Church 0") }
}
