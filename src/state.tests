import random
import ./board
import ./helpers/town
import ./helpers/tracker { report, send }
import ./listings
import ./network { DirectionEntry, RouteEntry, RoutesFile }
import ./sighting { Outcome }
import ./waits

const town_routes = town.routes()

fn State.stops(self, outcome: Outcome) -> List<Text> {
  @trail("KAA", 0)
    .flat_map(each => each.visits)
    .filter(visit => visit.outcome == outcome)
    .map(visit => "{town_routes.routes[visit.route].stops[visit.stop].name} {visit.time}")
}

test "a delayed position off the route takes back the stops that were counted across it" {
  var state = State {}
  report(edit state, town_routes, "KAA", [
    (0, 200, 0),
    (60, 500, 0),
    (260, 1500, 0),
    (460, 2500, 0),
  ])
  expect state.stops(:served) == ["Market 160", "School 360"]

  location = state.location("KAA")?.track
  report(edit state, town_routes, "KAA", [(160, 1000, -400)])
  expect state.stops(:served) == ["School 360"]
  expect state.location("KAA")?.track == location
}

test "a delayed position on the route sharpens the times, and can confirm a stop" {
  var state = State {}
  report(edit state, town_routes, "KAA", [(0, 2200, 0), (60, 2500, 0), (380, 4500, 0)])
  expect state.stops(:served) == ["Clinic 330"]
  report(edit state, town_routes, "KAA", [(170, 3000, 600), (300, 3800, 0)])
  expect state.stops(:served) == ["Estate 170", "Estate 170", "Clinic 323"]
}

test "a backlog that's sent after the newest position fills the gap" {
  var state = State {}
  report(edit state, town_routes, "KAA", [
    (0, 200, 0),
    (60, 500, 0),
    (900, 2600, 0),
    (960, 2800, 0),
  ])
  expect state.stops(:served) == []
  report(edit state, town_routes, "KAA", [(360, 1500, 0), (660, 2500, 0)])
  expect state.stops(:served) == ["Market 210", "School 510"]
}

test "a second position with the same time changes nothing" {
  var state = State {}
  report(edit state, town_routes, "KAA", [(0, 200, 0), (60, 600, 0), (60, 300, 0)])
  expect state.location("KAA")?.track.fix.point == town.at(600)
}

test "a leg that spans another position breaks the store's rule" {
  var state = State {}
  report(edit state, town_routes, "KAA", [(0, 200, 0), (60, 500, 0), (260, 1500, 0)])
  expect state.has_unbroken_legs("KAA", 60) and state.has_unbroken_legs("KAA", 260)
  stray = track.follow(town_routes, [], none, Fix { time: 160, point: town.at(1000, -400) })
  state.sightings.insert(("KAA", 160), Sighting { track: stray })
  expect not state.has_unbroken_legs("KAA", 160) and not state.has_unbroken_legs("KAA", 260)
}

test "a stop's last service is the latest by its own time, and an unconfirmed visit isn't one" {
  var state = State {}
  report(edit state, town_routes, "KAA", [
    (2000, 500, 0),
    (2200, 1500, 0),
    (0, 500, 0),
    (400, 2500, 0),
    (720, 4500, 0),
  ])
  (market, estate) = (1, 3)
  expect state.last_service(town_routes, town.route_46, market, 0)?.time == 2100
  expect state.last_service(town_routes, town.route_46, market, 2100)?.time == 2100
  expect state.last_service(town_routes, town.route_46, market, 2101) is none
  expect state.last_service(town_routes, town.route_8, market, 0) is none
  expect state.stops(:unconfirmed) == ["Estate 510"]
  expect state.last_service(town_routes, town.route_46, estate, 0) is none
}

test "delayed positions that show a turn leave one turnaround, and the location as it was" {
  var state = State {}
  report(edit state, town_routes, "KAA", [(34, 3501, 0), (61, 3738, 0), (260, 3711, 0)])
  location = state.location("KAA")
  report(edit state, town_routes, "KAA", [(125, 4333, 0), (160, 4606, 0), (212, 4171, 0)])
  expect state.location("KAA") == location
  report(edit state, town_routes, "KAA", [(326, 3141, 0)])
  expect state.alerts(none, 0, 9).map(found => found.1.track.fix.time) == [212]
}

test "a correction that's on another route doesn't take a vehicle off its own" {
  var state = State {}
  report(edit state, town_routes, "KAA", [(0, 1200, 0), (60, 1600, 0), (480, 1700, 0)])
  report(edit state, town_routes, "KAA", [
    (180, 2000, 400),
    (240, 2000, 900),
    (360, 2000, 300),
    (490, 1700, 0),
  ])
  expect state.trail("KAA", 490)[0].track.last_place()?.route == town.route_8
  expect state.location("KAA")?.track.status
    == :on_route(track.Place { route: town.route_46, offset: 1700 })
}

test "a backlog that's sent newest first counts the same stops" {
  var state = State {}
  report(edit state, town_routes, "KAA", [(400, 2500, 0), (200, 1500, 0), (0, 500, 0)])
  expect state.stops(:served) == ["Market 100", "School 300"]
}

test "a correction that never agrees with the trail ends, and leaves its legs unbroken" {
  var state = State {}
  report(
    edit state,
    town_routes,
    "KAA",
    List.filled_by(max_corrections + 9, i => (100 + i, 600, 0)),
  )
  report(edit state, town_routes, "KAA", [(0, 200, 0)])
  trail = state.trail("KAA", 0)
  expect trail.count(each => each.track.status is :on_route(_)) == max_corrections
  expect trail.all(each => state.has_unbroken_legs("KAA", each.track.fix.time))
}

test "old sightings are removed a batch at a time" {
  var state = State {}
  report(edit state, town_routes, "KAA", [(0, 200, 0), (60, 500, 0), (120, 800, 0), (180, 1100, 0)])
  expect state.forget_before(180, 2) == 2
  expect state.forget_before(180, 2) == 1
  expect state.trail("KAA", 0).map(each => each.track.fix.time) == [180]
}

test "a location that goes back in time, or moves without a new position, breaks the store's rule" {
  var state = State {}
  report(edit state, town_routes, "KAA", [(0, 200, 0), (60, 500, 0)])
  first = state.location("KAA") else panic("it has reported")
  report(edit state, town_routes, "KAA", [(120, 900, 0)])
  second = state.location("KAA") else panic("it has reported")
  expect first.may_become(second) and not second.may_become(first)
  expect not second.may_become(Location {
    ..first,
    track: Track { ..first.track, fix: second.track.fix },
  })
}

test "a vehicle that comes back at a stop serves it once it has shown its direction" {
  var state = State {}
  report(edit state, town_routes, "KAA", [
    (0, 4100, 0),
    (60, 4400, 0),
    (120, 4600, 400),
    (200, 5000, 0),
    (260, 5060, 0),
  ])
  expect state.stops(:served) == []
  report(edit state, town_routes, "KAA", [(320, 5080, 0)])
  expect state.stops(:served) == ["Church 260"]
}

test "a vehicle that comes back at a terminus serves it as it stands, since there's one way on" {
  var state = State {}
  report(edit state, town_routes, "KAA", [
    (0, 5100, 0),
    (60, 5400, 0),
    (120, 5600, 400),
    (200, 5940, 0),
    (260, 6000, 0),
  ])
  expect state.stops(:served) == ["Terminus 260", "Terminus 260"]
}

// A route that zigzags, crosses itself and doubles back, with a stop at about every second corner.
fn tangled_route(edit rng: random.Rng, name: Str) -> RouteEntry {
  size = 100 + rng.below(1500)
  var path: List<(Int, Int, Str)> = [(0, 0, "First"), (600, 0, "")]
  for _ in 0..rng.below(8) {
    path.push((rng.below(size), rng.below(size), if rng.below(2) == 0 { "Stage" } else { "" }))
  }

  directions: List<DirectionEntry> = if rng.below(2) == 0 {
    [town.direction("round", path + [(rng.below(100), 0, "Last")])]
  } else {
    [town.direction("out", path), town.direction("in", path.reversed())]
  }

  RouteEntry { name, usual_kmh: 1 + rng.below(120), directions }
}

// The positions come in any order, and make little sense: they stand, creep, jump and stray.
test "on tangled routes, no position breaks the store's rules or a listing" (seed: u32) {
  var rng = random.new(seed)
  file = RoutesFile { routes: [tangled_route(edit rng, "1"), tangled_route(edit rng, "2")] }
  tangle = Network(file)
  ids: List<Text> = ["KAA", "KBB", "KCC"]
  var reports = List<(Text, Fix)>()
  for id in ids {
    var time = 0, offset = 0, line = tangle.routes[0]
    for _ in 0..15 {
      time += [0, 1, 30, 60, 120, 600][rng.below(6)]
      offset += [0, 40, -130, 200, 500, 2000][rng.below(6)]
      if rng.below(8) == 0 { line = tangle.routes[rng.below(2)] }
      point = line.point_at(offset)
      stray = [0, 0, 45, -300][rng.below(4)]
      reports.push((id, Fix { time, point: town.at(point.east, point.north + stray) }))
    }
  }

  if rng.below(2) == 0 { rng.shuffle(edit reports) }
  var state = State {}
  for (id, fix) in reports {
    was = state.location(id)
    receipt = send(edit state, tangle, id, fix, now: 9000)
    expect (state.location(id) != was) == (receipt is :current)
    expect state.trail(id, 0).all(each => state.has_unbroken_legs(id, each.track.fix.time))
    boards = [0, 1].map(route => board.entries(tangle, state, ids, route, fix.time))
    shown = boards.map(entries => listings.spacing(tangle, entries, fix.time)).join("")
    expect shown.count("\n{id}") <= 1
  }

  for text in [
    listings.fleet(tangle, state, ids, 0),
    listings.history(tangle, state, "KAA", 9000),
    listings.alerts(tangle, state, none, 9000),
    listings.stops(tangle, waits.longest_first(tangle, state, none, 9000), 9000),
  ] {
    expect text.starts_with("OK {text.lines().size - 1}\n")
  }
}
