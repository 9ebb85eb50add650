// Which call a dispatcher confirms, and what that changes.
import ../helpers/desk
import ../helpers/town { unseen_turn }
import ../helpers/tracker { driven, Position, report }
import ../listings
import ../network { Network, RouteEntry, RoutesFile }

const road = town.straight_road()

// The time and outcome of each row of V's HISTORY that has this direction and stop.
fn calls_at(saved: State, direction: Str, stop: Str, network: Network = road) -> List<Text> {
  saved.calls(network, "V", -3 * 3600)
    .filter(call => network.routes[0].is_named(call.visit.stop, direction, stop))
    .map(call => "{call.visit.time} {call.visit.outcome.name}")
}

// The wait and the last vehicle that STOPS gives Far End in one direction.
fn wait_at(saved: State, direction: Str, now: Int = 0) -> Text {
  desk.stops(road, saved, now)
    .filter_map(row => row.strip_suffix(" R {direction} Far End").map(wait => "{wait}"))[0]
}

fn lap_and_turn() -> List<Position> { town.lap_before_turn() + unseen_turn }

test "a confirmation is for the last call alone, and not for another lap's" {
  var saved = driven(road, lap_and_turn()[..3])
  expect saved.confirm(road, "V", "back", "Far End", -2160).time == -2268
  report(edit saved, road, "V", lap_and_turn()[3..])
  expect calls_at(saved, "back", "Far End") == ["-2268 served", "-108 unconfirmed"]
  expect wait_at(saved, "back") == "37.8 V"
  expect saved.confirm(road, "V", "back", "Far End", 0).time == -108
  expect wait_at(saved, "back") == "1.8 V" and wait_at(saved, "out") == "- -"
  expect calls_at(saved, "back", "Far End") == ["-2268 served", "-108 served"]
  expect calls_at(saved, "out", "Far End") == ["-2268 unconfirmed", "-108 unconfirmed"]
}

test "a call can be confirmed for as long as HISTORY shows it" {
  var saved = driven(road, unseen_turn)
  expect saved.confirm(road, "V", "back", "Far End", 3 * 3600 - 107) fails :no_call
  expect saved.confirm(road, "V", "back", "Far End", 3 * 3600 - 108).time == -108
  expect wait_at(saved, "back", 3 * 3600 - 108) == "180.0 V"
  expect wait_at(saved, "back", 3 * 3600 - 107) == "- -"
}

test "a stop's name is compared word by word, and of two with one name the last called at is taken" {
  var file = town.straight_road_file()
  file.routes[0].directions[0].path[5].stop = "Far End"
  file.routes[0].directions[0].path[6].stop = " Far \t End"
  network = Network(file)
  var saved = driven(network, unseen_turn)
  expect saved.confirm(network, "V", "out", "FarEnd", 0) fails :no_call
  expect saved.confirm(network, "V", "out", "Far End", 0).time == -108
}

test "a stop that was bypassed on a detour can't be confirmed, and nor can the lap's before it" {
  ending = each<List<Position>>(
    [(-90, 5600, 200), (0, 5400, 0), (60, 5100, 0)],
    // It turns on its detour, a long way from the terminus.
    [(-90, 5300, 200), (0, 4400, 0), (60, 4100, 0)],
    // It seems to have come back going out, until it moves.
    [(-90, 5600, 200), (0, 5650, 0), (30, 5400, 0)],
  )
  var saved = driven(road, lap_and_turn()[..14] + ending)
  before = calls_at(saved, "back", "Far End")
  expect before.size == 2 and before[1].ends_with("bypassed")
  expect saved.confirm(road, "V", "back", "Far End", 60) fails :no_call
  expect calls_at(saved, "back", "Far End") == before and wait_at(saved, "back") == "- -"
}

test "a stop that a shortcut bypassed can't be confirmed" {
  network = town.routes()
  var saved = driven(network, [(-60, 2500, 0), (-30, 2800, 0), (0, 3200, 0)])
  expect calls_at(saved, "out", "Estate", network) == ["-30 bypassed"]
  expect saved.confirm(network, "V", "out", "Estate", 0) fails :no_call
}

test "a stop that an early turnaround bypassed can be confirmed, and its alert stays as it was" {
  var saved = driven(road, [(-130, 5100, 0), (-40, 5600, 0), (0, 5400, 0)])
  alerts = listings.alerts(road, saved, none, 0)
  expect alerts.contains("turnaround") and alerts.ends_with(" 2\n")
  expect saved.confirm(road, "V", "back", "Far End", 0).time == -40
  expect calls_at(saved, "back", "Far End") == ["-40 served"] and wait_at(saved, "back") == "0.7 V"
  expect calls_at(saved, "out", "Far End") == ["-40 bypassed"]
  expect listings.alerts(road, saved, none, 0) == alerts
}

test "old confirmations are removed with their positions, a batch at a time" {
  var saved = driven(road, unseen_turn)
  for direction in ["out", "back"] {
    expect saved.confirm(road, "V", direction, "Far End", 0) succeeds
  }

  expect saved.forget_before(-360, 9) == 0
  expect calls_at(saved, "back", "Far End") == ["-108 served"]
  expect saved.forget_before(1, 4) == 4 and saved.forget_before(1, 4) == 1
  report(edit saved, road, "V", unseen_turn)
  expect calls_at(saved, "out", "Far End") + calls_at(saved, "back", "Far End")
    == ["-108 unconfirmed", "-108 unconfirmed"]
}

// ## Waits and holds

test "a later service of the stop still decides its wait" {
  var saved = driven(road, unseen_turn)
  report(edit saved, road, "W", [(-150, 5500, 0), (-60, 6000, 0), (0, 5700, 0)])
  expect saved.confirm(road, "V", "back", "Far End", 0).time == -108
  expect calls_at(saved, "back", "Far End") == ["-108 served"]
  expect calls_at(saved, "out", "Far End") == ["-108 unconfirmed"]
  expect wait_at(saved, "back") == "1.0 W"
}

test "of two confirmed calls the later decides the wait, whichever was reported or confirmed last" {
  var saved = driven(road, unseen_turn)
  report(edit saved, road, "W", [(-200, 5600, 0), (-170, 5900, 0), (60, 4700, 0)])
  for id in each(["V", "W"], ["W", "V"]) {
    expect saved.confirm(road, id, "back", "Far End", 60) succeeds
  }

  expect wait_at(saved, "back", 60) == "2.8 V"
}

test "a confirmed call ties with another service just as a tracked one does" {
  (other, expected) = each(("U", "1.8 V"), ("W", "1.8 W"))
  var saved = driven(road, unseen_turn)
  report(edit saved, road, other, [(-200, 5500, 0), (-108, 6000, 0)])
  var tracked = copy saved
  report(edit tracked, road, "V", [(-108, 6000, 0)])
  expect saved.confirm(road, "V", "back", "Far End", 0) succeeds
  expect wait_at(saved, "back") == expected and wait_at(tracked, "back") == expected
}

// V's hold, from its `stood_min` on.
fn hold_row(saved: State, now: Int) -> Text {
  desk.rows(desk.holds_listing(road, saved, now), 4)[0]
}

test "a hold is served once the call at its own stop is confirmed" {
  var saved = driven(road, [(-180, 4600, 0), (0, 5600, 0)])
  _ = saved.give_hold(road, "V", 2, "d1", 0)
  report(edit saved, road, "V", each([(180, 5400, 0)], [(126, 5700, 0), (180, 5400, 0)]))
  expect saved.confirm(road, "V", "out", "Far End", 180) succeeds
  expect hold_row(saved, 180) == "0.0 unconfirmed R back Far End"
  expect saved.confirm(road, "V", "back", "Far End", 180) succeeds
  expect hold_row(saved, 180) == "0.0 served R back Far End"
}

// ## Delayed positions

// V's call at back Far End is confirmed after these positions.
fn confirmed(fixes: [Position], network: Network = road) -> State {
  var saved = driven(network, fixes)
  expect saved.confirm(network, "V", "back", "Far End", 0) succeeds
  saved
}

test "a confirmation stands when a delayed position corrects the call's time" {
  var saved = confirmed(unseen_turn)
  report(edit saved, road, "V", [(-160, 5800, 0)])
  expect calls_at(saved, "out", "Far End") == ["-120 unconfirmed"]
  expect calls_at(saved, "back", "Far End") == ["-120 served"]
  expect wait_at(saved, "back") == "2.0 V" and wait_at(saved, "out") == "- -"

  report(edit saved, road, "V", [(-60, 5600, 0)])
  expect calls_at(saved, "back", "Far End") == ["-126 served"] and wait_at(saved, "back") == "2.1 V"
}

test "a confirmation follows its call to before the positions that showed it, however long ago" {
  standing = List.filled_by(6, at => (-1680 + 300 * at, 5800, 0))
  var saved = confirmed([(-1980, 5000, 0)] + standing + [(0, 5400, 0)])
  expect calls_at(saved, "back", "Far End") == ["-135 served"]

  // It had turned before it stood.
  report(edit saved, road, "V", [(-1780, 5930, 0)])
  expect calls_at(saved, "back", "Far End") == ["-1754 served"]
  expect calls_at(saved, "out", "Far End") == ["-1754 unconfirmed"]
  expect wait_at(saved, "back") == "29.2 V"
}

test "a confirmation follows its call up to the position that showed on which side it was" {
  var saved = confirmed([(-234, 5000, 0), (-115, 5500, 0), (-28, 5800, 0), (0, 5570, 0)])
  expect calls_at(saved, "back", "Far End") == ["-52 served"]
  report(edit saved, road, "V", [(-39, 5890, 0)])
  expect calls_at(saved, "back", "Far End") == ["-22 served"]
}

test "a confirmation waits while a backlog has taken its call out of the history" {
  var saved = confirmed([(-300, 5700, 0), (-200, 5800, 0), (-100, 5600, 0)])
  report(edit saved, road, "V", [(-400, 5900, 0)])
  expect calls_at(saved, "back", "Far End") == [] and wait_at(saved, "back") == "- -"
  report(edit saved, road, "V", [(-500, 5500, 0)])
  expect calls_at(saved, "back", "Far End") == ["-375 served"]
}

test "a delayed position that shows a detour overrules a confirmation, which moves to no other lap" {
  var saved = confirmed(lap_and_turn())
  report(edit saved, road, "V", [(-90, 5600, 200)])
  expect calls_at(saved, "back", "Far End") == ["-2268 unconfirmed"]
  expect wait_at(saved, "back") == "- -"

  report(edit saved, road, "V", [(-30, 5500, 0), (60, 5100, 0)])
  expect calls_at(saved, "back", "Far End") == ["-2268 unconfirmed", "-30 bypassed"]
  report(
    edit saved,
    road,
    "V",
    lap_and_turn()[3..].map(((time, east, north)) => (time + 2160, east, north)),
  )
  expect calls_at(saved, "back", "Far End")
    == ["-2268 unconfirmed", "-30 bypassed", "2052 unconfirmed"]
  expect wait_at(saved, "back", 2160) == "- -"
}

test "a detour that's shown between the two positions takes back a confirmed call, and a hold's outcome" {
  var saved = driven(road, [(-180, 3600, 0), (0, 4600, 0)])
  _ = saved.give_hold(road, "V", 2, "d1", 0)
  report(edit saved, road, "V", [(180, 5600, 0)])
  expect saved.confirm(road, "V", "out", "S5000", 180).time == 72
  report(edit saved, road, "V", [(90, 5000, 200)])
  expect calls_at(saved, "out", "S5000") == ["90 bypassed"]
  expect hold_row(saved, 180) == "0.0 bypassed R out S5000"
  expect saved.last_service(road, 0, 5, -3600) is none
}

test "a backlog's earlier lap isn't confirmed, even if the confirmed call has gone" {
  var saved = confirmed(unseen_turn)
  report(edit saved, road, "V", lap_and_turn()[..12])
  expect calls_at(saved, "back", "Far End") == ["-2268 unconfirmed", "-108 served"]
  report(edit saved, road, "V", [(-90, 5600, 200)])
  expect calls_at(saved, "back", "Far End") == ["-2268 unconfirmed"]
}

test "confirming a served row keeps it served if a delayed position puts it in doubt" {
  fixes: List<Position> = [(-90, 5600, 0), (-30, 5800, 0), (0, 6000, 0)]
  expect calls_at(driven(road, fixes), "back", "Far End") == ["0 served"]
  expect calls_at(driven(road, fixes + [(-10, 5000, 0)]), "back", "Far End") == ["-26 unconfirmed"]
  var saved = confirmed(fixes)
  report(edit saved, road, "V", [(-10, 5000, 0)])
  expect calls_at(saved, "back", "Far End") == ["-26 served"]
}

// A road that's 600 m each way, so that most of a lap fits between two positions.
fn short_road() -> Network {
  stops: List<(Int, Int, Str)> = [(0, 0, "S0"), (600, 0, "Far End")]
  directions = [town.direction("out", stops), town.direction("back", stops.reversed())]
  Network(RoutesFile { routes: [RouteEntry { name: "R", directions }] }) catch e {
    panic("{e.reason}")
  }
}

test "if delayed positions show two laps where one was seen, only the nearer call is confirmed" {
  network = short_road()
  var saved = confirmed([(-560, 200, 0), (-500, 400, 0), (0, 200, 0)], network)
  expect calls_at(saved, "back", "Far End", network) == ["-333 served"]
  report(edit saved, network, "V", [(-100, 450, 0)])
  var asked_again = copy saved
  expect asked_again.confirm(network, "V", "back", "Far End", 0).time == -72

  first_lap: List<Position> = [(-370, 250, 0), (-270, 100, 0), (-200, 250, 0)]
  report(edit saved, network, "V", first_lap)
  expect calls_at(saved, "back", "Far End", network) == ["-452 served", "-72 unconfirmed"]
  report(edit asked_again, network, "V", first_lap)
  expect calls_at(asked_again, "back", "Far End", network) == ["-452 served", "-72 served"]
}

test "on a short ring, a call that a detour takes back doesn't pass its confirmation to the last lap's" {
  corners = [(0, 0, ""), (600, 0, ""), (600, 100, "Far End"), (0, 200, ""), (0, 0, "")]
  network = Network(RoutesFile {
    routes: [RouteEntry { name: "R", directions: [town.direction("back", corners)] }],
  })

  var saved = confirmed([(-700, 100, 0), (-660, 300, 0), (-500, 150, 175), (0, 300, 150)], network)
  expect calls_at(saved, "back", "Far End", network).map(call => call.ends_with(" served"))
    == [false, true]
  earlier = calls_at(saved, "back", "Far End", network)[0]
  report(edit saved, network, "V", [(-100, 300, 400)])
  expect calls_at(saved, "back", "Far End", network) == [earlier]
}
