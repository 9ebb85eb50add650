// These tests run the real main on a simulated network and clock.
import json
import server/scenarios {
  checkpoint, power_loss, send_sigterm, set_disk_fault, start, udp_connect_to, write_bytes,
}
import tasks
import ./helpers/desk
import ./helpers/town

with scenarios

const token = "0123456789abcdef0123456789abcdef"
const other_token = "fedcba9876543210fedcba9876543210"

fn arguments(routes: Str, fleet: Str = "fleet.json") -> List<Text> {
  addresses = "--positions 127.0.0.1:8091 --dispatch 127.0.0.1:8090"
  "{addresses} --routes {routes} --fleet {fleet} --data data".words().map(word => "{word}")
}

fn with_server(scenario: fn()) {
  var without_46 = town.routes_file()
  _ = without_46.routes.remove(town.route_46)
  var with_nul = town.fleet_file()
  with_nul.vehicles[0].key = "{with_nul.vehicles[1].key}\u{0}"
  scenarios.run(
    main,
    settings: arguments("routes.json") + ["TOKENS=wanjiru:{token},otieno:{other_token}"],
    files: [
      ("routes.json", json.encode(town.routes_file())),
      ("without-46.json", json.encode(without_46)),
      ("straight.json", json.encode(town.straight_road_file())),
      ("slower.json", json.encode(town.straight_road_file(19))),
      ("two-roads.json", json.encode(town.two_roads_file())),
      ("one-vehicle.json", json.encode(town.fleet_of(["KAA"]))),
      ("four-vehicles.json", json.encode(town.fleet_of(["KAA", "KBB", "KCC", "KDD"]))),
      ("v-and-w.json", json.encode(town.fleet_of(["V", "W"]))),
      ("only-v.json", json.encode(town.fleet_of(["V"]))),
      ("nul-key.json", json.encode(with_nul)),
      ("empty.json", `{"routes": []}`),
      ("two-lines.json", json.encode(town.routes_file()).replace("Mill", `Old\nMill`)),
      ("fleet.json", json.encode(town.fleet_file())),
    ],
    scenario,
  )
}

// The server's time, in seconds since 1970.
fn now() -> Int { Clock.now().seconds() }

// Moves the clock to the start of a second. It moves by whole milliseconds, and mustn't fall short.
fn set_clock(time: Int) {
  scenarios.move_clock(Moment.from_seconds(time) - Clock.now() + 1ms)
  expect now() == time
}

// Sends a datagram, and returns the reply, which is empty if there wasn't one.
fn send_datagram(tracker: Str, text: Str) -> Text {
  udp_connect_to(tracker, 8091)
  write_bytes(tracker, text, 1s).bytes().utf8_lossy().trim_end()
}

// Reports a position, and returns the reply without its time, as in "OK current".
fn report(vehicle: Str, time: Int, east: Int, north: Int = 0) -> Text {
  point = town.at(east, north)
  datagram = town.signed(vehicle, "{time} {town.latitude(point)} {town.longitude(point)}")
  send_datagram("{vehicle} {time}", datagram).replace(" {time} ", " ")
}

// Sends a line on the named connection, which stays open, and returns the reply.
fn send(connection: Str, line: Str) -> Text {
  write_bytes(connection, "{line}\n", 1s).bytes().utf8_lossy().trim_end()
}

// Signs in on a new connection, and returns the reply to one command.
fn ask(command: Str, connection: Str = "desk", login: Str = token) -> Text {
  expect send(connection, "LOGIN {login}") == "OK 0"
  reply = send(connection, command)
  scenarios.close(connection)
  reply
}

test "nothing is shown without a dispatcher's token" {
  with_server(() => {
    refusals = [
      ("ROUTES", "ERR login_first\n"),
      ("HOLD KAA 1", "ERR login_first\n"),
      ("CONFIRM KAA out Market", "ERR login_first\n"),
      ("LOGIN guess", "ERR wrong_token\n"),
    ]
    for (line, expected) in refusals {
      reply = write_bytes(line, "{line}\nROUTES\n", 1s)
      expect reply.bytes() == expected
      expect reply.is_closed()
    }
  })
}

test "ROUTES lists each direction" {
  with_server(() => {
    expect ask("ROUTES") == """
      OK 6
      route  direction  km   stops
      46     out        7.2  7
      46     in         6.0  6
      8      out        4.0  4
      8      in         4.0  4
      ring   round      8.0  4
      """
  })
}

test "QUIT and a line that isn't a command both close the connection" {
  with_server(() => {
    unknown = "ERR unknown_command\n"
    for (line, expected) in [
      ("QUIT", "OK 0\n"),
      ("HELLO", unknown),
      ("board R", unknown),
      ("HOLD V", unknown),
      ("BOARD R R", unknown),
    ] {
      expect send(line, "LOGIN {token}") == "OK 0"
      reply = write_bytes(line, "{line}\nROUTES\n", 1s)
      expect reply.bytes() == expected
      expect reply.is_closed()
    }
  })
}

test "a line of over 600 bytes closes the connection with no reply" {
  with_server(() => {
    expect send("desk", "LOGIN {token}") == "OK 0"
    reply = write_bytes("desk", "BOARD {"R".repeat(600)}\n", 1s)
    expect reply.bytes() == "" and reply.is_closed()
  })
}

test "a shutdown doesn't wait for an idle dispatcher" {
  with_server(() => {
    expect send("desk", "LOGIN {token}") == "OK 0"
    since = checkpoint()
    send_sigterm()
    expect since.exit_codes() == [0] and checkpoint().at - since.at < 1000
  })
}

test "a tracker is told what became of each position" {
  with_server(() => {
    time = now()
    expect report("KAA", time, 500) == "OK current"
    expect report("KAA", time, 500) == "OK repeat"
    expect report("KAA", time - 60, 100) == "OK late"
    expect report("KAA", time + 600, 900) == "ERR future"
    expect report("KAA", time - 5 * 3600, 900) == "ERR too_old"
    expect send_datagram("KAA", town.signed("KAA", "{time + 1} 0 0")) == "ERR {time + 1} off_map"
    expect send_datagram("KAA", town.signed("KAA", "hello")) == "ERR - malformed"
  })
}

test "a datagram that its vehicle didn't sign gets no reply, and isn't saved" {
  with_server(() => {
    time = now()
    forged = town.signed("KBB", "{time} 0 36").replace("KBB", "KAA")
    for text in [forged, "OK {time} current", "x".repeat(2000)] {
      expect send_datagram("stranger", text) == ""
    }

    expect report("KAA", time, 0) == "OK current"
  })
}

test "one vehicle's tracker can't move another" {
  with_server(() => {
    time = now()
    drive("KAA", time, [(2, 1200, 0), (1, 1600, 0)])
    text = "KAA {time} 0 {town.longitude(town.at(1900))}"
    expect send_datagram("KBB", town.signed_by("KBB", text)) == ""
    expect ask("FLEET").lines()[2].ends_with("46     out        1.6")
    expect send_datagram("KAA", town.signed_by("KAA", text)) == "OK {time} current"
    expect ask("FLEET").lines()[2].ends_with("46     out        1.9")
  })
}

test "a position that can't be saved isn't acknowledged" {
  with_server(() => {
    time = now()
    set_disk_fault(:full)
    expect report("KAA", time, 500) == "ERR try_later"
    set_disk_fault(:ok)
    expect report("KAA", time, 500) == "OK current"
  })
}

test "whatever fails, a position that was acknowledged is kept" {
  with_server(() => {
    time = now()
    reply = simulate(() => report("KAA", time, 500))
    power_loss()
    start([])

    // A new socket, since the network may still deliver a copy of the first reply to the old one.
    scenarios.close("KAA {time}")
    again = report("KAA", time, 500)
    expect again == "OK repeat" or (again == "OK current" and not reply.starts_with("OK"))
  })
}

// Reports positions of (minutes before `time`, east, north), in the order given.
fn drive(vehicle: Str, time: Int, fixes: [(Int, Int, Int)]) {
  for (minutes, east, north) in fixes {
    expect report(vehicle, time - 60 * minutes, east, north).starts_with("OK")
  }
}

test "FLEET says where each vehicle is" {
  with_server(() => {
    time = now()
    drive("KAA", time, [(3, 1600, 0), (2, 1200, 0)])
    drive("KBB", time, [(3, 200, 0), (2, 600, 0), (1, 900, -400)])
    drive("KCC", time, [(1, 500, 0)])
    drive("KDD", time, [(12, 200, 0), (11, 600, 0)])
    expect ask("FLEET") == """
      OK 6
      vehicle  status    age_min  route  direction  km
      KAA      on_route  2.0      46     in         4.8
      KBB      detour    1.0      46     out        0.6
      KCC      unplaced  1.0      -      -          -
      KDD      silent    11.0     -      -          -
      KEE      silent    -        -      -          -
      """
  })
}

test "a delayed position doesn't move a vehicle back, even after a power cut, and nor does a jump" {
  with_server(() => {
    time = now()
    drive("KAA", time, [(2, 1200, 0), (1, 1600, 0)])
    power_loss()
    start([])
    expect report("KAA", time - 240, 300) == "OK late"
    expect report("KAA", time - 90, 1400) == "OK late"
    expect report("KAA", time - 50, 300) == "ERR too_fast"
    expect ask("FLEET").lines()[2].ends_with("46     out        1.6")
  })
}

// The words of each row of a listing, from one column on.
fn rows_of(command: Str, from_column: Size) -> List<Text> { desk.rows(ask(command), from_column) }

test "a delayed position doesn't move a vehicle back at a later one, even after a restart" {
  restart_before = each(0, 250, 260)
  with_server(() => {
    straight = arguments("straight.json", "one-vehicle.json")
    start(straight)
    began = now() - 320
    for (time, east, north, expected) in [
      (0, 5200, 0, "unplaced - -"),
      (60, 5700, 0, "on_route out 5.7"),
      (240, 5400, 0, "on_route back 0.6"),
      (150, 5600, 200, "on_route back 0.6"),
      (250, 5400, 0, "on_route back 0.6"),
      (260, 5400, 0, "on_route back 0.6"),
      (320, 5000, 0, "on_route back 1.0"),
    ] {
      if time > 0 and time == restart_before { start(straight) }
      expect report("KAA", began + time, east, north).starts_with("OK")
      cells = desk.cells(ask("FLEET"))[0]
      expect "{cells[1]} {cells[4]} {cells[5]}" == expected
    }

    expect rows_of("HISTORY KAA", 1)
      == ["bypassed R out Far End", "bypassed R back Far End", "served R back S5000"]
    expect rows_of("ALERTS", 2) == ["rejoined R out 5.7 2", "detour R out 5.7 0"]
  })
}

test "HISTORY says when a vehicle left each stop" {
  with_server(() => {
    time = now()  // Every scene begins at 09:00.
    drive("KAA", time, [(20, 500, 0), (18, 1000, 0), (15, 1010, 0), (9, 2500, 0), (1, 4500, 0)])
    expect ask("HISTORY KAA") == """
      OK 5
      time                  outcome      route  direction  stop
      2027-03-01T08:45:00Z  served       46     out        Market
      2027-03-01T08:49:00Z  served       46     out        School
      2027-03-01T08:53:45Z  unconfirmed  46     out        Estate
      2027-03-01T08:57:45Z  served       46     out        Clinic
      """
    expect ask("HISTORY KZZ") == "ERR unknown_vehicle"
  })
}

test "ALERTS lists detours and early turnarounds, the newest first" {
  with_server(() => {
    time = now()
    drive("KAA", time, [(9, 200, 0), (8, 600, 0), (7, 1000, -400), (4, 2500, 0)])
    drive("KEE", time, [(7, 1200, 0), (6, 1600, 0), (5, 1300, 0)])
    expect ask("ALERTS") == """
      OK 4
      age_min  vehicle  alert       route  direction  km   stops_bypassed
      4.0      KAA      rejoined    46     out        0.6  2
      5.0      KEE      turnaround  8      out        1.6  4
      7.0      KAA      detour      46     out        0.6  0
      """
    expect ask("ALERTS 8").lines().size == 3
    expect ask("ALERTS 9") == "ERR unknown_route"
  })
}

test "BOARD gives a route's vehicles in order, and the minutes between them" {
  with_server(() => {
    time = now()
    drive("KAA", time, [(4, 500, 0), (0, 1500, 0)])
    drive("KBB", time, [(4, 800, 0), (0, 1800, 0)])
    drive("KCC", time, [(3, 5000, 0), (1, 4400, 0)])
    drive("KEE", time, [(2, 1200, 0), (1, 1600, 0)])
    expect ask("BOARD 46") == """
      OK 4
      vehicle  direction  km   age_min  follows  gap_min  spacing   next_stop
      KBB      out        1.8  0.0      KCC      ~21.0    long_gap  School
      KAA      out        1.5  0.0      KBB      1.2      bunched   School
      KCC      in         1.6  1.0      KAA      ~17.7    even      Clinic
      """
    expect ask("BOARD ring").lines().size == 2
    expect ask("BOARD 9") == "ERR unknown_route"
  })
}

test "ADVICE says whom to hold, where and for how long" {
  with_server(() => {
    time = now()
    drive("KAA", time, [(4, 500, 0), (0, 1500, 0)])
    drive("KBB", time, [(4, 800, 0), (0, 1800, 0)])
    expect ask("ADVICE 46") == """
      OK 2
      vehicle  hold_min  direction  stop
      KAA      3         out        School
      """
    expect ask("ADVICE ring") == "OK 1\nvehicle  hold_min  direction  stop"
    expect ask("ADVICE 9") == "ERR unknown_route"
  })
}

test "STOPS puts the longest wait first, and a bypassed stop goes on waiting" {
  with_server(() => {
    time = now()
    drive("KAA", time, [(30, 1500, -5000), (26, 2000, -5500), (20, 1500, -7000)])
    drive("KBB", time, [(11, 1000, -5000), (10, 1500, -5000), (6, 2000, -5500)])
    expect ask("STOPS ring") == """
      OK 5
      wait_min  last_vehicle  route  direction  stop
      -         -             ring   round      Depot
      -         -             ring   round      Farm
      21.5      KAA           ring   round      Dam
      8.0       KBB           ring   round      Mill
      """

    // A delayed position shows that KBB cut the corner.
    drive("KBB", time, [(8, 1700, -5300)])
    expect ask("STOPS ring").lines()[4] == "28.0      KAA           ring   round      Mill"
    expect ask("STOPS").starts_with("OK 26\n")
    expect ask("STOPS 9") == "ERR unknown_route"
  })
}

test "after four hours, only a vehicle's last location is kept" {
  with_server(() => {
    time = now()
    drive("KAA", time, [(4, 500, 0), (0, 1500, 0)])
    scenarios.move_clock(4h)
    scenarios.wait(2m)

    // With the clock put back, anything that was kept would be shown.
    scenarios.move_clock(-4h)
    expect ask("HISTORY KAA").starts_with("OK 1\n")
    expect report("KAA", time - 240, 500) == "OK late"
    expect ask("FLEET").lines()[2].ends_with("46     out        1.5")
  })
}

test "a restart keeps the history, unless the routes have changed" {
  with_server(() => {
    time = now()
    drive("KAA", time, [(6, 500, 0), (4, 1200, 0)])
    start([])
    expect ask("HISTORY KAA").ends_with("Market")

    start(arguments("without-46.json"))
    expect ask("HISTORY KAA").starts_with("OK 1\n") and not ask("STOPS").contains("KAA")
    expect ask("FLEET").lines()[2].starts_with("KAA      unplaced")
    expect report("KAA", time - 300, 800) == "OK late"
    expect report("KAA", time, 1800) == "OK current"
    expect ask("FLEET").lines()[2].ends_with("8      out        1.8")
  })
}

test "whatever fails, trackers and a dispatcher that act at once leave the same board" {
  with_server(() => {
    time = now()
    fixes = [("KAA", 4, 500), ("KAA", 0, 1500), ("KBB", 4, 800), ("KBB", 0, 1800)]
    simulate(() => {
      _ = tasks.all(
        () => tasks.map(fixes, ((id, minutes, east)) => report(id, time - 60 * minutes, east)),
        () => {
          shown = send("watcher", "LOGIN {token}\nBOARD 46")
          expect shown.count("\nKAA") <= 1 and shown.count("\nKBB") <= 1
        },
      )
    })

    // Trackers send again what may have been lost, and then carry on.
    start([])
    for (id, minutes, east) in fixes {
      scenarios.close("{id} {time - 60 * minutes}")
      drive(id, time, [(minutes, east, 0)])
    }

    drive("KAA", time + 24, [(0, 1600, 0)])
    drive("KBB", time + 24, [(0, 1900, 0)])
    rows = desk.cells(ask("BOARD 46"))
    expect rows.map(row => "{row[0]} {row[2]} {row[5]}") == ["KBB 1.9 ~38.7", "KAA 1.6 1.2"]
  })
}

test "the server doesn't start with a bad routes file" {
  with_server(() => {
    ended = scenarios.run_command(arguments("empty.json").join(" "))
    expect ended.exit_code == 2 and ended.stderr.contains("there has to be a route")
  })
}

test "the server doesn't start if one vehicle's key is another's with a NUL added" {
  with_server(() => {
    send_sigterm()
    ended = scenarios.run_command(arguments("routes.json", "nul-key.json").join(" "))
    expect ended.exit_code == 2
    expect ended.stderr.contains("KAA has a NUL in its key") and not ended.stderr.contains("secret")
  })
}

test "a line break in a stop's name doesn't add a line to a listing" {
  with_server(() => {
    start(arguments("two-lines.json"))
    reply = ask("STOPS ring")
    expect reply.starts_with("OK 5\n") and reply.lines().size == 6
  })
}

// ## Vehicles V and W on the straight road

// Starts with V and W as the fleet, and returns the time that the test calls 0, which is 09:01.
fn start_v_and_w(routes: Str = "straight.json") -> Int {
  zero = now() + 60
  start(arguments(routes, "v-and-w.json"))
  zero
}

// Reports positions of (seconds from `zero`, east, north), which all arrive at `zero`.
fn report_at(zero: Int, vehicle: Str, positions: [(Int, Int, Int)]) {
  for (seconds, east, north) in positions {
    set_clock(zero)
    expect report(vehicle, zero + seconds, east, north) == "OK current"
  }
}

fn rows_at(time: Int, command: Str) -> List<Text> {
  set_clock(time)
  rows_of(command, 0)
}

test "a position may be up to 30 seconds ahead of the clock, and up to four hours behind it" {
  with_server(() => {
    zero = start_v_and_w()
    for (seconds, reply) in [
      (31, "ERR future"),
      (30, "OK current"),
      (-14_401, "ERR too_old"),
      (-14_400, "OK late"),
    ] {
      set_clock(zero)
      expect report("V", zero + seconds, 500) == reply
    }

    expect rows_at(zero, "FLEET")[0] == "V unplaced 0.0 - - -"
  })
}

test "positions from before a crash are revised by those that come after it" {
  with_server(() => {
    zero = start_v_and_w()
    report_at(zero, "V", town.doubtful_turn[..3])
    report_at(zero, "W", [(-300, 0, 0), (-90, 0, 0), (-81, 50, 0)])
    power_loss()
    start(arguments("straight.json", "v-and-w.json"))
    report_at(zero, "V", town.doubtful_turn[3..])
    report_at(zero, "W", [(0, 500, 0)])
    expect rows_at(zero, "HISTORY V") == [
      "2027-03-01T08:56:12Z served R out S5000",
      "2027-03-01T08:59:12Z unconfirmed R out Far End",
      "2027-03-01T08:59:12Z unconfirmed R back Far End",
    ]
    expect rows_at(zero, "HISTORY W")
      == ["2027-03-01T08:59:30Z served R back S0", "2027-03-01T08:59:30Z served R out S0"]
    expect rows_at(zero, "ALERTS") == []
  })
}

test "a gap is timed from the revised places of the vehicle ahead" {
  with_server(() => {
    zero = start_v_and_w()
    report_at(zero, "V", town.doubtful_turn)
    report_at(zero, "W", [(-126, 5100, 0), (0, 5800, 0)])
    expect rows_at(zero, "BOARD R")
      == ["W out 5.8 0.0 V 2.4 bunched Far End", "V back 0.6 0.0 W ~33.6 long_gap S5000"]
  })
}

test "ALERTS has the latest 50, and one route's alerts don't crowd out another's own list" {
  with_server(() => {
    zero = start_v_and_w("two-roads.json")
    report_at(zero, "W", [(-900, 1500, 3000), (-840, 1800, 3000), (-780, 2000, 3200)])
    report_at(zero, "V", [(-660, 2100, 0), (-600, 2400, 0)])
    report_at(zero, "V", List.filled_by(51, at => (10 * at - 500, 2400, 100 * (1 - at % 2))))
    alerts = rows_at(zero, "ALERTS")
    expect alerts.size == 50
    expect alerts[0] == "0.0 V detour R out 2.4 0" and alerts[49] == "8.2 V rejoined R out 2.4 0"
    expect rows_at(zero, "ALERTS Q") == ["13.0 W detour Q out 1.8 0"]
  })
}

test "a vehicle that's taken out of the fleet is unknown, but its calls still count in STOPS" {
  with_server(() => {
    zero = start_v_and_w()
    report_at(zero, "W", [(-180, 2500, 0), (0, 3500, 0)])
    start(arguments("straight.json", "only-v.json"))
    expect rows_at(zero, "FLEET") == ["V silent - - - -"] and rows_at(zero, "BOARD R") == []
    for command in ["HISTORY W", "CONFIRM W out S3000"] {
      expect ask(command) == "ERR unknown_vehicle"
    }

    expect rows_at(zero, "STOPS").has("1.5 W R out S3000")
  })
}

test "a second server on the same data folder exits with 3, and the first carries on" {
  with_server(() => {
    zero = start_v_and_w()
    other_ports = arguments("straight.json", "v-and-w.json").join(" ").replace(":809", ":909")
    expect scenarios.run_command(other_ports).exit_code == 3
    report_at(zero, "V", [(0, 500, 0)])
    expect rows_at(zero, "ROUTES") == ["R out 6.0 7", "R back 6.0 7"]
  })
}

// ## Holds

fn start_straight() { start(arguments("straight.json", "four-vehicles.json")) }

// Starts on the straight road, with KAA, KBB and KCC driving out at 4500, 4400 and 2400. Returns
// the time of their latest positions.
fn start_bunch() -> Int {
  start_straight()
  time = now() + 10
  for (id, offset) in [("KAA", 4500), ("KBB", 4400), ("KCC", 2400)] {
    for (seconds, east) in town.driving(offset) {
      expect report(id, time + seconds, east) == "OK current"
    }
  }

  set_clock(time)
  time
}

test "HOLD records a hold, which survives a power cut and changes nothing else" {
  with_server(() => {
    time = start_bunch()
    others: List<Text> = ["BOARD R", "STOPS", "FLEET"]
    unheld = others.map(command => {
      set_clock(time)
      ask(command)
    })

    set_clock(time)
    held = ask("HOLD KBB 2")
    expect held == """
      OK 2
      age_min  vehicle  by       hold_min  stood_min  state  route  direction  stop
      0.0      KBB      wanjiru  2         0.0        open   R      out        S5000
      """
    expect rows_of("ADVICE R", 0) == ["KCC 3 out S3000"]

    power_loss()
    start_straight()
    for at, command in others + ["HOLDS"] {
      set_clock(time)
      expect ask(command) == (unheld + [held])[at]
    }
  })
}

test "an order gets the first error that applies, and the connection stays open" {
  with_server(() => {
    _ = start_bunch()
    expect ask("HOLD KBB 2").starts_with("OK 2\n")
    expect send("desk", "LOGIN {other_token}") == "OK 0"
    for (line, reason) in [
      ("HOLD KBB 9", "already_held"),
      ("HOLD KBB soon", "already_held"),
      ("HOLD KCC 4", "bad_minutes"),
      ("HOLD KCC 0", "bad_minutes"),
      ("HOLD KCC 1.5", "bad_minutes"),
      ("HOLD KCC -1", "bad_minutes"),
      ("HOLD KCC 18446744073709551617", "bad_minutes"),
      ("HOLD KZZ 0", "unknown_vehicle"),
      ("HOLD KDD 0", "not_on_route"),
      ("RELEASE KZZ", "unknown_vehicle"),
      ("RELEASE KCC", "not_held"),
      ("HOLDS 9", "unknown_route"),
    ] {
      expect send("desk", line) == "ERR {reason}"
    }

    expect send("desk", "HOLDS R").starts_with("OK 2\n")
  })
}

test "any dispatcher can release a hold, and one that's left lapses after 30 minutes" {
  with_server(() => {
    time = start_bunch()
    expect ask("HOLD KBB 2").starts_with("OK 2\n")
    expect ask("RELEASE KBB", login: other_token) == "OK 0"
    expect rows_of("ADVICE R", 0) == ["KCC 3 out S3000"]
    set_clock(time)
    expect ask("HOLD KBB 1", login: other_token).starts_with("OK 2\n")

    power_loss()
    start_straight()
    for (age, state) in [(1800, "open"), (1801, "lapsed")] {
      set_clock(time + age)
      expect rows_of("HOLDS", 1)
        == ["KBB otieno 1 0.0 {state} R out S5000", "KBB wanjiru 2 0.0 released R out S5000"]
    }

    expect ask("RELEASE KBB") == "ERR not_held"
  })
}

test "an order that can't be saved gets try_later, and isn't shown" {
  with_server(() => {
    _ = start_bunch()
    expect ask("HOLD KBB 2").starts_with("OK 2\n")
    set_disk_fault(:full)
    expect send("stuck", "LOGIN {token}") == "OK 0"
    expect send("stuck", "HOLD KCC 1") == "ERR try_later"
    expect send("stuck", "RELEASE KBB") == "ERR try_later"
    expect send("stuck", "HOLD KCC 4") == "ERR bad_minutes"
    expect rows_of("HOLDS", 1) == ["KBB wanjiru 2 0.0 open R out S5000"]
    set_disk_fault(:ok)
    expect send("stuck", "RELEASE KBB") == "OK 0"
  })
}

test "HOLDS has the last three hours' holds, for one route or all, until the routes change" {
  with_server(() => {
    time = now()
    drive("KAA", time, [(2, 200, 0), (1, 600, 0)])
    drive("KEE", time, [(2, 200, 0), (1, 600, 0)])
    for (second, order) in [(1, "HOLD KEE 1"), (1, "RELEASE KEE"), (2, "HOLD KAA 1")] {
      set_clock(time + second)
      expect ask(order).starts_with("OK")
    }

    expect rows_of("HOLDS 8", 1) == ["KEE wanjiru 1 0.0 released 8 out School"]
    expect rows_of("HOLDS ring", 1) == []
    for (second, count) in [(1, 2), (2, 1), (3, 0), (1, 2)] {
      set_clock(time + 3 * 3600 + second)
      expect rows_of("HOLDS", 0).size == count
    }

    set_clock(time + 60)
    expect ask("HOLD KEE 1").starts_with("OK")
    start(arguments("without-46.json"))
    expect rows_of("HOLDS", 0) == [] and ask("RELEASE KEE") == "ERR not_held"
  })
}

test "a position ends a hold, and a delayed one corrects it, across restarts" {
  with_server(() => {
    time = start_bunch()
    expect ask("HOLD KBB 2").starts_with("OK 2\n")
    set_clock(time + 290)
    for (seconds, east, expected) in [
      (110, 5000, "0.0 open"),
      (230, 5000, "2.0 open"),
      (290, 5300, "2.0 served"),
      (260, 5000, "2.5 served"),
    ] {
      expect report("KBB", time + seconds, east).starts_with("OK")
      power_loss()
      start_straight()
      expect rows_of("HOLDS", 4) == ["{expected} R out S5000"]
    }

    expect ask("RELEASE KBB") == "ERR not_held"
  })
}

test "a hold that has lapsed stays lapsed when the clock is put back" {
  noticed_by = each("HOLDS", "RELEASE KBB", "HOLD KBB 1", "a position", "nobody")
  with_server(() => {
    time = start_bunch()
    expect ask("HOLD KBB 2").starts_with("OK 2\n")
    set_clock(time + 1801)
    match noticed_by {
      "a position" => expect report("KBB", time + 20, 4500) == "OK current"
      "nobody" => scenarios.wait(61s)
      else => _ = ask(noticed_by)
    }

    power_loss()
    set_clock(time + 30)
    start_straight()
    expect rows_of("HOLDS", 5) == ["lapsed R out S5000"]
    expect ask("RELEASE KBB") == "ERR not_held"
  })
}

test "HOLDS still answers if a lapse can't be saved" {
  with_server(() => {
    time = start_bunch()
    expect ask("HOLD KBB 2").starts_with("OK 2\n")
    set_disk_fault(:full)
    set_clock(time + 1801)
    expect rows_of("HOLDS", 5) == ["lapsed R out S5000"]
  })
}

test "of dispatchers who hold or release a vehicle at once, just one is told OK" {
  with_server(() => {
    _ = start_bunch()
    set_disk_fault(:slow(20ms))
    logins = [token, other_token, token, other_token]
    for (line, refusal) in [("HOLD KBB 2", "ERR already_held"), ("RELEASE KBB", "ERR not_held")] {
      replies = tasks.map_index(4, at => ask(line, "desk {at}", logins[at]))
      expect replies.count(reply => reply.starts_with("OK")) == 1
      expect replies.count(reply => reply == refusal) == 3
    }

    expect rows_of("HOLDS", 5) == ["released R out S5000"]
  })
}

test "whatever fails, an order that got OK is kept, and no vehicle has two open holds" {
  with_server(() => {
    time = now()
    drive("KAA", time, [(1, 200, 0), (0, 600, 0)])
    drive("KBB", time, [(1, 200, 0), (0, 600, 0)])
    expect ask("HOLD KBB 1").starts_with("OK 2\n")
    replies = simulate(
      () => tasks.map(
        [("a", "HOLD KAA 1", token), ("b", "HOLD KAA 2", other_token), ("c", "RELEASE KBB", token)],
        ((connection, line, login)) => send(connection, "LOGIN {login}\n{line}"),
      )
    )
    power_loss()
    start([])

    rows = rows_of("HOLDS", 1)
    expect rows.count(row => row.starts_with("KAA")) <= 1
    for at, row in ["KAA wanjiru 1 0.0 open", "KAA otieno 2 0.0 open"] {
      if replies[at].contains("OK 2") { expect rows[0].starts_with(row) }
    }

    expect rows.count(row => row.starts_with("KBB")) == 1
    if replies[2] == "OK 0\nOK 0" { expect rows[rows.size - 1].contains("released") }
  })
}

// ## Confirmations

// Starts on route R, where KAA has turned at Far End between two positions. Returns the time of its
// latest, which is 09:01.
fn start_turn() -> Int {
  time = now() + 60
  start_straight()
  set_clock(time)
  drive("KAA", time, [(6, 4600, 0), (3, 5600, 0), (0, 5400, 0)])
  time
}

// The replies to these commands, each given at the same time.
fn ask_at(time: Int, commands: [Str]) -> List<Text> {
  commands.map(command => {
    set_clock(time)
    ask(command)
  })
}

test "CONFIRM serves one call, gives the same reply again, and survives a power cut" {
  with_server(() => {
    time = start_turn()
    others = ["BOARD R", "FLEET", "ALERTS"]
    unconfirmed = ask_at(time, others)
    for (line, login) in [
      ("CONFIRM KAA back Far End", token),
      ("CONFIRM KAA back Far End", other_token),
      ("CONFIRM KAA back Far  End", other_token),
    ] {
      expect ask(line, login: login) == """
        OK 2
        time                  outcome  route  direction  stop
        2027-03-01T08:59:12Z  served   R      back       Far End
        """
    }

    for _ in 0..2 {
      expect ask("HISTORY KAA") == """
        OK 4
        time                  outcome      route  direction  stop
        2027-03-01T08:56:12Z  served       R      out        S5000
        2027-03-01T08:59:12Z  unconfirmed  R      out        Far End
        2027-03-01T08:59:12Z  served       R      back       Far End
        """
      expect ask_at(time, others) == unconfirmed
      set_clock(time)
      expect rows_of("STOPS", 0).filter(row => row.ends_with("Far End"))
        == ["- - R out Far End", "1.8 KAA R back Far End"]
      power_loss()
      start_straight()
    }
  })
}

test "a delayed position from the way back leaves a confirmed call served, even after a power cut" {
  with_server(() => {
    time = start_turn()
    expect ask("CONFIRM KAA back Far End").starts_with("OK 2\n")
    expect report("KAA", time - 54, 5700) == "OK late"
    for _ in 0..2 {
      expect rows_of("HISTORY KAA", 0)[1..] == [
        "2027-03-01T08:59:12Z unconfirmed R out Far End",
        "2027-03-01T08:59:12Z served R back Far End",
      ]
      set_clock(time)
      expect rows_of("STOPS", 0).has("1.8 KAA R back Far End")
      power_loss()
      start_straight()
    }
  })
}

test "a refused CONFIRM leaves the connection open, and neither it nor a served row changes a listing" {
  with_server(() => {
    time = start_turn()
    before = ask_at(time, ["HISTORY KAA", "STOPS"])
    expect send("open", "LOGIN {token}") == "OK 0"
    expect send("open", "CONFIRM KZZ back Far End") == "ERR unknown_vehicle"
    for call in [
      "KAA back S5000", "KAA back Far", "KAA back far end", "KAA up Far End", "KBB back Far End",
    ] {
      expect send("open", "CONFIRM {call}") == "ERR no_call"
    }

    expect send("open", "CONFIRM KAA out S5000")
      .ends_with("\n2027-03-01T08:56:12Z  served   R      out        S5000")
    expect ask_at(time, ["HISTORY KAA", "STOPS"]) == before
    expect send("open", "CONFIRM KAA back") == "ERR unknown_command"
  })
}

test "starting with changed routes removes a confirmation, even if its positions are sent again" {
  with_server(() => {
    time = start_turn()
    expect ask("CONFIRM KAA back Far End").starts_with("OK 2\n")
    start(arguments("slower.json", "four-vehicles.json"))
    expect ask("CONFIRM KAA back Far End") == "ERR no_call"
    for minutes in [6, 3, 0] { scenarios.close("KAA {time - 60 * minutes}") }
    drive("KAA", time, [(6, 4600, 0), (3, 5600, 0), (0, 5400, 0)])
    expect rows_of("HISTORY KAA", 1)[2] == "unconfirmed R back Far End"
  })
}

test "a confirmation that can't be saved gets try_later, and isn't shown" {
  with_server(() => {
    _ = start_turn()
    expect ask("CONFIRM KAA out Far End").starts_with("OK 2\n")
    set_disk_fault(:full)
    expect send("stuck", "LOGIN {token}") == "OK 0"
    expect send("stuck", "CONFIRM KAA back Far End") == "ERR try_later"
    expect send("stuck", "CONFIRM KAA back S0") == "ERR no_call"
    expect send("stuck", "CONFIRM KAA out Far End").starts_with("OK 2\n")
    expect rows_of("HISTORY KAA", 1)[2] == "unconfirmed R back Far End"
    set_disk_fault(:ok)
    expect send("stuck", "CONFIRM KAA back Far End").starts_with("OK 2\n")
  })
}

test "dispatchers who confirm at once, as a delayed position arrives, leave one call served" {
  with_server(() => {
    time = start_turn()
    set_disk_fault(:slow(20ms))
    logins = [token, other_token, token, other_token]
    _ = tasks.map_index(5, at => {
      if at == 2 {
        expect report("KAA", time - 160, 5800) == "OK late"
      } else {
        reply = ask("CONFIRM KAA back Far End", "desk {at}", logins[at % 4])
        expect reply.ends_with("served   R      back       Far End")
      }
    })

    expect rows_of("HISTORY KAA", 0)[1..] == [
      "2027-03-01T08:59:00Z unconfirmed R out Far End",
      "2027-03-01T08:59:00Z served R back Far End",
    ]
  })
}

test "whatever fails, a confirmation that got OK is kept, and no other call changes" {
  with_server(() => {
    time = now()
    for id in ["KAA", "KBB"] { drive(id, time, [(6, 4600, 0), (3, 5600, 0), (0, 5400, 0)]) }
    replies = simulate(
      () => tasks.map(["KAA", "KBB"], id => send(id, "LOGIN {token}\nCONFIRM {id} in Terminus"))
    )
    power_loss()
    start([])

    for at, id in ["KAA", "KBB"] {
      rows = rows_of("HISTORY {id}", 1)
      expect rows.size == 3 and rows[..2] == ["served 46 out Church", "unconfirmed 46 out Terminus"]
      if replies[at].contains("OK 2") { expect rows[2] == "served 46 in Terminus" }
    }
  })
}
