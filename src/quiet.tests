// The gap of a vehicle that has gone quiet, once the one behind it has passed its last known place.
import random
import ./board
import ./helpers/desk
import ./helpers/town
import ./helpers/tracker { along, report, send, Position }
import ./listings
import ./network { Network }
import ./state { State }
import ./track { Fix }

const road = town.straight_road()

// The board's rows without their ages and next stops, once V, W and X have sent these positions.
fn board_rows(positions: [List<Position>], network: Network = road) -> List<Text> {
  ids: List<Text> = ["V", "W", "X"]
  var saved = State(), now = 0
  for at, own in positions {
    report(edit saved, network, ids[at], own)
    for (time, _, _) in own { now = max(now, time) }
  }

  listing = listings.spacing(network, board.entries(network, saved, ids, 0, now), now)
  desk.cells(listing).map(row => "{row[..3].join(" ")} behind {row[4..7].join(" ")}")
}

// V drives through 5500 at 60 and goes quiet. W comes through at 420, and turns at the terminus.
const quiet: List<(Int, Int)> = [(0, 5100), (60, 5500)]
const passing: List<(Int, Int)> = [(360, 5100), (420, 5500), (520, 6000), (580, 5700)]

fn passing_sooner(seconds: Int) -> List<Position> {
  along(passing.map(((time, metres)) => (time - seconds, metres)))
}

test "a quiet vehicle's gap is unknown once it's been passed, until it reports again" {
  expect board_rows([along(quiet), along(passing)])
    == ["V out 5.5 behind W - unknown", "W back 0.3 behind V ~33.6 long_gap"]
  expect board_rows([along(quiet + [(150, 6000), (580, 3700)]), along(passing)])[1]
    == "W back 0.3 behind V 6.2 even"
}

test "a gap is unknown only if the vehicle was passed over a minute after its position" {
  expect board_rows([along(quiet), passing_sooner(300)])[0] == "V out 5.5 behind W 0.0 bunched"
  expect board_rows([along(quiet), passing_sooner(299)])[0] == "V out 5.5 behind W - unknown"
}

test "a vehicle that was standing, or at a terminus, keeps its gap when it's passed" {
  expect board_rows([along(quiet + [(120, 5500)]), along(passing)])[0]
    == "V out 5.5 behind W 0.0 bunched"
  expect board_rows([along([(0, 5500), (60, 5900)]), along(passing)])[0]
    == "V out 5.9 behind W 0.0 at_terminus"
}

test "a quiet vehicle's gap is unknown once it's been passed where a ring begins" {
  corners = [(0, 0, "Depot"), (2500, 0, ""), (2500, 2500, ""), (0, 2500, ""), (0, 0, "")]
  var file = town.straight_road_file()
  file.routes[0].directions = [town.direction("round", corners)]
  ring = Network(file)
  v: List<Position> = [(0, 0, 900), (60, 0, 500)]
  w: List<Position> = [(240, 0, 900), (300, 0, 500), (460, 300, 0)]
  expect board_rows([v, w], ring)[0] == "V round 9.5 behind W - unknown"
}

test "a quiet vehicle that keeps its lead has an unknown gap if it follows the one that passed it" {
  (v, w) = (along([(0, 900), (60, 1400)]), along([(180, 1200), (240, 1600)]))
  expect board_rows([v, w]) == ["V out 1.4 behind W - unknown", "W out 1.6 behind V 2.5 bunched"]

  // Here it follows another, which hasn't passed it.
  expect board_rows([v, w, along([(180, 4400), (240, 4000)])])[0]
    == "V out 1.4 behind X ~19.8 long_gap"
}

test "a vehicle that's still at a quiet one's place hasn't passed it" {
  w = along([(0, 1600), (60, 2000), (120, 2000), (300, 2000)])
  expect board_rows([along([(60, 1600), (120, 2000)]), w])[1] == "V out 2.0 behind W 0.0 bunched"
}

test "a pass still counts once a delayed position has corrected the other vehicle's trail" {
  w = along([(360, 5100), (420, 5600), (600, 5600), (510, 6000)])
  expect board_rows([along(quiet), w]).has("V out 5.5 behind W - unknown")
}

test "a vehicle whose gap is unknown still counts towards the even gap" {
  // With three vehicles, a gap is bunched under 3 minutes. With two it would be under 4.5.
  x = along([(520, 4000), (580, 4400)])
  expect board_rows([along(quiet), along(passing), x]) == [
    "V out 5.5 behind W - unknown",
    "X out 4.4 behind V ~3.3 even",
    "W back 0.3 behind X ~30.3 long_gap",
  ]
}

// ## Evenly running vehicles

const metres_per_second = 5

// A vehicle, with where it was at time 0, and the times of the positions that have got through.
data Bus { id: Text, start: Int, times: List<Int> = [] }

// Whether two of its positions in a row show it drive on from an offset, later than a time.
fn Bus.was_seen_to_pass(self, lap: Int, offset: Int, after: Int) -> Bool {
  for at in 1..@times.size {
    (from, to) = (@times[at - 1], @times[at])
    passed = from + (offset - @start - metres_per_second * from).floor_mod(lap) / metres_per_second
    if to - from <= 600 and after < passed < to { return true }
  }

  false
}

// Nine vehicles keep 280 seconds apart round a circuit of 12.6 km. Each reports every four
// minutes, and loses one position in five. This visits the board as each position arrives.
fn run_evenly(seed: u32, visit: fn([Bus], board.Entry)) {
  var rng = random.new(seed), saved = State()
  network = town.one_way_streets()
  var buses = List.filled_by(9, at => Bus { id: "K{at}", start: 1400 * at })
  ids = buses.map(bus => bus.id)

  // Steps of 50 m keep a vehicle from being taken to be at a stop that it's only near.
  phases = buses.map(_ => 10 * rng.below(24))
  for time in 0..3600 by 10 {
    for at, phase in phases {
      if time % 240 != phase or rng.below(5) == 0 { continue }
      point = network.routes[0].point_at(buses[at].start + metres_per_second * time)
      expect send(edit saved, network, ids[at], Fix { time, point }) is :current
      buses[at].times.push(time)

      // If the board had only two of them, they'd rightly be a bunch.
      entries = board.entries(network, saved, ids, 0, time)
      if entries.size <= 2 { continue }
      for entry in entries { visit(buses, entry) }
    }
  }
}

test "vehicles that run evenly are never shown in a bunch, whichever positions are lost" (
  seed: u32,
) {
  run_evenly(seed, (_, entry) => { expect entry.spacing is not :bunched })
}

test "a moving vehicle's gap is unknown just when the one it follows was seen to pass it" (
  seed: u32,
) {
  run_evenly(seed, (buses, entry) => {
    ahead = buses.first_where(bus => bus.id == entry.gap?.ahead) else return
    (offset, time) = (entry.runner.place.offset, entry.runner.location.track.fix.time)
    is_at_terminus = [0, 6000, 12_600].any(terminus => (offset - terminus).abs() <= 100)
    expect (entry.spacing is :unknown)
      == (not is_at_terminus and ahead.was_seen_to_pass(12_600, offset, time + 60))
  })
}
