// The gaps between vehicles that stand or crawl, on a straight road that's 6 km out and 6 km back.
import random
import ./board
import ./helpers/desk
import ./helpers/town
import ./helpers/tracker { send }
import ./listings
import ./network { Network }
import ./route { Speed }
import ./track { Fix }

// A position of (seconds, metres) for each minute.
fn stands(metres: Int, from: Int, to: Int) -> List<(Int, Int)> {
  List.filled_by((to - from) / 60 + 1, i => (from + 60 * i, metres))
}

// W's `gap_min` and `spacing` behind V, just after their last position.
fn shown(v: [(Int, Int)], w: [(Int, Int)]) -> Text {
  network = town.straight_road(20)
  var saved = State(), now = 0
  for (id, fixes) in [("V", v), ("W", w)] {
    for (time, metres) in fixes {
      expect send(edit saved, network, id, Fix { time, point: town.at(metres) }) is :current
      now = max(now, time)
    }
  }

  listing = listings.spacing(network, board.entries(network, saved, ["V", "W"], 0, now), now)
  cells = desk.cells(listing).first_where(row => row[0] == "W") else panic("W isn't shown")
  expect cells[4] == "V"
  "{cells[5]} {cells[6]}"
}

test "vehicles that stand nose to tail stay a bunch" {
  expect shown([(0, 2000), (120, 2600)], [(0, 1950), (120, 2550)]) == "0.2 bunched"
  (v, w) = ([(0, 2000)] + stands(2600, 120, 1920), [(0, 1950)] + stands(2550, 120, 1920))
  expect shown(v, w) == "~0.6 bunched"
}

test "the limit grows if the follower's position is the newer, and doesn't shrink if it's not" {
  (v, w) = ([(0, 2000)] + stands(2600, 120, 1920), [(0, 1950)] + stands(2550, 120, 1920))
  expect shown(v, w + [(1980, 2550)]) == "~1.6 bunched"
  expect shown(v + [(1980, 2600)], w) == "~0.6 bunched"
}

test "a vehicle that catches up with one that waits is bunched" {
  expect shown([(0, 2000)] + stands(2600, 120, 1020), [(900, 1900), (1020, 2500)]) == "~1.2 bunched"
}

test "vehicles that leave a jam together are still a bunch" {
  v = [(0, 2200)] + stands(2800, 120, 1020) + [(1050, 2950)]
  expect shown(v, v.map(((time, metres)) => (time, metres - 300))) == "~3.6 bunched"
}

test "a queue at a terminus isn't a long gap" {
  (v, w) = ([(0, 5400)] + stands(6000, 120, 1920), [(0, 5350)] + stands(5950, 120, 1920))
  expect shown(v, w) == "~0.6 at_terminus"
}

test "a gap is as timed if the vehicle ahead has driven on, or may have" {
  expect shown([(0, 2000), (120, 2600)], [(480, 1950), (600, 2550)]) == "8.2 even"
  v = List.filled_by(13, i => (60 * i, 2000 + 300 * i))
  expect shown(v, [(0, 1950)] + stands(2550, 120, 720)) == "10.2 even"
}

test "on a road that's slower than a quarter of the usual speed, the limit understates a gap" {
  v = List.filled_by(11, i => (120 * i, 1100 + 120 * i))
  expect shown(v, v.map(((time, metres)) => (time, metres - 600))) == "~7.2 even"
}

// ## Made-up traffic

const lap = 12_000

// A vehicle, with how far it has truly gone, and its place at each minute. Both count every lap.
data Bus { id: Text, metres: Int = 0, places: List<Int> = [] }

// Its first 120 m back from a terminus are taken for GPS error, so it keeps its place there.
fn Bus.move_to(edit self, metres: Int) {
  @metres = metres
  past_terminus = metres % (lap / 2)
  @places.push(if past_terminus <= 120 { metres - past_terminus } else { metres })
}

// The time and the place of its latest position.
fn Bus.latest(self) -> (Int, Int) { (60 * (@places.size - 1), @places[@places.size - 1]) }

// The last time that it was at a spot, which is none if it began beyond it.
fn Bus.time_at(self, metres: Int) -> Int? {
  minute = try @places.find_last_where(each => each <= metres)
  next = @places.get(minute + 1) else return 60 * minute
  60 * minute + (60 * (metres - @places[minute])).ceil_div(next - @places[minute])
}

// The gap that the board should give, for a vehicle that's less than a lap behind another.
fn true_gap(ahead: Bus, follower: Bus, usual_kmh: Speed) -> Gap {
  (ahead_time, ahead_metres) = ahead.latest()
  (time, metres) = follower.latest()
  apart = ahead_metres - metres
  estimate = Gap { ahead: ahead.id, seconds: apart * 18 / (5 * usual_kmh), is_measured: false }

  passed = ahead.time_at(metres) else return estimate
  limit = apart * 72 / (5 * usual_kmh) + max(time - ahead_time, 0)
  if time - passed > limit { return Gap { ..estimate, seconds: limit } }
  Gap { ahead: ahead.id, seconds: max(time - passed, 0), is_measured: true }
}

// The listing has the entries in their order, each with its gap to the nearest tenth of a minute.
fn check_listing(network: Network, entries: [board.Entry], now: Int) {
  rows = desk.cells(listings.spacing(network, entries, now))
  expect rows.size == entries.size
  for at, entry in entries {
    cells = rows[at]
    gap = entry.gap else panic("no vehicle is alone or on a detour")
    expect cells[0] == entry.runner.id and cells[4] == gap.ahead and cells[6] == entry.spacing.name
    expect cells[5].starts_with("~") != gap.is_measured
    expect cells[5].trim_prefix("~").replace(".", "").to_int() is some(tenths)
      and gap.seconds is some(seconds)
      and (6 * tenths - seconds).abs() <= 3
  }
}

// Three vehicles stand, crawl and drive round the route in one order, and report in any order.
// Each calls at every terminus.
test "in stop-and-go traffic, every gap is the true time or else its limit" (seed: u32) {
  var rng = random.new(seed)
  usual_kmh: Speed = 10 + rng.below(50)
  network = town.straight_road(usual_kmh)
  ids: List<Text> = ["V", "W", "X"]
  start = 6000 * rng.below(2) + 3000 + 100 * rng.below(25)
  var buses = ids.map(id => Bus { id }), saved = State()
  var turns: List<Size> = [0, 1, 2], pace = 0
  for minute in 0..40 {
    if rng.below(8) == 0 { pace = rng.below(2) * rng.below(7) }
    rng.shuffle(edit turns)
    for at in turns {
      // Steps of 50 m keep a vehicle from being taken to be at a stop that it's only near.
      var metres = start - 300 * at + 200 * minute
      if minute > 1 {
        was = buses[at].metres
        step = 50 * if at == 0 { pace } else { rng.below(7) }
        metres = min(was + step, (was + 1).round_up(lap / 2))
        if at > 0 { metres = min(metres, buses[at - 1].metres - 50) }
      }

      buses[at].move_to(metres)
      fix = Fix { time: 60 * minute, point: town.at(min(metres % lap, lap - metres % lap)) }
      expect send(edit saved, network, ids[at], fix) is :current
      if minute <= 1 { continue }

      entries = board.entries(network, saved, ids, 0, fix.time)
      for behind in 1..buses.size {
        expect entries.first_where(entry => entry.runner.id == ids[behind])?.gap
          == true_gap(buses[behind - 1], buses[behind], usual_kmh)
      }

      check_listing(network, entries, fix.time)
    }
  }
}
