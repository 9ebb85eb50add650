// Made-up journeys with delayed positions, in which dispatchers confirm calls as they go. Each is
// compared with the same journey without the confirmations.
import random
import ../board
import ../helpers/town
import ../helpers/tracker { send }
import ../listings
import ../sighting { Visit }
import ../state { State }
import ../track { Fix }
import ../waits

const road = town.straight_road()
const ids: List<Text> = ["V", "W"]

// A vehicle that drives round the circuit at a steady speed.
data Driver { id: Text, start: Int, metres_per_second: Int }

fn Driver.offset(self, time: Int) -> Int { @start + @metres_per_second * time }

// The lap on which the vehicle really made a call, which uses none of the server's matching.
fn Driver.lap_of(self, visit: Visit) -> Int {
  (@offset(visit.time) - road.routes[0].stops[visit.stop].offset + 6000).floor_div(12_000)
}

// When each position arrives. They have up to 20 m of error, and half of them are delayed.
fn Driver.arrivals(self, edit rng: random.Rng, stray_in: Int?) -> List<(Int, Text, Fix)> {
  var arrivals = List<(Int, Text, Fix)>(), time = 0
  while @offset(time) < @start + 27_000 {
    east = road.routes[0].point_at(@offset(time)).east + rng.below(41) - 20
    north = if stray_in is some(odds) and rng.below(odds) == 0 { 200 } else { 0 }
    delay = [0, 0, 0, 100, 600, 3000][rng.below(6)]
    arrivals.push((time + delay, @id, Fix { time, point: town.at(east, north) }))
    time += 30 + rng.below(150)
  }

  arrivals
}

fn history(saved: State, id: Str) -> List<Visit> {
  saved.calls(road, id, 0).map(call => call.visit)
}

fn other_listings(saved: State, now: Int) -> List<Text> {
  [
    listings.spacing(road, board.entries(road, saved, ids, 0, now), now),
    listings.fleet(road, saved, ids, now),
    listings.alerts(road, saved, none, now),
  ]
}

// Each stop's wait is ended by the latest row that anyone's HISTORY has as served.
fn expect_waits_from_history(saved: State, now: Int) {
  served = ids.flat_map(
    id => history(saved, id)
      .filter(visit => visit.outcome is :served)
      .map(visit => (visit.stop, visit.time, id))
  )
  for wait in waits.longest_first(road, saved, none, now) {
    expect wait.last.map(last => (wait.stop, last.time, last.vehicle))
      == served.filter(each => each.0 == wait.stop).max()
  }
}

test "just the confirmed calls are served, on the laps that they were really made" (seed: u32) {
  var rng = random.new(seed), saved = State(), tracked = State()
  stray_in: Int? = if rng.below(2) == 0 { none } else { 8 }
  drivers =
    ids.map(id => Driver { id, start: rng.below(12_000), metres_per_second: 5 + rng.below(4) })
  var arrivals = List<(Int, Text, Fix)>(), confirmed = Set<(Text, Size, Int)>()
  for driver in drivers { arrivals.append(driver.arrivals(edit rng, stray_in)) }
  for (now, id, fix) in arrivals.sorted_by(arrival => arrival.0) {
    expect send(edit saved, road, id, fix, now: now) == send(edit tracked, road, id, fix, now: now)
    driver = drivers.first_where(each => each.id == id) else panic("it has a driver")
    if rng.below(5) == 0 {
      direction = ["out", "back"][rng.below(2)]
      stop = ["S0", "S3000", "Far End"][rng.below(3)]
      made: Visit? = saved.confirm(road, id, direction, stop, now) catch _ { none }
      if made is some(visit) {
        expect history(saved, id).last_where(each => each.stop == visit.stop) == visit
        confirmed.add((id, visit.stop, driver.lap_of(visit)))
      }
    }

    (shown, plain) = (history(saved, id), history(tracked, id))
    expect shown.size == plain.size
    for at, visit in plain {
      is_confirmed = confirmed.has((id, visit.stop, driver.lap_of(visit)))
      is_served = shown[at] == Visit { ..visit, outcome: :served }
      expect shown[at] == visit or (is_confirmed and is_served)
      if is_confirmed and visit.outcome is :unconfirmed { expect is_served }
    }

    for seen in tracked.trail(id, 0) {
      if seen.alert?.kind is some(:rejoined) {
        for visit in seen.visits.filter(each => each.outcome is :bypassed) {
          expect shown.has(visit)
        }
      }
    }

    if rng.below(10) == 0 {
      expect_waits_from_history(saved, now)
      expect other_listings(saved, now) == other_listings(tracked, now)
    }
  }
}
