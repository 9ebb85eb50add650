// Where a vehicle is shown once delayed positions have corrected its trail, on a straight road
// that's 6 km out and 6 km back.
import random
import ./helpers/desk
import ./helpers/town
import ./helpers/tracker { driven, fix_at, report, send }
import ./listings
import ./sighting { Sighting }
import ./state { State }
import ./track { Fix, Track }

const road = town.straight_road()

// V's status, direction and kilometres.
fn place_in(saved: State) -> Text {
  cells = desk.cells(listings.fleet(road, saved, ["V"], 0))[0]
  "{cells[1]} {cells[4]} {cells[5]}"
}

fn shown(fixes: [(Int, Int, Int)]) -> Text { place_in(driven(road, fixes)) }

// It seems to have turned at the terminus, until a delayed position shows that it left the road.
const turned_short: List<(Int, Int, Int)> = [
  (0, 5200, 0),
  (60, 5700, 0),
  (240, 5400, 0),
  (150, 5600, 200),
]

test "a vehicle whose correction is behind it begins a detour from where it was shown" {
  expect shown(turned_short + [(270, 5400, 200)]) == "detour back 0.6"
}

test "a vehicle whose correction is behind it is moving if it has left where it was shown" {
  expect driven(road, turned_short + [(250, 5400, 0)]).location("V")?.is_moving == false
  expect driven(road, turned_short + [(250, 5350, 0)]).location("V")?.is_moving == true
}

test "a correction doesn't let a GPS fault take a vehicle back" {
  jump = (250, 4900, 0)
  var uncorrected = driven(road, turned_short[..3])
  expect send(edit uncorrected, road, "V", fix_at(jump)) is :too_fast
  report(edit uncorrected, road, "V", [(310, 5400, 0)])
  expect place_in(uncorrected) == "on_route back 0.6"

  expect shown(turned_short + [jump]) == "on_route back 0.6"
  expect shown(turned_short + [jump, (310, 5400, 0)]) == "on_route back 0.6"
}

test "a correction that's further on is taken up at the next position" {
  fixes: List<(Int, Int, Int)> = [(0, 5200, 0), (60, 5600, 0), (240, 5600, 0), (150, 6000, 0)]
  expect shown(fixes) == "on_route out 5.6"
  expect shown(fixes + [(250, 5600, 0)]) == "on_route back 0.4"
}

test "a correction is taken up if it's half a lap ahead, and not if it's any more" {
  for (east, expected) in [(3000, "on_route back 3.0"), (2960, "on_route out 3.0")] {
    fixes = [(0, 2500, 0), (60, east, 0), (240, east, 0), (150, 3400, 0), (250, east, 0)]
    expect shown(fixes) == expected
  }
}

test "a vehicle that's unplaced takes up any correction at the next position" {
  fixes: List<(Int, Int, Int)> = [(120, 2000, 0), (0, 1400, 0), (60, 1700, 0)]
  expect shown(fixes) == "unplaced - -"
  expect shown(fixes + [(180, 2000, 0)]) == "on_route out 2.0"
}

// ## Made-up positions

// A vehicle that stands, drives either way, strays and jumps. A third of its positions are delayed.
fn erratic_fixes(edit rng: random.Rng) -> List<Fix> {
  var arrivals = List<(Int, Fix)>(), time = 0, east = 100 * rng.below(61)
  for _ in 0..30 {
    time += [10, 60, 60, 120, 240][rng.below(5)]
    east = (east + [0, 0, 50, -50, 300, -300, 600, -600][rng.below(8)]).clamp(0, 6000)
    fix = Fix { time, point: town.at(east, if rng.below(5) == 0 { 200 } else { 0 }) }
    arrivals.push((time + if rng.below(3) == 0 { rng.below(600) } else { 0 }, fix))
  }

  arrivals.sorted_by(arrival => arrival.0).map(arrival => arrival.1)
}

// Where a new position should put a vehicle, in the words of "Delayed positions" in NOTES.md.
fn expected_after(last: Track, corrected: Track, fix: Fix) -> Track {
  from = last.last_place() else return corrected
  if corrected.last_place() is some(to) and (to.offset - from.offset + 12_000) % 12_000 <= 6000 {
    return corrected
  }

  track.follow(road, [0], last, fix)
}

test "a correction is taken up just when it's no further back, and the trail always has it" (
  seed: u32,
) {
  var rng = random.new(seed), saved = State()
  for fix in erratic_fixes(edit rng) {
    last = saved.location("V")?.track else Track.unplaced(Fix { ..fix, time: -1 })
    if not send(edit saved, road, "V", fix).is_saved() { continue }

    // The trail is just as if its positions had come in order.
    var in_order: Track? = none
    for each in saved.trail("V", 0) {
      in_order = track.follow(road, [0], in_order, each.track.fix)
      expect each.followed() == in_order
    }

    // Each place is revised just as the next calls for, and each sighting is made of those places.
    trail = saved.trail("V", 0)
    for at, each in trail {
      expect each.track == state.revise(road, each.followed(), trail.get(at + 1)?.track)
      expect Sighting { ..each, unrevised: none }
        == Sighting.from_tracks(road, trail.get(at - 1)?.track, each.track)
    }

    corrected = saved.trail("V", fix.time)[0].track
    expect saved.location("V")?.track
      == if fix.time < last.fix.time or last.rules_out(fix) {
        last
      } else {
        expected_after(last, corrected, fix)
      }
  }
}

test "whatever was delayed, a vehicle that stands on its route never goes back" (seed: u32) {
  var rng = random.new(seed), saved = State()
  fixes = erratic_fixes(edit rng)
  var on_time = List<Fix>(), delayed = List<Fix>()
  for fix in fixes {
    if on_time.all(each => each.time < fix.time) { on_time.push(fix) } else { delayed.push(fix) }
  }

  for fix in on_time { _ = send(edit saved, road, "V", fix) }
  for fix in delayed {
    last = saved.location("V")?.track else panic("it has reported")
    :on_route(from) = last.status else return
    again = Fix { ..last.fix, time: last.fix.time + 10 }
    _ = send(edit saved, road, "V", fix, now: again.time)
    expect send(edit saved, road, "V", again) is :current
    expect saved.location("V")?.track.last_place() is some(to)
      and (to.offset - from.offset + 12_000) % 12_000 <= 6000
  }
}
