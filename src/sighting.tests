import ./town
import ./track { Fix }

// Follows positions of (seconds, east, north), and returns the last one's sighting.
fn last_of(fixes: [(Int, Int, Int)]) -> Sighting {
  all = town.routes()
  var latest: Sighting? = none
  for (time, east, north) in fixes {
    previous = latest?.track
    next = track.follow(all, [0, 1, 2], previous, Fix { time, point: town.at(east, north) })
    latest = Sighting(all, previous, next)
  }

  latest else panic("there's at least one position")
}

fn visits(fixes: [(Int, Int, Int)]) -> List<Text> {
  all = town.routes()
  last_of(fixes).visits.map(visit => {
    "{all.routes[visit.route].stops[visit.stop].name} {visit.outcome.name} {visit.time}"
  })
}

test "the stops between two positions are served, at times in proportion" {
  expect visits([(0, 500, 0), (400, 2500, 0)]) == ["Market served 100", "School served 300"]
  expect visits([(0, 2500, 0), (400, 500, 0)]) == ["School served 100", "Market served 300"]
  expect visits([(0, 0, 0), (60, 500, 0)]) == ["Town served 0", "Town served 0"]
}

test "a vehicle that stands at a stop goes on serving it" {
  expect visits([(0, 500, 0), (60, 990, 0), (300, 1010, 5)]) == ["Market served 300"]
}

test "a stop at a corner is served, and so is one where a ring begins again" {
  expect visits([(0, 1500, -5000), (200, 2000, -5500)]) == ["Mill served 100"]
  expect visits([(0, 0, -5500), (200, 500, -5000)]) == ["Depot served 100"]
}

test "a stop up a spur is served only if a position shows it" {
  expect visits([(0, 2500, 0), (320, 4500, 0)]) == ["Estate unconfirmed 110", "Clinic served 270"]
  expect visits([(0, 2500, 0), (90, 3000, 400), (300, 3500, 0)]) == ["Estate unconfirmed 123"]
  expect visits([(0, 2500, 0), (120, 3000, 590)]) == ["Estate served 120"]
}

test "a terminus isn't served by a vehicle that may have turned before it" {
  expect visits([(0, 5200, 0), (60, 5700, 0), (240, 5400, 0)])
    == ["Terminus unconfirmed 120", "Terminus unconfirmed 120"]
}

test "no stop is served across a position off the route, or across a long silence" {
  expect last_of([(0, 200, 0), (60, 600, 0), (120, 1000, -400), (240, 1500, 0)]).visits
    .all(visit => visit.outcome is not :served)
  expect visits([(0, 200, 0), (60, 600, 0), (661, 1500, 0)]) == []
}
