import ./helpers/town
import ./state
import ./track { Fix }

// Follows positions of (seconds, east, north), and returns the last one's sighting.
fn last_of(fixes: [(Int, Int, Int)], network: Network = town.routes()) -> Sighting {
  allowed = List.filled_by(network.routes.size, at => Size(at))
  var latest: Sighting? = none
  for (time, east, north) in fixes {
    previous = latest?.followed()
    next = track.follow(network, allowed, previous, Fix { time, point: town.at(east, north) })
    latest = state.sighting_to_save(network, previous, next, none)
  }

  latest else panic("there's at least one position")
}

fn visits(fixes: [(Int, Int, Int)], network: Network = town.routes()) -> List<Text> {
  last_of(fixes, network).visits.map(visit => {
    "{network.routes[visit.route].stops[visit.stop].name} {visit.outcome.name} {visit.time}"
  })
}

test "the stops between two positions are served, at times in proportion" {
  expect visits([(0, 500, 0), (400, 2500, 0)]) == ["Market served 100", "School served 300"]
  expect visits([(0, 2500, 0), (400, 500, 0)]) == ["School served 100", "Market served 300"]
  expect visits([(0, 0, 0), (60, 500, 0)]) == ["Town served 0", "Town served 0"]
}

test "a vehicle that stands at a stop goes on serving it" {
  expect visits([(0, 500, 0), (60, 990, 0), (300, 1010, 5)]) == ["Market served 300"]
}

test "a stop at a corner is served, and so is one where a ring begins again" {
  expect visits([(0, 1500, -5000), (200, 2000, -5500)]) == ["Mill served 100"]
  expect visits([(0, 0, -5500), (200, 500, -5000)]) == ["Depot served 100"]
}

test "a stop up a spur is served only if a position shows it" {
  expect visits([(0, 2500, 0), (320, 4500, 0)]) == ["Estate unconfirmed 110", "Clinic served 270"]
  expect visits([(0, 2500, 0), (90, 3000, 400), (300, 3500, 0)]) == ["Estate unconfirmed 123"]
  expect visits([(0, 2500, 0), (120, 3000, 590)]) == ["Estate served 120"]
}

test "a terminus isn't served by a vehicle that may have turned before it" {
  expect visits([(0, 5200, 0), (60, 5700, 0), (240, 5400, 0)])
    == ["Terminus unconfirmed 120", "Terminus unconfirmed 120"]
}

test "no stop is served across a position off the route, or across a long silence" {
  expect visits([(0, 200, 0), (60, 600, 0), (120, 1000, -400), (240, 1500, 0)])
    == ["Market bypassed 120"]
  expect visits([(0, 200, 0), (60, 600, 0), (661, 1500, 0)]) == []
}

// The last position's alert, and the stops that it says were bypassed.
fn alert_of(fixes: [(Int, Int, Int)]) -> Text {
  last = last_of(fixes)
  noticed = last.alert else return "none"
  stops = town.routes().routes[noticed.left.route].stops
  bypassed = last.visits.filter(visit => visit.outcome is :bypassed)
  "{noticed.kind.name} at {noticed.left.offset} {bypassed.map(visit => stops[visit.stop].name).join(" ")}".trim_end()
}

test "a detour is noticed once as it begins, and again with its stops as it ends" {
  start: List<(Int, Int, Int)> = [(0, 500, 0), (60, 1000, 0), (120, 1300, -400)]
  expect alert_of(start) == "detour at 1000"
  expect alert_of(start + [(180, 1900, -400)]) == "none"
  expect alert_of(start + [(300, 2500, 0)]) == "rejoined at 1000 School"
  expect alert_of(start + [(300, 2000, 0)]) == "rejoined at 1000"
}

test "a trip round the block bypasses nothing" {
  expect alert_of([(0, 900, 0), (60, 1400, 0), (120, 1200, -300), (180, 700, 0), (240, 900, 0)])
    == "rejoined at 1400"
}

test "a spur that's passed too quickly to have been driven is a shortcut" {
  expect alert_of([(0, 2400, 0), (60, 2800, 0), (120, 3300, 0)]) == "shortcut at 2800 Estate"
}

test "an early turnaround bypasses the far end of the route, both ways" {
  expect alert_of([(0, 4100, 0), (60, 4500, 0), (120, 4200, 0)])
    == "turnaround at 5700 Church Terminus Terminus Church"
  expect alert_of([(0, 4100, 0), (60, 4500, 0), (120, 4500, 300), (180, 4300, 0), (240, 3800, 0)])
    == "turnaround at 5700 Church Terminus Terminus Church"
}

test "turning back halfway up a spur is an early turnaround too" {
  expect alert_of([(0, 2700, 0), (60, 3000, 100), (80, 3000, 250), (100, 3000, 100)])
    == "turnaround at 3250 Estate"
}

test "a turn at the terminus isn't early, even if it's unseen or follows a detour" {
  expect alert_of([(0, 5200, 0), (60, 5700, 0), (240, 5400, 0)]) == "none"
  expect alert_of([(0, 4500, 0), (60, 5000, 0), (300, 5600, 0), (420, 4600, 0)]) == "none"
  expect alert_of([(0, 4100, 0), (60, 4500, 0), (120, 5000, 400), (300, 6000, 0)])
    == "rejoined at 5700 Church"
}

test "an unseen turn at the terminus isn't early if the way back begins slowly" {
  expect alert_of([(0, 5200, 0), (60, 5543, 0), (138, 5814, 0), (151, 5744, 0), (164, 5601, 0)])
    == "none"
}

test "a vehicle that takes another route is noticed on the one that it left" {
  expect alert_of([(0, 1200, 0), (60, 1600, 0), (180, 2000, 400), (240, 2000, 900)])
    == "route_change at 1600"
}

test "a stop that was bypassed is served when the vehicle comes round to it again" {
  detour: List<(Int, Int, Int)> = [(0, 1000, -5000), (60, 1500, -5000), (120, 1500, -5400)]
  expect visits(detour + [(300, 2000, -5500)]) == ["Mill bypassed 120"]
  expect visits(detour + [(300, 2000, -5500), (900, 0, -6000), (1500, 2000, -5500)]).last()
    == "Mill served 1415"
}

test "slipping back to a stop that was just bypassed doesn't serve it" {
  detour: List<(Int, Int, Int)> = [(0, 200, 0), (60, 600, 0), (120, 900, -400), (240, 1100, 0)]
  expect visits(detour) == ["Market bypassed 120"]
  expect visits(detour + [(300, 990, 0)]) == []
  expect visits(detour + [(300, 990, 0), (360, 1500, 0)]) == []
}

test "a detour along the other direction's street isn't taken for a lap that serves its stops" {
  network = town.one_way_streets()
  detour: List<(Int, Int, Int)> = [(0, 400, 0), (60, 800, 0), (200, 1500, 300)]
  expect last_of(detour, network).alert?.kind == :detour

  // There was just time to go in to Town from there, and out again.
  fixes = detour + [(650, 3000, 0)]
  expect visits(fixes, network) == ["Market bypassed 200", "School bypassed 200"]
  expect last_of(fixes, network).alert?.kind == :rejoined
}

test "after a step back, the stops ahead are served only if it was at most 500 m" {
  detour: List<(Int, Int, Int)> = [(0, 1100, 0), (60, 1600, 0), (120, 1400, -300)]
  expect visits(detour + [(180, 1100, 0), (400, 2500, 0)]) == ["School served 322"]
  expect visits(detour + [(180, 1099, 0), (400, 2500, 0)]) == ["School bypassed 180"]

  // Here it's seen again before it passes where it left.
  expect visits(detour + [(180, 500, 0), (400, 1600, 0)]) == ["Market served 280"]
}

test "a vehicle that comes back at a stop, facing the other way, doesn't serve the side it skipped" {
  network = town.routes()
  church_out = 5
  detour: List<(Int, Int, Int)> = [(0, 3800, 0), (60, 4200, 0), (120, 4600, 400), (200, 5000, 0)]

  // It waits for passengers, or else it drives in, with time enough to have gone by the terminus.
  next = each((260, 5000, 0), (500, 4000, 0))
  expect last_of(detour + [next], network).time_served(town.route_46, church_out) is none
}

test "a detour round the place where a ring begins bypasses the stop there" {
  expect alert_of([(0, 0, -6500), (60, 0, -6000), (120, 300, -5500), (240, 500, -5000)])
    == "rejoined at 7000 Depot"
}
