// What HISTORY and ALERTS read from the trails.
part of state

// A vehicle's calls from a time on, the oldest first. Each is a row of its HISTORY.
pub fn State.calls(self, network: Network, vehicle: Str, since: Int) -> List<Call> {
  trail = @trail(vehicle, since)
  var found = List<Call>()
  for at, each in trail {
    for visit in each.visits {
      // A vehicle at a stop has a visit on each side of that position. Keep only when it left.
      is_continued = visit.time == each.track.fix.time
        and trail.get(at + 1) is some(next)
        and next.visits.any(later => is_same_call(visit, later))
      if is_continued or visit.time < since { continue }
      seen_at = each.track.fix.time
      outcome = @shown_outcome(network, vehicle, Call { visit, seen_at })
      found.push(Call { visit: Visit { ..visit, outcome }, seen_at })
    }
  }

  found
}

fn is_same_call(a: Visit, b: Visit) -> Bool { a == Visit { ..b, time: a.time } }

// The newest sightings that have an alert, each with its vehicle, on one route or on all of them.
pub fn State.alerts(self, route: Size?, since: Int, limit: Size) -> List<(Text, Sighting)> {
  var found = List<(Text, Sighting)>()
  for row in @sightings.all_by(it => it.alert_time).from(since).reversed() {
    if found.size == limit { break }
    if route is none or row.value().alert?.left.route == route {
      found.push((row.key().0, row.value()))
    }
  }

  found
}
