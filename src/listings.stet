// The tables that dispatchers read.
import unicode
import ./advice { Advice }
import ./board { Entry }
import ./gaps { Gap }
import ./hold { Review }
import ./network { Network }
import ./sighting { Visit }
import ./state { State, window }
import ./track { Place, Track }
import ./waits { Wait }

const max_alerts = 50

// Every listing is `OK n` and then n lines, of which the first has the headings.
fn listing(headings: List<Text>, rows: List<List<Text>>) -> Text {
  "OK {rows.size + 1}\n{unicode.format_table([headings] + rows, [])}"
}

fn kilometres(metres: Int) -> Text { (F64(metres) / 1000.0).to_fixed(1) }

fn minutes(seconds: Int) -> Text { (F64(seconds) / 60.0).to_fixed(1) }

fn timestamp(seconds: Int) -> Text { "{Moment.from_seconds(seconds)}".replace(".000Z", "Z") }

// A tracker's clock may be a little fast, and what it reports then counts as just now.
fn age(time: Int, now: Int) -> Text { minutes(max(now - time, 0)) }

// The route, the direction, and the kilometres along that direction.
fn place_cells(network: Network, place: Place) -> List<Text> {
  line = network.routes[place.route]
  direction = line.directions[line.direction_at(place.offset)]
  [line.name, direction.name, kilometres(place.offset - direction.start)]
}

// The route, the direction, and the stop's name.
fn stop_cells(network: Network, number: Size, stop: Size) -> List<Text> {
  line = network.routes[number]
  [line.name, line.directions[line.stops[stop].direction].name, line.stops[stop].name]
}

pub fn routes(network: Network) -> Text {
  var rows = List<List<Text>>()
  for each in network.routes {
    for at, direction in each.directions {
      stops = each.stops.count(stop => stop.direction == at)
      rows.push([each.name, direction.name, kilometres(direction.end - direction.start), "{stops}"])
    }
  }

  listing(["route", "direction", "km", "stops"], rows)
}

pub fn fleet(network: Network, saved: State, ids: [Text], now: Int) -> Text {
  rows = ids.map(id => vehicle_cells(network, id, saved.location(id)?.track, now))
  listing(["vehicle", "status", "age_min", "route", "direction", "km"], rows)
}

fn vehicle_cells(network: Network, id: Str, latest: Track?, now: Int) -> List<Text> {
  known = latest else return [id, "silent", "-", "-", "-", "-"]
  seen = age(known.fix.time, now)
  if not known.is_fresh(now) { return [id, "silent", seen, "-", "-", "-"] }
  place = known.last_place() else return [id, "unplaced", seen, "-", "-", "-"]
  cells: List<Text> = [id, if known.status is :on_route(_) { "on_route" } else { "detour" }, seen]
  cells + place_cells(network, place)
}

fn gap_minutes(gap: Gap) -> Text {
  seconds = gap.seconds else return "-"
  "{if gap.is_measured { "" } else { "~" }}{minutes(seconds)}"
}

pub fn spacing(network: Network, entries: [Entry], now: Int) -> Text {
  rows = entries.map(entry => {
    runner = entry.runner
    var cells: List<Text> = [runner.id]
    cells.extend(place_cells(network, runner.place)[1..])
    cells.push(age(runner.location.track.fix.time, now))
    cells.append(match entry.gap {
      some(gap) => [gap.ahead, gap_minutes(gap)]
      none => ["-", "-"]
    })

    cells.push(entry.spacing.name)
    cells.push(network.routes[runner.place.route].next_stop(runner.place.offset)?.name else "-")
    cells
  })

  listing(
    ["vehicle", "direction", "km", "age_min", "follows", "gap_min", "spacing", "next_stop"],
    rows,
  )
}

pub fn advice(network: Network, route: Size, advised: [Advice]) -> Text {
  rows = advised.map(each => {
    cells: List<Text> = [each.vehicle, "{each.minutes}"]
    cells + stop_cells(network, route, each.stop)[1..]
  })

  listing(["vehicle", "hold_min", "direction", "stop"], rows)
}

pub fn holds(network: Network, reviews: [Review], now: Int) -> Text {
  rows = reviews.map(review => {
    each = review.hold
    var cells: List<Text> = [age(each.given, now), each.vehicle, each.by, "{each.minutes}"]
    cells.push(minutes(review.stood_seconds))
    cells.push(hold_state(review))
    cells + stop_cells(network, each.from.route, each.stop)
  })

  listing(
    ["age_min", "vehicle", "by", "hold_min", "stood_min", "state", "route", "direction", "stop"],
    rows,
  )
}

fn hold_state(review: Review) -> Text {
  match review.ending {
    none => "open"
    some(:released(_)) => "released"
    some(:lapsed) => "lapsed"
    some(:moved_on(_)) => review.outcome?.name else "missed"
  }
}

pub fn stops(network: Network, longest_first: [Wait], now: Int) -> Text {
  rows = longest_first.map(wait => {
    cells: List<Text> = match wait.last {
      some(last) => [age(last.time, now), last.vehicle]
      none => ["-", "-"]
    }

    cells + stop_cells(network, wait.route, wait.stop)
  })

  listing(["wait_min", "last_vehicle", "route", "direction", "stop"], rows)
}

pub fn history(network: Network, saved: State, id: Str, now: Int) -> Text {
  visits(network, saved.calls(network, id, now - window).map(call => call.visit))
}

pub fn visits(network: Network, shown: [Visit]) -> Text {
  rows = shown.map(visit => {
    cells: List<Text> = [timestamp(visit.time), visit.outcome.name]
    cells + stop_cells(network, visit.route, visit.stop)
  })

  listing(["time", "outcome", "route", "direction", "stop"], rows)
}

pub fn alerts(network: Network, saved: State, route: Size?, now: Int) -> Text {
  rows = saved.alerts(route, now - window, max_alerts).map(((id, each)) => {
    alert = each.alert else panic("only sightings with an alert are indexed")
    bypassed = each.visits.count(visit => visit.outcome is :bypassed)
    var cells: List<Text> = [age(each.track.fix.time, now), id, alert.kind.name]
    cells.append(place_cells(network, alert.left))
    cells.push("{bypassed}")
    cells
  })

  listing(["age_min", "vehicle", "alert", "route", "direction", "km", "stops_bypassed"], rows)
}
