// A route's board: the vehicles that are running on it, in their order, each with its gap.
import ./gaps { Gap, gap_ahead, is_gap_of, judge, Spacing }
import ./network { Network }
import ./route { Route }
import ./runner { Runner }
import ./running_order { is_by_direction, is_in_order, is_settled, put_in_order }
import ./state { State }

pub data Entry { runner: Runner, gap: Gap?, spacing: Spacing }

// Whether a vehicle was placed on a route, or on a detour from it, in the last ten minutes.
pub spec fn is_running(saved: State, id: Str, route: Size, now: Int) -> Bool {
  saved.location(id) is some(known)
    and known.track.last_place()?.route == route
    and now - known.track.fix.time <= 10 * 60
}

// Lists a route's vehicles, direction by direction, with the leading one of each first.
pub fn entries(network: Network, saved: State, ids: [Text], route: Size, now: Int) -> List<Entry> {
  // A vehicle is shown only at its one current place, and so only on that route's board.
  claim every entry in result {
    entry.runner.place.route == route
      and saved.location(entry.runner.id) == entry.runner.location
      and entry.runner.location.track.last_place() == entry.runner.place
  }

  // Every vehicle that's running on the route is shown, and no other. Nor is one shown twice, as it
  // would be if it were in both directions.
  claim every id: Text {
    result.count(entry => entry.runner.id == id)
      == if is_running(saved, id, route, now) { ids.count(each => each == id) } else { 0 }
  }

  // Each vehicle is listed under the direction that its place is in, and they're all in order.
  claim every entry in result {
    entry.runner.direction == network.routes[route].direction_at(entry.runner.place.offset)
  }

  spec listed = result.map(entry => entry.runner)
  claim is_in_order(network.routes[route], saved, listed)
  claim is_settled(network.routes[route], saved, listed)

  // Each vehicle that's on the route has a gap, unless it's alone. Those on a detour have no part.
  spec serving = listed.filter(runner => runner.is_on_route())
  claim every entry in result {
    (entry.gap is not none) == (entry.runner.is_on_route() and serving.size > 1)
  }

  // A gap is unknown just when the vehicle's place is out of date. No other is over its limit, and
  // one that's within it is shown as it was timed.
  claim every entry in result {
    if entry.gap is some(gap) {
      is_gap_of(network.routes[route], saved, serving, entry.runner, gap)
    }
  }

  // The spacing is judged from the gap that's shown, and is unknown just when that is.
  claim every entry in result {
    (entry.spacing is :unknown) == (entry.gap is some(gap) and gap.seconds is none)
  }

  claim every entry in result {
    entry.spacing == judge(network.routes[route], entry.runner, entry.gap, serving.size)
  }

  line = network.routes[route]
  var runners = runners_on(line, route, saved, ids, now)
  put_in_order(edit runners, line, saved)
  with_gaps(line, saved, runners)
}

fn runners_on(line: Route, route: Size, saved: State, ids: [Text], now: Int) -> List<Runner> {
  claim every runner in result {
    runner.place.route == route
      and saved.location(runner.id) == runner.location
      and runner.location.track.last_place() == runner.place
      and runner.direction == line.direction_at(runner.place.offset)
  }

  claim every id: Text {
    result.count(runner => runner.id == id)
      == if is_running(saved, id, route, now) { ids.count(each => each == id) } else { 0 }
  }

  var runners = List<Runner>()
  for at, id in ids {
    invariant every other: Text {
      runners.count(runner => runner.id == other)
        == if is_running(saved, other, route, now) {
          ids[..at].count(each => each == other)
        } else {
          0
        }
    }

    location = saved.location(id) else continue
    place = location.track.last_place() else continue
    if place.route == route and location.track.is_fresh(now) {
      runners.push(Runner { id, place, direction: line.direction_at(place.offset), location })
    }
  }

  runners
}

fn with_gaps(line: Route, saved: State, runners: [Runner]) -> List<Entry> {
  claim result.map(entry => entry.runner) == runners

  spec on_route = runners.filter(runner => runner.is_on_route())
  claim every entry in result {
    (entry.gap is not none)
        == (on_route.size > 1 and any each in on_route { each.id == entry.runner.id })
      and entry.spacing == judge(line, entry.runner, entry.gap, on_route.size)
  }

  claim every entry in result {
    if entry.gap is some(gap) and is_by_direction(runners) {
      is_gap_of(line, saved, on_route, entry.runner, gap)
    }
  }

  serving = runners.filter(runner => runner.is_on_route())
  runners.map(runner => {
    gap = gap_ahead(line, saved, serving, runner)
    Entry { runner, gap, spacing: judge(line, runner, gap, serving.size) }
  })
}
