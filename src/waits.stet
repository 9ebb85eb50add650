// How long each stop has been waiting for a vehicle.
import ./network { Network }
import ./state { Service, State, window }

// `last` is none if no vehicle has served the stop for as long as dispatchers can see.
pub data Wait { route: Size, stop: Size, last: Service? }

spec fn has_wait(waits: [Wait], route: Int, stop: Int) -> Bool {
  any wait in waits { wait.route == route and wait.stop == stop }
}

// Lists the stops of one route, or of all of them, with the one that has waited longest first.
pub fn longest_first(network: Network, saved: State, only: Size?, now: Int) -> List<Wait> {
  // Only a visit that's served or confirmed ends a wait, and never one that a detour bypassed.
  claim every wait in result {
    if wait.last is some(service) { saved.has_service(wait.route, wait.stop, service) }
  }

  // It lists the stops that were asked for, and no others.
  claim every wait in result {
    wait.route < network.routes.size
      and wait.stop < network.routes[wait.route].stops.size
      and (only is none or only == wait.route)
  }

  claim every route, line in network.routes {
    if only is none or only == route {
      every stop in 0..line.stops.size { has_wait(result, route, stop) }
    }
  }

  // The stops that have had no service come first, and then the rest by when they last had one.
  claim every later in 0..result.size {
    every at in 0..later {
      if result[at].last is some(service) and service.time > Int.min_value() {
        result[later].last is some(next) and service.time <= next.time
      }
    }
  }

  var waits = List<Wait>()
  for route, line in network.routes {
    if only is some(wanted) and wanted != route { continue }
    for stop in 0..line.stops.size {
      waits.push(Wait { route, stop, last: saved.last_service(network, route, stop, now - window) })
    }
  }

  waits.sorted_by(wait => wait.last?.time else Int.min_value())
}
