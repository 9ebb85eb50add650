// How long each stop has been waiting for a vehicle.
import ./network { Network }
import ./state { Service, State, window }

// `last` is none if no vehicle has served the stop for as long as dispatchers can see.
pub data Wait { route: Size, stop: Size, last: Service? }

// Lists the stops of one route, or of all of them, with the one that has waited longest first.
pub fn longest_first(all: Network, saved: State, only: Size?, now: Int) -> List<Wait> {
  var waits = List<Wait>()
  for route, line in all.routes {
    if only is some(wanted) and wanted != route { continue }
    for stop in 0..line.stops.size {
      waits.push(Wait { route, stop, last: saved.last_service(route, stop, now - window) })
    }
  }

  waits.sorted_by(wait => wait.last?.time else Int.min_value())
}
