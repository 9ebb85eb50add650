// Notices when a vehicle doesn't simply carry on along its route.
import ./network { Network }
import ./route { Route }
import ./track { jitter, max_silence, Place, Track }

// A detour that begins or ends within this many metres of a terminus doesn't make a turn early.
const terminus_zone = 300

// Coming back this many metres behind where it left is a trip round the block, and skips nothing.
pub const max_step_back = 500

// A shortcut is a detour that no position was sent from.
pub type Kind = detour | rejoined | shortcut | turnaround | route_change

// `left` is the vehicle's last place before it happened, and `skipped_metres` begin there.
pub data Alert { kind: Kind, left: Place, skipped_metres: Int = 0 }

// `driven` is how much of its route the vehicle is known to have driven, up to its new place.
pub fn notice(all: Network, before: Track, now: Track, driven: Int) -> Alert? {
  // What's skipped runs from the vehicle's last place to where it took up the same route again.
  claim if result is some(alert) and alert.skipped_metres != 0 {
    line = all.routes[alert.left.route]
    before.last_place() == alert.left
      and now.status is :on_route(end)
      and end.route == alert.left.route
      and alert.skipped_metres == line.span(alert.left.offset, end.offset - driven)
      and line.span(end.offset - driven, alert.left.offset) > max_step_back
  }

  // Between two places on one route, that's all that the vehicle isn't known to have driven.
  claim if result is some(alert)
      and before.status is :on_route(from)
      and now.status is :on_route(end)
      and from.route == end.route {
    alert.skipped_metres == all.routes[end.route].span(from.offset, end.offset - driven)
  }

  left = try before.last_place()
  seconds = now.fix.time - before.fix.time
  if seconds > max_silence { return none }
  was_on_route = before.status is :on_route(_)
  place = match now.status {
    :unplaced => return none
    :off_route(_, _) => return if was_on_route { Alert { kind: :detour, left } } else { none }
    :on_route(place) => place
  }

  if place.route != left.route { return Alert { kind: :route_change, left } }
  line = all.routes[place.route]
  if was_on_route and before.metres_on(line, left.offset, place.offset, now.fix) is not none {
    return none
  }

  entry = place.offset - driven
  skipped_metres = line.ahead(left.offset, entry)
  has_moved_on = line.ahead(entry, left.offset) > max_step_back
  if has_moved_on and is_early_turn(line, left.offset, entry, was_on_route) {
    return Alert { kind: :turnaround, left, skipped_metres }
  }

  is_same_direction = line.direction_at(left.offset) == line.direction_at(entry)
  is_ahead = has_moved_on and not (is_same_direction and skipped_metres > line.length / 2)
  if was_on_route {
    if is_ahead and skipped_metres > jitter {
      Alert { kind: :shortcut, left, skipped_metres }
    } else {
      none
    }
  } else {
    Alert { kind: :rejoined, left, skipped_metres: if is_ahead { skipped_metres } else { 0 } }
  }
}

// Whether a vehicle that left the line at one offset and took it up at another turned back early.
fn is_early_turn(line: Route, left: Int, entry: Int, was_on_route: Bool) -> Bool {
  (from, to) = (line.direction_at(left), line.direction_at(entry))

  // A direction may itself double back, as a loop with a stem does.
  if from == to { return was_on_route and line.runs_opposite_ways(left, entry) }
  was_on_route
    or (line.directions[from].end - left > terminus_zone
      and line.ahead(line.directions[to].start, entry) > terminus_zone)
}
