// Takes in a position, and says what became of it. revision.stet works out what it changes.
part of state

// How far ahead of the server's a tracker's clock may be, in seconds.
const max_clock_lead = 30

// What became of a position. The tracker is told the case's name.
pub type Receipt = current | late | repeat | too_old | future | too_fast

pub fn Receipt.is_saved(self) -> Bool { self is :current | :late | :repeat }

// Whether a vehicle is on the same route as it was, and level with that place or up to half a lap
// ahead. On a detour, it counts as being where it left the route.
spec fn is_no_further_back(network: Network, was: Track, now: Track) -> Bool {
  was.last_place() is some(from)
    and now.last_place() is some(to)
    and to.route == from.route
    and network.routes.get(from.route) is some(line)
    and 2 * line.span(from.offset, to.offset) <= line.length
}

// Puts a position in its vehicle's trail. A delayed one goes behind the newer ones, and so leaves
// the current location alone.
pub fn State.record(
  edit self,
  network: Network,
  vehicle: Str,
  allowed: [Size],
  fix: Fix,
  now: Int,
) -> Receipt {
  // A delayed position leaves the location exactly as it was.
  claim if (old @locations).row(vehicle) is some(was) and fix.time <= was.track.fix.time {
    @locations.row(vehicle) == was
  }

  // Nor does it take the vehicle back later. Whatever is in the trail, a vehicle that has a place
  // goes onward, or else just where its location and the new position alone would put it.
  claim if (old @locations).row(vehicle) is some(was) and was.track.status is not :unplaced {
    @locations.row(vehicle) is some(next)
      and (next == was
        or is_no_further_back(network, was.track, next.track)
        or next.track == track.follow(network, allowed, was.track, fix))
  }

  // A GPS fault doesn't move a vehicle that's on its route, even if its trail has it on a detour.
  claim if (old @locations).row(vehicle) is some(was) and was.track.rules_out(fix) {
    @locations.row(vehicle) == was
  }

  // The location changes just when the tracker is told so, and no other vehicle's does.
  claim if result is :current {
    @locations.row(vehicle)?.track.fix == fix
  } else {
    @locations.row(vehicle) == (old @locations).row(vehicle)
  }

  claim @locations.differs_only_at(old @locations, vehicle)

  // A position that's acknowledged is in the vehicle's trail.
  claim if result is :current | :late | :repeat { @sightings.row((vehicle, fix.time)) is not none }

  // A time from the future would make every true position look delayed until then.
  if fix.time > now + max_clock_lead { return :future }
  if fix.time < now - retention { return :too_old }
  if @sightings.has((vehicle, fix.time)) { return :repeat }

  revised = @add_to_trail(network, vehicle, allowed, fix) else return :too_fast

  // A corrected trail may take a jump that the location rules out, and then runs ahead of it.
  was_shown = @location(vehicle)?.track
  if was_shown is some(was) and (fix.time <= was.fix.time or was.rules_out(fix)) { return :late }

  shown = next_location(network, allowed, was_shown, revised)
  @locations.put(vehicle, shown)
  @holds.follow(network, vehicle, shown.track, now)
  :current
}
