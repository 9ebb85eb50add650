// Gives and ends holds, and reads what became of each from its vehicle's trail.
part of state

// Holds a vehicle at its holding stop. `minutes` is none if they weren't a whole number.
pub fn State.give_hold(
  edit self,
  network: Network,
  vehicle: Str,
  minutes: Int?,
  by: Str,
  now: Int,
) -> Hold fails Refusal {
  // The hold is saved as it was asked for, within its stop's limit, and only if none was open.
  claim if succeeds {
    @holds.unended(vehicle) == result
      and result.vehicle == vehicle
      and result.by == by
      and result.given == now
      and result.minutes == minutes
      and hold.is_allowed(network.routes[result.from.route], result.stop, result.minutes)
      and not (old @holds).is_held(vehicle, now)
  }

  @holds.lapse(vehicle, now)
  known = @location(vehicle) else fail :not_on_route
  :on_route(from) = known.track.status else fail :not_on_route
  if not known.track.is_fresh(now) { fail :not_on_route }

  line = network.routes[from.route]
  since = known.track.fix.time
  stop = hold.holding_stop(line, from.offset, known.is_moving, now - since) else fail :no_stop
  if @holds.is_held(vehicle, now) { fail :already_held }
  whole = minutes else fail :bad_minutes
  if not (1 <= whole <= hold.limit(line, stop)) { fail :bad_minutes }

  number = @holds.next_number
  added = Hold { number, vehicle, by, minutes: whole, stop, given: now, from, since }
  @holds.add(added)
  added
}

pub fn State.release_hold(edit self, vehicle: Str, now: Int) fails Refusal {
  claim succeeds == (old @holds).is_held(vehicle, now)
  claim @holds.unended(vehicle) is none

  if not @holds.release(vehicle, now) { fail :not_held }
}

pub fn State.lapse_holds(edit self, now: Int) { @holds.lapse_all(now) }

// The holds that dispatchers can see, on one route or on all of them, the latest given first.
pub fn State.reviews(self, network: Network, route: Size?, now: Int) -> List<Review> {
  var found = List<Review>()
  for (each, ending) in @holds.given_since(now - window, now) {
    if route is none or route == each.from.route { found.push(@review(network, each, ending)) }
  }

  found
}

// What a hold's vehicle did in its span, as HISTORY shows it.
pub fn State.review(self, network: Network, given: Hold, ending: Ending?) -> Review {
  (vehicle, until) = (given.vehicle, given.until(ending))
  var trail =
    @sightings.all().under(vehicle).from((vehicle, given.since)).through((vehicle, until)).values()

  // A visit is saved with the position after it, which may be beyond the span.
  if @first_after(vehicle, until) is some(next) { trail.push(next) }
  Review {
    hold: given,
    ending,
    outcome: given.last_call(trail, until).map(call => @shown_outcome(network, vehicle, call)),
    stood_seconds: given.stood_seconds(network.routes[given.from.route], trail, until),
  }
}
