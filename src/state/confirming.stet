// Confirms a call, and finds that call again each time that it's shown, since delayed positions may
// have moved it.
part of state

// Whether a stop was bypassed other than by a turnaround from a position on the route.
spec fn State.is_cut_off(self, vehicle: Str, call: Call) -> Bool {
  call.visit.outcome is :bypassed
    and not (@sightings.row((vehicle, call.seen_at))?.alert?.kind == :turnaround
      and @last_before(vehicle, call.seen_at)?.track.status is some(:on_route(_)))
}

// Whether one of a vehicle's saved sightings has this call, and it's at this stop.
spec fn State.has_call(self, vehicle: Str, route: Int, stop: Int, call: Call) -> Bool {
  call.visit.route == route and call.visit.stop == stop and any time: Int {
    @sightings.row((vehicle, time)) is some(seen) and seen.has_call(call)
  }
}

// ## Confirming a call

// Makes the last row of a vehicle's HISTORY that has this direction and stop served, and returns
// it. Refuses if there's no such row, or if it can't be confirmed.
pub fn State.confirm(
  edit self,
  network: Network,
  vehicle: Str,
  direction: Str,
  stop: Str,
  now: Int,
) -> Visit fails Refusal {
  claim identical(self, State { ..old self, confirmations: @confirmations })
  claim if fails { identical(self, old self) }

  history = @calls(network, vehicle, now - window)
  call = history.last_where(each => {
    network.routes[each.visit.route].is_named(each.visit.stop, direction, stop)
  }) else fail :no_call

  if not @may_confirm(vehicle, call) { fail :no_call }

  // A row that's served already is saved too, since a delayed position may put it in doubt.
  before = @last_before(vehicle, call.seen_at)?.track
  @confirmations.add(Confirmation(vehicle, call, before, @time_shown(vehicle, call)))
  Visit { ..call.visit, outcome: :served }
}

// The time of the position that showed a call. If its sighting was revised, that's a later one's,
// and a delayed position may yet move the call up to there.
fn State.time_shown(self, vehicle: Str, call: Call) -> Int {
  for row in @sightings.all().under(vehicle).from((vehicle, call.seen_at)) {
    if row.value().unrevised is none { return row.key().1 }
  }

  panic("nothing has revised the newest sighting")
}

// Nobody's word serves a stop that was bypassed on a detour. Only a turn on the route isn't one.
fn State.may_confirm(self, vehicle: Str, call: Call) -> Bool {
  if call.visit.outcome is not :bypassed { return true }

  // While a vehicle's place is a guess, it hasn't yet shown how its detour ended.
  before = @last_before(vehicle, call.seen_at)?.track else return false
  before.status is :on_route(_)
    and not before.is_guess
    and @sightings.get((vehicle, call.seen_at))?.alert?.kind == :turnaround
}

// ## Finding a confirmation's call

// The outcome that dispatchers are shown for a call in a vehicle's trail. HISTORY and HOLDS both
// get it from here.
fn State.shown_outcome(self, network: Network, vehicle: Str, call: Call) -> Outcome {
  claim result == call.visit.outcome or (result is :served and not @is_cut_off(vehicle, call))

  if call.visit.outcome is :served or not @may_confirm(vehicle, call) { return call.visit.outcome }
  is_confirmed = @confirmations.near(vehicle, call).any(given => @find_call(network, given) == call)
  if is_confirmed { :served } else { call.visit.outcome }
}

// The call that a confirmation is for, wherever delayed positions have since put it. They may also
// have shown that it can't be confirmed.
fn State.find_call(self, network: Network, given: Confirmation) -> Call? {
  @nearest_call(given) else @earlier_call(network.routes[given.route], given)
}

// The call between a confirmation's two positions. A short route may turn out to have had several.
fn State.nearest_call(self, given: Confirmation) -> Call? {
  claim if result is some(call) { @has_call(given.vehicle, given.route, given.stop, call) }

  vehicle = given.vehicle
  var calls = List<Call>()
  for row in @sightings.all()
      .under(vehicle)
      .after((vehicle, given.since))
      .through((vehicle, given.until)) {
    invariant every call in calls { @has_call(vehicle, given.route, given.stop, call) }

    seen = row.value()
    prove row.key().0 == vehicle
    prove @sightings.row((vehicle, row.key().1)) is some(saved) and identical(saved, seen)
    if seen.call_at(given.route, given.stop) is some(call) { calls.push(call) }
  }

  calls.min_by(call => ((call.visit.time - given.time).abs(), -call.seen_at))
}

// A vehicle is given the least progress that fits its positions, so a delayed one may show that it
// had already passed the stop. This follows it back to that call. A correction of over half a lap
// is one that takes it back, and the call before that is the last lap's.
fn State.earlier_call(self, line: Route, given: Confirmation) -> Call? {
  claim if result is some(call) { @has_call(given.vehicle, given.route, given.stop, call) }

  from = try given.from
  if from.route != given.route { return none }
  stop = line.stops[given.stop].offset
  var metres_left = line.length / 2 - line.ahead(from.offset, stop)
  for row in @sightings.all()
      .under(given.vehicle)
      .through((given.vehicle, given.since))
      .reversed() {
    seen = row.value()
    prove @sightings.row(row.key()) is some(saved) and identical(saved, seen)
    prove row.key().0 == given.vehicle
    place = try seen.track.last_place()
    metres = line.ahead(stop, place.offset)
    if place.route != given.route or metres > metres_left { return none }
    if seen.call_at(given.route, given.stop) is some(call) { return call }
    metres_left = metres
  }

  none
}
