// When a stop was last served, by the positions or by a confirmation.
part of state

pub data Service { vehicle: Text, time: Int }

pub spec fn State.has_service(self, route: Int, stop: Int, service: Service) -> Bool {
  @has_tracked_service(route, stop, service) or @has_confirmed_service(route, stop, service)
}

// Whether that vehicle has a confirmation for this stop, and a call there at that time which no
// detour cut off.
spec fn State.has_confirmed_service(self, route: Int, stop: Int, service: Service) -> Bool {
  @confirmations.names(service.vehicle, route, stop) and any call: Call {
    @has_call(service.vehicle, route, stop, call)
      and call.visit.time == service.time
      and not @is_cut_off(service.vehicle, call)
  }
}

// Whether one of that vehicle's saved sightings has this stop as served, at that time.
spec fn State.has_tracked_service(self, route: Int, stop: Int, service: Service) -> Bool {
  any time: Int {
    @sightings.row((service.vehicle, time)) is some(seen) and seen.serves(route, stop, service.time)
  }
}

// The last time that any vehicle served a stop, unless that was before `since`. Of two at one time,
// it's the vehicle whose name comes last.
pub fn State.last_service(self, network: Network, route: Int, stop: Int, since: Int) -> Service? {
  claim if result is some(service) { @has_service(route, stop, service) }

  var last = @last_tracked_service(route, stop, since)
  @confirmations.walk_back(route, stop, given => {
    invariant if last is some(service) { @has_service(route, stop, service) }

    // A call is never later than its confirmation's `until`.
    to_beat = last else Service { vehicle: "", time: since }
    if given.until < to_beat.time { return false }
    if @find_call(network, given) is some(call)
        and @may_confirm(given.vehicle, call)
        and (call.visit.time, given.vehicle) > (to_beat.time, to_beat.vehicle) {
      last = Service { vehicle: given.vehicle, time: call.visit.time }
    }

    true
  })

  last
}

// The same, from the positions alone.
fn State.last_tracked_service(self, route: Int, stop: Int, since: Int) -> Service? {
  claim if result is some(service) { @has_tracked_service(route, stop, service) }

  for row in @sightings
      .all_by(it => it.service)
      .under((route, stop))
      .from((route, stop, since))
      .reversed() {
    time = row.value().time_served(route, stop) else panic("only served stops are indexed")
    return Service { vehicle: row.key().0, time }
  }

  none
}
