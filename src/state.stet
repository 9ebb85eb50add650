// The saved state. Each vehicle has a *trail* of sightings, in the order of their own times, and
// one current *location*. state/revision.stet explains how a position changes each of them.
part state/revision

import server/saved_state
import server/store
import ./confirmation { Confirmation, ConfirmationBook }
import ./hold { Ending, Hold, Refusal, Review }
import ./hold_book { HoldBook }
import ./network { Network }
import ./route { Route }
import ./sighting { Call, Outcome, Sighting, Visit }
import ./track { Departure, Fix, Move, Place, Track }

// How far ahead of the server's a tracker's clock may be, in seconds.
const max_clock_lead = 30

// How long a sighting, a hold or a confirmation is kept, in seconds.
pub const retention = 4 * 3600

// How far back dispatchers can see. It's less than `retention` by more than any leg lasts, so a
// delayed position is never too old to correct what they're shown.
pub const window = 3 * 3600

// What a vehicle's newest position showed when it arrived.
pub data Location { track: Track, is_moving: Bool }

data SightingIndexes {
  alert_time: store.Index<Int>,
  service: store.Index<(Int, Int, Int)>,  // The route, the stop, and when it was served.
}

SightingIndexes is store.Indexes<(Text, Int), Sighting> {
  fn add_keys(edit self, _key: (Text, Int), row: Sighting) {
    if row.alert is not none { @alert_time.add(row.track.fix.time) }
    for visit in row.visits {
      if visit.outcome is :served { @service.add((visit.route, visit.stop, visit.time)) }
    }
  }
}

// A location's key is its vehicle, and a sighting's is its vehicle and its time.
pub type State {
  locations: store.Table<Text, Location> = store.Table(),
  sightings: store.Table<(Text, Int), Sighting, store.InMemory, SightingIndexes> = store.Table(),
  pub readonly holds: HoldBook = HoldBook(),
  confirmations: ConfirmationBook = ConfirmationBook(),

  // Stands for the routes whose numbers and offsets the rows hold.
  pub readonly routes_hash: Text = "",
}

pub State is store.Tables
pub const database = saved_state.Database<State>.new()

pub fn State.new() -> State { State {} }

pub State is saved_state.Stored {
  // This runs after every change, and nothing is saved if a rule is broken.
  fn rules(before: State, after: State, edit tx: saved_state.Tx) {
    only_moves_on = after.locations.all_changes(before.locations, (_, was, now) => {
      was is not some(earlier) or (now is some(later) and earlier.may_become(later))
    })

    kept_moves_on = tx.keeps_rule("only a newer position moves a vehicle", only_moves_on)
    proved require kept_moves_on

    legs_are_unbroken = after.sightings.all_changes(before.sightings, (key, _, row) => {
      row is none or after.has_unbroken_legs(key.0, key.1)
    })

    tx.guard_rule("stops are counted only between consecutive positions", legs_are_unbroken)

    opens_only_new = after.holds.opens_only_new_holds(before.holds)
    kept_opens_only_new =
      tx.keeps_rule("a hold opens once, and never beside another", opens_only_new)
    proved require kept_opens_only_new

    kept_endings = tx.keeps_rule("a hold ends once", after.holds.keeps_endings(before.holds))
    proved require kept_endings
  }
}

// Without a newer position, a vehicle can only lose its place, as it does if the routes change.
fn Location.may_become(self, next: Location) -> Bool {
  next.track.fix.time > @track.fix.time
    or (next.track.fix == @track.fix and next.track.status is :unplaced)
}

// Whether the legs into and out of a sighting each begin at the position just before their end.
fn State.has_unbroken_legs(self, vehicle: Str, time: Int) -> Bool {
  if @first_after(vehicle, time)?.leg is some(out) and out.since != time { return false }
  into = @sightings.get((vehicle, time))?.leg else return true
  @last_before(vehicle, time)?.track.fix.time == into.since
}

// What became of a position. The tracker is told the case's name.
pub type Receipt = current | late | repeat | too_old | future | too_fast

pub fn Receipt.is_saved(self) -> Bool { self is :current | :late | :repeat }

pub fn State.location(self, vehicle: Str) -> Location? { @locations.get(vehicle) }

// A vehicle's sightings from a time on, the oldest first.
pub fn State.trail(self, vehicle: Str, since: Int) -> List<Sighting> {
  @sightings.all().under(vehicle).from((vehicle, since)).values()
}

// A vehicle's calls from a time on, the oldest first. Each is a row of its HISTORY.
pub fn State.calls(self, all: Network, vehicle: Str, since: Int) -> List<Call> {
  trail = @trail(vehicle, since)
  var found = List<Call>()
  for at, each in trail {
    for visit in each.visits {
      // A vehicle at a stop has a visit on each side of that position. Keep only when it left.
      is_continued = visit.time == each.track.fix.time
        and trail.get(at + 1) is some(next)
        and next.visits.any(later => is_same_call(visit, later))
      if is_continued or visit.time < since { continue }
      seen_at = each.track.fix.time
      outcome = @outcome(all, vehicle, Call { visit, seen_at })
      found.push(Call { visit: Visit { ..visit, outcome }, seen_at })
    }
  }

  found
}

fn is_same_call(a: Visit, b: Visit) -> Bool { a == Visit { ..b, time: a.time } }

// Whether a stop was bypassed other than by a turnaround from a position on the route.
spec fn State.is_cut_off(self, vehicle: Str, call: Call) -> Bool {
  call.visit.outcome is :bypassed
    and not (@sightings.row((vehicle, call.seen_at))?.alert?.kind == :turnaround
      and @last_before(vehicle, call.seen_at)?.track.status is some(:on_route(_)))
}

// Whether one of a vehicle's saved sightings has this call, and it's at this stop.
spec fn State.has_call(self, vehicle: Str, route: Int, stop: Int, call: Call) -> Bool {
  call.visit.route == route and call.visit.stop == stop and any time: Int {
    @sightings.row((vehicle, time)) is some(seen) and seen.has_call(call)
  }
}

// The outcome that dispatchers are shown for a call in a vehicle's trail.
fn State.outcome(self, all: Network, vehicle: Str, call: Call) -> Outcome {
  claim result == call.visit.outcome or (result is :served and not @is_cut_off(vehicle, call))

  if call.visit.outcome is :served or not @may_confirm(vehicle, call) { return call.visit.outcome }
  is_confirmed = @confirmations.near(vehicle, call).any(given => @find_call(all, given) == call)
  if is_confirmed { :served } else { call.visit.outcome }
}

// The call that a confirmation is for, wherever delayed positions have since put it. They may also
// have shown that it can't be confirmed.
fn State.find_call(self, all: Network, given: Confirmation) -> Call? {
  @nearest_call(given) else @earlier_call(all.routes[given.route], given)
}

// The call between a confirmation's two positions. A short route may turn out to have had several.
fn State.nearest_call(self, given: Confirmation) -> Call? {
  claim if result is some(call) { @has_call(given.vehicle, given.route, given.stop, call) }

  vehicle = given.vehicle
  var calls = List<Call>()
  for row in @sightings.all()
      .under(vehicle)
      .after((vehicle, given.since))
      .through((vehicle, given.until)) {
    invariant every call in calls { @has_call(vehicle, given.route, given.stop, call) }

    seen = row.value()
    prove row.key().0 == vehicle
    prove @sightings.row((vehicle, row.key().1)) is some(saved) and identical(saved, seen)
    if seen.call_at(given.route, given.stop) is some(call) { calls.push(call) }
  }

  calls.min_by(call => ((call.visit.time - given.time).abs(), -call.seen_at))
}

// A vehicle is given the least progress that fits its positions, so a delayed one may show that it
// had already passed the stop. This follows it back to that call. A correction of over half a lap
// is one that takes it back, and the call before that is the last lap's.
fn State.earlier_call(self, line: Route, given: Confirmation) -> Call? {
  claim if result is some(call) { @has_call(given.vehicle, given.route, given.stop, call) }

  from = try given.from
  if from.route != given.route { return none }
  stop = line.stops[given.stop].offset
  var metres_left = line.length / 2 - line.ahead(from.offset, stop)
  for row in @sightings.all()
      .under(given.vehicle)
      .through((given.vehicle, given.since))
      .reversed() {
    seen = row.value()
    prove @sightings.row(row.key()) is some(saved) and identical(saved, seen)
    prove row.key().0 == given.vehicle
    place = try seen.track.last_place()
    metres = line.ahead(stop, place.offset)
    if place.route != given.route or metres > metres_left { return none }
    if seen.call_at(given.route, given.stop) is some(call) { return call }
    metres_left = metres
  }

  none
}

// Nobody's word serves a stop that was bypassed on a detour. Only a turn on the route isn't one.
fn State.may_confirm(self, vehicle: Str, call: Call) -> Bool {
  if call.visit.outcome is not :bypassed { return true }

  // While a vehicle's place is a guess, it hasn't yet shown how its detour ended.
  before = @last_before(vehicle, call.seen_at)?.track else return false
  before.status is :on_route(_)
    and not before.is_guess
    and @sightings.get((vehicle, call.seen_at))?.alert?.kind == :turnaround
}

// Visits a vehicle's sightings, the newest first, for as long as `visit` returns true.
pub fn State.walk_back(self, vehicle: Str, visit: fn(Sighting) -> Bool) {
  for row in @sightings.all().under(vehicle).reversed() {
    if not visit(row.value()) { return }
  }
}

// The newest sightings that have an alert, each with its vehicle, on one route or on all of them.
pub fn State.alerts(self, route: Size?, since: Int, limit: Size) -> List<(Text, Sighting)> {
  var found = List<(Text, Sighting)>()
  for row in @sightings.all_by(it => it.alert_time).from(since).reversed() {
    if found.size == limit { break }
    if route is none or row.value().alert?.left.route == route {
      found.push((row.key().0, row.value()))
    }
  }

  found
}

// The holds that dispatchers can see, on one route or on all of them, the latest given first.
pub fn State.reviews(self, all: Network, route: Size?, now: Int) -> List<Review> {
  var found = List<Review>()
  for (each, ending) in @holds.given_since(now - window, now) {
    if route is none or route == each.from.route { found.push(@review(all, each, ending)) }
  }

  found
}

pub fn State.review(self, all: Network, given: Hold, ending: Ending?) -> Review {
  (vehicle, until) = (given.vehicle, given.until(ending))
  var trail =
    @sightings.all().under(vehicle).from((vehicle, given.since)).through((vehicle, until)).values()

  // A visit is saved with the position after it, which may be beyond the span.
  if @first_after(vehicle, until) is some(next) { trail.push(next) }
  for edit each in trail {
    seen_at = each.track.fix.time
    for edit visit in each.visits {
      visit.outcome = @outcome(all, vehicle, Call { visit, seen_at })
    }
  }

  given.review(all.routes[given.from.route], ending, trail)
}

pub data Service { vehicle: Text, time: Int }

pub spec fn State.has_service(self, route: Int, stop: Int, service: Service) -> Bool {
  @has_tracked_service(route, stop, service) or @has_confirmed_service(route, stop, service)
}

// Whether that vehicle has a confirmation for this stop, and a call there at that time which no
// detour cut off.
spec fn State.has_confirmed_service(self, route: Int, stop: Int, service: Service) -> Bool {
  @confirmations.names(service.vehicle, route, stop) and any call: Call {
    @has_call(service.vehicle, route, stop, call)
      and call.visit.time == service.time
      and not @is_cut_off(service.vehicle, call)
  }
}

// Whether one of that vehicle's saved sightings has this stop as served, at that time.
spec fn State.has_tracked_service(self, route: Int, stop: Int, service: Service) -> Bool {
  any time: Int {
    @sightings.row((service.vehicle, time)) is some(seen) and seen.serves(route, stop, service.time)
  }
}

// The last time that any vehicle served a stop, unless that was before `since`. Of two at one time,
// it's the vehicle whose name comes last.
pub fn State.last_service(self, all: Network, route: Int, stop: Int, since: Int) -> Service? {
  claim if result is some(service) { @has_service(route, stop, service) }

  var last = @last_tracked_service(route, stop, since)
  @confirmations.walk_back(route, stop, given => {
    invariant if last is some(service) { @has_service(route, stop, service) }

    // A call is never later than its confirmation's `until`.
    to_beat = last else Service { vehicle: "", time: since }
    if given.until < to_beat.time { return false }
    if @find_call(all, given) is some(call)
        and @may_confirm(given.vehicle, call)
        and (call.visit.time, given.vehicle) > (to_beat.time, to_beat.vehicle) {
      last = Service { vehicle: given.vehicle, time: call.visit.time }
    }

    true
  })

  last
}

// The same, from the positions alone.
fn State.last_tracked_service(self, route: Int, stop: Int, since: Int) -> Service? {
  claim if result is some(service) { @has_tracked_service(route, stop, service) }

  for row in @sightings
      .all_by(it => it.service)
      .under((route, stop))
      .from((route, stop, since))
      .reversed() {
    time = row.value().time_served(route, stop) else panic("only served stops are indexed")
    return Service { vehicle: row.key().0, time }
  }

  none
}

fn State.last_before(self, vehicle: Str, time: Int) -> Sighting? {
  @sightings.all().under(vehicle).before((vehicle, time)).reversed().limit(1).values().pop()
}

fn State.first_after(self, vehicle: Str, time: Int) -> Sighting? {
  @sightings.all().under(vehicle).after((vehicle, time)).limit(1).values().pop()
}

// Whether a vehicle is on the same route as it was, and level with that place or up to half a lap
// ahead. On a detour, it counts as being where it left the route.
spec fn is_no_further_back(all: Network, was: Track, now: Track) -> Bool {
  was.last_place() is some(from)
    and now.last_place() is some(to)
    and to.route == from.route
    and all.routes.get(from.route) is some(line)
    and 2 * line.span(from.offset, to.offset) <= line.length
}

// Puts a position in its vehicle's trail. A delayed one goes behind the newer ones, and so leaves
// the current location alone.
pub fn State.record(
  edit self,
  all: Network,
  vehicle: Str,
  allowed: [Size],
  fix: Fix,
  now: Int,
) -> Receipt {
  // A delayed position leaves the location exactly as it was.
  claim if (old @locations).row(vehicle) is some(was) and fix.time <= was.track.fix.time {
    @locations.row(vehicle) == was
  }

  // Nor does it take the vehicle back later. Whatever is in the trail, a vehicle that has a place
  // goes onward, or else just where its location and the new position alone would put it.
  claim if (old @locations).row(vehicle) is some(was) and was.track.status is not :unplaced {
    @locations.row(vehicle) is some(next)
      and (next == was
        or is_no_further_back(all, was.track, next.track)
        or next.track == track.follow(all, allowed, was.track, fix))
  }

  // A GPS fault doesn't move a vehicle that's on its route, even if its trail has it on a detour.
  claim if (old @locations).row(vehicle) is some(was) and was.track.rules_out(fix) {
    @locations.row(vehicle) == was
  }

  // The location changes just when the tracker is told so, and no other vehicle's does.
  claim if result is :current {
    @locations.row(vehicle)?.track.fix == fix
  } else {
    @locations.row(vehicle) == (old @locations).row(vehicle)
  }

  claim @locations.differs_only_at(old @locations, vehicle)

  // A position that's acknowledged is in the vehicle's trail.
  claim if result is :current | :late | :repeat { @sightings.row((vehicle, fix.time)) is not none }

  // A time from the future would make every true position look delayed until then.
  if fix.time > now + max_clock_lead { return :future }
  if fix.time < now - retention { return :too_old }
  if @sightings.has((vehicle, fix.time)) { return :repeat }

  revised = @add_to_trail(all, vehicle, allowed, fix) else return :too_fast

  // A corrected trail may take a jump that the location rules out, and then runs ahead of it.
  was_shown = @location(vehicle)?.track
  if was_shown is some(was) and (fix.time <= was.fix.time or was.rules_out(fix)) { return :late }

  shown = next_location(all, allowed, was_shown, revised)
  @locations.put(vehicle, shown)
  @holds.follow(all, vehicle, shown.track, now)
  :current
}

// Whether every location and sighting is as it was. Places, gaps and waits come from those.
pub spec fn State.has_positions_of(self, was: State) -> Bool {
  identical(@locations, was.locations) and identical(@sightings, was.sightings)
}

// Holds a vehicle at its holding stop. `minutes` is none if they weren't a whole number.
pub fn State.give_hold(
  edit self,
  all: Network,
  vehicle: Str,
  minutes: Int?,
  by: Str,
  now: Int,
) -> Hold fails Refusal {
  // The hold is saved as it was asked for, within its stop's limit, and only if none was open.
  claim if succeeds {
    @holds.unended(vehicle) == result
      and result.vehicle == vehicle
      and result.by == by
      and result.given == now
      and result.minutes == minutes
      and hold.is_allowed(all.routes[result.from.route], result.stop, result.minutes)
      and not (old @holds).is_held(vehicle, now)
  }

  @holds.lapse(vehicle, now)
  known = @location(vehicle) else fail :not_on_route
  :on_route(from) = known.track.status else fail :not_on_route
  if not known.track.is_fresh(now) { fail :not_on_route }

  line = all.routes[from.route]
  since = known.track.fix.time
  stop = hold.holding_stop(line, from.offset, known.is_moving, now - since) else fail :no_stop
  if @holds.is_held(vehicle, now) { fail :already_held }
  whole = minutes else fail :bad_minutes
  if not (1 <= whole <= hold.limit(line, stop)) { fail :bad_minutes }

  number = @holds.next_number
  added = Hold { number, vehicle, by, minutes: whole, stop, given: now, from, since }
  @holds.add(added)
  added
}

// Returns false if the vehicle has no open hold.
pub fn State.release_hold(edit self, vehicle: Str, now: Int) -> Bool {
  claim result == (old @holds).is_held(vehicle, now)
  claim @holds.unended(vehicle) is none

  @holds.release(vehicle, now)
}

pub fn State.lapse_holds(edit self, now: Int) { @holds.lapse_all(now) }

// Makes the last row of a vehicle's HISTORY that has this direction and stop served, and returns
// it. Returns none if there's no such row, or if it can't be confirmed.
pub fn State.confirm(
  edit self,
  all: Network,
  vehicle: Str,
  direction: Str,
  stop: Str,
  now: Int,
) -> Visit? {
  claim identical(self, State { ..old self, confirmations: @confirmations })
  claim if result is none { identical(self, old self) }

  call = try @calls(all, vehicle, now - window)
    .last_where(each => all.routes[each.visit.route].is_named(each.visit.stop, direction, stop))
  if not @may_confirm(vehicle, call) { return none }

  // A row that's served already is saved too, since a delayed position may put it in doubt.
  before = @last_before(vehicle, call.seen_at)?.track
  @confirmations.add(Confirmation(vehicle, call, before, @time_shown(vehicle, call)))
  Visit { ..call.visit, outcome: :served }
}

// The time of the position that showed a call. If its sighting was revised, that's a later one's,
// and a delayed position may yet move the call up to there.
fn State.time_shown(self, vehicle: Str, call: Call) -> Int {
  for row in @sightings.all().under(vehicle).from((vehicle, call.seen_at)) {
    if row.value().unrevised is none { return row.key().1 }
  }

  panic("nothing has revised the newest sighting")
}

// Removes a batch of the sightings, holds and confirmations from before a time, and returns whether
// that was all of them. Locations stay, so that a position is known to be delayed however old it
// is.
pub fn State.forget_before(edit self, time: Int, limit: Int) -> Bool {
  claim identical(@locations, old @locations)

  var room = limit
  for vehicle in @locations.all().keys() {
    for key in @sightings.all().under(vehicle).before((vehicle, time)).limit(room).keys() {
      @sightings.remove(key)
      room -= 1
    }

    if room == 0 { return false }
  }

  room -= @confirmations.forget_before(time, room)
  room > 0 and @holds.forget_before(time, room)
}

// Places on the earlier routes mean nothing on these.
pub fn State.adopt_routes(edit self, hash: Str) {
  require @sightings.size() == 0, @holds.is_empty(), @confirmations.is_empty()

  // Each vehicle keeps the position that its tracker last sent.
  claim every vehicle: Text {
    @locations.row(vehicle)?.track.fix == (old @locations).row(vehicle)?.track.fix
  }

  for (vehicle, known) in @locations.all().to_list() {
    @locations.put(vehicle, Location { track: Track.unplaced(known.track.fix), is_moving: false })
  }

  @routes_hash = hash
}
