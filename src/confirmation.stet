// A dispatcher's word that a vehicle served a stop. It's saved apart from the vehicle's trail,
// which stays as the positions have it, and its call is looked for there each time that it's read.
import server/store
import ./sighting { Call, Visit }
import ./track { Place, Track }

pub data Confirmation {
  vehicle: Text,
  route: Size,
  stop: Size,
  time: Int,  // The call's, as it was shown.

  // The times of the two positions that showed the call, and where the first put the vehicle.
  since: Int,
  until: Int,
  from: Place? = none,
}

// `before` is the position before the one whose sighting has the call.
pub fn Confirmation.new(vehicle: Str, call: Call, before: Track?, until: Int) -> Confirmation {
  Visit { route, stop, time, .. } = call.visit
  since = before?.fix.time else time
  Confirmation { vehicle, route, stop, time, since, until, from: before?.last_place() }
}

// The vehicle, the route, the stop, `until` and the time. So a stop's are together, and in order.
type ConfirmationKey = (Text, Int, Int, Int, Int)

fn Confirmation.key(self) -> ConfirmationKey { (@vehicle, @route, @stop, @until, @time) }

data ConfirmationIndexes {
  until: store.Index<Int>,
  stop: store.Index<(Int, Int, Int)>,  // The route, the stop, and `until`.
}

ConfirmationIndexes is store.Indexes<ConfirmationKey, Confirmation> {
  fn add_keys(edit self, _key: ConfirmationKey, row: Confirmation) {
    @until.add(row.until)
    @stop.add((row.route, row.stop, row.until))
  }
}

pub type ConfirmationBook {
  rows: store.Table<ConfirmationKey, Confirmation, store.InMemory, ConfirmationIndexes> =
    store.Table(),
}

pub ConfirmationBook is store.Tables

pub fn ConfirmationBook.new() -> ConfirmationBook { ConfirmationBook {} }

// Whether one is saved for a call of this vehicle's at this stop.
pub spec fn ConfirmationBook.names(self, vehicle: Str, route: Int, stop: Int) -> Bool {
  any key: ConfirmationKey {
    @rows.row(key) is some(given)
      and given.vehicle == vehicle
      and given.route == route
      and given.stop == stop
  }
}

// One that's saved already isn't written again, so a full disk can't refuse it.
pub fn ConfirmationBook.add(edit self, given: Confirmation) {
  key = given.key()
  if not @rows.has(key) { @rows.insert(key, given) }
}

// Those that may be for this call.
pub fn ConfirmationBook.near(self, vehicle: Str, call: Call) -> List<Confirmation> {
  (route, stop) = (call.visit.route, call.visit.stop)
  @rows.all().under((vehicle, route, stop)).from((vehicle, route, stop, call.seen_at)).values()
}

// Visits a stop's confirmations, the latest `until` first, for as long as `visit` returns true.
pub fn ConfirmationBook.walk_back(self, route: Int, stop: Int, visit: fn(Confirmation) -> Bool) {
  for row in @rows.all_by(it => it.stop).under((route, stop)).reversed() {
    if not visit(row.value()) { return }
  }
}

// Removes up to `limit` of those whose positions are from before a time, and returns how many.
pub fn ConfirmationBook.forget_before(edit self, time: Int, limit: Int) -> Int {
  keys = @rows.all_by(it => it.until).before(time).limit(limit).keys()
  for key in keys { @rows.remove(key) }
  keys.size
}

pub fn ConfirmationBook.is_empty(self) -> Bool { @rows.size() == 0 }
