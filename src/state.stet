// The saved state, which is each vehicle's trail of sightings, in the order of their own times. A
// vehicle's current location is the last of its trail, and is stored nowhere else.
import server/saved_state
import server/store
import ./sighting { Sighting }
import ./track { Fix }

// How far ahead of the server's a tracker's clock may be, in seconds.
const max_clock_lead = 30

// How long a sighting is kept, in seconds.
const retention = 4 * 3600

pub type State { sightings: store.Table<(Text, Int), Sighting> = store.Table() }
pub State is store.Tables
pub const database = saved_state.Database<State>.new()

pub fn State.new() -> State { State {} }

pub State is saved_state.Stored {
  fn rules(_before: State, _after: State, edit _tx: saved_state.Tx) {}
}

// What became of a position. The tracker is told the case's name.
pub type Receipt = current | late | repeat | too_old | future

pub fn Receipt.is_saved(self) -> Bool { self is :current | :late | :repeat }

pub fn State.latest(self, vehicle: Str) -> Sighting? {
  @sightings.all().under(vehicle).reversed().limit(1).values().pop()
}

pub fn State.record(edit self, vehicle: Str, fix: Fix, now: Int) -> Receipt {
  // A time from the future would make every true position look delayed until then.
  if fix.time > now + max_clock_lead { return :future }
  if fix.time < now - retention { return :too_old }
  if @sightings.has((vehicle, fix.time)) { return :repeat }

  is_late = @latest(vehicle) is some(latest) and latest.fix.time > fix.time
  @sightings.insert((vehicle, fix.time), Sighting { fix })
  if is_late { :late } else { :current }
}
