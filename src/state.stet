// The saved state. Each vehicle has a *trail* of sightings, in the order of their own times, and
// one current *location*. This file has the tables, their rules and the plain lookups, and each
// part in state/ has one job that's done with them.
part state/recording, state/revision, state/history, state/confirming, state/last_service
part state/hold_lifecycle, state/forgetting

import server/saved_state
import server/store
import ./confirmation { Confirmation, ConfirmationBook }
import ./hold { Ending, Hold, Review }
import ./hold_book { HoldBook }
import ./network { Network }
import ./refusal { Refusal }
import ./route { Route }
import ./sighting { Call, Outcome, Sighting, Visit }
import ./track { Departure, Fix, Move, Place, Track }

// How long a sighting, a hold or a confirmation is kept, in seconds.
pub const retention = 4 * 3600

// How far back dispatchers can see. It's less than `retention` by more than any leg lasts, so a
// delayed position is never too old to correct what they're shown.
pub const window = 3 * 3600

// What a vehicle's newest position showed when it arrived.
pub data Location { track: Track, is_moving: Bool }

data SightingIndexes {
  alert_time: store.Index<Int>,
  service: store.Index<(Int, Int, Int)>,  // The route, the stop, and when it was served.
}

SightingIndexes is store.Indexes<(Text, Int), Sighting> {
  fn add_keys(edit self, _key: (Text, Int), row: Sighting) {
    if row.alert is not none { @alert_time.add(row.track.fix.time) }
    for visit in row.visits {
      if visit.outcome is :served { @service.add((visit.route, visit.stop, visit.time)) }
    }
  }
}

// A location's key is its vehicle, and a sighting's is its vehicle and its time.
pub type State {
  locations: store.Table<Text, Location> = store.Table(),
  sightings: store.Table<(Text, Int), Sighting, store.InMemory, SightingIndexes> = store.Table(),
  pub readonly holds: HoldBook = HoldBook(),
  confirmations: ConfirmationBook = ConfirmationBook(),

  // Stands for the routes whose numbers and offsets the rows hold.
  pub readonly routes_hash: Text = "",
}

pub State is store.Tables
pub const database = saved_state.Database<State>.new()

pub fn State.new() -> State { State {} }

pub State is saved_state.Stored {
  // This runs after every change, and nothing is saved if a rule is broken.
  fn rules(before: State, after: State, edit tx: saved_state.Tx) {
    only_moves_on = after.locations.all_changes(before.locations, (_, was, now) => {
      was is not some(earlier) or (now is some(later) and earlier.may_become(later))
    })

    kept_moves_on = tx.keeps_rule("only a newer position moves a vehicle", only_moves_on)
    proved require kept_moves_on

    legs_are_unbroken = after.sightings.all_changes(before.sightings, (key, _, row) => {
      row is none or after.has_unbroken_legs(key.0, key.1)
    })

    tx.guard_rule("stops are counted only between consecutive positions", legs_are_unbroken)

    opens_only_new = after.holds.opens_only_new_holds(before.holds)
    kept_opens_only_new =
      tx.keeps_rule("a hold opens once, and never beside another", opens_only_new)
    proved require kept_opens_only_new

    kept_endings = tx.keeps_rule("a hold ends once", after.holds.keeps_endings(before.holds))
    proved require kept_endings
  }
}

// Without a newer position, a vehicle can only lose its place, as it does if the routes change.
fn Location.may_become(self, next: Location) -> Bool {
  next.track.fix.time > @track.fix.time
    or (next.track.fix == @track.fix and next.track.status is :unplaced)
}

// Whether the legs into and out of a sighting each begin at the position just before their end.
fn State.has_unbroken_legs(self, vehicle: Str, time: Int) -> Bool {
  if @first_after(vehicle, time)?.leg is some(out) and out.since != time { return false }
  into = @sightings.get((vehicle, time))?.leg else return true
  @last_before(vehicle, time)?.track.fix.time == into.since
}

// Whether every location and sighting is as it was. Places, gaps and waits come from those.
pub spec fn State.has_positions_of(self, was: State) -> Bool {
  identical(@locations, was.locations) and identical(@sightings, was.sightings)
}

// ## Lookups

pub fn State.location(self, vehicle: Str) -> Location? { @locations.get(vehicle) }

// A vehicle's sightings from a time on, the oldest first.
pub fn State.trail(self, vehicle: Str, since: Int) -> List<Sighting> {
  @sightings.all().under(vehicle).from((vehicle, since)).values()
}

// Visits a vehicle's sightings, the newest first, for as long as `visit` returns true.
pub fn State.walk_back(self, vehicle: Str, visit: fn(Sighting) -> Bool) {
  for row in @sightings.all().under(vehicle).reversed() {
    if not visit(row.value()) { return }
  }
}

fn State.last_before(self, vehicle: Str, time: Int) -> Sighting? {
  @sightings.all().under(vehicle).before((vehicle, time)).reversed().limit(1).values().pop()
}

fn State.first_after(self, vehicle: Str, time: Int) -> Sighting? {
  @sightings.all().under(vehicle).after((vehicle, time)).limit(1).values().pop()
}
