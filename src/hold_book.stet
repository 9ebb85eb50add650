// The saved holds. A vehicle has room for one that's open, which is moved to another table as it
// ends, and never comes back.
import server/store
import ./hold { Ending, Hold }
import ./network { Network }
import ./track { Track }

data Ended { hold: Hold, ending: Ending }

data EndedIndexes { vehicle: store.Index<(Text, Int)> }  // The vehicle, and when it was given.

EndedIndexes is store.Indexes<(Int, Int), Ended> {
  fn add_keys(edit self, _key: (Int, Int), row: Ended) {
    @vehicle.add((row.hold.vehicle, row.hold.given))
  }
}

// An open hold's key is its vehicle. An ended one's is when it was given, and its number.
pub type HoldBook {
  open: store.Table<Text, Hold> = store.Table(),
  ended: store.Table<(Int, Int), Ended, store.InMemory, EndedIndexes> = store.Table(),
  pub readonly next_number: Int = 0,
}

pub HoldBook is store.Tables

pub fn HoldBook.new() -> HoldBook { HoldBook {} }

// Whether a change opened only holds that had never been given, each in its own vehicle's room, and
// in place of none that hasn't ended.
pub fn HoldBook.opens_only_new_holds(self, before: HoldBook) -> Bool {
  @next_number >= before.next_number and @open.all_changes(before.open, (vehicle, was, now) => {
    now is not some(hold)
      or (hold.vehicle == vehicle
        and before.next_number <= hold.number < @next_number
        and (was is not some(earlier) or @ended.has((earlier.given, earlier.number))))
  })
}

// Whether a change left each hold that had ended as it was, unless it removed it.
pub fn HoldBook.keeps_endings(self, before: HoldBook) -> Bool {
  @ended.all_changes(before.ended, (_, was, now) => was is none or now is none)
}

// The vehicle's hold that has no saved ending, though it may have lapsed.
pub spec fn HoldBook.unended(self, vehicle: Str) -> Hold? { @open.row(vehicle) }

pub fn HoldBook.is_held(self, vehicle: Str, now: Int) -> Bool {
  claim result == (@unended(vehicle) is some(hold) and now - hold.given <= 30 * 60)

  @open.get(vehicle) is some(hold) and not hold.has_lapsed(now)
}

// Whether a vehicle was given any hold from a time on, whatever became of it.
pub fn HoldBook.was_held_since(self, vehicle: Str, since: Int) -> Bool {
  (@open.get(vehicle) is some(hold) and hold.given >= since)
    or @ended.all_by(it => it.vehicle).under(vehicle).from((vehicle, since)).limit(1).count() > 0
}

// The holds that were given from a time on, the latest first. One with no ending is open.
pub fn HoldBook.given_since(self, since: Int, now: Int) -> List<(Hold, Ending?)> {
  var found = List<(Hold, Ending?)>()
  for row in @ended.all().from(since).values() { found.push((row.hold, row.ending)) }
  for hold in @open.all().values() {
    if hold.given >= since {
      found.push((hold, if hold.has_lapsed(now) { :lapsed } else { none }))
    }
  }

  found.sort_by_int(((hold, _)) => -hold.number)
  found
}

// Call `lapse` first, since a hold keeps its vehicle's room until its ending is saved.
pub fn HoldBook.add(edit self, hold: Hold) {
  require hold.number == @next_number

  @open.insert(hold.vehicle, hold)
  @next_number += 1
}

// Ends a vehicle's hold if it's too old.
pub fn HoldBook.lapse(edit self, vehicle: Str, now: Int) {
  if @open.get(vehicle) is some(hold) and hold.has_lapsed(now) { @end(vehicle, hold, :lapsed) }
}

// The vehicles whose holds have lapsed, but aren't yet saved as such.
pub fn HoldBook.overdue(self, now: Int) -> List<Text> {
  @open.all()
    .to_list()
    .filter_map(((vehicle, hold)) => if hold.has_lapsed(now) { vehicle } else { none })
}

pub fn HoldBook.lapse_all(edit self, now: Int) {
  for vehicle in @overdue(now) {
    invariant every key: (Int, Int) {
      if (old @ended).row(key) is some(was) { @ended.row(key) == was }
    }

    @lapse(vehicle, now)
  }
}

// Returns false if the vehicle has no open hold.
pub fn HoldBook.release(edit self, vehicle: Str, now: Int) -> Bool {
  @lapse(vehicle, now)
  hold = @open.get(vehicle) else return false
  @end(vehicle, hold, :released(now))
  true
}

// Ends a vehicle's hold if its new location is on a route, and outside the hold's stretch.
pub fn HoldBook.follow(edit self, network: Network, vehicle: Str, latest: Track, now: Int) {
  @lapse(vehicle, now)
  hold = @open.get(vehicle) else return
  if latest.status is :on_route(place)
      and not hold.is_on_stretch(network.routes[hold.from.route], place) {
    @end(vehicle, hold, :moved_on(latest.fix.time))
  }
}

fn HoldBook.end(edit self, vehicle: Str, hold: Hold, ending: Ending) {
  @open.remove(vehicle)
  @ended.insert((hold.given, hold.number), Ended { hold, ending })
}

// Removes up to `limit` of those that were given before a time, and returns how many.
pub fn HoldBook.forget_before(edit self, time: Int, limit: Int) -> Int {
  var removed = 0
  for (vehicle, hold) in @open.all().to_list() {
    if hold.given < time and removed < limit {
      @open.remove(vehicle)
      removed += 1
    }
  }

  keys = @ended.all().before(time).limit(limit - removed).keys()
  for key in keys { @ended.remove(key) }
  removed + keys.size
}

pub fn HoldBook.is_empty(self) -> Bool { @open.size() == 0 and @ended.size() == 0 }
