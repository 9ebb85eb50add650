// Which vehicles to hold, where and for how long, so as to even out a route's gaps.
import ./board { Entry }
import ./hold
import ./hold_book { HoldBook }
import ./route { Route }

// A vehicle whose latest position is over this many seconds old gets no advice.
const max_age = 5 * 60

// Nor does one that was given a hold up to this many seconds ago.
const rest = 10 * 60

pub data Advice { vehicle: Text, minutes: Int, stop: Size }

// Whether a vehicle's gap plus its hold is at most the gap behind it less that hold.
spec fn leaves_room(entries: [Entry], vehicle: Str, minutes: Int) -> Bool {
  any own in entries {
    any behind in entries {
      own.runner.id == vehicle
        and own.gap?.seconds is some(own_gap)
        and behind.gap is some(gap)
        and gap.ahead == vehicle
        and gap.seconds is some(gap_behind)
        and own_gap + 60 * minutes <= gap_behind - 60 * minutes
    }
  }
}

// `entries` is the route's board, whose order the advice keeps.
pub fn for_board(line: Route, entries: [Entry], holds: HoldBook, now: Int) -> List<Advice> {
  // Advice never overshoots.
  claim every each in result { leaves_room(entries, each.vehicle, each.minutes) }

  // Nor is it for more minutes than HOLD would take at that stop, or for a vehicle that's held.
  claim every each in result {
    hold.is_allowed(line, each.stop, each.minutes) and not holds.is_held(each.vehicle, now)
  }

  entries.filter_map(entry => for_vehicle(line, entries, entry, holds, now))
}

fn for_vehicle(line: Route, entries: [Entry], entry: Entry, holds: HoldBook, now: Int) -> Advice? {
  runner = entry.runner
  age = now - runner.location.track.fix.time
  if age > max_age { return none }
  if holds.is_held(runner.id, now) or holds.was_held_since(runner.id, now - rest) { return none }

  own_gap = try entry.gap?.seconds
  follower = try follower_of(entries, runner.id)
  gap_behind = try follower.gap?.seconds

  // A vehicle that has passed a quiet one shows too long a gap, which is no reason to hold anyone.
  if follower_of(entries, follower.runner.id)?.gap?.seconds is none { return none }

  stop = try hold.holding_stop(line, runner.place.offset, runner.location.is_moving, age)
  minutes = min((gap_behind - own_gap) / 2 / 60, hold.limit(line, stop))
  if minutes < 1 { none } else { Advice { vehicle: runner.id, minutes, stop } }
}

fn follower_of(entries: [Entry], id: Str) -> read Entry? {
  entries.first_where(each => each.gap is some(gap) and gap.ahead == id)
}
