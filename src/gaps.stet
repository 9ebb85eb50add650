// The time between a vehicle and the one ahead of it, and whether that's too short or too long.
import ./route { Route }
import ./runner { Runner }
import ./running_order { is_by_direction }
import ./state { State }

// The road between two vehicles is taken to be at most this many times as slow as usual.
const max_slowdown = 4

// A moving vehicle was with one that passed its place up to this many seconds after its position.
const max_seconds_together = 60

// A gap is measured if both vehicles were seen to pass one spot, and that time is within its limit.
// Otherwise it comes from their distance, or is unknown and has no `seconds`.
pub data Gap { ahead: Text, seconds: Int?, is_measured: Bool }

pub type Spacing = even | bunched | long_gap | unknown | at_terminus | detour | alone

// A gap may last for as long as the follower's position is the newer, and then for as long as it
// takes to drive the `metres` between the two at a quarter of the usual speed.
spec fn is_within_limit(line: Route, ahead: Runner, runner: Runner, metres: Int, gap: Int) -> Bool {
  newer_by = runner.location.track.fix.time - ahead.location.track.fix.time
  driving = if newer_by > 0 { gap - newer_by } else { gap }
  driving * line.usual_speed * 1000 <= 4 * metres.abs() * 3600
}

// Whether one vehicle of a board is further round the circuit than another.
spec fn is_in_front(board: [Runner], one: Int, other: Int) -> Bool {
  0 <= one < board.size
    and 0 <= other < board.size
    and (board[one].direction > board[other].direction
      or (board[one].direction == board[other].direction and one < other))
}

// A vehicle follows the nearest one that's in front of it. If none is, it follows the hindmost.
spec fn follows(board: [Runner], at: Int, ahead: Int) -> Bool {
  0 <= ahead < board.size and every other in 0..board.size {
    if is_in_front(board, ahead, at) {
      not (is_in_front(board, ahead, other) and is_in_front(board, other, at))
    } else {
      not is_in_front(board, other, at) and not is_in_front(board, ahead, other)
    }
  }
}

// The leader of a direction follows the last vehicle of the next one that has any.
fn find_followed(serving: [Runner], at: Size) -> Size {
  claim if is_by_direction(serving) { follows(serving, at, result) }

  own = serving[at].direction
  if at > 0 and serving[at - 1].direction == own { return at - 1 }
  next = serving.first_where(each => each.direction > own)?.direction else serving[0].direction
  serving.find_last_where(each => each.direction == next) else panic("that direction has a vehicle")
}

// A timed gap is kept exactly if it's within its limit, and is otherwise cut to that. One that
// couldn't be timed is the drive at the usual speed. Only the first counts as measured, and none is
// negative or over its limit.
spec fn is_as_timed(
  line: Route,
  saved: State,
  ahead: Runner,
  runner: Runner,
  metres: Int,
  gap: Gap,
) -> Bool {
  gap.seconds is some(seconds)
    and seconds >= 0
    and is_within_limit(line, ahead, runner, metres, seconds)
    and match time_gap(line, saved, ahead, runner, metres) {
      some(timed) => if is_within_limit(line, ahead, runner, metres, timed) {
        gap.is_measured and seconds == timed
      } else {
        not gap.is_measured and not is_within_limit(line, ahead, runner, metres, seconds + 1)
      }
      none => not gap.is_measured and seconds == metres.abs() * 3600 / (line.usual_speed * 1000)
    }
}

// Whether a vehicle was moving, and not at a terminus, and the one ahead was seen to pass its place
// over a minute later. It has then most likely driven on, and nothing says how far.
spec fn is_out_of_date(line: Route, saved: State, ahead: Runner, runner: Runner) -> Bool {
  seen = runner.location.track.fix.time
  runner.location.is_moving
    and not line.is_terminus(runner.place.offset)
    and ahead.passed_since(line, saved, runner.place, seen) is some(passed)
    and passed - seen > 60
}

// Whether this is the gap from a vehicle to the one that it follows, of those that are `serving`.
pub spec fn is_gap_of(
  line: Route,
  saved: State,
  serving: [Runner],
  runner: Runner,
  gap: Gap,
) -> Bool {
  any at in 0..serving.size {
    any ahead_at in 0..serving.size {
      ahead = serving[ahead_at]
      lap = if is_in_front(serving, ahead_at, at) { 0 } else { line.length }
      metres = ahead.place.offset + lap - runner.place.offset
      serving[at].id == runner.id
        and follows(serving, at, ahead_at)
        and gap.ahead == ahead.id
        and if is_out_of_date(line, saved, ahead, runner) {
          gap.seconds is none
        } else {
          Int.min_value() <= metres <= Int.max_value()
            and is_as_timed(line, saved, ahead, runner, metres, gap)
        }
    }
  }
}

// `serving` has the vehicles that are on the route, in the board's order.
pub fn gap_ahead(line: Route, saved: State, serving: [Runner], runner: Runner) -> Gap? {
  claim (result is not none) == (serving.size > 1 and any each in serving { each.id == runner.id })
  claim if result is some(gap) and is_by_direction(serving) {
    is_gap_of(line, saved, serving, runner, gap)
  }

  at = try serving.find_where(each => each.id == runner.id)
  if serving.size == 1 { return none }
  ahead_at = find_followed(serving, at)
  ahead = serving[ahead_at]
  seen = runner.location.track.fix.time
  if runner.location.is_moving
      and not line.is_terminus(runner.place.offset)
      and ahead.passed_since(line, saved, runner.place, seen) is some(passed)
      and passed - seen > max_seconds_together {
    return Gap { ahead: ahead.id, seconds: none, is_measured: false }
  }

  // The vehicle that's furthest round the circuit follows one that's on the next lap.
  is_next_lap = (ahead.direction, at) < (serving[at].direction, ahead_at)
  metres = ahead.place.offset - runner.place.offset + if is_next_lap { line.length } else { 0 }
  timed = time_gap(line, saved, ahead, runner, metres) else return Gap {
    ahead: ahead.id,
    seconds: line.usual_seconds(metres.abs()),
    is_measured: false,
  }

  limit_gap(line, ahead, runner, metres, timed)
}

// The seconds between two vehicles at a spot that both were seen to pass, if there is one.
fn time_gap(line: Route, saved: State, ahead: Runner, runner: Runner, metres: Int) -> Int? {
  if metres >= line.length { return none }

  // The spot is the place of whichever was last seen further back.
  seconds = if metres < 0 {
    (try runner.passed_on_its_way(line, saved, ahead.place)) - ahead.location.track.fix.time
  } else {
    runner.location.track.fix.time - try ahead.passed_on_its_way(line, saved, runner.place)
  }

  // It's negative if this one stood there as the other went by, so that they were together.
  max(seconds, 0)
}

// A timed gap goes on growing while the follower stands, even if the vehicle ahead stands just in
// front of it. So their distance limits it, allowing for that one to have driven on unseen.
fn limit_gap(line: Route, ahead: Runner, runner: Runner, metres: Int, timed: Int) -> Gap {
  // A gap that's within its limit is exactly as it was timed, and any other is cut to the limit.
  claim result.is_measured == is_within_limit(line, ahead, runner, metres, timed)
  claim result.seconds is some(seconds)
    and if result.is_measured {
      seconds == timed
    } else {
      not is_within_limit(line, ahead, runner, metres, seconds + 1)
    }

  newer_by = max(runner.location.track.fix.time - ahead.location.track.fix.time, 0)
  limit = line.usual_seconds(max_slowdown * metres.abs()) + newer_by
  Gap { ahead: ahead.id, seconds: min(timed, limit), is_measured: timed <= limit }
}

// Compares a gap with the one that `count` vehicles would have if they were spread evenly.
pub fn judge(line: Route, runner: Runner, gap: Gap?, count: Size) -> Spacing {
  if not runner.is_on_route() { return :detour }
  if gap is none { return :alone }
  seconds = gap?.seconds else return :unknown
  lap_seconds = line.usual_seconds(line.length)
  if 2 * seconds * count > 3 * lap_seconds { return :long_gap }

  // Vehicles that queue for passengers aren't a bunch.
  if line.is_terminus(runner.place.offset) { return :at_terminus }
  if 4 * seconds * count < lap_seconds { :bunched } else { :even }
}

// Under the limit, a dispatcher is never told to hurry a vehicle that's close behind one that has
// reported as recently. Close is within a quarter of the distance that they'd have if spread
// evenly.
pub proof fn close_is_never_a_long_gap(
  line: Route,
  ahead: Runner,
  runner: Runner,
  metres: Size,
  gap: Gap,
  seconds: Int,
  count: Size,
) {
  require gap.seconds == seconds and is_within_limit(line, ahead, runner, metres, seconds)
  require ahead.location.track.fix.time >= runner.location.track.fix.time
  require 4 * metres * count <= line.length
  claim judge(line, runner, gap, count) is not :long_gap

  prove seconds * line.usual_speed * 1000 <= 4 * metres * 3600
  prove seconds * count * (line.usual_speed * 1000) <= line.length * 3600
}
