// The order of a route's vehicles, and the time between each and the one ahead of it.
import ./network { Network }
import ./route { Route }
import ./state { Location, State }
import ./track { jitter, Place }

// The road between two vehicles is taken to be at most this many times as slow as usual.
const max_slowdown = 4

// A moving vehicle was with one that passed its place up to this many seconds after its position.
const max_lag = 60

// A vehicle that's on the board. If it's on a detour, `place` is where it left the route.
pub data Runner { id: Text, place: Place, direction: Size, location: Location }

// A gap is measured if both vehicles were seen to pass one spot, and that time is within its limit.
// Otherwise it comes from their distance, or is unknown and has no `seconds`.
pub data Gap { ahead: Text, seconds: Int?, is_measured: Bool }

pub type Spacing = even | bunched | long_gap | unknown | at_terminus | detour | alone

pub data Entry { runner: Runner, gap: Gap?, spacing: Spacing }

// Whether a vehicle was placed on a route, or on a detour from it, in the last ten minutes.
pub spec fn is_running(saved: State, id: Str, route: Size, now: Int) -> Bool {
  saved.location(id) is some(known)
    and known.track.last_place()?.route == route
    and now - known.track.fix.time <= 10 * 60
}

// Lists a route's vehicles, direction by direction, with the leading one of each first.
pub fn entries(network: Network, saved: State, ids: [Text], route: Size, now: Int) -> List<Entry> {
  // A vehicle is shown only at its one current place, and so only on that route's board.
  claim every entry in result {
    entry.runner.place.route == route
      and saved.location(entry.runner.id) == entry.runner.location
      and entry.runner.location.track.last_place() == entry.runner.place
  }

  // Every vehicle that's running on the route is shown, and no other. Nor is one shown twice, as it
  // would be if it were in both directions.
  claim every id: Text {
    result.count(entry => entry.runner.id == id)
      == if is_running(saved, id, route, now) { ids.count(each => each == id) } else { 0 }
  }

  // Each vehicle is listed under the direction that its place is in, and they're all in order.
  claim every entry in result {
    entry.runner.direction == network.routes[route].direction_at(entry.runner.place.offset)
  }

  spec listed = result.map(entry => entry.runner)
  claim is_in_order(network.routes[route], saved, listed)
  claim is_settled(network.routes[route], saved, listed, listed.size, -1)

  // Each vehicle that's on the route has a gap, unless it's alone. Those on a detour have no part.
  spec serving = listed.filter(runner => runner.is_on_route())
  claim every entry in result {
    (entry.gap is not none) == (entry.runner.is_on_route() and serving.size > 1)
  }

  // A gap is unknown just when the vehicle's place is out of date. No other is over its limit, and
  // one that's within it is shown as it was timed.
  claim every entry in result {
    if entry.gap is some(gap) {
      is_gap_of(network.routes[route], saved, serving, entry.runner, gap)
    }
  }

  // The spacing is judged from the gap that's shown, and is unknown just when that is.
  claim every entry in result {
    (entry.spacing is :unknown) == (entry.gap is some(gap) and gap.seconds is none)
  }

  claim every entry in result {
    entry.spacing == judge(network.routes[route], entry.runner, entry.gap, serving.size)
  }

  line = network.routes[route]
  var runners = runners_on(line, route, saved, ids, now)
  put_in_order(edit runners, line, saved)
  with_gaps(line, saved, runners)
}

fn runners_on(line: Route, route: Size, saved: State, ids: [Text], now: Int) -> List<Runner> {
  claim every runner in result {
    runner.place.route == route
      and saved.location(runner.id) == runner.location
      and runner.location.track.last_place() == runner.place
      and runner.direction == line.direction_at(runner.place.offset)
  }

  claim every id: Text {
    result.count(runner => runner.id == id)
      == if is_running(saved, id, route, now) { ids.count(each => each == id) } else { 0 }
  }

  var runners = List<Runner>()
  for at, id in ids {
    invariant every other: Text {
      runners.count(runner => runner.id == other)
        == if is_running(saved, other, route, now) {
          ids[..at].count(each => each == other)
        } else {
          0
        }
    }

    location = saved.location(id) else continue
    place = location.track.last_place() else continue
    if place.route == route and location.track.is_fresh(now) {
      runners.push(Runner { id, place, direction: line.direction_at(place.offset), location })
    }
  }

  runners
}

fn Runner.is_on_route(self) -> Bool { @location.track.status is :on_route(_) }

// ## Order

// Whether a vehicle that was last seen further back along a direction is really in front. It was
// moving, and not at a terminus, and it came through that spot before the other did.
spec fn is_unseen_leader(line: Route, saved: State, runner: Runner, beyond: Runner) -> Bool {
  runner.direction == beyond.direction
    and runner.place.offset < beyond.place.offset
    and not line.is_terminus(runner.place.offset)
    and runner.location.is_moving
    and lead(line, saved, beyond, runner) is some(seconds)
    and seconds < 0
}

spec fn is_by_direction(board: [Runner]) -> Bool {
  every later in 0..board.size {
    every at in 0..later { board[at].direction <= board[later].direction }
  }
}

// Within a direction, one vehicle is above another only if it's further along, or came to the same
// spot no later, or is its unseen leader.
spec fn may_be_above(line: Route, saved: State, upper: Runner, lower: Runner) -> Bool {
  upper.place.offset > lower.place.offset
    or (upper.place.offset == lower.place.offset
      and arrival_time(saved, upper) <= arrival_time(saved, lower))
    or is_unseen_leader(line, saved, upper, lower)
}

// An unseen leader may also be above a vehicle that's on a detour, on its way to the one it leads.
spec fn is_in_order(line: Route, saved: State, board: [Runner]) -> Bool {
  is_by_direction(board) and every later in 0..board.size {
    every at in 0..later {
      board[at].direction != board[later].direction
        or may_be_above(line, saved, board[at], board[later])
        or (not board[later].is_on_route()
          and any led in board { is_unseen_leader(line, saved, board[at], led) })
    }
  }
}

// Whether none of the first `count` vehicles is next behind one that it leads. Those on a detour
// are left out, and so is the one at `skip`.
spec fn is_settled(line: Route, saved: State, board: [Runner], count: Int, skip: Int) -> Bool {
  every later in 0..min(count, board.size) {
    every at in 0..later {
      if at != skip
          and later != skip
          and board[at].is_on_route()
          and board[later].is_on_route()
          and is_unseen_leader(line, saved, board[later], board[at]) {
        any between in at + 1..later { between != skip and board[between].is_on_route() }
      }
    }
  }
}

// Puts the vehicle that's furthest along each direction first. Positions differ in age, so one that
// was last seen further back may really be in front.
fn put_in_order(edit runners: List<Runner>, line: Route, saved: State) {
  claim is_permutation(runners, old runners)
  claim is_in_order(line, saved, runners)
  claim is_settled(line, saved, runners, runners.size, -1)

  runners.sort_by(runner => (runner.direction, -runner.place.offset, arrival_time(saved, runner)))
  for next in 1..runners.size {
    // Those before `next` are in their final order among themselves, and it's moved up to its turn.
    invariant is_settled(line, saved, runners, next, -1)

    var at = next
    while at > 0 and moves_up(line, saved, runners[at], runners[..at]) {
      invariant is_in_order(line, saved, runners)
      invariant is_settled(line, saved, runners, next + 1, at)
      invariant every passed in at + 1..=next {
        not runners[passed].is_on_route() or runners[at].place.offset < runners[passed].place.offset
      }

      runners.swap(at - 1, at)
      at -= 1
    }
  }
}

// Whether a vehicle belongs in front of the last of those `above` it. One that's on a detour
// doesn't hold it back from the next one up, since it would then have a part in their gaps.
fn moves_up(line: Route, saved: State, runner: Runner, above: [Runner]) -> Bool {
  last = above[above.size - 1]
  came_through_first(line, saved, runner, last)
    or (not last.is_on_route()
      and above.last_where(each => each.is_on_route()) is some(next)
      and came_through_first(line, saved, runner, next))
}

// When the vehicle was first seen at its place, which gives its turn in a queue there.
fn arrival_time(saved: State, runner: Runner) -> Int {
  var time = runner.location.track.fix.time
  saved.walk_back(runner.id, each => {
    is_there = each.track.last_place() == runner.place
    if is_there { time = each.track.fix.time }
    is_there
  })

  time
}

// Whether a vehicle drove through its last known place before another, which is beyond it, got
// there. One that was standing there has more likely been overtaken.
fn came_through_first(line: Route, saved: State, runner: Runner, beyond: Runner) -> Bool {
  claim result == is_unseen_leader(line, saved, runner, beyond)

  runner.direction == beyond.direction
    and runner.place.offset < beyond.place.offset
    and not line.is_terminus(runner.place.offset)
    and runner.location.is_moving
    and lead(line, saved, beyond, runner) is some(seconds)
    and seconds < 0
}

// ## Gaps

// A gap may last for as long as the follower's position is the newer, and then for as long as it
// takes to drive the `metres` between the two at a quarter of the usual speed.
spec fn is_within_limit(line: Route, ahead: Runner, runner: Runner, metres: Int, gap: Int) -> Bool {
  newer_by = runner.location.track.fix.time - ahead.location.track.fix.time
  driving = if newer_by > 0 { gap - newer_by } else { gap }
  driving * line.usual_speed * 1000 <= 4 * metres.abs() * 3600
}

// Whether one vehicle of a board is further round the circuit than another.
spec fn is_in_front(board: [Runner], one: Int, other: Int) -> Bool {
  0 <= one < board.size
    and 0 <= other < board.size
    and (board[one].direction > board[other].direction
      or (board[one].direction == board[other].direction and one < other))
}

// A vehicle follows the nearest one that's in front of it. If none is, it follows the hindmost.
spec fn follows(board: [Runner], at: Int, ahead: Int) -> Bool {
  0 <= ahead < board.size and every other in 0..board.size {
    if is_in_front(board, ahead, at) {
      not (is_in_front(board, ahead, other) and is_in_front(board, other, at))
    } else {
      not is_in_front(board, other, at) and not is_in_front(board, ahead, other)
    }
  }
}

// The leader of a direction follows the last vehicle of the next one that has any.
fn find_followed(serving: [Runner], at: Size) -> Size {
  claim if is_by_direction(serving) { follows(serving, at, result) }

  own = serving[at].direction
  if at > 0 and serving[at - 1].direction == own { return at - 1 }
  next = serving.first_where(each => each.direction > own)?.direction else serving[0].direction
  serving.find_last_where(each => each.direction == next) else panic("that direction has a vehicle")
}

// A timed gap is kept exactly if it's within its limit, and is otherwise cut to that. One that
// couldn't be timed is the drive at the usual speed. Only the first counts as measured, and none is
// negative or over its limit.
spec fn is_as_timed(
  line: Route,
  saved: State,
  ahead: Runner,
  runner: Runner,
  metres: Int,
  gap: Gap,
) -> Bool {
  gap.seconds is some(seconds)
    and seconds >= 0
    and is_within_limit(line, ahead, runner, metres, seconds)
    and match time_gap(line, saved, ahead, runner, metres) {
      some(timed) => if is_within_limit(line, ahead, runner, metres, timed) {
        gap.is_measured and seconds == timed
      } else {
        not gap.is_measured and not is_within_limit(line, ahead, runner, metres, seconds + 1)
      }
      none => not gap.is_measured and seconds == metres.abs() * 3600 / (line.usual_speed * 1000)
    }
}

// Whether a vehicle was moving, and not at a terminus, and the one ahead was seen to pass its place
// over a minute later. It has then most likely driven on, and nothing says how far.
spec fn is_out_of_date(line: Route, saved: State, ahead: Runner, runner: Runner) -> Bool {
  runner.location.is_moving
    and not line.is_terminus(runner.place.offset)
    and lag(line, saved, ahead, runner) is some(seconds)
    and seconds > 60
}

// Whether this is the gap from a vehicle to the one that it follows, of those that are `serving`.
spec fn is_gap_of(line: Route, saved: State, serving: [Runner], runner: Runner, gap: Gap) -> Bool {
  any at in 0..serving.size {
    any ahead_at in 0..serving.size {
      ahead = serving[ahead_at]
      lap = if is_in_front(serving, ahead_at, at) { 0 } else { line.length }
      metres = ahead.place.offset + lap - runner.place.offset
      serving[at].id == runner.id
        and follows(serving, at, ahead_at)
        and gap.ahead == ahead.id
        and if is_out_of_date(line, saved, ahead, runner) {
          gap.seconds is none
        } else {
          Int.min_value() <= metres <= Int.max_value()
            and is_as_timed(line, saved, ahead, runner, metres, gap)
        }
    }
  }
}

fn with_gaps(line: Route, saved: State, runners: [Runner]) -> List<Entry> {
  claim result.map(entry => entry.runner) == runners

  spec on_route = runners.filter(runner => runner.is_on_route())
  claim every entry in result {
    (entry.gap is not none)
        == (on_route.size > 1 and any each in on_route { each.id == entry.runner.id })
      and entry.spacing == judge(line, entry.runner, entry.gap, on_route.size)
  }

  claim every entry in result {
    if entry.gap is some(gap) and is_by_direction(runners) {
      is_gap_of(line, saved, on_route, entry.runner, gap)
    }
  }

  serving = runners.filter(runner => runner.is_on_route())
  runners.map(runner => {
    gap = gap_ahead(line, saved, serving, runner)
    Entry { runner, gap, spacing: judge(line, runner, gap, serving.size) }
  })
}

// `serving` has the vehicles that are on the route, in the board's order.
fn gap_ahead(line: Route, saved: State, serving: [Runner], runner: Runner) -> Gap? {
  claim (result is not none) == (serving.size > 1 and any each in serving { each.id == runner.id })
  claim if result is some(gap) and is_by_direction(serving) {
    is_gap_of(line, saved, serving, runner, gap)
  }

  at = try serving.find_where(each => each.id == runner.id)
  if serving.size == 1 { return none }
  ahead_at = find_followed(serving, at)
  ahead = serving[ahead_at]
  if runner.location.is_moving
      and not line.is_terminus(runner.place.offset)
      and lag(line, saved, ahead, runner) is some(seconds)
      and seconds > max_lag {
    return Gap { ahead: ahead.id, seconds: none, is_measured: false }
  }

  // The vehicle that's furthest round the circuit follows one that's on the next lap.
  is_next_lap = (ahead.direction, at) < (serving[at].direction, ahead_at)
  metres = ahead.place.offset - runner.place.offset + if is_next_lap { line.length } else { 0 }
  timed = time_gap(line, saved, ahead, runner, metres) else return Gap {
    ahead: ahead.id,
    seconds: line.usual_seconds(metres.abs()),
    is_measured: false,
  }

  limit_gap(line, ahead, runner, metres, timed)
}

// The seconds between two vehicles at a spot that both were seen to pass, if there is one.
fn time_gap(line: Route, saved: State, ahead: Runner, runner: Runner, metres: Int) -> Int? {
  if metres >= line.length { return none }
  seconds = if metres < 0 {
    -(try lead(line, saved, runner, ahead))
  } else {
    try lead(line, saved, ahead, runner)
  }

  // It's negative if this one stood there as the other went by, so that they were together.
  max(seconds, 0)
}

// A timed gap goes on growing while the follower stands, even if the vehicle ahead stands just in
// front of it. So their distance limits it, allowing for that one to have driven on unseen.
fn limit_gap(line: Route, ahead: Runner, runner: Runner, metres: Int, timed: Int) -> Gap {
  // A gap that's within its limit is exactly as it was timed, and any other is cut to the limit.
  claim result.is_measured == is_within_limit(line, ahead, runner, metres, timed)
  claim result.seconds is some(seconds)
    and if result.is_measured {
      seconds == timed
    } else {
      not is_within_limit(line, ahead, runner, metres, seconds + 1)
    }

  newer_by = max(runner.location.track.fix.time - ahead.location.track.fix.time, 0)
  limit = line.usual_seconds(max_slowdown * metres.abs()) + newer_by
  Gap { ahead: ahead.id, seconds: min(timed, limit), is_measured: timed <= limit }
}

// How many seconds before `behind` was at its place `beyond` passed there. Returns none unless
// `beyond` was seen to drive through that place on its way to where it is now.
fn lead(line: Route, saved: State, beyond: Runner, behind: Runner) -> Int? {
  var metres_left = line.ahead(behind.place.offset, beyond.place.offset)
  var passed: Int? = none
  saved.walk_back(beyond.id, each => {
    place = each.track.last_place() else return false
    metres = line.ahead(behind.place.offset, place.offset)

    // The distance grows if the vehicle skipped the place. Its lap before that doesn't count.
    if place.route != behind.place.route or metres > metres_left + jitter { return false }
    metres_left = metres
    if each.leg is some(leg) and metres <= leg.metres {
      passed = leg.time_at(metres, each.track.fix.time)
    }

    passed is none
  })

  behind.location.track.fix.time - try passed
}

// How many seconds after a vehicle's latest position `other` was last seen to drive on from that
// place. Unlike `lead`, this counts wherever `other` has gone since, and not while it's still
// there.
fn lag(line: Route, saved: State, other: Runner, runner: Runner) -> Int? {
  since = runner.location.track.fix.time
  var passed: Int? = none
  saved.walk_back(other.id, each => {
    if each.track.fix.time <= since { return false }
    if each.leg is some(leg) and each.track.status is :on_route(end) {
      metres = line.ahead(runner.place.offset, end.offset)
      if end.route == runner.place.route and 0 < metres <= leg.metres {
        passed = leg.time_at(metres, each.track.fix.time)
      }
    }

    passed is none
  })

  (try passed) - since
}

// Compares a gap with the one that `count` vehicles would have if they were spread evenly.
fn judge(line: Route, runner: Runner, gap: Gap?, count: Size) -> Spacing {
  if not runner.is_on_route() { return :detour }
  if gap is none { return :alone }
  seconds = gap?.seconds else return :unknown
  lap_seconds = line.usual_seconds(line.length)
  if 2 * seconds * count > 3 * lap_seconds { return :long_gap }

  // Vehicles that queue for passengers aren't a bunch.
  if line.is_terminus(runner.place.offset) { return :at_terminus }
  if 4 * seconds * count < lap_seconds { :bunched } else { :even }
}

// Under the limit, a dispatcher is never told to hurry a vehicle that's close behind one that has
// reported as recently. Close is within a quarter of the distance that they'd have if spread
// evenly.
pub proof fn close_is_never_a_long_gap(
  line: Route,
  ahead: Runner,
  runner: Runner,
  metres: Size,
  gap: Gap,
  seconds: Int,
  count: Size,
) {
  require gap.seconds == seconds and is_within_limit(line, ahead, runner, metres, seconds)
  require ahead.location.track.fix.time >= runner.location.track.fix.time
  require 4 * metres * count <= line.length
  claim judge(line, runner, gap, count) is not :long_gap

  prove seconds * line.usual_speed * 1000 <= 4 * metres * 3600
  prove seconds * count * (line.usual_speed * 1000) <= line.length * 3600
}
