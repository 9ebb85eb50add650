// The order of a route's vehicles.
import ./route { Route }
import ./runner { Runner }
import ./state { State }

// Whether a vehicle that was last seen further back along a direction is really in front. It was
// moving, and not at a terminus, and it came through that spot before the other did.
spec fn is_unseen_leader(line: Route, saved: State, runner: Runner, beyond: Runner) -> Bool {
  runner.direction == beyond.direction
    and runner.place.offset < beyond.place.offset
    and not line.is_terminus(runner.place.offset)
    and runner.location.is_moving
    and beyond.passed_on_its_way(line, saved, runner.place) is some(passed)
    and passed > runner.location.track.fix.time
}

pub spec fn is_by_direction(board: [Runner]) -> Bool {
  every later in 0..board.size {
    every at in 0..later { board[at].direction <= board[later].direction }
  }
}

// Within a direction, one vehicle is above another only if it's further along, or came to the same
// spot no later, or is its unseen leader.
spec fn may_be_above(line: Route, saved: State, upper: Runner, lower: Runner) -> Bool {
  upper.place.offset > lower.place.offset
    or (upper.place.offset == lower.place.offset
      and arrival_time(saved, upper) <= arrival_time(saved, lower))
    or is_unseen_leader(line, saved, upper, lower)
}

// An unseen leader may also be above a vehicle that's on a detour, on its way to the one it leads.
pub spec fn is_in_order(line: Route, saved: State, board: [Runner]) -> Bool {
  is_by_direction(board) and every later in 0..board.size {
    every at in 0..later {
      board[at].direction != board[later].direction
        or may_be_above(line, saved, board[at], board[later])
        or (not board[later].is_on_route()
          and any led in board { is_unseen_leader(line, saved, board[at], led) })
    }
  }
}

// Whether no vehicle is next behind one that it leads. Those on a detour are left out.
pub spec fn is_settled(line: Route, saved: State, board: [Runner]) -> Bool {
  is_settled_so_far(line, saved, board, board.size, none)
}

// The same of the first `count` vehicles, without any at `moving`, which is still on its way up.
spec fn is_settled_so_far(
  line: Route,
  saved: State,
  board: [Runner],
  count: Int,
  moving: Int?,
) -> Bool {
  every later in 0..min(count, board.size) {
    every at in 0..later {
      if at != moving
          and later != moving
          and board[at].is_on_route()
          and board[later].is_on_route()
          and is_unseen_leader(line, saved, board[later], board[at]) {
        any between in at + 1..later { between != moving and board[between].is_on_route() }
      }
    }
  }
}

// Puts the vehicle that's furthest along each direction first. Positions differ in age, so one that
// was last seen further back may really be in front.
pub fn put_in_order(edit runners: List<Runner>, line: Route, saved: State) {
  claim is_permutation(runners, old runners)
  claim is_in_order(line, saved, runners)
  claim is_settled(line, saved, runners)

  runners.sort_by(runner => (runner.direction, -runner.place.offset, arrival_time(saved, runner)))
  for next in 1..runners.size {
    // Those before `next` are in their final order among themselves, and it's moved up to its turn.
    invariant is_settled_so_far(line, saved, runners, next, moving: none)

    var at = next
    while at > 0 and moves_up(line, saved, runners[at], runners[..at]) {
      invariant is_in_order(line, saved, runners)
      invariant is_settled_so_far(line, saved, runners, next + 1, moving: at)
      invariant every passed in at + 1..=next {
        not runners[passed].is_on_route() or runners[at].place.offset < runners[passed].place.offset
      }

      runners.swap(at - 1, at)
      at -= 1
    }
  }
}

// Whether a vehicle belongs in front of the last of those `above` it. One that's on a detour
// doesn't hold it back from the next one up, since it would then have a part in their gaps.
fn moves_up(line: Route, saved: State, runner: Runner, above: [Runner]) -> Bool {
  last = above[above.size - 1]
  came_through_first(line, saved, runner, last)
    or (not last.is_on_route()
      and above.last_where(each => each.is_on_route()) is some(next)
      and came_through_first(line, saved, runner, next))
}

// When the vehicle was first seen at its place, which gives its turn in a queue there.
fn arrival_time(saved: State, runner: Runner) -> Int {
  var time = runner.location.track.fix.time
  saved.walk_back(runner.id, each => {
    is_there = each.track.last_place() == runner.place
    if is_there { time = each.track.fix.time }
    is_there
  })

  time
}

// Whether a vehicle drove through its last known place before another, which is beyond it, got
// there. One that was standing there has more likely been overtaken.
fn came_through_first(line: Route, saved: State, runner: Runner, beyond: Runner) -> Bool {
  claim result == is_unseen_leader(line, saved, runner, beyond)

  runner.direction == beyond.direction
    and runner.place.offset < beyond.place.offset
    and not line.is_terminus(runner.place.offset)
    and runner.location.is_moving
    and beyond.passed_on_its_way(line, saved, runner.place) is some(passed)
    and passed > runner.location.track.fix.time
}
