// What a vehicle skipped, which is the part of its route from its last place to where its leg
// begins. The stops there are bypassed, whether or not an alert is raised.
import ./route { Route }
import ./track { Fix, jitter, max_silence, Place, Track }

// Coming back this many metres behind where it left is a trip round the block, and skips nothing.
pub const max_step_back = 500

// A detour that begins or ends within this many metres of a terminus doesn't make a turn early.
const terminus_zone = 300

pub type Cause =
  | turned_early
  | went_round  // It took a detour or a shortcut.
  | wrong_pass  // It wasn't seen to leave the line, but was further along it than it had seemed.

pub data Skip { cause: Cause, metres: Int }

// `end` is where `fix` puts the vehicle on `line`, and it's known to have driven the last `driven`
// metres up to there. Returns none if it skipped nothing.
pub fn find(line: Route, before: Track, fix: Fix, end: Place, driven: Int) -> Skip? {
  require driven >= 0

  // What's skipped runs from the vehicle's last place to where it took up the same route again.
  claim if result is some(skip) {
    before.last_place() is some(left)
      and left.route == end.route
      and if skip.cause is :wrong_pass {
        before.status is :on_route(_)
          and 0 < skip.metres == line.span(left.offset, end.offset) - driven
      } else {
        skip.metres == line.span(left.offset, end.offset - driven)
          and line.span(end.offset - driven, left.offset) > max_step_back
      }
  }

  // Between two places that are up to half a lap apart, all that wasn't driven was skipped.
  claim if before.status is :on_route(from)
      and from.route == end.route
      and 2 * line.span(from.offset, end.offset) <= line.length {
    (result?.metres else 0) >= line.span(from.offset, end.offset) - driven
  }

  left = try before.last_place()
  if left.route != end.route { return none }
  was_on_route = before.status is :on_route(_)
  could_drive = if was_on_route {
    before.metres_if_at(line, left.offset, end.offset, fix)
  } else {
    none
  }

  // If it can't have kept to the line, and isn't back near where it left, it turned or went round.
  entry = end.offset - driven
  if could_drive is none
      and fix.time - before.fix.time <= max_silence
      and line.ahead(entry, left.offset) > max_step_back {
    metres = line.ahead(left.offset, entry)
    if is_early_turn(line, left.offset, entry, was_on_route) {
      return Skip { cause: :turned_early, metres }
    }

    is_behind =
      line.direction_at(left.offset) == line.direction_at(entry) and metres > line.length / 2
    is_gps_error = was_on_route and metres <= jitter
    if not is_behind and not is_gps_error { return Skip { cause: :went_round, metres } }
  }

  // Otherwise it may have come further than its leg, as it has if its place was a wrong guess.
  gain = line.ahead(left.offset, end.offset)
  is_onward = was_on_route and (gain <= line.length / 2 or could_drive == gain)
  if is_onward and gain > driven {
    Skip { cause: :wrong_pass, metres: gain - driven }
  } else {
    none
  }
}

// Whether a vehicle that left the line at one offset and took it up at another turned back early.
fn is_early_turn(line: Route, left: Int, entry: Int, was_on_route: Bool) -> Bool {
  (from, to) = (line.direction_at(left), line.direction_at(entry))

  // A direction may itself double back, as a loop with a stem does.
  if from == to { return was_on_route and line.runs_opposite_ways(left, entry) }
  was_on_route
    or (line.directions[from].end - left > terminus_zone
      and line.ahead(line.directions[to].start, entry) > terminus_zone)
}

// The stops in the metres that a vehicle skipped from its last place, before those that it drove.
// It was seen at both ends, so a stop at either is left out. The exception is a last place that a
// single position gave it, where a stop has no visit yet, unless the leg comes round to it again.
pub fn stops(line: Route, before: Track, skipped: Int, driven: Int) -> List<Size> {
  require 0 <= skipped < line.length
  claim every at in result {
    before.last_place() is some(left)
      and skipped > 0
      and line.stops.get(at) is some(stop)
      and (0 < line.span(left.offset, stop.offset) < skipped
        or (before.is_uncounted
          and line.span(left.offset, stop.offset) == 0
          and skipped + driven < line.length))
  }

  claim if before.last_place() is some(left) {
    every at, stop in line.stops {
      if 0 < line.span(left.offset, stop.offset) < skipped { result.has(at) }
    }
  }

  left = before.last_place() else return []
  if skipped == 0 { return [] }
  var found = List<Size>()
  if before.is_uncounted and skipped + driven < line.length {
    found = line.stops_up_to(left.offset, 0)
  }

  // Offsets are whole metres, so leaving out both ends takes a metre off each.
  (first, last) = (left.offset + 1, left.offset + skipped - 1)
  found.append(line.stops_up_to(last, last - first))
  found
}
