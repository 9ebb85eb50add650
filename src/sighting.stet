// What's saved about each position: where it puts the vehicle, and what the vehicle did since the
// position before it.
import ./alert { Alert }
import ./geo { distance, Point }
import ./network { Network }
import ./route { corridor, Route }
import ./skip { max_step_back }
import ./track { is_jump, max_silence, min_move, Move, Place, Track }

// How finely the line is sampled when looking for a way round a stop, in metres.
const sample_step = 50

// The part of its route that a vehicle drove, from the time `since` up to a sighting's place.
pub data Leg { since: Int, metres: Int }

// A stop is unconfirmed if the vehicle may have come to it, but could as well have cut it off.
// It's bypassed if it's between where a vehicle was last seen on its route, and where it came back.
// So is one at a place where a single position had it come back, if no leg then leads from there.
pub type Outcome = served | unconfirmed | bypassed

// The time is an estimate.
pub data Visit { route: Size, stop: Size, outcome: Outcome, time: Int }

// A visit, with the time of the sighting that has it. No sighting has two visits to one stop.
pub data Call { visit: Visit, seen_at: Int }

pub data Sighting {
  track: Track,  // As revised, which state/revision.stet explains.
  leg: Leg? = none,
  visits: List<Visit> = [],
  alert: Alert? = none,

  // What `track` was before later positions revised it, if they have.
  unrevised: Box<Track>? = none,
}

// The track that the positions up to this one give. The next one is followed from here.
pub fn Sighting.followed(self) -> Track { @unrevised?.value else @track }

// A vehicle that has slipped back by up to 120 m is standing, and hasn't driven a lap.
spec fn metres_between(line: Route, start: Int, end: Int) -> Int {
  if line.span(end, start) <= 120 { 0 } else { line.span(start, end) }
}

// Whether a leg begins where the vehicle was placed before, or else where the line passes that
// position.
spec fn Leg.joins(self, line: Route, before: Track, end: Place) -> Bool {
  (before.status is :on_route(start)
      and start.route == end.route
      and @metres == metres_between(line, start.offset, end.offset))
    or any start in line.offsets_near(before.fix.point) {
      @metres == metres_between(line, start, end.offset)
    }
}

// Whether the visits that aren't bypassed are to the stops on a leg, and leave none out.
spec fn Leg.has_just_its_stops(self, line: Route, end: Place, visits: [Visit]) -> Bool {
  (every visit in visits {
    visit.outcome is :bypassed
      or (visit.route == end.route
        and visit.stop < line.stops.size
        and line.span(line.stops[visit.stop].offset, end.offset) <= @metres)
  })
    and every at, stop in line.stops {
      if line.span(stop.offset, end.offset) <= @metres {
        any visit in visits { visit.stop == at and visit.outcome is not :bypassed }
      }
    }
}

spec fn is_skipped(line: Route, stop: Size, left: Int, came_back: Int) -> Bool {
  line.stops.get(stop) is some(found)
    and 0 < line.span(left, found.offset) < line.span(left, came_back)
}

// A leg that doesn't run on past where the vehicle left has none of the stops that it skipped.
proof fn skipped_is_off_the_leg(line: Route, metres: Int, left: Int, stop: Size, end: Int) {
  about is_skipped(line, stop, left, end - metres)
  claim if is_skipped(line, stop, left, end - metres) and line.span(end - metres, left) >= metres {
    line.span(line.stops[stop].offset, end) > metres
  }

  if line.stops.get(stop) is some(found) {
    entry = end - metres
    route.spans_add_up(line, entry, left, entry)
    route.spans_add_up(line, entry, left, found.offset)
  }
}

// The way from one place to another is the metres skipped, and then the leg that ends it. Each stop
// is in one of those, and if they come to under a lap, no stop is in both.
proof fn skip_and_leg_split_the_stops(line: Route, left: Int, end: Int, metres: Int) {
  require metres >= 0

  spec skipped = line.span(left, end - metres)
  claim if metres < line.span(left, end) { skipped == line.span(left, end) - metres }
  claim if skipped > 0 { line.span(end - metres, left) == line.length - skipped }
  claim every stop in line.stops {
    (beyond, short) = (line.span(left, stop.offset), line.span(stop.offset, end))
    (if beyond < line.span(left, end) { beyond < skipped or short <= metres })
      and if beyond < skipped and skipped + metres < line.length + beyond { short > metres }
  }

  prove every stop in line.stops {
    around = line.span(left, stop.offset) + line.span(stop.offset, end) - line.span(left, end)
    around == 0 or around == line.length
  } by {
    route.spans_add_up(line, left, stop.offset, end)
  }
}

// What a vehicle did between two tracks, taken just as they're given. `previous` has to be for the
// position just before this one. What goes in a trail is `state.sighting_to_save`, which revises
// both first.
pub fn Sighting.from_tracks(network: Network, previous: Track?, now: Track) -> Sighting {
  // Nothing is served on the way into a detour, during one, on the way back, or across a silence.
  claim every visit in result.visits {
    if visit.outcome is :served {
      now.status is :on_route(end)
        and end.route == visit.route
        and previous is some(start)
        and network.routes[visit.route].offsets_near(start.fix.point).size > 0
        and now.fix.time - start.fix.time <= 10 * 60
        and result.leg?.since == start.fix.time
    }
  }

  // The leg runs from the one position to the other. A stop that's served lies on it, and every
  // stop on it is served or unconfirmed.
  claim if result.leg is some(leg) {
    previous is some(start)
      and now.status is :on_route(end)
      and leg.joins(network.routes[end.route], start, end)
      and leg.has_just_its_stops(network.routes[end.route], end, result.visits)
  }

  // No stop is left out between two places on a route, where the second is up to half a lap on.
  claim if previous?.status is some(:on_route(from))
      and now.status is :on_route(end)
      and from.route == end.route {
    line = network.routes[end.route]
    every at, stop in line.stops {
      if 0 < line.span(from.offset, stop.offset) < line.span(from.offset, end.offset)
          and 2 * line.span(from.offset, end.offset) <= line.length {
        any visit in result.visits { visit.route == end.route and visit.stop == at }
      }
    }
  }

  // A stop is served at a time between the two positions.
  claim every visit in result.visits {
    if visit.outcome is :served and previous is some(start) and start.fix.time <= now.fix.time {
      start.fix.time <= visit.time <= now.fix.time
    }
  }

  // A bypassed stop lies beyond where the vehicle left its route, and short of where it came back.
  // Or else it's just where one position had seemed to bring it back, and no leg has led from
  // there.
  claim every visit in result.visits {
    if visit.outcome is :bypassed {
      previous?.last_place() is some(left)
        and now.status is :on_route(end)
        and visit.route == left.route
        and visit.route == end.route
        and (is_skipped(
          network.routes[end.route],
          visit.stop,
          left.offset,
          end.offset - (result.leg?.metres else 0),
        )
          or (previous?.is_uncounted == true
            and network.routes[end.route].is_at(visit.stop, left.offset)))
    }
  }

  // No stop between where the vehicle left its route and where its leg begins is counted, even one
  // that isn't marked as bypassed. If that's at most 500 m back, it only went round the block.
  claim every visit in result.visits {
    if visit.outcome is not :bypassed
        and previous?.last_place() is some(left)
        and left.route == visit.route
        and now.status is :on_route(end)
        and result.leg is some(leg) {
      line = network.routes[end.route]
      line.span(end.offset - leg.metres, left.offset) <= 500
        or not is_skipped(line, visit.stop, left.offset, end.offset - leg.metres)
    }
  }

  // No stop is both bypassed and served.
  claim every skipped in result.visits {
    every visit in result.visits {
      if skipped.outcome is :bypassed and visit.stop == skipped.stop { visit.outcome is :bypassed }
    }
  }

  before = previous else return Sighting { track: now }
  :on_route(place) = now.status
    else return Sighting { track: now, alert: alert.notice(before, now, none) }

  line = network.routes[place.route]
  leg = find_leg(line, before, now, place)
  metres = leg?.metres else 0
  skipped = skip.find(line, before, now.fix, place, metres)
  var visits = skip.stops(line, before, skipped?.metres else 0, metres)
    .map(stop => Visit { route: place.route, stop, outcome: :bypassed, time: before.fix.time })
  proof skip_and_leg_split_the_stops(line, before.last_place()?.offset else 0, place.offset, metres)
  if leg is some(driven) { visits.append(visits_on(line, driven, place, now.fix.time)) }
  Sighting { track: now, leg, visits, alert: alert.notice(before, now, skipped) }
}

pub spec fn Sighting.has_call(self, call: Call) -> Bool {
  @visits.has(call.visit) and call.seen_at == @track.fix.time
}

pub fn Sighting.call_at(self, route: Int, stop: Int) -> Call? {
  claim if result is some(call) {
    @has_call(call) and call.visit.route == route and call.visit.stop == stop
  }

  visit = try @visits.last_where(each => each.route == route and each.stop == stop)
  Call { visit, seen_at: @track.fix.time }
}

pub spec fn Sighting.serves(self, route: Int, stop: Int, time: Int) -> Bool {
  any visit in @visits {
    visit.outcome is :served and visit.route == route and visit.stop == stop and visit.time == time
  }
}

pub fn Sighting.time_served(self, route: Int, stop: Int) -> Int? {
  claim if result is some(time) { @serves(route, stop, time) }

  @visits.last_where(
    visit => visit.route == route and visit.stop == stop and visit.outcome is :served
  )?.time
}

// Returns none unless both positions are on the line, it leads from one to the other, and the
// vehicle has shown which pass of it it's on.
pub fn find_leg(line: Route, before: Track, now: Track, place: Place) -> Leg? {
  claim if result is some(leg) { leg.joins(line, before, place) }
  claim if result is some(leg) and before.last_place() is some(left) and left.route == place.route {
    not (500 < line.span(place.offset - leg.metres, left.offset) < leg.metres)
  }

  seconds = now.fix.time - before.fix.time
  if seconds > max_silence or is_jump(before.fix, now.fix) or now.is_guess { return none }
  starts = line.offsets_near(before.fix.point)
  if starts.is_empty() { return none }

  move = Move.between(before.fix, now.fix)
  since = before.fix.time
  shortest = starts.filter_map(start => move.metres_along(line, start, place.offset)).min()
  if before.status is :on_route(from) and from.route == place.route {
    onward = move.metres_along(line, from.offset, place.offset)
      else before.metres_if_at(line, from.offset, place.offset, now.fix)
    if onward is some(metres) {
      // A guess was wrong if the way from another pass is clearly shorter. Near a turn, a short
      // drive straight on looks like slipping back on that pass, which isn't a shorter way.
      other = if shortest == 0 {
        distance(before.anchor, now.fix.point)
      } else {
        shortest else metres
      }

      was_wrong = before.is_guess and other + min_move <= metres
      if not was_wrong { return Leg { since, metres } }
    }
  }

  // It has just been placed, or it was on another pass of the line than it seemed to be.
  metres = try shortest

  // A detour may touch the line far behind where it left. A way from there that comes round past
  // that place would serve the very stops that the detour may have cut off.
  if before.last_place() is some(left) and left.route == place.route {
    if max_step_back < line.ahead(place.offset - metres, left.offset) < metres { return none }
  }

  Leg { since, metres }
}

// When the vehicle was this far short of the leg's end, supposing that it kept a steady speed.
pub fn Leg.time_at(self, metres_left: Int, end_time: Int) -> Int {
  require 0 <= metres_left <= @metres
  claim if @since <= end_time { @since <= result <= end_time }

  if metres_left == 0 { end_time } else { end_time - (end_time - @since) * metres_left / @metres }
}

// Both ends of the leg are included, so a vehicle that stands at a stop goes on serving it.
fn visits_on(line: Route, leg: Leg, end: Place, end_time: Int) -> List<Visit> {
  claim leg.has_just_its_stops(line, end, result)
  claim every visit in result {
    visit.outcome is not :bypassed
      and if leg.since <= end_time { leg.since <= visit.time <= end_time }
  }

  var visits = List<Visit>()
  for stop in line.stops_up_to(end.offset, leg.metres) {
    offset = line.stops[stop].offset
    metres_left = line.ahead(offset, end.offset)
    is_doubtful = is_out_of_the_way(line, offset, leg.metres - metres_left, metres_left)
    outcome: Outcome = if is_doubtful { :unconfirmed } else { :served }
    visits.push(Visit { route: end.route, stop, outcome, time: leg.time_at(metres_left, end_time) })
  }

  visits
}

// Whether the line loops or doubles back round a stop, within so many metres before and after it.
// If so, a driver could have cut across, and the positions at the two ends would look the same.
fn is_out_of_the_way(line: Route, offset: Int, before: Int, after: Int) -> Bool {
  stop = line.point_at(offset)
  exits = samples(line, offset, after, 1)
  samples(line, offset, before, -1).any(entry => exits.any(exit => {
    distance(entry, stop) + distance(stop, exit) > distance(entry, exit) * 3 / 2 + 2 * corridor
  }))
}

fn samples(line: Route, offset: Int, metres: Int, sign: Int) -> List<Point> {
  List.filled_by(
    metres.ceil_div(sample_step),
    i => line.point_at(offset + sign * min((i + 1) * sample_step, metres)),
  )
}
