// Follows a vehicle from one position to the next, and decides its route, direction and offset.
//
// One position can't give a direction, since most roads are driven both ways. So a vehicle is first
// placed by two positions that move forward along a line. After that it's given the least progress
// that explains each position, which never assumes that it has been somewhere that it may not have.
// Later positions may show that it was further on. So a track also keeps its doubts and its
// departure, from which state/revision.stet revises that place.
import server/store
import ./geo { distance, Point }
import ./network { Network }
import ./route { corridor, Route }

// After this many seconds without a position, earlier ones say nothing about a vehicle.
pub const max_silence = 10 * 60

// After this many seconds off its route, a vehicle is no longer on a detour from it.
const max_detour = 30 * 60

// Slipping back by up to this many metres is GPS error, and the vehicle keeps its place.
pub const jitter = 120

// A vehicle has to move this many metres to show which way it's going.
pub const min_move = 80

const top_speed_kmh = 130

// A position: where a vehicle was, and when, in seconds since 1970 by its tracker's clock.
pub data Fix { time: Int, point: Point }

// The offset also gives the direction, so a place is on exactly one route and direction.
pub data Place { route: Size, offset: Int }

pub fn Place.behind(self, line: Route, metres: Int) -> Place {
  Place { route: @route, offset: line.wrap(@offset - metres) }
}

pub fn Place.beyond(self, line: Route, metres: Int) -> Place {
  Place { route: @route, offset: line.wrap(@offset + metres) }
}

pub type Status = unplaced | on_route(Place) | off_route(left: Place, since: Int)

// A stop's place, and the time of a vehicle's last position there.
pub data Departure { place: Place, time: Int }

// What's known of a vehicle at one position.
pub data Track {
  fix: Fix,
  status: Status,

  // Where its next move is measured from. This stays behind while it creeps or stands.
  anchor: Point,

  // How much further on it may really be, for each other pass of this spot that its positions fit.
  doubts: List<Int> = [],

  // Whether one position put it on a road that the line passes more than once, and it hasn't yet
  // moved far enough to show which pass it's on. It keeps its place until then.
  is_guess: Bool = false,

  // Whether one position put it here, beyond where it left its route. A stop here has no visit yet.
  is_uncounted: Bool = false,

  // A stop that it has drawn away from, though not yet far enough to change its status.
  departure: Departure? = none,
}

pub Track is store.Row {
  version = 2

  fn upgrade(take old: TrackV1) -> Track {
    Track {
      fix: old.fix,
      status: old.status,
      anchor: old.anchor,
      doubts: if old.doubt > 0 { [old.doubt] } else { [] },
      is_guess: old.is_guess,
    }
  }
}

// A track as it was saved when it had only its furthest doubt.
data TrackV1 { fix: Fix, status: Status, anchor: Point, doubt: Int = 0, is_guess: Bool = false }
pub TrackV1 is store.Row

pub fn Track.unplaced(fix: Fix) -> Track { Track { fix, status: :unplaced, anchor: fix.point } }

// Where the vehicle is, or where it left its route.
pub fn Track.last_place(self) -> Place? {
  claim (result is none) == (@status is :unplaced)
  claim if @status is :on_route(place) | :off_route(place, _) { result == place }

  match @status {
    :unplaced => none
    :on_route(place) | :off_route(place, _) => place
  }
}

// No minibus could have gone from one to the other, so one of them is a GPS fault.
pub fn is_jump(from: Fix, to: Fix) -> Bool {
  distance(from.point, to.point) > jitter + metres_at(top_speed_kmh, to.time - from.time)
}

// A jump away from a route is the new position's fault. Otherwise it may be the old one's.
pub fn Track.rules_out(self, fix: Fix) -> Bool { @status is :on_route(_) and is_jump(@fix, fix) }

pub fn Track.is_fresh(self, now: Int) -> Bool { now - @fix.time <= max_silence }

fn metres_at(kmh: Int, seconds: Int) -> Int { kmh * seconds * 1000 / 3600 }

// A vehicle's move between two positions.
pub data Move { straight_metres: Int, seconds: Int }

pub fn Move.between(from: Fix, to: Fix) -> Move {
  Move { straight_metres: distance(from.point, to.point), seconds: to.time - from.time }
}

// Returns how far the vehicle drove if it kept to the line between these offsets, or none if that
// isn't believable. It is if that way is fairly direct, or takes at most twice the usual speed.
pub fn Move.metres_along(self, line: Route, from: Int, to: Int) -> Int? {
  if line.ahead(to, from) <= jitter { return 0 }
  metres = line.ahead(from, to)
  reach = max(@straight_metres * 3 / 2 + jitter, metres_at(2 * line.usual_speed, @seconds))
  if metres <= reach { metres } else { none }
}

// How far the vehicle drove to its next position, `fix`, if it was really at the offset `from`. The
// move is measured from that point of the line, and not from where its tracker put it.
pub fn Track.metres_if_at(self, line: Route, from: Int, to: Int, fix: Fix) -> Int? {
  Move.between(Fix { ..@fix, point: line.point_at(from) }, fix).metres_along(line, from, to)
}

// `allowed` has the routes that the vehicle may work, the preferred first.
pub fn follow(network: Network, allowed: [Size], previous: Track?, fix: Fix) -> Track {
  claim result.fix == fix

  // A position that's off a route's line never leaves the vehicle on that route.
  claim if result.status is :on_route(place) {
    network.routes[place.route].offsets_near(fix.point).size > 0
  }

  // A vehicle changes route only from a detour, and never as it comes onto its own line or leaves
  // it. So both positions are off that line, or else it's driving along it the wrong way.
  claim if result.status is :on_route(place)
      and previous is some(was)
      and was.last_place() is some(last)
      and network.routes.get(last.route) is some(own)
      and place.route != last.route {
    was.status is :off_route(_, _)
      and (own.offsets_near(was.fix.point).size > 0) == (own.offsets_near(fix.point).size > 0)
  }

  lost = Track.unplaced(fix)
  before = previous else return lost
  seconds = fix.time - before.fix.time
  if seconds > max_silence or is_jump(before.fix, fix) { return lost }
  if before.last_place() is some(last) and not allowed.has(last.route) { return lost }

  move = Move { straight_metres: distance(before.anchor, fix.point), seconds }
  var next = carry_on(network, before, fix)
    else place_afresh(network, allowed, before, move, fix)
    else not_placed(before, move, fix)
  if next.status == before.status {
    next.departure = find_departure(network, allowed, before, fix)
  }

  next
}

fn not_placed(before: Track, move: Move, fix: Fix) -> Track {
  anchor = if move.straight_metres < min_move { before.anchor } else { fix.point }
  status: Status = match before.status {
    :on_route(place) => :off_route(place, fix.time)
    :off_route(_, since) if fix.time - since <= max_detour => before.status
    :off_route(_, _) | :unplaced => :unplaced
  }

  Track { fix, status, anchor }
}

// A departure lasts for ten minutes, while the vehicle is on that line and isn't at that stop.
fn find_departure(network: Network, allowed: [Size], before: Track, fix: Fix) -> Departure? {
  var found = List<Departure>()
  for number in allowed {
    if before.status is :on_route(own) and own.route != number { continue }
    for offset in network.routes[number].offsets_near(before.fix.point) {
      if network.routes[number].has_stop_at(offset) {
        found.push(Departure { place: Place { route: number, offset }, time: before.fix.time })
      }
    }
  }

  if before.departure is some(earlier) { found.push(earlier) }
  found.first_where(each => {
    offsets = network.routes[each.place.route].offsets_near(fix.point)
    offsets.size > 0 and not offsets.has(each.place.offset) and fix.time - each.time <= max_silence
  })
}

pub fn placed(network: Network, fix: Fix, place: Place) -> Track {
  anchor = network.routes[place.route].point_at(place.offset)
  Track { fix, status: :on_route(place), anchor }
}

// The usual case, in which the vehicle stands or goes on along its route.
fn carry_on(network: Network, before: Track, fix: Fix) -> Track? {
  :on_route(place) = before.status else return none
  line = network.routes[place.route]
  offsets = line.offsets_near(fix.point)
  gains = offsets.filter_map(to => least_gain(line, before, place.offset, to, fix))
  least = try gains.min()
  is_guess = before.is_guess and offsets.size > 1 and least < min_move
  gain = if is_guess { 0 } else { least }
  next = place.beyond(line, gain)
  doubts = gains.filter(each => each > least).map(each => each - gain)
  Track {
    ..placed(network, fix, next),
    doubts,
    is_guess,
    is_uncounted: is_guess and before.is_uncounted,
  }
}

// How far beyond its place, `from`, a vehicle has come if it's now on the pass at `to`. It may have
// driven there from that place or from a doubt, which lasts until it's seen to go the other way.
fn least_gain(line: Route, before: Track, from: Int, to: Int, fix: Fix) -> Int? {
  before.metres_if_at(line, from, to, fix)
    else before.doubts
      .filter_map(doubt => {
        if min_move <= line.ahead(to, from + doubt) <= jitter { return none }
        doubt + try before.metres_if_at(line, from + doubt, to, fix)
      })
      .min()
}

// Places a vehicle that didn't simply carry on. Its own route is tried before any other.
fn place_afresh(network: Network, allowed: [Size], before: Track, move: Move, fix: Fix) -> Track? {
  if before.last_place() is some(last) {
    if fit_move(network, [last.route], before.anchor, move, fix.point) is some(place) {
      return newly_placed(network, before, fix, place)
    }

    line = network.routes[last.route]
    if rejoin(line, last, fix.point) is some(place) {
      is_guess = line.offsets_near(fix.point).size > 1
      return Track { ..placed(network, fix, place), is_guess, is_uncounted: place != last }
    }

    // One position on another route's road is more likely a detour than a change of route. And a
    // move that's only partly on its own line doesn't yet show that it has left that for good.
    if before.status is :on_route(_) { return none }
    is_on_own = line.passes(fix.point)
    if line.passes(before.fix.point) != is_on_own or line.passes(before.anchor) != is_on_own {
      return none
    }
  }

  newly_placed(network, before, fix, try fit_move(network, allowed, before.anchor, move, fix.point))
}

// The most direct way gives a vehicle its place. Any other pass that the move fits is a doubt.
fn newly_placed(network: Network, before: Track, fix: Fix, place: Place) -> Track {
  line = network.routes[place.route]
  starts = line.offsets_near(before.anchor) + line.offsets_near(before.fix.point)
  others = line.offsets_near(fix.point).filter(end => {
    end != place.offset
      and starts.any(start => (before.metres_if_at(line, start, end, fix) else 0) > 0)
  })

  Track { ..placed(network, fix, place), doubts: others.map(end => line.ahead(place.offset, end)) }
}

// Finds the line that leads most directly from one point to the other. Routes that share a road
// differ by a few metres, so the first that's about as direct as the best wins.
fn fit_move(network: Network, routes: [Size], from: Point, move: Move, to: Point) -> Place? {
  claim if result is some(place) { routes.has(place.route) }
  claim if result is some(place) { network.routes[place.route].offsets_near(to).size > 0 }

  if move.straight_metres < min_move { return none }
  var fits = List<(Place, Int)>()
  for number in routes {
    invariant every fit in fits { network.routes[fit.0.route].offsets_near(to).size > 0 }

    line = network.routes[number]
    var ways = List<(Place, Int)>()
    for start in line.offsets_near(from) {
      for end in line.offsets_near(to) {
        if move.metres_along(line, start, end) is some(metres) and metres > 0 {
          ways.push((Place { route: number, offset: end }, metres))
        }
      }
    }

    if ways.min_by(way => way.1) is some(way) {
      prove way.0.route == number and line.offsets_near(to).size > 0
      fits.push(way)
    }
  }

  best = try fits.map(fit => fit.1).min()
  fits.first_where(fit => fit.1 <= best + jitter)?.0
}

// One position is enough to end a detour, if it's further on in the same direction.
fn rejoin(line: Route, left: Place, point: Point) -> Place? {
  claim if result is some(place) {
    place.route == left.route and line.offsets_near(point).size > 0
  }

  gain = try line.offsets_near(point)
    .filter_map(offset => line.gain_in_direction(left.offset, offset))
    .min_by(each => each.abs())
  if not (-jitter <= gain <= line.length / 2) { return none }
  left.beyond(line, max(gain, 0))
}
