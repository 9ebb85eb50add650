// How a position changes what's known of its vehicle, at that time and at others.
//
// One position has up to three tracks, which are usually the same:
// - *Followed* is what `track.follow` makes of it, from the followed track before it. It takes no
//   notice of later positions, and is given by `Sighting.followed`.
// - *Revised* is where the vehicle must have been, given the next position's revised track. This is
//   `Sighting.track`, from which every leg, visit and alert is worked out.
// - *Shown* is `Location.track`, which BOARD and FLEET give. Only the newest position has one. It's
//   the revised track, unless that would take the vehicle back or onto another route.
//
// So a change runs both ways along a trail. Forward, a delayed position *corrects* those after it,
// which are followed again from it. Backward, any position may *revise* those before it. A revision
// starts from one of the two clues that `track.follow` leaves in a track:
// - A *doubt* is another pass of the line that the position fits, as near a terminus. If the next
//   place can be reached only from there, then that's where the vehicle was.
// - A *departure* is a stop that the vehicle has drawn away from, too little to show which way it's
//   going. Once it has shown that, it was on its way since the stop.
//
// Each revised track comes from the followed one, and never from an earlier revision, so a delayed
// position can undo a revision too.
part of state

// A delayed position has at most this many later ones followed again, and usually two or three.
// Revising earlier ones has no limit, since one would accuse a driver who stood for long of turning
// early. So this doesn't stop one tracker from slowing the rest.
const max_corrections = 500

// ## The trail

// Saves a new position's sighting and returns it, having corrected and revised those around it.
// Returns none, and changes nothing, if the position before it shows that it's a GPS fault.
fn State.add_to_trail(
  edit self,
  network: Network,
  vehicle: Str,
  allowed: [Size],
  fix: Fix,
) -> Sighting? {
  claim if result is some(added) {
    added.track.fix == fix and @sightings.row((vehicle, fix.time)) is not none
  }

  previous = @last_before(vehicle, fix.time)
  previous_followed = previous?.followed()
  if previous_followed?.rules_out(fix) == true { return none }

  followed = track.follow(network, allowed, previous_followed, fix)
  next_revised = @correct_later(network, vehicle, allowed, followed)
  added = sighting_to_save(network, previous_followed, followed, next_revised)
  @sightings.insert((vehicle, fix.time), added)
  @revise_earlier(network, vehicle, previous, added.track)
  added
}

// Follows a vehicle again from a delayed position, until that agrees with its trail. The position
// may show that it left the route, or went up a spur, or was going the other way.
// Returns the revised track of the position after it, if there is one.
fn State.correct_later(
  edit self,
  network: Network,
  vehicle: Str,
  allowed: [Size],
  delayed: Track,
) -> Track? {
  var followed: List<Track> = [delayed], next = @first_after(vehicle, delayed.fix.time)
  while next?.followed() is some(was) {
    is_in_reach = followed.size <= max_corrections
    followed.push(
      if is_in_reach { track.follow(network, allowed, followed.last(), was.fix) } else { was }
    )
    next = @first_after(vehicle, was.fix.time)
    if followed.last() == was { break }
  }

  // Each is revised by the one after it, so they're saved newest first.
  var next_revised = next?.track
  for at in reverse 1..followed.size {
    corrected = sighting_to_save(network, followed[at - 1], followed[at], next_revised)
    next_revised = corrected.track
    @sightings.put((vehicle, corrected.track.fix.time), corrected)
  }

  next_revised
}

// Revises a sighting to lead up to the next one's track, and so on back until one already does.
// Each call that this brings to light lies between the positions that it was made between.
fn State.revise_earlier(
  edit self,
  network: Network,
  vehicle: Str,
  take previous: Sighting?,
  take next_revised: Track?,
) {
  while previous is some(was) {
    followed = was.followed()
    if revise(network, followed, next_revised) == was.track { return }
    previous = @last_before(vehicle, followed.fix.time)
    revised = sighting_to_save(network, previous?.followed(), followed, next_revised)
    next_revised = revised.track
    @sightings.put((vehicle, followed.fix.time), revised)
  }
}

// A position's sighting, between its revised track and that of the position before it.
pub fn sighting_to_save(
  network: Network,
  previous_followed: Track?,
  followed: Track,
  next_revised: Track?,
) -> Sighting {
  revised = revise(network, followed, next_revised)
  previous_revised = previous_followed.map(previous => revise(network, previous, revised))
  var seen = Sighting.from_tracks(network, previous_revised, revised)
  if revised != followed { seen.unrevised = Box.of(followed) }
  seen
}

// ## Revising one place

// Where a vehicle must have been at one position, given where it was at the next.
pub fn revise(network: Network, followed: Track, next_revised: Track?) -> Track {
  claim result.fix == followed.fix

  // A revision puts a position only on the route that it was on, or on one whose line it fits.
  claim result == followed
    or (result.status is :on_route(place)
      and (network.routes[place.route].offsets_near(followed.fix.point).size > 0
        or (followed.status is :on_route(was) and was.route == place.route)))

  next = next_revised else return followed
  place = place_from_doubt(network, followed, next)
    else place_from_departure(network, followed, next)
    else return followed
  track.placed(network, followed.fix, place)
}

// The nearest doubt that leads to the next track, if the vehicle's own place doesn't.
fn place_from_doubt(network: Network, followed: Track, next: Track) -> Place? {
  :on_route(from) = followed.status else return none
  :on_route(to) = next.status else return none
  if followed.doubts.is_empty() or from.route != to.route { return none }
  line = network.routes[from.route]
  if followed.metres_if_at(line, from.offset, to.offset, next.fix) is not none { return none }
  fits = followed.doubts.filter(
    doubt => followed.metres_if_at(line, from.offset + doubt, to.offset, next.fix) is not none
  )
  from.beyond(line, try fits.min())
}

// A vehicle that had drawn away from a stop before it showed its direction was already on its way.
// Placing it there gives the stop a leg that begins at it.
fn place_from_departure(network: Network, followed: Track, next: Track) -> Place? {
  Departure { place: stop, time } = try followed.departure
  :on_route(end) = next.status else return none
  line = network.routes[end.route]
  leg = try sighting.find_leg(line, followed, next, end)
  if followed.status == :on_route(end.behind(line, leg.metres)) { return none }

  // It was on a pass that it could reach from the stop, and of those the nearest to its new place.
  left = Fix { time, point: network.routes[stop.route].point_at(stop.offset) }
  (first, second) = (Move.between(left, followed.fix), Move.between(followed.fix, next.fix))
  sides = line.offsets_near(left.point)
  metres = line.offsets_near(followed.fix.point)
    .filter(via => sides.any(side => first.metres_along(line, side, via) is not none))
    .filter_map(via => second.metres_along(line, via, end.offset))
    .min()
  end.behind(line, try metres)
}

// ## The location

// Where a vehicle is shown at its newest position, whose sighting in the trail is `revised`. If it
// can't be moved there, it's followed from where it was shown.
fn next_location(
  network: Network,
  allowed: [Size],
  was_shown: Track?,
  revised: Sighting,
) -> Location {
  if was_shown is some(was) and not may_move_to(network, was, revised.track) {
    followed = track.follow(network, allowed, was, revised.track.fix)
    return location_at(Sighting.from_tracks(network, was, followed))
  }

  location_at(revised)
}

// Whether a vehicle may be moved to where its trail puts it. That has to be on the same route, and
// level or up to half a lap ahead, unless it has no place yet.
fn may_move_to(network: Network, shown: Track, revised: Track) -> Bool {
  from = shown.last_place() else return true
  to = revised.last_place() else return false
  line = network.routes[from.route]
  to.route == from.route and line.ahead(from.offset, to.offset) <= line.length / 2
}

fn location_at(seen: Sighting) -> Location {
  Location { track: seen.track, is_moving: seen.leg is some(leg) and leg.metres > 0 }
}
