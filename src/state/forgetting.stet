// Removes what's too old, or was for other routes. expiry.stet says when.
part of state

// Removes a batch of the sightings, holds and confirmations from before a time, and returns whether
// that was all of them. Locations stay, so that a position is known to be delayed however old it
// is.
pub fn State.forget_before(edit self, time: Int, limit: Int) -> Bool {
  claim identical(@locations, old @locations)

  var room = limit
  for vehicle in @locations.all().keys() {
    for key in @sightings.all().under(vehicle).before((vehicle, time)).limit(room).keys() {
      @sightings.remove(key)
      room -= 1
    }

    if room == 0 { return false }
  }

  room -= @confirmations.forget_before(time, room)
  room > 0 and @holds.forget_before(time, room)
}

// Places on the earlier routes mean nothing on these.
pub fn State.adopt_routes(edit self, hash: Str) {
  require @sightings.size() == 0, @holds.is_empty(), @confirmations.is_empty()

  // Each vehicle keeps the position that its tracker last sent.
  claim every vehicle: Text {
    @locations.row(vehicle)?.track.fix == (old @locations).row(vehicle)?.track.fix
  }

  for (vehicle, known) in @locations.all().to_list() {
    @locations.put(vehicle, Location { track: Track.unplaced(known.track.fix), is_moving: false })
  }

  @routes_hash = hash
}
