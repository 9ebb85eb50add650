// Removes what's too old, or was for other routes. expiry.stet says when.
part of state

// Removes up to `limit` of the sightings, confirmations and holds from before a time, and returns
// how many. Locations stay, so that a position is known to be delayed however old it is.
pub fn State.forget_before(edit self, time: Int, limit: Int) -> Int {
  claim identical(@locations, old @locations)

  var removed = 0
  for vehicle in @locations.all().keys() {
    for key in @sightings.all()
        .under(vehicle)
        .before((vehicle, time))
        .limit(limit - removed)
        .keys() {
      @sightings.remove(key)
      removed += 1
    }

    if removed == limit { return removed }
  }

  removed += @confirmations.forget_before(time, limit - removed)
  removed + @holds.forget_before(time, limit - removed)
}

// Places on the earlier routes mean nothing on these.
pub fn State.adopt_routes(edit self, hash: Str) {
  require @sightings.size() == 0, @holds.is_empty(), @confirmations.is_empty()

  // Each vehicle keeps the position that its tracker last sent.
  claim every vehicle: Text {
    @locations.row(vehicle)?.track.fix == (old @locations).row(vehicle)?.track.fix
  }

  for (vehicle, known) in @locations.all().to_list() {
    @locations.put(vehicle, Location { track: Track.unplaced(known.track.fix), is_moving: false })
  }

  @routes_hash = hash
}
