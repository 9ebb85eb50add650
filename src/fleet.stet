// The vehicles, and the signed datagrams that their trackers send. Keys don't leave this module.
import codec
import json { Json }
import sha256
import ./geo { Latitude, Longitude }
import ./network { BadFile, Network, Word }

pub type TrackerKey = Text where it.size >= 16, "must be at least 16 bytes"

pub data FleetFile is Json { vehicles: List<VehicleEntry> }

// A vehicle with no `routes` may work any of them.
pub data VehicleEntry { id: Word, key: TrackerKey, routes: List<Word> = [] }

type Vehicle { key: TrackerKey, routes: List<Size> }

pub type Fleet { vehicles: Map<Text, Vehicle> }

pub fn Fleet.new(file: FleetFile, network: Network) -> Fleet fails BadFile {
  // It has the file's vehicles and no others, each with the key that the file gives it.
  claim if succeeds {
    (every entry in file.vehicles { result.vehicles.get(entry.id)?.key == entry.key })
      and every id, _ in result.vehicles {
        any entry in file.vehicles { entry.id == id }
      }
  }

  // No two vehicles' keys sign alike, or either one's tracker could move the other.
  claim if succeeds {
    every id, vehicle in result.vehicles {
      every other_id, other in result.vehicles {
        id == other_id or sha256.hmac_of(vehicle.key, "") != sha256.hmac_of(other.key, "")
      }
    }
  }

  claim if any entry in file.vehicles { entry.key.has(0) } { fails }

  var vehicles = Map<Text, Vehicle>(), holders = Map<List<u8>, Text>()
  for VehicleEntry { id, key, routes: names } in file.vehicles {
    invariant every holder, vehicle in vehicles {
      holders.get(sha256.hmac_of(vehicle.key, "")) == holder
    }

    if vehicles.has(id) { fail BadFile { reason: "two vehicles are called {id}" } }
    if key.has(0) { fail BadFile { reason: "{id} has a NUL in its key" } }

    // HMAC pads a short key and hashes a long one, so keys are compared by what they sign.
    if holders.put(copy sha256.hmac_bytes(key, "")[..], id) is some(other) {
      fail BadFile { reason: "{other} and {id} have the same key" }
    }

    var routes = List<Size>()
    if names.is_empty() { routes = List.filled_by(network.routes.size, at => Size(at)) }
    for name in names {
      routes.push_unique(network.find(name)
        else fail BadFile { reason: "{id}: no route is called {name}" })
    }

    vehicles[id] = Vehicle { key, routes }
  }

  Fleet { vehicles }
}

pub fn Fleet.ids(self) -> List<Text> {
  claim every id: Text {
    result.count(each => each == id) == if @has(id) { 1 } else { 0 }
  }

  @vehicles.keys()
}

pub fn Fleet.has(self, id: Str) -> Bool { @vehicles.has(id) }

// What a vehicle has put its signature to, with the routes that it may work, the preferred first.
pub check Signed { pub vehicle: Text, pub routes: List<Size>, pub message: Text }

// Whether a datagram is a vehicle's id and a message, and then the HMAC of both under its own key.
pub spec fn Fleet.is_signed(self, datagram: [u8], id: Str, message: Str) -> Bool {
  text = id.bytes + [' '] + message.bytes
  whole = datagram.trim_end()
  @vehicles.get(id) is some(vehicle)
    and whole.starts_with(text + [' '])
    and codec.hex_decoded(whole[text.size + 1..]) == sha256.hmac_of(vehicle.key, text)
}

// A datagram is `VEHICLE MESSAGE SIGNATURE`. Returns none unless that vehicle's key signed it.
pub fn Fleet.authenticate(self, datagram: [u8]) -> Signed? {
  claim if result is some(signed) {
    @is_signed(datagram, signed.vehicle, signed.message)
      and @vehicles.get(signed.vehicle)?.routes == signed.routes
  }

  (text, signature) = (try datagram.utf8()).trim_end().cut_last(' ')
  (id, message) = text.cut(' ')
  vehicle = try @vehicles.get(id)
  if not sha256.hmac(vehicle.key, text).matches(try codec.from_hex(try signature)) { return none }
  Signed { vehicle: id, routes: vehicle.routes, message: try message }
}

// Seconds since 1970, up to the end of the year 9999.
pub type UnixTime = Int where 0 <= it <= 253_402_300_799

pub data Report { time: UnixTime, lat: Latitude, lon: Longitude }

// The message is `TIME LATITUDE LONGITUDE`.
pub fn Signed.report(self) -> Report? {
  [time, lat, lon] = @message.words().list()[..] else return none
  Report {
    time: try UnixTime.of(try time.parse_digits(10)),
    lat: try Latitude.of(try lat.to_float()),
    lon: try Longitude.of(try lon.to_float()),
  }
}
