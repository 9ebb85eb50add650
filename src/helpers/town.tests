// The town that the tests drive in. Numbers are metres east and north of Town.
//
//                  Estate (3000, 600)        Hill (2000, 2000), on route 8
//                    |
//     Town -- Market -- School -+- Clinic -- Church -- Terminus
//      0       1000      2000  3000  4000      5000      6000
//
// Route 46 runs out and back on that one road, and calls at Estate only on the way out. Route 8
// shares the road as far as School, where it turns north. The ring is a one-way square to the
// south.
import codec
import sha256
import ../fleet { FleetFile, VehicleEntry }
import ../geo { Point }
import ../network { DirectionEntry, Network, PathEntry, RouteEntry, RoutesFile }
import ../route { Speed }

pub const route_46: Size = 0
pub const route_8: Size = 1
pub const ring: Size = 2

pub fn at(east: Int, north: Int = 0) -> Point { Point { east, north } }

// The town is on the equator, where a degree is as long both ways.
pub fn latitude(point: Point) -> F64 { F64(point.north) / 111_195.0 }
pub fn longitude(point: Point) -> F64 { 36.0 + F64(point.east) / 111_195.0 }

pub fn direction(name: Str, path: [(Int, Int, Str)]) -> DirectionEntry {
  entries = path.map(((east, north, stop)) => PathEntry {
    lat: latitude(at(east, north)),
    lon: longitude(at(east, north)),
    stop: if stop == "" { none } else { stop },
  })

  DirectionEntry { name, path: entries }
}

pub fn routes_file() -> RoutesFile {
  trunk: List<(Int, Int, Str)> = [(0, 0, "Town"), (1000, 0, "Market"), (2000, 0, "School")]
  spur: List<(Int, Int, Str)> = [(3000, 0, ""), (3000, 600, "Estate"), (3000, 0, "")]
  outskirts: List<(Int, Int, Str)> = [
    (4000, 0, "Clinic"),
    (5000, 0, "Church"),
    (6000, 0, "Terminus"),
  ]
  hill: List<(Int, Int, Str)> = [(2000, 2000, "Hill")]
  square = [
    (0, -5000, "Depot"),
    (2000, -5000, "Mill"),
    (2000, -7000, "Dam"),
    (0, -7000, "Farm"),
    (0, -5000, ""),
  ]
  RoutesFile {
    routes: [
      RouteEntry {
        name: "46",
        directions: [
          direction("out", trunk + spur + outskirts),
          direction("in", (trunk + outskirts).reversed()),
        ],
      },
      RouteEntry {
        name: "8",
        directions: [direction("out", trunk + hill), direction("in", (trunk + hill).reversed())],
      },
      RouteEntry { name: "ring", directions: [direction("round", square)] },
    ],
  }
}

pub fn routes() -> Network {
  Network(routes_file()) catch e { panic("{e.reason}") }
}

// Another town, whose one route goes out along one street, and in along one that's 300 m north.
pub fn one_way_streets() -> Network {
  out: List<(Int, Int, Str)> = [(0, 0, "Town"), (1000, 0, "Market"), (2000, 0, "School")]
  back: List<(Int, Int, Str)> = [(6000, 300, ""), (1000, 300, "Bank"), (0, 300, ""), (0, 0, "")]
  far_end: List<(Int, Int, Str)> = [(6000, 0, "Terminus")]
  directions = [direction("out", out + far_end), direction("in", far_end + back)]
  Network(RoutesFile { routes: [RouteEntry { name: "1", directions }] }) catch e {
    panic("{e.reason}")
  }
}

// A third, whose one route, R, is a straight road that's 6 km out and 6 km back. Its stops are S0,
// S1000 and so on to S5000, and then Far End.
pub fn straight_road_file(usual_kmh: Speed = 20) -> RoutesFile {
  names = ["S0", "S1000", "S2000", "S3000", "S4000", "S5000", "Far End"]
  stops: List<(Int, Int, Str)> = List.filled_by(7, km => (1000 * km, 0, names[km]))
  directions = [direction("out", stops), direction("back", stops.reversed())]
  RoutesFile { routes: [RouteEntry { name: "R", usual_kmh, directions }] }
}

pub fn straight_road(usual_kmh: Speed = 20) -> Network {
  Network(straight_road_file(usual_kmh)) catch e { panic("{e.reason}") }
}

// Route R, and route Q on a second such road that's 3 km north of it.
pub fn two_roads_file() -> RoutesFile {
  var file = straight_road_file(), second = straight_road_file().routes[0]
  second.name = "Q"
  for edit each in second.directions {
    for edit point in each.path { point.lat = latitude(at(0, 3000)) }
  }

  file.routes.push(second)
  file
}

// Route P is that road with a 1,000 m spur at 3000, which both directions drive up and down.
pub fn spur_road() -> Network {
  spur: List<(Int, Int, Str)> = [(3000, 0, ""), (3000, 1000, "Tip"), (3000, 0, "")]
  stops = [(0, 0, "Town")] + spur + [(6000, 0, "Far End")]
  directions = [direction("out", stops), direction("back", stops.reversed())]
  Network(RoutesFile { routes: [RouteEntry { name: "P", directions }] }) catch e {
    panic("{e.reason}")
  }
}

// The positions, as (seconds, metres) along the straight road, of a vehicle that has kept 20 km/h
// for ten minutes, and is this far round the circuit at time 0.
pub fn driving(offset: Int) -> List<(Int, Int)> {
  List.filled_by(11, at => {
    driven = (offset - (10 - at) * 1000 / 3).floor_mod(12_000)
    (60 * (at - 10), min(driven, 12_000 - driven))
  })
}

// A steady 20 km/h by way of Far End, whose call at -108 falls between two positions. Each is
// (seconds, east, north).
pub const unseen_turn: List<(Int, Int, Int)> = [(-360, 4600, 0), (-180, 5600, 0), (0, 5400, 0)]

// The same drive with one more position after the call, which could as well be on the way out.
pub const doubtful_turn: List<(Int, Int, Int)> = [
  (-360, 4600, 0),
  (-180, 5600, 0),
  (-54, 5700, 0),
  (0, 5400, 0),
]

// The lap that leads up to either turn, from 4600, at 1000 m in every 180 seconds.
pub fn lap_before_turn() -> List<(Int, Int, Int)> {
  List.filled_by(12, at => {
    offset = (4600 + 1000 * at) % 12_000
    (180 * at - 2520, min(offset, 12_000 - offset), 0)
  })
}

fn key_of(id: Str) -> Text { "the secret key of {id}" }

// These vehicles may work any route.
pub fn fleet_of(ids: [Str]) -> FleetFile {
  FleetFile { vehicles: ids.map(id => VehicleEntry { id, key: key_of(id) }) }
}

// KEE may work only route 8, and the others any route.
pub fn fleet_file() -> FleetFile {
  vehicles = fleet_of(["KAA", "KBB", "KCC", "KDD"]).vehicles
  FleetFile { vehicles: vehicles + [VehicleEntry { id: "KEE", key: key_of("KEE"), routes: ["8"] }] }
}

pub fn signed(id: Str, message: Str) -> Text { signed_by(id, "{id} {message}") }

pub fn signed_by(tracker: Str, text: Str) -> Text {
  "{text} {codec.hex(sha256.hmac_bytes(key_of(tracker), text))}"
}
