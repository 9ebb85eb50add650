// A flat map of one city, in whole metres.

const metres_per_degree = 111_195.0

// The map ends this far from its origin. Much beyond that, the earth is no longer flat enough.
pub const map_radius = 300_000

pub type Latitude = F64 where -90.0 <= it <= 90.0
pub type Longitude = F64 where -180.0 <= it <= 180.0
pub type Coordinate = Int where -map_radius <= it <= map_radius

pub data Point { east: Coordinate, north: Coordinate }

// Says where on earth the map's origin is.
pub data Grid { lat: Latitude, lon: Longitude }

// Returns none for a place that's off the map.
pub fn Grid.project(self, lat: Latitude, lon: Longitude) -> Point? {
  east = (lon - @lon) * metres_per_degree * @lat.to_radians().cos()
  north = (lat - @lat) * metres_per_degree
  Point {
    east: try east.round().to_int(-map_radius, map_radius),
    north: try north.round().to_int(-map_radius, map_radius),
  }
}

// The distance in a straight line, to the nearest metre.
pub fn distance(a: Point, b: Point) -> Int {
  (east, north) = (b.east - a.east, b.north - a.north)
  ((4 * (east * east + north * north)).isqrt() + 1) / 2
}

test distance {
  Point { east: 0, north: 0 }, Point { east: 30, north: -40 } => 50
  Point { east: 0, north: 0 }, Point { east: 1, north: 1 }    => 1
  Point { east: 0, north: 0 }, Point { east: 2, north: 2 }    => 3
}

test "Kencom to Adams Arcade is about five kilometres, and Mombasa is off the map" {
  grid = Grid { lat: -1.2858, lon: 36.8250 }
  expect grid.project(-1.3003, 36.7801) == Point { east: -4991, north: -1612 }
  expect grid.project(-4.0435, 39.6682) is none
}
