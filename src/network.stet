// All of the cooperative's routes, as the routes file gives them.
import codec
import json { Json }
import sha256
import ./geo { Grid, Latitude, Longitude }
import ./route { Drawing, Route, Speed, Waypoint }

// A name that can be typed in a command.
pub type Word = Text where is_word(it), "must be 1 to 32 letters, digits, dashes or underscores"

fn is_word(text: Str) -> Bool {
  1 <= text.size <= 32 and text.bytes.all(b => b.is_letter() or b.is_digit() or b is '-' | '_')
}

pub type StopName = Text where not it.is_blank() and it.size <= 100, "must be 1 to 100 bytes"

pub data RoutesFile is Json { routes: List<RouteEntry> }
pub data RouteEntry { name: Word, usual_kmh: Speed = 20, directions: List<DirectionEntry> }
pub data DirectionEntry { name: Word, path: List<PathEntry> }
pub data PathEntry { lat: Latitude, lon: Longitude, stop: StopName? = none }

// The file's spacing makes no difference to this.
pub fn RoutesFile.fingerprint(self) -> Text { codec.hex(sha256.sha256(json.encode(self))) }

// A mistake in one of the operator's files.
pub data BadFile { reason: Text }

// A route is known by its position in `routes`.
pub data Network { grid: Grid, routes: List<Route> }

pub fn Network.new(file: RoutesFile) -> Network fails BadFile {
  origin = file.routes.first()?.directions.first()?.path.first()
    else fail BadFile { reason: "there has to be a route, with a direction and a path" }
  var network = Network { grid: Grid { lat: origin.lat, lon: origin.lon }, routes: [] }
  for entry in file.routes {
    if network.find(entry.name) is not none {
      fail BadFile { reason: "two routes are called {entry.name}" }
    }

    drawings = entry.directions.map(direction => draw(network.grid, entry.name, direction))
    built = Route(entry.name, entry.usual_kmh, drawings) catch flaw {
      fail BadFile { reason: "route {entry.name}: {flaw.explain()}" }
    }

    network.routes.push(built)
  }

  network
}

fn draw(grid: Grid, route_name: Str, direction: DirectionEntry) -> Drawing fails BadFile {
  var path = List<Waypoint>()
  for PathEntry { lat, lon, stop } in direction.path {
    point = grid.project(lat, lon) else fail BadFile {
      reason: "route {route_name}: {lat}, {lon} is too far from the file's first point",
    }

    path.push(Waypoint { point, stop })
  }

  Drawing { name: direction.name, path }
}

pub fn Network.find(self, name: Str) -> Size? { @routes.find_where(each => each.name == name) }
