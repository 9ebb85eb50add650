// A route's line. Its directions are joined end to end into one circuit, so a vehicle that turns at
// a terminus simply keeps moving forward. An *offset* is a number of metres along that circuit.
import ./geo { distance, Point }

const min_direction_length = 500

// The furthest that a direction may begin from where the one before it ends.
const max_join = 200

pub type Speed = Int where 1 <= it <= 120  // In kilometres an hour.

// A direction as it's drawn in the routes file.
pub data Drawing { name: Text, path: List<Waypoint> }
pub data Waypoint { point: Point, stop: Text? = none }

pub data Segment { from: Point, to: Point, start: Int, length: Int } where length > 0
pub data Direction { name: Text, start: Int, end: Int }
pub data Stop { name: Text, direction: Size, offset: Int }

pub type Route {
  pub readonly name: Text,
  pub readonly usual_speed: Speed,
  pub readonly length: Int,
  pub readonly segments: List<Segment>,
  pub readonly directions: List<Direction>,
  pub readonly stops: List<Stop>,
} where length > 0

pub type Flaw = no_directions | repeated_name(Text) | too_short(Text) | not_joined(Text)

pub fn Flaw.explain(self) -> Text {
  match self {
    :no_directions => "it has no directions"
    :repeated_name(name) => "two directions are called {name}"
    :too_short(name) => "{name} is shorter than {min_direction_length} m"
    :not_joined(name) => "{name} ends over {max_join} m from where the next direction begins"
  }
}

pub fn Route.new(name: Str, usual_speed: Speed, drawings: [Drawing]) -> Route fails Flaw {
  check_drawings(drawings)
  var segments = List<Segment>(), directions = List<Direction>(), stops = List<Stop>()
  var length = 0
  for direction, drawing in drawings {
    start = length
    next_start = drawings[(direction + 1) % drawings.size].path[0].point
    for at, waypoint in drawing.path {
      if waypoint.stop is some(stop) { stops.push(Stop { name: stop, direction, offset: length }) }
      to = drawing.path.get(at + 1)?.point else next_start
      step = distance(waypoint.point, to)
      if step == 0 { continue }
      segments.push(Segment { from: waypoint.point, to, start: length, length: step })
      length += step
    }

    directions.push(Direction { name: drawing.name, start, end: length })
  }

  Route { name, usual_speed, length, segments, directions, stops }
}

fn check_drawings(drawings: [Drawing]) fails Flaw {
  if drawings.is_empty() { fail :no_directions }
  for at, Drawing { name, path } in drawings {
    if drawings[..at].any(earlier => earlier.name == name) { fail :repeated_name(name) }
    var length = 0
    for i in 1..path.size { length += distance(path[i - 1].point, path[i].point) }
    if length < min_direction_length { fail :too_short(name) }
  }

  for at, Drawing { name, path } in drawings {
    next = drawings[(at + 1) % drawings.size]
    if distance(path[path.size - 1].point, next.path[0].point) > max_join { fail :not_joined(name) }
  }
}
