// A route's line. Its directions are joined end to end into one circuit, so a vehicle that turns at
// a terminus simply keeps moving forward. An *offset* is a number of metres along that circuit.
import ./geo { distance, Point }

const min_direction_length = 500

// The furthest that a direction may begin from where the one before it ends.
const max_join = 200

// A position this close to the line, in metres, is on it. This allows for GPS error.
pub const corridor = 50

// A vehicle this close to a stop, along the line, is at it.
const stop_radius = 30

// Vehicles wait for passengers within this many metres of where a direction begins.
const terminus_radius = 100

// The side of the squares by which segments are looked up, in metres.
const square_size = 500

pub type Speed = Int where 1 <= it <= 120  // In kilometres an hour.

// A direction as it's drawn in the routes file.
pub data Drawing { name: Text, path: List<Waypoint> }
pub data Waypoint { point: Point, stop: Text? = none }

pub data Segment { from: Point, to: Point, start: Int, length: Int } where length > 0
pub data Direction { name: Text, start: Int, end: Int }
pub data Stop { name: Text, direction: Size, offset: Int }

pub type Route {
  pub readonly name: Text,
  pub readonly usual_speed: Speed,
  pub readonly length: Int,
  pub readonly segments: List<Segment>,
  pub readonly directions: List<Direction>,
  pub readonly stops: List<Stop>,

  // For each square of the map, the segments that may pass a point in it, in their order.
  squares: Map<(Int, Int), List<Size>>,
} where length > 0

pub type Flaw = no_directions | repeated_name(Text) | too_short(Text) | not_joined(Text)

pub fn Flaw.explain(self) -> Text {
  match self {
    :no_directions => "it has no directions"
    :repeated_name(name) => "two directions are called {name}"
    :too_short(name) => "{name} is shorter than {min_direction_length} m"
    :not_joined(name) => "{name} ends over {max_join} m from where the next direction begins"
  }
}

// ## Building a route

pub fn Route.new(name: Str, usual_speed: Speed, drawings: [Drawing]) -> Route fails Flaw {
  check_drawings(drawings)
  var segments = List<Segment>(), directions = List<Direction>(), stops = List<Stop>()
  var length = 0
  for direction, drawing in drawings {
    start = length
    next_start = drawings[(direction + 1) % drawings.size].path[0].point
    for at, waypoint in drawing.path {
      if waypoint.stop is some(stop) { stops.push(Stop { name: stop, direction, offset: length }) }
      to = drawing.path.get(at + 1)?.point else next_start
      step = distance(waypoint.point, to)
      if step == 0 { continue }
      segments.push(Segment { from: waypoint.point, to, start: length, length: step })
      length += step
    }

    directions.push(Direction { name: drawing.name, start, end: length })
  }

  Route { name, usual_speed, length, squares: squares_of(segments), segments, directions, stops }
}

fn square_at(metres: Int) -> Int { metres.floor_div(square_size) }

fn squares_of(segments: [Segment]) -> Map<(Int, Int), List<Size>> {
  var squares = Map<(Int, Int), List<Size>>()
  for at, Segment { from, to, .. } in segments {
    (west, east) = (min(from.east, to.east) - corridor, max(from.east, to.east) + corridor)
    (south, north) = (min(from.north, to.north) - corridor, max(from.north, to.north) + corridor)
    for column in square_at(west)..=square_at(east) {
      for row in square_at(south)..=square_at(north) {
        squares.get_or_insert((column, row), []).push(at)
      }
    }
  }

  squares
}

fn check_drawings(drawings: [Drawing]) fails Flaw {
  if drawings.is_empty() { fail :no_directions }
  for at, Drawing { name, path } in drawings {
    if drawings[..at].any(earlier => earlier.name == name) { fail :repeated_name(name) }
    var length = 0
    for i in 1..path.size { length += distance(path[i - 1].point, path[i].point) }
    if length < min_direction_length { fail :too_short(name) }
  }

  for at, Drawing { name, path } in drawings {
    next = drawings[(at + 1) % drawings.size]
    if distance(path[path.size - 1].point, next.path[0].point) > max_join { fail :not_joined(name) }
  }
}

// ## Offsets

// Brings an offset that has run on past the end of the circuit, or back past its start, onto it.
pub fn Route.wrap(self, offset: Int) -> Int { offset.floor_mod(@length) }

// How far a vehicle drives from one offset to another, going round the circuit if it has to.
pub fn Route.ahead(self, from: Int, to: Int) -> Int { (to - from).floor_mod(@length) }

// The same for claims, which mustn't share a slip in `ahead`.
pub spec fn Route.span(self, from: Int, to: Int) -> Int { (to - from).floor_mod(@length) }

// Going by way of a third offset is as far as going straight there, or else a lap further.
pub proof fn spans_add_up(line: Route, from: Int, via: Int, to: Int) {
  claim line.span(from, via) + line.span(via, to) == line.span(from, to)
    or line.span(from, via) + line.span(via, to) == line.span(from, to) + line.length

  laps = (to - from).floor_div(line.length)
    - (via - from).floor_div(line.length)
    - (to - via).floor_div(line.length)
  prove line.span(from, via) + line.span(via, to) == line.span(from, to) + laps * line.length
}

// A terminus belongs to the direction that begins there.
pub fn Route.direction_at(self, offset: Int) -> Size {
  on_circuit = @wrap(offset)
  @directions.find_where(each => on_circuit < each.end)
    else panic("the directions cover the circuit")
}

// How far one offset is beyond another, which is negative if it's behind. Returns none unless it's
// in the same direction, or at its end. A ring has no end, so there it's the shorter way round.
pub fn Route.gain_in_direction(self, from: Int, to: Int) -> Int? {
  if @directions.size == 1 {
    return if @ahead(from, to) <= @length / 2 { @ahead(from, to) } else { -@ahead(to, from) }
  }

  direction = @directions[@direction_at(from)]
  offset = direction.start + @ahead(direction.start, to)
  if offset <= direction.end { offset - from } else { none }
}

pub fn Route.is_terminus(self, offset: Int) -> Bool {
  @directions.any(each => @apart(each.start, offset) <= terminus_radius)
}

pub fn Route.usual_seconds(self, metres: Int) -> Int { metres * 3600 / (@usual_speed * 1000) }

// Whether an offset is a stop's. A position that's near a stop has been fitted to just that offset.
pub fn Route.is_at(self, stop: Size, offset: Int) -> Bool {
  @ahead(offset, @stops[stop].offset) == 0
}

pub fn Route.has_stop_at(self, offset: Int) -> Bool {
  @stops.any(stop => @ahead(offset, stop.offset) == 0)
}

// Whether a stop has this direction and name. The name is compared word by word.
pub fn Route.is_named(self, stop: Size, direction: Str, name: Str) -> Bool {
  @directions[@stops[stop].direction].name == direction
    and @stops[stop].name.words().list() == name.words().list()
}

// The stop that a vehicle is at, or else comes to next. Returns none if the route has no stops.
pub fn Route.next_stop(self, offset: Int) -> Stop? {
  @stops.min_by(stop => @ahead(offset, stop.offset))
}

fn Route.segment_at(self, offset: Int) -> Segment {
  on_circuit = @wrap(offset)
  @segments[@segments.partition_point(segment => segment.start + segment.length <= on_circuit)]
}

pub fn Route.point_at(self, offset: Int) -> Point {
  segment = @segment_at(offset)
  segment.point_at(@ahead(segment.start, offset), segment.length)
}

pub fn Route.runs_opposite_ways(self, a: Int, b: Int) -> Bool {
  (first, second) = (@segment_at(a), @segment_at(b))
  first.projection(second.to).0 < first.projection(second.from).0
}

// The stops in the `metres` that end at an offset, with both ends, in the order they're driven.
pub fn Route.stops_up_to(self, end: Int, metres: Int) -> List<Size> {
  claim every at in result { at < @stops.size and @span(@stops[at].offset, end) <= metres }
  claim every at, stop in @stops {
    if @span(stop.offset, end) <= metres { result.has(at) }
  }

  var found = List<Size>()
  for at, stop in @stops {
    if @ahead(stop.offset, end) <= metres { found.push(at) }
  }

  // The circuit's last stop may be at the same spot as its first, and then comes before it.
  found.sorted_by(at => (-@ahead(@stops[at].offset, end), @stops[at].offset < @length))
}

// ## Fitting a point to the line

// Returns an offset for each time that the line passes the point, so a road that's driven both ways
// gives two. Returns none at all for a point that's off the route.
pub fn Route.offsets_near(self, point: Point) -> List<Int> {
  var offsets = List<Int>()
  nearby = @squares.get((square_at(point.east), square_at(point.north))) else return offsets
  for at in nearby {
    segment = @segments[at]
    if not segment.may_pass(point) { continue }

    // Keep just the closest approach of each pass, which is beside a segment or outside a corner.
    (along, whole) = segment.projection(point)
    if along >= whole { continue }
    if along <= 0 {
      before = @segments[(at - 1).floor_mod(@segments.size)].projection(point)
      if before.0 < before.1 { continue }
    }

    part = max(along, 0)
    if distance(segment.point_at(part, whole), point) <= corridor {
      offsets.push_unique(@snap_to_stop(segment.start + segment.length * part / whole))
    }
  }

  offsets
}

pub fn Route.passes(self, point: Point) -> Bool { @offsets_near(point).size > 0 }

fn Route.snap_to_stop(self, offset: Int) -> Int {
  nearest = @stops.min_by(stop => @apart(stop.offset, offset)) else return offset
  if @apart(nearest.offset, offset) <= stop_radius { @wrap(nearest.offset) } else { offset }
}

// The shorter way round between two offsets.
pub fn Route.apart(self, a: Int, b: Int) -> Int { min(@ahead(a, b), @ahead(b, a)) }

// A quick test, which rules out most of a square's segments.
fn Segment.may_pass(self, point: Point) -> Bool {
  min(@from.east, @to.east) - corridor <= point.east <= max(@from.east, @to.east) + corridor
    and min(@from.north, @to.north) - corridor
      <= point.north
      <= max(@from.north, @to.north) + corridor
}

// How far along the segment the point is, as a fraction that's from 0 to 1 if it's beside it.
fn Segment.projection(self, point: Point) -> (Int, Int) {
  (east, north) = (@to.east - @from.east, @to.north - @from.north)
  along = (point.east - @from.east) * east + (point.north - @from.north) * north
  (along, east * east + north * north)
}

fn Segment.point_at(self, part: Int, whole: Int) -> Point {
  require 0 <= part <= whole, whole > 0

  Point {
    east: @from.east + (@to.east - @from.east) * part / whole,
    north: @from.north + (@to.north - @from.north) * part / whole,
  }
}
