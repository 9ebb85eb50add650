import random
import ./helpers/town { at }

fn line(number: Size = town.route_46) -> Route { town.routes().routes[number] }

test "a road that's driven both ways gives an offset for each" {
  expect line().offsets_near(at(1500, 40)) == [1500, 11_700]
  expect line().offsets_near(at(3000, 200)) == [3200, 4000]
  expect line().offsets_near(at(1500, 51)) == []
}

test "a point near a stop is at it, even past the end of the line" {
  expect line().offsets_near(at(1025, 10)) == [1000, 12_200]
  expect line().offsets_near(at(6040)) == [7200]
  expect line().offsets_near(at(-40)) == [0]
  expect line().offsets_near(at(20)) == [0]
  expect line(town.ring).offsets_near(at(2030, -4970)) == [2000]
}

test "a terminus belongs to the direction that begins there" {
  expect [0, 7199, 7200, 13_199, 13_200].map(offset => line().direction_at(offset))
    == [0, 0, 1, 1, 0]
}

type Offset = Int where 0 <= it < 13_200
type Error = Int where -30 <= it <= 30

test "a noisy point is fitted close to where it came from" (
  offset: Offset,
  east: Error,
  north: Error,
) {
  route = line()
  exact = route.point_at(offset)
  found = route.offsets_near(at(exact.east + east, exact.north + north))
  expect found.any(each => route.apart(each, offset) <= 2 * 30 + stop_radius)
}

test "a point's square lists every segment that may pass it, in their order" (seed: u32) {
  var rng = random.new(seed)
  corners = List.filled_by(9, _ => at(rng.below(3000) - 1500, rng.below(3000) - 1500))
  path = (corners + [at(2000), corners[0]]).map(point => Waypoint { point })
  route = Route("zigzag", 20, [Drawing { name: "round", path }])
  all = List.filled_by(route.segments.size, number => Size(number))
  for corner in corners {
    point = at(corner.east + rng.below(111) - 55, corner.north + rng.below(111) - 55)
    listed = route.squares.get((square_at(point.east), square_at(point.north))) else []
    expect listed.filter(number => route.segments[number].may_pass(point))
      == all.filter(number => route.segments[number].may_pass(point))
  }
}
