import random
import ./helpers/town
import ./network { PathEntry, RouteEntry }
import ./state

// Follows positions of (seconds, east, north), and says where the vehicle was at each.
fn drive(
  fixes: [(Int, Int, Int)],
  allowed: [Size] = [0, 1, 2],
  network: Network = town.routes(),
) -> List<Text> {
  var latest: Track? = none, places = List<Text>()
  for (time, east, north) in fixes {
    next = follow(network, allowed, latest, Fix { time, point: town.at(east, north) })
    places.push(match next.status {
      :unplaced => "?"
      :off_route(_, _) => "off"
      :on_route(Place { route: number, offset }) => {
        line = network.routes[number]
        direction = line.directions[line.direction_at(offset)]
        "{line.name} {direction.name} {offset - direction.start}"
      }
    })

    latest = next
  }

  places
}

test "the second position settles the direction on a road that's driven both ways" {
  expect drive([(0, 1200, 0), (60, 1600, 0)]) == ["?", "46 out 1600"]
  expect drive([(0, 1600, 0), (60, 1200, 0)]) == ["?", "46 in 4800"]
}

test "a standing vehicle has no direction, and a creeping one gets it in the end" {
  expect drive([(0, 500, 0), (60, 540, 10), (120, 470, -10)]) == ["?", "?", "?"]
  expect drive([(0, 500, 0), (60, 530, 0), (120, 560, 0), (180, 590, 0)])
    == ["?", "?", "?", "46 out 590"]
}

test "GPS error neither moves a vehicle back nor turns it round" {
  expect drive([(0, 200, 0), (60, 600, 0), (120, 520, 20), (180, 700, 0)])
    == ["?", "46 out 600", "46 out 600", "46 out 700"]
}

test "a vehicle turns at the terminus, whether or not it reports from there" {
  expect drive([(0, 5200, 0), (60, 5600, 0), (120, 6010, 0), (400, 5990, 0), (460, 5500, 0)])
    == ["?", "46 out 6800", "46 in 0", "46 in 0", "46 in 500"]
  expect drive([(0, 5200, 0), (60, 5700, 0), (240, 5400, 0)]) == ["?", "46 out 6900", "46 in 600"]
}

test "on a spur, a vehicle is on its way in until a position shows otherwise" {
  expect drive([(0, 2400, 0), (60, 2800, 0), (240, 3000, 200), (270, 3100, 0)])
    == ["?", "46 out 2800", "46 out 3200", "46 out 4300"]
}

test "a ring has no end, and can't be driven backward" {
  expect drive([(0, 0, -5900), (60, 0, -5400), (180, 300, -5000)])
    == ["?", "ring round 7600", "ring round 300"]
  expect drive([(0, 900, -5000), (60, 500, -5000)]) == ["?", "?"]
  expect drive([(0, 0, -5400), (60, 100, -5000), (120, 0, -5200)]) == ["?", "ring round 100", "off"]
}

test "a vehicle that turns early changes direction, however slowly it goes" {
  expect drive([(0, 1200, 0), (60, 1600, 0), (120, 1300, 0)]) == ["?", "46 out 1600", "46 in 4700"]
  expect drive([(0, 1200, 0), (60, 1600, 0), (70, 1550, 0), (80, 1500, 0), (90, 1450, 0)])
    == ["?", "46 out 1600", "46 out 1600", "46 out 1600", "46 in 4550"]
}

test "a vehicle keeps its direction through a detour, but not through half an hour of one" {
  start: List<(Int, Int, Int)> = [(0, 200, 0), (60, 600, 0), (120, 1000, -400)]
  expect drive(start + [(240, 1500, 0)]) == ["?", "46 out 600", "off", "46 out 1500"]
  expect drive(start + List.filled_by(4, i => (620 + 500 * i, 1000, -400)))[5..] == ["off", "?"]
}

test "on a shared road a vehicle is on its preferred route, until it takes another's" {
  fixes = [(0, 1200, 0), (60, 1600, 0), (180, 2000, 400), (240, 2000, 900)]
  expect drive(fixes) == ["?", "46 out 1600", "off", "8 out 2900"]
  expect drive(fixes, allowed: [1, 0]) == ["?", "8 out 1600", "8 out 2400", "8 out 2900"]
  expect drive(fixes, allowed: [0]) == ["?", "46 out 1600", "off", "off"]
}

test "a vehicle that comes onto a shared road keeps its route, even if it prefers another" {
  expect drive([(0, 2000, 900), (60, 2000, 400), (180, 1600, 0), (240, 1200, 0)])
    == ["?", "8 in 1600", "8 in 2400", "8 in 2800"]
}

test "after ten minutes of silence, the direction has to be settled again" {
  expect drive([(0, 200, 0), (60, 600, 0), (660, 1500, 0)])[2] == "46 out 1500"
  expect drive([(0, 200, 0), (60, 600, 0), (661, 1500, 0)])[2] == "?"
}

test "a vehicle that turns round in another route's road keeps its own route" {
  expect drive([(0, 1200, 0), (60, 1600, 0), (180, 2000, 200), (300, 1300, 0), (360, 900, 0)])
    == ["?", "46 out 1600", "off", "off", "46 in 5100"]
}

test "a vehicle that creeps back from another route's road keeps its own route too" {
  start: List<(Int, Int, Int)> = [(0, 2900, 0), (60, 2500, 0), (120, 1500, 0), (300, 2000, 70)]
  expect drive(start + [(330, 1990, 20), (360, 1800, 0), (420, 1400, 0)])[4..]
    == ["off", "off", "46 in 4600"]
}

test "a vehicle that turns round on a ring takes the route that goes round the other way" {
  var file = town.routes_file()
  var directions = file.routes[town.ring].directions
  directions[0].path.reverse()
  file.routes.push(RouteEntry { name: "back", directions })
  network = Network(file) catch e { panic("{e.reason}") }
  fixes = [(0, 1200, -5000), (60, 1600, -5000), (120, 1300, -5000), (180, 900, -5000)]
  expect drive(fixes, [town.ring, 3], network) == ["?", "ring round 1600", "off", "back round 7100"]
}

test "one position ends a detour on a ring, even at the place where the ring begins, or past it" {
  detour: List<(Int, Int, Int)> = [(0, 0, -6500), (60, 0, -6000), (120, -300, -5500)]
  expect drive(detour + [(240, 0, -5000)])[3] == "ring round 0"
  expect drive(detour + [(240, 500, -5000)])[3] == "ring round 500"
}

// The town, with its ring drawn from another of its corners.
fn ring_from(corner: Size) -> Network {
  var file = town.routes_file()
  corners = file.routes[town.ring].directions[0].path[..4]
  path = corners[corner..] + corners[..corner] + [PathEntry { ..corners[corner], stop: none }]

  file.routes[town.ring].directions[0].path = path
  Network(file) catch e { panic("{e.reason}") }
}

// The vehicle stands, drives on, slips back, jumps ahead and leaves the road at random.
test "it makes no difference where a ring is drawn to begin" (seed: u32) {
  var rng = random.new(seed)
  corner: Size = 1 + rng.below(3)
  (usual, turned) = (town.routes(), ring_from(corner))
  line = usual.routes[town.ring]
  var offset = 100 * rng.below(80), first: Track? = none, second: Track? = none
  for minute in 0..30 {
    offset += [0, -100, -300, 100, 300, 600, 1500][rng.below(7)]
    on_line = line.point_at(offset)
    point = if rng.below(4) == 0 {
      town.at(on_line.east + 200, on_line.north + 200)
    } else {
      on_line
    }

    fix = Fix { time: 60 * minute, point }
    (one, other) =
      (follow(usual, [town.ring], first, fix), follow(turned, [town.ring], second, fix))
    expect (one.status is :on_route(_)) == (other.status is :on_route(_))
    expect one.last_place()?.offset
      == other.last_place().map(place => line.wrap(place.offset + 2000 * corner))
    first = one
    second = other
  }
}

test "a doubt that an earlier version saved is still followed" {
  network = town.straight_road()
  fix = Fix { time: 0, point: town.at(5700) }
  status: Status = :on_route(Place { route: 0, offset: 5700 })
  upgraded = Track.upgrade(TrackV1 { fix, status, anchor: fix.point, doubt: 600 })
  next = follow(network, [0], upgraded, Fix { time: 54, point: town.at(5400) })
  expect state.revise(network, upgraded, next).last_place()?.offset == 6300
}
