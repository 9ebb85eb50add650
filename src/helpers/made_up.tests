// Makes up trips along a town's first route, for the tests that take a seed.
import random
import ../network { Network }
import ./town
import ./tracker { Position }

// The same positions in order, newest first, shuffled, or with two in five of them delayed.
pub fn in_any_order(edit rng: random.Rng, take fixes: List<Position>) -> List<Position> {
  match rng.below(4) {
    0 => {}
    1 => fixes.reverse()
    2 => rng.shuffle(edit fixes)
    else => {
      arrivals = fixes.map(fix => (fix.0 + if rng.below(5) < 2 { rng.below(600) } else { 0 }, fix))
      return arrivals.sorted().map(arrival => arrival.1)
    }
  }

  fixes
}

// Where a vehicle really was at a position's time, in metres round its route and on past each lap.
pub data Step { time: Int, metres: Int }

// Straight, with a spur each way, with a spur one way, and with a street for each direction.
pub const towns: List<Network> = [
  town.straight_road(),
  town.spur_road(),
  town.routes(),
  town.one_way_streets(),
]

// A vehicle keeps to its route from `start` until time 0, at up to 30 km/h, and sometimes stands.
// Its positions are up to `max_interval` seconds apart.
pub fn steps_from(edit rng: random.Rng, start: Step, max_interval: Int) -> List<Step> {
  var steps = List<Step>(), step = start
  speed = 3 + rng.below(6)
  while step.time <= 0 {
    steps.push(step)
    seconds = 1 + rng.below(max_interval)
    step = Step {
      time: step.time + seconds,
      metres: step.metres + if rng.below(6) == 0 { 0 } else { speed * seconds },
    }
  }

  steps
}

// The positions that its tracker sends, with up to `error` metres of GPS error each way.
pub fn positions(
  edit rng: random.Rng,
  network: Network,
  steps: [Step],
  error: Int,
) -> List<Position> {
  steps.map(step => {
    point = network.routes[0].point_at(step.metres)
    (east, north) = (rng.below(2 * error + 1) - error, rng.below(2 * error + 1) - error)
    (step.time, point.east + east, point.north + north)
  })
}
