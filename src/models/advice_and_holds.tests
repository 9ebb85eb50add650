// Made-up shifts on the straight road, against a plain model of the rules under "Holds" in
// README.md and NOTES.md.
import random
import ../advice
import ../board
import ../helpers/desk { rows }
import ../helpers/town
import ../helpers/tracker { send }
import ../listings
import ../state { State }
import ../track { Fix }
import ../waits

const road = town.straight_road()
const ids: List<Text> = ["U", "V", "W", "X"]

// The model knows a stop by its offset, which is a multiple of 1000 that's under 12,000.
data PlainHold {
  vehicle: Text,
  minutes: Int,
  given: Int,
  from: Int,
  since: Int,
  stop: Int,
  state: Text = "open",
  until: Int = Int.max_value(),
}

fn PlainHold.covers(self, offset: Int) -> Bool {
  if @from <= @stop { @from <= offset <= @stop } else { offset >= @from or offset <= @stop }
}

fn stop_words(stop: Int) -> Text {
  if stop == 6000 { return "back Far End" }
  if stop < 6000 { "out S{stop}" } else { "back S{12_000 - stop}" }
}

fn limit_at(stop: Int) -> Int {
  if stop % 6000 == 0 { 10 } else { 3 }
}

// The vehicle's offset and its holding stop, if FLEET has it on its route.
fn place_and_stop(saved: State, id: Str, now: Int) -> (Int, Int)? {
  if not rows(listings.fleet(road, saved, [id], now))[0].contains("on_route") { return none }
  known = try saved.location(id)
  offset = try known.track.last_place()?.offset
  if not known.is_moving and offset % 1000 == 0 { return (offset, offset) }
  var stop = 0
  while (stop - offset) * 3600 < (now + 60 - known.track.fix.time) * 20_000 { stop += 1000 }
  (offset, stop % 12_000)
}

fn plain_advice(saved: State, holds: [PlainHold], now: Int) -> List<Text> {
  entries = board.entries(road, saved, ids, 0, now).filter(entry => entry.gap is not none)

  // Going round the circuit, each of these is followed by the next.
  queue = entries.sorted_by(entry => -entry.runner.direction)
  entries.filter_map(entry => {
    id = entry.runner.id
    at = try queue.find(entry)
    [own, behind, _] =
      [0, 1, 2].filter_map(n => queue[(at + n) % queue.size].gap?.seconds)[..] else return none
    (_, stop) = try place_and_stop(saved, id, now)
    var minutes = 0
    while minutes < limit_at(stop) and own + 60 * (minutes + 1) <= behind - 60 * (minutes + 1) {
      minutes += 1
    }

    is_left_out = minutes == 0
      or now - entry.runner.location.track.fix.time > 300
      or holds.any(each => each.vehicle == id and (each.state == "open" or now - each.given <= 600))
    if is_left_out { none } else { "{id} {minutes} {stop_words(stop)}" }
  })
}

// A row of HOLDS, without its age.
fn plain_row(saved: State, hold: PlainHold) -> Text {
  trail = saved.trail(hold.vehicle, 0)
  times = trail
    .filter(each => each.track.status is :on_route(place) and place.offset == hold.stop)
    .map(each => each.track.fix.time)
    .filter(time => hold.since <= time <= hold.until)
  stood = (times.max() else 0) - (times.min() else 0)
  outcomes = trail
    .flat_map(each => each.visits)
    .filter(visit => visit.stop == hold.stop / 1000 + hold.stop / 6000)
    .filter(visit => hold.since <= visit.time <= hold.until)
  state: Text = if hold.state == "left" {
    outcomes.last()?.outcome.name else "missed"
  } else {
    hold.state
  }

  "{hold.vehicle} d1 {hold.minutes} {(F64(stood) / 60.0).to_fixed(1)} {state} R {stop_words(hold.stop)}"
}

// Gives the same order to the state and the model, and expects the same answer.
fn order_hold(edit saved: State, edit holds: List<PlainHold>, id: Str, minutes: Int, now: Int) {
  expected: Text = match place_and_stop(saved, id, now) {
    none => "not_on_route"
    some(_) if holds.any(each => each.vehicle == id and each.state == "open") => "already_held"
    some((_, stop)) if minutes < 1 or minutes > limit_at(stop) => "bad_minutes"
    some((from, stop)) => {
      since = saved.location(id)?.track.fix.time else panic("it's on its route")
      holds.push(PlainHold { vehicle: id, minutes, given: now, from, since, stop })
      "ok"
    }
  }

  _ = saved.give_hold(road, id, minutes, "d1", now) catch refusal {
    expect refusal.name == expected
    return
  }

  expect expected == "ok"
}

fn order_release(edit saved: State, edit holds: List<PlainHold>, id: Str, now: Int) {
  if end_hold(edit holds, id, "released", now) {
    expect saved.release_hold(id, now) succeeds
  } else {
    expect saved.release_hold(id, now) fails :not_held
  }
}

// Returns whether the vehicle had an open hold.
fn end_hold(edit holds: List<PlainHold>, id: Str, state: Str, until: Int) -> Bool {
  at = holds.find_where(each => each.vehicle == id and each.state == "open") else return false
  holds[at] = PlainHold { ..holds[at], state, until }
  true
}

fn other_listings(saved: State, now: Int) -> List<Text> {
  [
    listings.spacing(road, board.entries(road, saved, ids, 0, now), now),
    listings.stops(road, waits.longest_first(road, saved, none, now), now),
    listings.fleet(road, saved, ids, now),
  ]
}

// Vehicles drive, stand, stray, turn round and go quiet, and some of their positions are delayed.
test "ADVICE and HOLDS match a plain model, and holds change no other listing" (seed: u32) {
  var rng = random.new(seed), saved = State(), unheld = State(), holds = List<PlainHold>()
  var offsets = ids.map(_ => 250 * rng.below(48)), delayed = List<(Text, Fix)>(), now = 0
  for _ in 0..150 {
    now += if rng.below(60) == 0 { 600 * (1 + rng.below(3)) } else { 10 * rng.below(5) }
    for edit each in holds {
      if each.state == "open" and now - each.given > 1800 {
        each = PlainHold { ..each, state: "lapsed", until: each.given + 1800 }
      }
    }

    at = rng.below(ids.size)
    var arrival: (Text, Fix)? = none
    match rng.below(12) {
      0 | 1 | 2 => order_hold(edit saved, edit holds, ids[at], rng.below(5), now)
      3 => order_release(edit saved, edit holds, ids[at], now)
      4 => arrival = delayed.pop()
      else => {
        offsets[at] += [0, 0, 250, 250, 500, 750][rng.below(6)]
        if rng.below(30) == 0 { offsets[at] = -offsets[at] }
        east = road.routes[0].point_at(offsets[at]).east
        fix = Fix { time: now, point: town.at(east, if rng.below(12) == 0 { 200 } else { 0 }) }
        if rng.below(6) == 0 { delayed.push((ids[at], fix)) } else { arrival = (ids[at], fix) }
      }
    }

    if arrival is some((id, fix)) {
      receipt = send(edit saved, road, id, fix, now: now)
      expect send(edit unheld, road, id, fix, now: now) == receipt
      if receipt is :current
          and saved.location(id)?.track.status is some(:on_route(place))
          and holds.last_where(each => each.vehicle == id) is some(last)
          and not last.covers(place.offset) {
        _ = end_hold(edit holds, id, "left", fix.time)
      }
    }

    entries = board.entries(road, saved, ids, 0, now)
    advised = advice.for_board(road.routes[0], entries, saved.holds, now)
    expect rows(listings.advice(road, 0, advised)) == plain_advice(saved, holds, now)
    expect rows(desk.holds_listing(road, saved, now), 1)
      == holds.reversed()
        .filter(each => now - each.given <= 3 * 3600)
        .map(each => plain_row(saved, each))
  }

  expect other_listings(saved, now) == other_listings(unheld, now)
}
