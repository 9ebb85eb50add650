import ./helpers/town
import ./helpers/tracker { report }

const town_routes = town.routes()
const ids: List<Text> = ["KAA", "KBB", "KCC"]

fn board(saved: State, now: Int, route: Size = town.route_46) -> List<Text> {
  entries(town_routes, saved, ids, route, now).map(entry => {
    gap = entry.gap else return "{entry.runner.id} {entry.spacing.name}"
    about = if gap.is_measured { "" } else { "~" }
    time = if gap.seconds is some(seconds) { "{about}{seconds}" } else { "-" }
    "{entry.runner.id} {time} behind {gap.ahead} {entry.spacing.name}"
  })
}

test "a gap is the time since the vehicle ahead passed the same spot, up to its limit" {
  var saved = State()
  report(edit saved, town_routes, "KAA", [(0, 200, 0), (200, 600, 0), (800, 900, 0)])
  expect board(saved, 800) == ["KAA alone"]
  report(edit saved, town_routes, "KBB", [(740, 100, 0), (800, 400, 0)])
  expect board(saved, 800) == ["KAA ~2286 behind KBB long_gap", "KBB ~360 behind KAA even"]
  report(edit saved, town_routes, "KCC", [(770, 100, 0), (830, 300, 0)])
  expect board(saved, 830)[2] == "KCC 50 behind KBB bunched"
}

test "a gap that's just at its limit is still as timed" {
  var saved = State()
  report(edit saved, town_routes, "KAA", [(0, 200, 0), (200, 600, 0), (460, 900, 0)])
  report(edit saved, town_routes, "KBB", [(400, 100, 0), (460, 400, 0)])
  expect board(saved, 460)[1] == "KBB 360 behind KAA even"
  report(edit saved, town_routes, "KBB", [(461, 400, 0)])
  expect board(saved, 461)[1] == "KBB 361 behind KAA even"
  report(edit saved, town_routes, "KAA", [(461, 900, 0)])
  expect board(saved, 461)[1] == "KBB ~360 behind KAA even"
}

test "a gap is bunched under a quarter of an even one, and long over one and a half times it" {
  var saved = State()
  report(edit saved, town_routes, "KAA", [(0, 200, 0), (60, 600, 0)])
  runner = entries(town_routes, saved, ids, town.route_46, 60)[0].runner

  // A lap takes 2376 s, so two vehicles would be 1188 s apart.
  spacings = [296, 297, 1782, 1783].map(seconds => {
    judge(
      town_routes.routes[town.route_46],
      runner,
      Gap { ahead: "KBB", seconds, is_measured: true },
      2,
    )
  })

  expect spacings == [:bunched, :even, :even, :long_gap]
}

test "the leader of one direction follows the last vehicle of the next" {
  var saved = State()
  report(edit saved, town_routes, "KAA", [(0, 4500, 0), (300, 6000, 0), (600, 5500, 0)])
  report(edit saved, town_routes, "KBB", [(540, 4500, 0), (600, 5000, 0)])
  expect board(saved, 600) == ["KBB 500 behind KAA even", "KAA ~2106 behind KBB long_gap"]
}

test "an older position doesn't lose a vehicle its lead, unless it was standing" {
  var saved = State()
  report(edit saved, town_routes, "KAA", [(0, 900, 0), (60, 1400, 0)])
  report(edit saved, town_routes, "KBB", [(180, 1200, 0), (240, 1600, 0)])
  expect board(saved, 240) == ["KAA - behind KBB unknown", "KBB 150 behind KAA bunched"]
  report(edit saved, town_routes, "KAA", [(120, 1400, 0)])
  expect board(saved, 240)[1] == "KAA 0 behind KBB bunched"
}

test "a vehicle that keeps its lead is over a lap behind the other, if it was only just passed" {
  var saved = State()
  report(edit saved, town_routes, "KAA", [(0, 900, 0), (60, 1400, 0)])
  report(edit saved, town_routes, "KBB", [(90, 1200, 0), (150, 1600, 0)])
  expect board(saved, 150) == ["KAA ~2412 behind KBB long_gap", "KBB 60 behind KAA bunched"]
}

test "vehicles at a terminus queue in the order that they came, and aren't a bunch" {
  var saved = State()
  report(edit saved, town_routes, "KBB", [(0, 500, 0), (60, 0, 0), (300, 10, 0)])
  report(edit saved, town_routes, "KAA", [(120, 500, 0), (180, 0, 0)])
  expect board(saved, 300)[1] == "KAA 0 behind KBB at_terminus"
  report(edit saved, town_routes, "KBB", [(360, 400, 0)])
  expect board(saved, 360)[1] == "KAA 0 behind KBB at_terminus"
  report(edit saved, town_routes, "KAA", [(420, 0, 0)])
  expect board(saved, 420)[1] == "KAA 120 behind KBB at_terminus"
}

test "where three vehicles each seem to lead the next, they're in the order of their places" {
  var saved = State()
  report(edit saved, town_routes, "KAA", [(0, 900, 0), (60, 1400, 0)])
  report(edit saved, town_routes, "KBB", [(180, 1200, 0), (240, 1600, 0)])

  // This one was ahead of KAA, and stood while KBB went by.
  report(edit saved, town_routes, "KCC", [(0, 1100, 0), (40, 1500, 0), (240, 1500, 0)])
  expect entries(town_routes, saved, ids, town.route_46, 240).map(entry => entry.runner.id)
    == ["KBB", "KCC", "KAA"]
}

test "a vehicle on a detour fills no gap, and none is measured where it didn't drive" {
  var saved = State()
  report(edit saved, town_routes, "KAA", [(0, 200, 0), (60, 600, 0), (120, 1000, -400)])
  report(edit saved, town_routes, "KBB", [(60, 100, 0), (120, 400, 0)])
  expect board(saved, 120) == ["KAA detour", "KBB alone"]
  report(edit saved, town_routes, "KAA", [(240, 1500, 0)])
  expect board(saved, 240)[1] == "KBB 90 behind KAA bunched"
  report(edit saved, town_routes, "KBB", [(240, 1000, 0)])
  expect board(saved, 240)[1] == "KBB ~90 behind KAA bunched"
}

test "a vehicle on a detour doesn't change the order of the others, or their gaps" {
  var saved = State()
  report(edit saved, town_routes, "KAA", [(0, 900, 0), (60, 1400, 0)])
  report(edit saved, town_routes, "KBB", [(180, 1200, 0), (240, 1600, 0)])
  without = board(saved, 240)

  // It left the route between the two, and was ahead of both until then.
  report(edit saved, town_routes, "KCC", [(0, 1100, 0), (40, 1500, 0), (100, 1700, -400)])
  expect board(saved, 240) == without + ["KCC detour"]
}

test "a vehicle leaves one board as it joins another, and any board once it's silent" {
  var saved = State()
  report(edit saved, town_routes, "KAA", [(0, 1200, 0), (60, 1600, 0), (180, 2000, 400)])
  expect board(saved, 180) == ["KAA detour"] and board(saved, 180, town.route_8) == []
  report(edit saved, town_routes, "KAA", [(240, 2000, 900)])
  expect board(saved, 240) == [] and board(saved, 840, town.route_8) == ["KAA alone"]
  expect board(saved, 841, town.route_8) == []
}
