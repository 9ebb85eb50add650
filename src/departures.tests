// A vehicle serves the stop that it sets out from, however often it reports as it pulls away.
import ./town
import ./trips { alerts, driven, history, stops }

const road = town.far_end_road()

test "at its first departure" {
  loading = [(-300, 0, 0), (-90, 0, 0)]
  pulling_away = (-81, each(50, 31, 79), 0)
  saved = driven(road, loading + each([pulling_away, (0, 500, 0)], [(0, 500, 0), pulling_away]))
  expect history(road, saved) == ["served back S0 -90", "served out S0 -90"]
  expect stops(road, saved).has("1.5 V R out S0")
}

test "after a layover with the tracker off" {
  arriving = [(-1290, 5500, 0), (-1200, 6000, 0)]
  saved = driven(road, arriving + [(-300, 6000, 0), (-90, 6000, 0), (-81, 5950, 0), (0, 5500, 0)])
  expect stops(road, saved).has("1.5 V R back Far End")
}

test "when it turns early at the stop" {
  arriving = [(-270, 2500, 0), (-180, 3000, 0)]
  saved = driven(road, arriving + [(-60, 3000, 0), (-45, 2950, 0), (0, 2700, 0)])
  expect history(road, saved).last() == "served back S3000 -60"
  expect alerts(road, saved) == ["turnaround R out 3.0 6"]
}

test "when it has come back from a detour at the stop" {
  detour = [(-500, 1200, 0), (-440, 1500, 0), (-380, 1700, 200), (-300, 2000, 0)]
  saved = driven(road, detour + [(-120, 2000, 0), (-105, 1940, 0), (0, 1500, 0)])
  expect history(road, saved).filter(row => row.contains("back S2000"))
    == ["served back S2000 -120"]
}
