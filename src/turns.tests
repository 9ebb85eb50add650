// Which drivers are reported for turning early.
import ./town
import ./trips { alerts, driven, outcomes }

const road = town.far_end_road()

test "a vehicle that reports often after a gap in its positions is reported for turning early" {
  seconds = each(8, 4)
  often = List.filled_by(360 / seconds + 1, at => {
    time = seconds * at - 360
    (time, 4600 - 5 * (time + 240).abs(), 0)
  })

  saved = driven(road, [(-960, 2200, 0), (-900, 2500, 0)] + often)
  expect alerts(road, saved) == ["turnaround R out 4.6 4"]
  expect outcomes(road, saved) == [
    "served out S3000",
    "served out S4000",
    "bypassed out S5000",
    "bypassed out Far End",
    "bypassed back Far End",
    "bypassed back S5000",
    "served back S4000",
  ]
}
