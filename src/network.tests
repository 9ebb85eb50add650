import ./helpers/town

fn refusal(directions: List<DirectionEntry>, name: Str = "new") -> Text {
  var file = town.routes_file()
  file.routes.push(RouteEntry { name, directions })
  _ = Network(file) catch e { return e.reason }
  "accepted"
}

test "a route's directions are joined into one circuit, with each stop at its offset" {
  line = town.routes().routes[town.route_46]
  expect line.length == 13_200
  expect line.directions.map(each => (each.start, each.end)) == [(0, 7200), (7200, 13_200)]
  expect line.stops.filter(stop => stop.name == "Clinic").map(stop => stop.offset) == [5200, 9200]
}

test "a route that can't be driven is refused, with the reason" {
  out = town.direction("out", [(0, 0, ""), (900, 0, "")])
  back = town.direction("back", [(900, 100, ""), (900, 100, ""), (0, 0, "")])
  expect refusal([out, back]) == "accepted"
  expect refusal([out, back], name: "46") == "two routes are called 46"
  expect refusal([]) == "route new: it has no directions"
  expect refusal([out, out]) == "route new: two directions are called out"
  expect refusal([out, town.direction("back", [])]) == "route new: back is shorter than 500 m"
  expect refusal([out]) == "route new: out ends over 200 m from where the next direction begins"

  abroad = DirectionEntry { name: "far", path: [PathEntry { lat: 36.0, lon: 0.0 }] }
  expect refusal([abroad]) == "route new: 36, 0 is too far from the file's first point"
  expect Network(RoutesFile { routes: [] }) fails BadFile { .. }
}
