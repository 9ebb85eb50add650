// The tables that dispatchers read.
import unicode
import ./network { Network }

// Every listing is `OK n` and then n lines, of which the first has the headings.
fn listing(headings: List<Text>, rows: List<List<Text>>) -> Text {
  "OK {rows.size + 1}\n{unicode.format_table([headings] + rows, [])}"
}

fn kilometres(metres: Int) -> Text { (F64(metres) / 1000.0).to_fixed(1) }

pub fn routes(all: Network) -> Text {
  var rows = List<List<Text>>()
  for each in all.routes {
    for at, direction in each.directions {
      stops = each.stops.count(stop => stop.direction == at)
      rows.push([each.name, direction.name, kilometres(direction.end - direction.start), "{stops}"])
    }
  }

  listing(["route", "direction", "km", "stops"], rows)
}
