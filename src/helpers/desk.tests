// Reads listings as a dispatcher sees them. Every test that takes one apart does it through here.
import ../listings
import ../network { Network }
import ../state { State, window }
import ../waits

// The words of each row, without the status line and the headings.
pub fn cells(listing: Str) -> List<List<Text>> {
  listing.lines()[2..].map(row => row.words().map(word => "{word}"))
}

// Each row from one column on, with one space between its words.
pub fn rows(listing: Str, from_column: Size = 0) -> List<Text> {
  cells(listing).map(row => row[from_column..].join(" "))
}

// The rows of ALERTS, such as "turnaround R out 4.6 4".
pub fn alerts(network: Network, saved: State) -> List<Text> {
  rows(listings.alerts(network, saved, none, 0), 2)
}

// The rows of V's HISTORY on the first route, such as "served out S0".
pub fn outcomes(network: Network, saved: State) -> List<Text> {
  rows(listings.history(network, saved, "V", 0), 1)
    .map(row => row.replace(" {network.routes[0].name}", ""))
}

// The same with their times, such as "served out S0 -90".
pub fn history(network: Network, saved: State) -> List<Text> {
  (shown, calls) = (outcomes(network, saved), saved.calls(network, "V", -window))
  List.filled_by(calls.size, at => "{shown[at]} {calls[at].visit.time}")
}

// The rows of STOPS, such as "1.5 V R out S0".
pub fn stops(network: Network, saved: State, now: Int = 0) -> List<Text> {
  rows(listings.stops(network, waits.longest_first(network, saved, none, now), now))
}

// The whole of HOLDS, for `rows` or `cells` to take apart.
pub fn holds_listing(network: Network, saved: State, now: Int) -> Text {
  listings.holds(network, saved.reviews(network, none, now), now)
}
