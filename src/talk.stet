// Handles one dispatcher's connection: it reads each line, parses it, and sends the reply.
import net
import server/auth_throttle
import server/config
import server/listener
import server/rules
import ./advice
import ./board
import ./expiry
import ./fleet { Fleet }
import ./listings
import ./network { Network }
import ./refusal { Refusal }
import ./state { database, State }
import ./waits

const max_line_size = 512
const sign_in_timeout = 30s

pub const options: listener.Options = listener.Options { idle_timeout: 30m, shutdown_timeout: 4s }

type Command = ask(Query) | order(vehicle: Text, order: Order) | quit

type Query =
  | routes
  | fleet
  | board(route: Text)
  | advice(route: Text)
  | stops(route: Text?)
  | history(vehicle: Text)
  | alerts(route: Text?)
  | holds(route: Text?)

// The minutes are none if they aren't a whole number.
type Order = hold(minutes: Int?) | release | confirm(direction: Text, stop: Text)

fn parse_command(line: [u8]) -> Command? {
  words = (try line.utf8()).words().list()
  match words {
    ["ROUTES"] => :ask(:routes)
    ["FLEET"] => :ask(:fleet)
    ["BOARD", route] => :ask(:board(route))
    ["ADVICE", route] => :ask(:advice(route))
    ["STOPS"] => :ask(:stops(none))
    ["STOPS", route] => :ask(:stops(route))
    ["HISTORY", vehicle] => :ask(:history(vehicle))
    ["ALERTS"] => :ask(:alerts(none))
    ["ALERTS", route] => :ask(:alerts(route))
    ["HOLDS"] => :ask(:holds(none))
    ["HOLDS", route] => :ask(:holds(route))
    ["HOLD", vehicle, minutes] => :order(vehicle, :hold(minutes.parse_digits(10)))
    ["RELEASE", vehicle] => :order(vehicle, :release)
    ["CONFIRM", vehicle, direction, _, ..] =>
      :order(vehicle, :confirm(direction, words[3..].join(" ")))
    ["QUIT"] => :quit
    else => none
  }
}

pub fn handle_connection(
  edit connection: listener.Connection,
  tokens: config.Tokens,
  network: Network,
  vehicles: Fleet,
) {
  claim before answer(_, _, _) {
    auth_throttle.verify_token_text(_, _, tokens) returned :valid(_)
  }

  // An order is put down to the dispatcher whose token this connection gave.
  claim before carry_out(_, _, by, _, _) {
    any auth_throttle.verify_token_text(_, _, known) returned :valid(name) {
      identical(known, tokens) and name == by
    }
  }

  dispatcher = sign_in(edit connection, tokens) else return
  answer_commands(edit connection, dispatcher, network, vehicles)
}

// The first line has to be `LOGIN token`. Returns the dispatcher's name.
fn sign_in(edit connection: listener.Connection, tokens: config.Tokens) -> Text? {
  connection.mark_idle()
  connection.idle_timeout = sign_in_timeout
  line = connection.read_line(max_line_size).utf8_lossy()
  connection.idle_timeout = options.idle_timeout
  ["LOGIN", token] = line.words().list()[..] else {
    connection.send("ERR login_first\n")
    return none
  }

  outcome = auth_throttle.verify_token_text(connection.socket, token, tokens)
  connection.send(match outcome {
    :valid(_) => "OK 0\n"
    :invalid => "ERR wrong_token\n"
    :try_later => "ERR try_later\n"
  })

  if outcome is :valid(name) { name } else { none }
}

fn answer_commands(
  edit connection: listener.Connection,
  dispatcher: Str,
  network: Network,
  vehicles: Fleet,
) {
  loop {
    connection.mark_idle()  // A shutdown doesn't wait for a connection that is between requests.
    line = connection.read_line(max_line_size)

    // A bad line closes the connection, since the client may be speaking some other protocol.
    command = parse_command(line) else return connection.send("ERR unknown_command\n")
    match command {
      :ask(query) => {
        reply = answer(query, network, vehicles) catch refusal { refusal.reply() }
        connection.send(reply)
      }
      :order(vehicle, order) => {
        connection.flush()  // Earlier replies needn't wait for the disk.
        connection.send(carry_out(order, vehicle, dispatcher, network, vehicles))
      }
      :quit => return connection.send("OK 0\n")
    }
  }
}

// Each reply is worked out from one moment's state.
fn answer(query: Query, network: Network, vehicles: Fleet) -> Text fails Refusal {
  // A board is drawn up from the whole fleet, for the route that was named.
  claim before board.entries(used, _, ids, route, _) {
    query is :board(name) | :advice(name)
      and used.routes.get(route)?.name == name
      and every id: Text {
        ids.count(each => each == id) == if vehicles.has(id) { 1 } else { 0 }
      }
  }

  // The waits are for the route that was named, or else for all of them.
  claim before waits.longest_first(used, _, only, _) {
    query is :stops(name) and match only {
      some(route) => name is some(wanted) and used.routes.get(route)?.name == wanted
      none => name is none
    }
  }

  // What's printed is the board, its advice or the waits just as they were worked out.
  claim before listings.spacing(_, shown, _) {
    last board.entries returned found and found == shown
  }

  claim before advice.for_board(_, shown, _, _) {
    last board.entries returned found and found == shown
  }

  claim before listings.advice(_, _, shown) {
    last advice.for_board returned found and found == shown
  }

  claim before listings.stops(_, shown, _) {
    last waits.longest_first returned found and found == shown
  }

  now = Clock.now().seconds()
  if query is :holds(_) { expiry.save_lapses(now) }
  saved = database.state()
  match query {
    :routes => listings.routes(network)
    :fleet => listings.fleet(network, saved, vehicles.ids(), now)
    :board(name) => {
      entries = board.entries(network, saved, vehicles.ids(), find_route(network, name), now)
      listings.spacing(network, entries, now)
    }
    :advice(name) => {
      route = find_route(network, name)
      entries = board.entries(network, saved, vehicles.ids(), route, now)
      listings.advice(
        network,
        route,
        advice.for_board(network.routes[route], entries, saved.holds, now),
      )
    }
    :stops(name) => {
      found = waits.longest_first(network, saved, route_filter(network, name), now)
      listings.stops(network, found, now)
    }
    :history(id) if vehicles.has(id) => listings.history(network, saved, id, now)
    :history(_) => fail :unknown_vehicle
    :alerts(name) => listings.alerts(network, saved, route_filter(network, name), now)
    :holds(name) => {
      listings.holds(network, saved.reviews(network, route_filter(network, name), now), now)
    }
  }
}

// Returns the reply, once the change is on disk. An order is checked and made in one change, so
// dispatchers who ask at once take turns.
fn carry_out(order: Order, vehicle: Str, by: Str, network: Network, vehicles: Fleet) -> Text {
  if not vehicles.has(vehicle) { return Refusal.unknown_vehicle.reply() }

  // A refusal doesn't fail the change, so a lapse that it came upon is saved all the same.
  database.change(rules.no_caller(), (draft, tx) => {
    apply(edit draft, order, vehicle, by, network, tx.now.seconds()) catch refusal {
      refusal.reply()
    }
  }) catch e {
    Log.line("can't save a hold, a release or a confirmation: {e}")
    Refusal.try_later.reply()
  }
}

fn apply(edit draft: State, order: Order, vehicle: Str, by: Str, network: Network, now: Int) -> Text
    fails Refusal {
  claim draft.has_positions_of(old draft)

  match order {
    :hold(minutes) => {
      given = draft.give_hold(network, vehicle, minutes, by, now)
      listings.holds(network, [draft.review(network, given, none)], now)
    }
    :release => {
      draft.release_hold(vehicle, now)
      "OK 0\n"
    }
    :confirm(direction, stop) => {
      listings.visits(network, [draft.confirm(network, vehicle, direction, stop, now)])
    }
  }
}

fn find_route(network: Network, name: Str) -> Size fails Refusal {
  network.find(name) else fail :unknown_route
}

// Returns none, which stands for every route, if the command named none.
fn route_filter(network: Network, name: Text?) -> Size? fails Refusal {
  find_route(network, try name)
}

pub fn send_goodbye(socket: net.Conn, reason: listener.EndReason) {
  match reason {
    :full => _ = Net.write(socket, "ERR full\n")
    :draining | :idle | :too_long | :stopped(_) | :closed | :aborted => {}
  }
}
