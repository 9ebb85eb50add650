// The minibus spacing board. README.md describes its files and its protocols.
import cli
import net
import serving
import settings
import system
import tasks
import server/config
import server/listener
import server/saved_state
import ./collector
import ./expiry
import ./fleet { Fleet, FleetFile }
import ./network { BadFile, Network, RoutesFile }
import ./state { database, State }
import ./talk

data Options is cli.Cli {
  positions: net.Address,  // where trackers send positions, over UDP
  dispatch: net.Address,   // where dispatchers connect, over TCP
  routes: cli.File,        // the routes, in JSON
  fleet: cli.File,         // the vehicles and their keys, in JSON
  data: cli.File,          // the folder that holds the recent positions
}

// Only a signed datagram records a position, and the only other changes are a dispatcher's orders
// and those in expiry.stet.
claim never uses State.record except [collector.receive]
claim never uses State.confirm except [talk.carry_out]

claim never uses saved_state.Database.change except [
  collector.save,
  talk.carry_out,
  expiry.forget_before,
  expiry.save_lapses,
  expiry.use_routes,
]

// The exit code is 2 for a bad option or file, 3 if the data is in use, 4 if it's damaged, and 1
// for any other failure.
fn main() {
  system.private_file_modes()  // so that this machine's other users can't read what it saves
  options = cli.read<Options>("spacing-board")
  routes_file = settings.json_file<RoutesFile>(options.routes.path())
  fleet_file = settings.json_file<FleetFile>(options.fleet.path())
  network = Network(routes_file) catch e { fail config.exit_error(2, "--routes: {e.reason}") }
  vehicles = Fleet(fleet_file, network) catch e { fail config.exit_error(2, "--fleet: {e.reason}") }
  tokens = config.tokens_from_env("TOKENS")
  with saved_state.Store = database.open_in(options.data.path(), saved_state.Options {}) {
    expiry.use_routes(routes_file.fingerprint())
    database.upkeep().run(() => serve(options, tokens, network, vehicles))
  }
}

// The listener ends at SIGTERM, and the collector with it.
fn serve(options: Options, tokens: config.Tokens, network: Network, vehicles: Fleet) {
  // What's saved is read only for a query or an order, on a connection that has signed in.
  claim never uses saved_state.Store except [
    talk.answer,
    talk.carry_out,
    collector.save,
    expiry.sweep_every_minute,
  ]
  claim never uses talk.answer except [talk.handle_connection]
  claim never uses talk.carry_out except [talk.handle_connection]

  _serving = serving.begin()
  socket = net.listen_udp(options.positions.host, options.positions.port)
  has_listened = tasks.cancel_when(
    () => listener.serve(
      options.dispatch.host,
      options.dispatch.port,
      talk.options,
      port => Console.line("listening on {options.dispatch.line_with_port(port)}"),
      connection => talk.handle_connection(edit connection, tokens, network, vehicles),
      talk.send_goodbye,
      background: expiry.sweep_every_minute,
    ),
    () => collector.collect(socket, network, vehicles),
  )
  if not has_listened { tasks.quit(1) }
  if not listener.is_stopping() { fail config.exit_error(1, "the socket for positions failed") }
}
