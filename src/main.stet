// The minibus spacing board. README.md describes its files and its protocols.
import cli
import net
import settings
import system
import tasks
import server/config
import server/listener
import ./network { Network, RoutesFile }
import ./talk

data Options is cli.Cli {
  dispatch: net.Address,  // where dispatchers connect, over TCP
  routes: cli.File,       // the routes, in JSON
}

// The exit code is 2 for a bad option or file, and 1 for any other failure.
fn main() {
  system.private_file_modes()  // so that this machine's other users can't read what it saves
  options = cli.read<Options>("spacing-board")
  routes = Network(settings.json_file<RoutesFile>(options.routes.path())) catch network.BadFile(e) {
    fail config.exit_error(2, "{e.reason}")
  }

  tokens = config.tokens_from_env("TOKENS")
  has_listened = listener.serve(
    options.dispatch.host,
    options.dispatch.port,
    talk.options,
    port => Console.line("listening on {options.dispatch.line_with_port(port)}"),
    connection => talk.handle_connection(edit connection, tokens, routes),
    talk.send_goodbye,
  )
  if not has_listened { tasks.quit(1) }
}
