// Handles one dispatcher's connection: it reads each line, parses it, and sends the reply.
import net
import server/listener
import ./listings
import ./network { Network }

const max_line_size = 512

pub const options: listener.Options = listener.Options { idle_timeout: 30m, shutdown_timeout: 4s }

type Command = routes | quit

fn parse_command(line: [u8]) -> Command? {
  match (try line.utf8()).words().list() {
    ["ROUTES"] => :routes
    ["QUIT"] => :quit
    else => none
  }
}

pub fn handle_connection(edit connection: listener.Connection, routes: Network) {
  loop {
    connection.mark_idle()  // A shutdown doesn't wait for a connection that is between requests.
    line = connection.read_line(max_line_size)

    // A bad line closes the connection, since the client may be speaking some other protocol.
    command = parse_command(line) else return connection.send("ERR unknown_command\n")
    match command {
      :routes => connection.send(listings.routes(routes))
      :quit => return connection.send("OK 0\n")
    }
  }
}

pub fn send_goodbye(socket: net.Conn, reason: listener.EndReason) {
  match reason {
    :full => _ = Net.write(socket, "ERR full\n")
    :draining | :idle | :too_long | :stopped(_) | :closed | :aborted => {}
  }
}
