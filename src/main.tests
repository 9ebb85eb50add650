// These tests run the real main on a simulated network and clock.
import json
import server/scenarios { checkpoint, send_sigterm, write_bytes }
import ./town

with scenarios

const token = "0123456789abcdef0123456789abcdef"

fn with_server(scenario: fn()) {
  routes = json.encode(town.routes_file())
  scenarios.run(
    main,
    settings: ["--dispatch", "127.0.0.1:8090", "--routes", "routes.json", "TOKENS=wanjiru:{token}"],
    files: [("routes.json", routes)],
    scenario,
  )
}

// Sends a line on the named connection, which stays open, and returns the reply.
fn send(connection: Str, line: Str) -> Text {
  write_bytes(connection, "{line}\n", 1s).bytes().utf8_lossy().trim_end()
}

// Signs in on a new connection, and returns the reply to one command.
fn ask(command: Str, connection: Str = "desk") -> Text {
  expect send(connection, "LOGIN {token}") == "OK 0"
  reply = send(connection, command)
  scenarios.close(connection)
  reply
}

test "nothing is shown without a dispatcher's token" {
  with_server(() => {
    refusals = [("ROUTES", "ERR login_first\n"), ("LOGIN guess", "ERR wrong_token\n")]
    for (line, expected) in refusals {
      reply = write_bytes(line, "{line}\nROUTES\n", 1s)
      expect reply.bytes() == expected
      expect reply.is_closed()
    }
  })
}

test "ROUTES lists each direction" {
  with_server(() => {
    expect ask("ROUTES") == """
      OK 6
      route  direction  km   stops
      46     out        7.2  7
      46     in         6.0  6
      8      out        4.0  4
      8      in         4.0  4
      ring   round      8.0  4
      """
  })
}

test "QUIT and a line that isn't a command both close the connection" {
  with_server(() => {
    for (line, expected) in [("QUIT", "OK 0\n"), ("HELLO", "ERR unknown_command\n")] {
      expect send(line, "LOGIN {token}") == "OK 0"
      reply = write_bytes(line, "{line}\nROUTES\n", 1s)
      expect reply.bytes() == expected
      expect reply.is_closed()
    }
  })
}

test "a shutdown doesn't wait for an idle dispatcher" {
  with_server(() => {
    expect send("desk", "LOGIN {token}") == "OK 0"
    since = checkpoint()
    send_sigterm()
    expect since.exit_codes() == [0] and checkpoint().at - since.at < 1000
  })
}
