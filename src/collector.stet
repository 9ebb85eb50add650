// Takes the trackers' datagrams, and acknowledges each position once it's on disk.
import net
import tasks
import server/rules
import ./fleet { Fleet, Signed }
import ./network { Network }
import ./state { database }
import ./track { Fix }

const max_datagram_size = 256

// The positions that are in hand together share one sync of the disk.
const max_in_hand = 1024

data Datagram { sender: net.Peer, bytes: List<u8> }

// Returns once it's canceled, or if the socket fails.
pub fn collect(socket: net.Socket, routes: Network, vehicles: Fleet) {
  tasks.workers<Datagram>(
    max_tasks: max_in_hand,
    limits: tasks.request_limits,
    () => next_datagram(socket),
    datagram => {
      // A stranger gets no reply, and every reply is shorter than a signed datagram. So a forged
      // sender's address can't be used to flood anyone.
      signed = vehicles.authenticate(datagram.bytes) else return
      _ = Udp.reply(socket, datagram.sender, "{save(signed, routes)}\n")
    },
  )
}

fn next_datagram(socket: net.Socket) -> tasks.Next<Datagram> {
  var bytes = List<u8>()
  match Udp.receive(socket, edit bytes, max_datagram_size) {
    :ok(_, sender) => :ok(Datagram { sender, bytes })
    :refused | :timed_out => :not_yet
    :closed | :canceled | :malformed => :done
  }
}

// Returns the reply.
fn save(signed: Signed, routes: Network) -> Text {
  report = signed.report() else return "ERR - malformed"
  point = routes.grid.project(report.lat, report.lon) else return "ERR {report.time} off_map"
  fix = Fix { time: report.time, point }
  receipt = database.change(
    rules.no_caller(),
    (draft, tx) => draft.record(routes, signed.vehicle, signed.routes, fix, tx.now.seconds()),
  ) catch e {
    Log.line("can't save a position: {e}")
    return "ERR {report.time} try_later"
  }

  "{if receipt.is_saved() { "OK" } else { "ERR" }} {report.time} {receipt.name}"
}
