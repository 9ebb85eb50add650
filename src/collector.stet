// Takes the trackers' datagrams, and acknowledges each position once it's on disk.
import net
import tasks
import server/rules
import server/saved_state
import ./fleet { Fleet, Signed }
import ./network { Network }
import ./state { database, Receipt, State }
import ./track { Fix }

const max_datagram_size = 256

// The positions that are in hand together share one sync of the disk.
const max_in_hand = 1024

data Datagram { sender: net.Peer, bytes: List<u8> }

// Returns once it's canceled, or if the socket fails.
pub fn collect(socket: net.Socket, network: Network, vehicles: Fleet) {
  tasks.workers<Datagram>(
    max_tasks: max_in_hand,
    limits: tasks.request_limits,
    () => next_datagram(socket),
    datagram => {
      reply = receive(datagram.bytes, network, vehicles) else return
      _ = Udp.reply(socket, datagram.sender, "{reply}\n")
    },
  )
}

fn next_datagram(socket: net.Socket) -> tasks.Next<Datagram> {
  var bytes = List<u8>()
  match Udp.receive(socket, edit bytes, max_datagram_size) {
    :ok(_, sender) => :ok(Datagram { sender, bytes })
    :refused | :timed_out => :not_yet
    :closed | :canceled | :malformed => :done
  }
}

// Returns the reply. A stranger gets none, and every reply is shorter than a signed datagram. So a
// forged sender's address can't be used to flood anyone.
pub fn receive(datagram: [u8], network: Network, vehicles: Fleet) -> Text? {
  // A position is recorded only for the vehicle whose key signed this datagram, and has the time
  // and the place that were signed.
  claim before State.record(_, _, vehicle, allowed, fix, _) {
    vehicles.authenticate(datagram) is some(signed)
      and vehicles.is_signed(datagram, vehicle, signed.message)
      and allowed == signed.routes
      and signed.report() is some(report)
      and fix.time == report.time
      and network.grid.project(report.lat, report.lon) == fix.point
  }

  claim (result is not none) == (vehicles.authenticate(datagram) is not none)

  save(try vehicles.authenticate(datagram), network)
}

spec fn acknowledges(reply: Str, time: Int, receipt: Receipt) -> Bool {
  receipt is :current | :late | :repeat and reply == "OK {time} {receipt.name}"
}

fn save(signed: Signed, network: Network) -> Text {
  // A position is acknowledged only once the change that holds it is on disk.
  claim if result.starts_with("OK") {
    any saved_state.Database<State>.change<Receipt>(_, _) returned receipt {
      receipt is :current | :late | :repeat
    }
  }

  // That change recorded this position, and the tracker is told its time and what became of it.
  claim if result.starts_with("OK") {
    any State.record(vehicle: vehicle, fix: fix) returned receipt {
      vehicle == signed.vehicle and acknowledges(result, fix.time, receipt)
    }
  }

  report = signed.report() else return "ERR - malformed"
  point = network.grid.project(report.lat, report.lon) else return "ERR {report.time} off_map"
  fix = Fix { time: report.time, point }
  receipt = database.change(
    rules.no_caller(),
    (draft, tx) => draft.record(network, signed.vehicle, signed.routes, fix, tx.now.seconds()),
  ) catch e {
    Log.line("can't save a position: {e}")
    return "ERR {report.time} try_later"
  }

  "{if receipt.is_saved() { "OK" } else { "ERR" }} {report.time} {receipt.name}"
}
