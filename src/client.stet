// Asks a running watcher.
import error
import json
import net
import tasks
import ./protocol { Reply, Request }

// A watcher that's this late with its answer is stuck, as it can be on a disk that has hung.
const grace = 1m

pub fn ask(socket: Path, request: Request) -> Reply {
  connection = net.connect_at(socket) catch e { fail error.other("is a watcher running? {e}") }

  // A watcher that turns a user away, or stops, either closes the connection or resets it.
  time_limit = Duration.from_ms(request.wait_ms) + grace
  reply = tasks.limit_waits(time_limit, () => exchange(connection, request)) catch _ { none }
  reply else fail error.other("no answer: the watcher has stopped, is stuck or is another user's")
}

fn exchange(connection: net.Conn, request: Request) -> Reply? {
  connection.add("{json.encode_deep(request)}\n")
  var received = List<u8>()
  while connection.next() is some(bytes) { received.extend(bytes) }
  json.try_decode<Reply>(try received.utf8())
}
