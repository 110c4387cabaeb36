// Asks a running watcher.
import error
import json
import net
import ./protocol { Reply, Request }

pub fn ask(socket: Path, request: Request) -> Reply {
  connection = net.connect_at(socket) catch e { fail error.other("is a watcher running? {e}") }

  // A watcher that turns a user away, or stops, either closes the connection or resets it.
  reply = exchange(connection, request) catch _ { none }
  reply else fail error.other("the watcher has stopped, or is another user's")
}

fn exchange(connection: net.Conn, request: Request) -> Reply? {
  connection.add("{json.encode(request)}\n")
  var received = List<u8>()
  while connection.next() is some(bytes) { received.extend(bytes) }
  json.try_decode<Reply>(try received.utf8())
}
