// The watcher's event loop, which waits for changes and for questions at the same time.
import conns { Conns }
import error
import json
import net
import sockets
import tasks
import unix { Watcher }
import ./linux { LinuxVolume }
import ./monitor { Monitor, Settings }
import ./protocol { Reply, Request }
import ./runaways
import ./tracker { Events }
import ./volume { Volume }

// Pausing between rounds lets a burst of writes to one file cost one look.
const pause = 10ms

// The totals only settle in a round in which no folder is made or moved. On a busy disk that never
// happens after a pause, but soon does in rounds that follow each other at once.
const max_quick_rounds = 20

// When nothing is happening, rounds are only needed for the patrol.
const idle_time = 1s

// Several times what Linux queues by default, so only a flood leaves some for the next round.
const max_events_per_round = 100_000

// A quarter of what Linux queues by default, so there's still time to mute any runaway files.
const early_look = 2 * runaways.min_writes_in_all

// A client is closed once it has its reply, and until then it's the one who chose how long to wait.
const client_limits = conns.Limits {
  max_unsent_bytes: 1 << 20,
  max_connections: 256,
  idle_timeout: forever,
  write_timeout: 1m,
}

type ClientId = Int

type Client =
  | asking(received: List<u8>)
  | waiting(request: Request, asked_in_round: Int, deadline: MonotonicTime)

type Daemon {
  monitor: Monitor,
  connections: Conns<ClientId> = Conns.new(client_limits),
  clients: Map<ClientId, Client> = Map(),
  last_client: ClientId = 0,
}

// Runs until it fails or the process is stopped. Nothing is saved, so there's nothing to clean up.
pub fn run(top: Path, socket: Path, settings: Settings) {
  watcher = match Watch.open() {
    :ok(opened) => take opened
    :failed(reason) => fail error.other("can't start watching: {reason}")
  }

  var disk = LinuxVolume.open(top, watcher.id())
  var daemon = Daemon { monitor: Monitor.new(disk.top_id(), settings) }
  listener = net.listen_at(socket)
  with Volume = edit disk {
    while not tasks.is_canceled() { daemon.turn(watcher, listener.id()) }
  }
}

fn Daemon.turn(edit self, watcher: Watcher, listener: net.ConnId) {
  tracker = @monitor.tracker
  patience = if tracker.has_work() {
    0s
  } else if tracker.is_at_rest() and @clients.is_empty() {
    idle_time
  } else {
    pause
  }

  (_, first_changes, _) = tasks.race(
    () => @connections.wait_and_accept([listener]),
    () => Watch.read(watcher),
    () => tasks.sleep(patience),
  )

  // Questions are taken first, so that the round has every event from before they were asked.
  while @connections.next() is some(event) { @handle(event) }
  events = read_events(watcher, changes_in(first_changes))
  @monitor.run_round(events)
  for _ in 0..max_quick_rounds {
    if @monitor.tracker.has_work() or @monitor.tracker.is_calm() { break }
    @monitor.run_round(read_events(watcher, []))
  }

  @answer_those_ready()
  if not events.changes.is_empty() and not @monitor.tracker.has_work() { _ = tasks.sleep(pause) }
}

// Adds whatever is queued to the changes that have been read already, without waiting for more.
fn read_events(watcher: Watcher, take changes: List<unix.Change>) -> Events {
  // After a loss, each read takes long and only repeats that, for as long as the flood goes on.
  while changes.size < max_events_per_round and changes.last()?.kind != :events_lost {
    more = changes_in(tasks.cancel_when(() => Watch.read(watcher), () => { _ = tasks.sleep(0s) }))

    // One file that's written nonstop always has another event, with nothing behind it.
    if more.all(change => changes.last() == change) { return Events { changes } }
    should_look = changes.size < early_look <= changes.size + more.size
    changes.append(more)
    if should_look and not runaways.find(changes).is_empty() { break }
  }

  Events { changes, is_all: false }
}

fn changes_in(take result: Watch.read) -> List<unix.Change> {
  match take result {
    :ok(changes) => changes
    :timed_out | :canceled => []
    :failed(reason) => fail error.other("can't read events: {reason}")
    :malformed => fail error.other("can't read events")
  }
}

fn Daemon.handle(edit self, take event: conns.Event<ClientId>) {
  match take event {
    :accepted(connection, _) => @admit(connection)
    :data(id, bytes) => @receive(id, bytes)
    :read_closed(id) => if @clients.swap_remove(id) is not none { @connections.abort(id) }
    :closed(id, _) => { @clients.swap_remove(id) }
    :writable(_) => {}
  }
}

// The reports name folders that other users may not be allowed to see.
fn Daemon.admit(edit self, take connection: net.Conn) {
  is_allowed =
    Sockets.peer_credentials(connection) is :known(peer) and may_ask(peer.user, Process.user())
  if not is_allowed { return }
  @last_client += 1
  if @connections.add(@last_client, connection) { @clients[@last_client] = :asking([]) }
}

fn may_ask(user: Int, watcher_user: Int) -> Bool { user == watcher_user or user == 0 }

expect may_ask(1000, 1000) and may_ask(0, 1000) and not may_ask(1001, 1000) and not may_ask(1000, 0)

fn Daemon.receive(edit self, id: ClientId, bytes: [u8]) {
  some(:asking(received)) = edit @clients.get(id) else return
  received.extend(bytes)
  if not bytes.has('\n') { return }
  request = json.try_decode<Request>(received.utf8_lossy())
    else return @reply(id, :refused("the watcher didn't understand the request", []))

  if request.question is :rescan { @monitor.rescan() }
  deadline = Clock.monotonic() + Duration.from_ms(request.wait_ms)
  @clients[id] = :waiting(request, @monitor.tracker.round_number(), deadline)
}

fn Daemon.answer_those_ready(edit self) {
  for id, client in copy @clients {
    :waiting(request, asked_in_round, deadline) = client else continue
    is_current = @monitor.tracker.settled_round > asked_in_round
    if not is_current and Clock.monotonic() < deadline { continue }

    // A reload waits too, so that what was written before it isn't a rise in a new budget.
    reply = if request.question is :reload {
      @monitor.reload(is_current)
    } else {
      @monitor.answer(request.question, request.units, is_current)
    }

    @reply(id, reply)
  }
}

fn Daemon.reply(edit self, id: ClientId, reply: Reply) {
  // It's the only thing that's ever sent, so it's refused only if the client has gone.
  _ = @connections.send(id, json.encode(reply))
  @connections.close(id)
  @clients.swap_remove(id)
}
