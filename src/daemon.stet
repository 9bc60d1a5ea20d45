// The broker's event loop, which carries calls from the socket to its rounds, and replies back.
import conns { Conns }
import error
import io
import json
import net
import system
import tasks
import unix
import ./branches { Tree }
import ./broker { Broker, Call, Ticket }
import ./home
import ./ledger { Count }
import ./protocol { Message, Reply }
import ./records { Records }

// Nothing announces that a parent has begun to wait or that an orphan has exited, so the broker
// looks. It looks soon after a call, and less and less often while nothing happens.
const shortest_pause = 10ms
const longest_pause = 250ms

// Descriptors that are set aside for /proc, the records and the runtime.
const spare_descriptors = 24

// How long a caller has to send its line, when connections are short.
const time_to_speak = 2s

type Key = Int

// A connection whose line hasn't all arrived.
data Caller { pid: Int, accepted_at: MonotonicTime, received: List<u8> = [] }

type Daemon {
  broker: Broker,
  records: Records,
  connections: Conns<Key>,
  max_waiting: Size,
  last_key: Key = 0,
  callers: Map<Key, Caller> = Map(),
  tickets: Map<Key, Ticket> = Map(),
}

// Serves until the program is killed, which is safe at any moment.
pub fn serve(folder: Path, capacity: Count) {
  // Nobody hears of a grant or a stop that a restart would forget. If a save fails, the broker
  // exits. Only a message that isn't valid is answered between rounds.
  claim before Daemon.reply(_, _, reply) { reply is :refused(_) or is_saved() }
  claim before ProcessControl.signal_exact(_, _, _) { is_saved() }
  claim never uses Conns.send except [Daemon.reply]
  claim never uses Tree.grant except [Broker.run_round]
  claim never uses Tree.stop except [Broker.run_round]

  _lock = home.claim_folder(folder)
  max_connections = room_for_connections()
  limits = conns.Limits {
    max_unsent_bytes: 0,  // The one reply on each connection is let through whatever its size.
    max_connections,
    idle_timeout: forever,
    write_timeout: 30s,
  }

  file = Records.open(folder)
  var daemon = Daemon {
    broker: Broker.new(file.load(capacity), file.traces),
    records: file,
    connections: Conns<Key>.new(limits),
    max_waiting: max_connections / 2,
  }

  listener = net.listen_at(home.socket(folder))
  Log.line("sharing {capacity} slots through {folder.display()}")

  var pause = shortest_pause, cost = 0s
  while not tasks.is_canceled() {
    calls = daemon.wait_for_calls(listener, pause, linger: cost)
    daemon.drop_silent_callers()
    began = Clock.monotonic()
    daemon.run_round(calls)

    // On a crowded machine, looking mustn't take more than a tenth of a processor, unless it's to
    // keep paused work suspended.
    cost = Clock.monotonic() - began
    pause =
      max(if calls.is_empty() { min(pause * 2, longest_pause) } else { shortest_pause }, cost * 10)
    if daemon.broker.look_within() is some(limit) { pause = min(pause, limit) }
  }
}

// Whether each round so far has been followed by a save.
spec fn is_saved() -> Bool {
  Records.save.calls.size == Broker.run_round.calls.size and Records.save never failed
}

fn room_for_connections() -> Size {
  :ok(limit, _) = Process.resource_limit(:files) else fail error.other("can't read the file limit")
  if limit < spare_descriptors * 2 { fail error.other("a limit of {limit} open files is too low") }
  limit - spare_descriptors
}

// Returns the calls that have arrived, or none at all after `pause`. While more keep coming, it
// goes on collecting them for as long as `linger`, so that a burst shares a few rounds.
fn Daemon.wait_for_calls(
  edit self,
  listener: net.Conn,
  pause: Duration,
  linger: Duration,
) -> List<(Key, Call)> {
  var calls = List<(Key, Call)>()
  next_look = Clock.monotonic() + pause
  while calls.is_empty() and Clock.monotonic() < next_look {
    _ = @handle_events(listener, next_look - Clock.monotonic(), edit calls)
  }

  end_of_burst = Clock.monotonic() + linger
  while Clock.monotonic() < end_of_burst and @handle_events(listener, 1ms, edit calls) {}
  calls
}

// Returns false if nothing happened in the given time.
fn Daemon.handle_events(
  edit self,
  listener: net.Conn,
  time: Duration,
  edit calls: List<(Key, Call)>,
) -> Bool {
  tasks.limit_waits(time, () => @connections.wait_and_accept([listener.id()]))
  var has_news = false
  while @connections.next() is some(event) {
    has_news = true
    match take event {
      :accepted(connection, _) => @accept(connection)
      :data(key, bytes) => if @read(key, bytes) is some(call) { calls.push((key, call)) }
      :read_closed(key) => @connections.close(key)
      :closed(key, _) => {
        _ = @callers.swap_remove(key)
        _ = @tickets.swap_remove(key)
      }
      :writable(_) => {}
    }
  }

  has_news
}

fn Daemon.accept(edit self, take connection: net.Conn) {
  pid = home.peer(connection) else return
  @last_key += 1
  if @connections.add(@last_key, connection) {
    @callers[@last_key] = Caller { pid, accepted_at: Clock.monotonic() }
  }
}

// A keeper that was only slow calls again.
fn Daemon.drop_silent_callers(edit self) {
  if @callers.size <= @max_waiting / 2 { return }
  now = Clock.monotonic()
  for key in @callers.keys() {
    if now - @callers[key].accepted_at < time_to_speak { continue }
    _ = @callers.swap_remove(key)
    @connections.close(key)
  }
}

// Returns a connection's call, once the whole line is there.
fn Daemon.read(edit self, key: Key, bytes: [u8]) -> Call? {
  var caller = try @callers.swap_remove(key)
  caller.received.extend(bytes)
  (line, rest) = caller.received.cut('\n')
  if rest is none and line.size <= protocol.max_message_bytes {
    @callers[key] = caller
    return none
  }

  message = json.decode<Message>(line) catch e {
    @reply(key, :refused("the message isn't valid: {e}"))
    return none
  }

  Call { caller: caller.pid, message }
}

fn Daemon.run_round(edit self, calls: [(Key, Call)]) {
  // The save comes after the round's decisions.
  claim before Broker.run_round(_, _) { Records.save never called }
  claim before Daemon.reply(_, _, _) { Records.save returned _ }
  claim before ProcessControl.signal_exact(_, _, _) { Records.save returned _ }

  outcome = @broker.run_round(calls.map(((_, call)) => call))
  @records.save(@broker.tree)
  @records.save_traces(@broker.traces)
  for report in outcome.reports { @log_stop(report) }
  for (process, signal) in outcome.signals {
    // A job may have started this broker, and nobody else would continue it.
    if process.pid == Process.pid() { continue }
    result = ProcessControl.signal_exact(process.pid, process.started, signal)
    if result is :failed(e) and e is not :missing { Log.line("can't signal {process.pid}: {e}") }
  }

  for at, ticket in outcome.tickets { @tickets[calls[at].0] = ticket }

  for key in @tickets.keys() {
    reply = @broker.reply_to(@tickets[key]) else continue
    _ = @tickets.swap_remove(key)
    @reply(key, reply)
  }

  // One job's requests mustn't use up the connections, and so lock out the other jobs. A request
  // keeps its place without one, and its keeper calls again.
  for (key, _) in calls {
    if @tickets.size > @max_waiting and @tickets.swap_remove(key) is not none {
      @connections.close(key)
    }
  }
}

fn Daemon.log_stop(self, report: Str) {
  io.print_error(report)
  @records.log_stop(report) catch e { Log.line("can't log the stop: {e}") }
}

fn Daemon.reply(edit self, key: Key, reply: Reply) {
  // If the caller has gone, it will either ask again or be found dead.
  _ = @connections.send(key, "{json.encode(reply)}\n")
  @connections.close(key)
}
