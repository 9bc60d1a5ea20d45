// Calls the broker.
import error
import json
import net
import streams
import system
import tasks
import ./deadline { Instant }
import ./home
import ./protocol { Message, Reply }

// Fails with an `error.Error` if the broker isn't there, or hangs up before it replies.
pub fn call(folder: Path, message: Message) -> Reply { exchange(connect(folder), message) }

// How long the broker has to answer the call that's made at a deadline.
const time_for_last_call = 500ms

// Asks until there's a reply, through any number of restarts. Unless `expects_broker`, it fails if
// there's no broker to begin with.
//
// It asks once more when `gives_up_at` has passed. The broker then either has granted the request
// already or withdraws it, so it's only left to the client to give up if nobody answers.
pub fn call_patiently(
  folder: Path,
  message: Message,
  gives_up_at: Instant?,
  expects_broker: Bool,
) -> Reply {
  var search = Search { has_broker_been_seen: expects_broker }, pause = 50ms
  loop {
    left = deadline.time_until(gives_up_at)
    if left == 0s { break }
    if tasks.limit_waits(left, () => search.call(folder, message)) is some(reply) { return reply }
    _ = tasks.sleep(min(pause, deadline.time_until(gives_up_at)))
    pause = min(pause * 2, 1s)
  }

  search.may_warn = false
  tasks.limit_waits(time_for_last_call, () => search.call(folder, message)) else :gave_up
}

data Search { has_broker_been_seen: Bool, may_warn: Bool = true }

// Returns none if it's worth calling again.
fn Search.call(edit self, folder: Path, message: Message) -> Reply? {
  connection = connect(folder) catch e {
    // The time ran out while the broker was too busy to take the call.
    if tasks.is_canceled() { return none }
    if not @has_broker_been_seen { fail e }
    if @may_warn {
      Log.line("slots: waiting for the broker at {folder.display()} to come back")
    }

    @may_warn = false
    return none
  }

  @has_broker_been_seen = true
  exchange(connection, message) catch _ { none }
}

fn connect(folder: Path) -> net.Conn {
  net.connect_at(home.socket(folder)) catch e {
    fail error.other("no broker answers at {e}. Is `slots serve` running?")
  }
}

fn exchange(connection: net.Conn, message: Message) -> Reply {
  if home.peer(connection) is none { return :refused("the broker is another user's") }

  connection.add("{json.encode(message)}\n")
  var lines = streams.LineReader.new(system.no_limit)
  if not connection.next_line(edit lines) { fail error.other("the broker hung up") }
  json.decode<Reply>(lines.line()) catch e { :refused("the broker's reply isn't valid: {e}") }
}
