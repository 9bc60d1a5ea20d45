// Calls the broker.
import error
import json
import net
import streams
import system
import tasks
import ./home
import ./protocol { Message, Reply }

// Fails with an `error.Error` if the broker isn't there, or hangs up before it replies.
pub fn call(folder: Path, message: Message) -> Reply { exchange(connect(folder), message) }

// Asks until there's a reply, through any number of restarts. Unless `expects_broker`, it fails if
// there's no broker to begin with.
pub fn call_patiently(folder: Path, message: Message, expects_broker: Bool) -> Reply {
  var has_broker_been_seen = expects_broker, has_warned = false, pause = 50ms
  loop {
    attempt = if has_broker_been_seen { try_connect(folder) } else { connect(folder) }
    if attempt is some(connection) {
      has_broker_been_seen = true
      if try_exchange(connection, message) is some(reply) { return reply }
    } else if not has_warned {
      Log.line("slots: waiting for the broker at {folder.display()} to come back")
      has_warned = true
    }

    _ = tasks.sleep(pause)
    pause = min(pause * 2, 1s)
  }
}

fn connect(folder: Path) -> net.Conn {
  net.connect_at(home.socket(folder)) catch e {
    fail error.other("no broker answers at {e}. Is `slots serve` running?")
  }
}

fn try_connect(folder: Path) -> net.Conn? {
  connect(folder) catch _ { none }
}

fn try_exchange(connection: net.Conn, message: Message) -> Reply? {
  exchange(connection, message) catch _ { none }
}

fn exchange(connection: net.Conn, message: Message) -> Reply {
  if home.peer(connection) is none { return :refused("the broker is another user's") }

  connection.add("{json.encode(message)}\n")
  var lines = streams.LineReader.new(system.no_limit)
  if not connection.next_line(edit lines) { fail error.other("the broker hung up") }
  json.decode<Reply>(lines.line()) catch e { :refused("the broker's reply isn't valid: {e}") }
}
