// Calls the broker.
import error
import json
import net
import streams
import system
import ./home
import ./protocol { Message, Reply }

// Fails with an `error.Error` if the broker isn't there, or hangs up before it replies.
pub fn call(folder: Path, message: Message) -> Reply {
  connection = net.connect_at(home.socket(folder))
  if home.peer(connection) is none { return :refused("the broker is another user's") }

  connection.add("{json.encode(message)}\n")
  var lines = streams.LineReader.new(system.no_limit)
  if not connection.next_line(edit lines) { fail error.other("the broker hung up") }
  json.decode<Reply>(lines.line()) catch e { :refused("the broker's reply isn't valid: {e}") }
}
