// `slots tree`, which prints the broker's tree once or keeps it on the screen.
import error
import io
import tasks
import unicode
import unix
import ./client

const refresh = 500ms
const clear_screen = "\u{1b}[H\u{1b}[J"

pub fn print(folder: Path) { io.write_stdout(fetch(folder)) }

// Goes on through a restart of the broker. Off a terminal, it prints each tree that's different.
pub fn watch(folder: Path) {
  var shown = ""
  loop {
    tree = fetch(folder) catch e { "{e}\n" }
    frame = if Terminal.is_terminal(:output) {
      clear_screen + fit_to_screen(tree)
    } else {
      "{tree}\n"
    }

    if frame != shown { io.write_stdout(frame) }
    shown = frame
    if tasks.sleep(refresh) is not :woke { return }
  }
}

fn fetch(folder: Path) -> Text {
  match client.call(folder, :tree) {
    :tree(text) => text
    :refused(reason) => fail error.other("the broker refused: {reason}")
    :granted | :stopped(_) | :gave_up | :finished | :noted =>
      fail error.other("the broker's reply makes no sense")
  }
}

fn fit_to_screen(text: Str) -> Text {
  :ok(columns, rows) = Terminal.size(:output) else return text
  lines = text.lines()
  var shown = lines.first_items(max(rows - 2, 1)).map(line => unicode.truncate(line, columns))
  if shown.size < lines.size { shown.push("… and {lines.size - shown.size} more lines") }
  "{shown.join("\n")}\n"
}
