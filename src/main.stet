import cli
import error
import io
import settings
import unix
import ./anchor
import ./daemon
import ./deadline { Seconds }
import ./keeper
import ./ledger { Count }
import ./viewer

// Shares this machine's processor slots among simulations that launch more simulations.
data Slots {
  dir: cli.File?,  // the broker's folder (default: $SLOTS_DIR)
  command: Command,
}

type Command =
  | serve(Serve)                               // run the broker
  | start(program: Text, args: cli.Rest, Ask)  // run a top job, once it has its slots
  | run(program: Text, args: cli.Rest, Ask)    // run a command inside a job, once it has its slots
  | tree(Show)                                 // show who holds what, and why others wait

data Show {
  watch: Bool,  // keep it up to date
}

data Serve {
  slots: Count?,  // how many slots exist (default: one for each processor)
}

data Ask {
  slots: Count = 1,    // how many slots the command needs
  name: Text?,         // what to call it in the tree (default: its command line)
  caller_waits: Bool,  // promise that the calling process does nothing else until this ends
  caller_polls: Bool,  // promise that it only checks on this until then, however busy it looks
  pausable: Bool,      // let this, or any branch below it, be paused to make room for others
  max_wait: Seconds?,  // give up, and exit with 69, if the slots haven't come by then
} where not (caller_waits and caller_polls), "--caller-waits and --caller-polls can't go together"

Slots is cli.Cli { dir as "--dir FOLDER", command as "COMMAND" }
Show is cli.Cli { watch as "-w --watch" }
Serve is cli.Cli { slots as "-n --slots N" }

Ask is cli.Cli {
  slots as "-n --slots N", name as "--name NAME", max_wait as "--max-wait SECONDS"
}

const max_label_bytes = 60

fn Ask.task(self, program: Str, args: cli.Rest, is_job: Bool) -> keeper.Task {
  arguments = args.texts()
  label = @name else ([copy program] + arguments).join(" ")
  keeper.Task {
    program,
    arguments,
    size: @slots,
    label: label.first_bytes(max_label_bytes),
    is_job,
    caller_waits: @caller_waits,
    caller_polls: @caller_polls,
    pausable: @pausable,
    max_wait: @max_wait,
  }
}

fn perform(options: Slots) -> u8 {
  folder = options.dir?.path()
    else settings.path("SLOTS_DIR")
    else fail error.other("name the broker's folder with --dir or SLOTS_DIR")
  match options.command {
    :serve(serve) => daemon.serve(folder, serve.slots else Process.cpu_count())
    :start(program, args, ask) => return keeper.keep(folder, ask.task(program, args, is_job: true))
    :run(program, args, ask) => return keeper.keep(folder, ask.task(program, args, is_job: false))
    :tree(show) => if show.watch { viewer.watch(folder) } else { viewer.print(folder) }
  }

  0
}

fn main() -> u8 {
  if anchor.orders() is some(orders) {
    anchor.watch(orders)
    return 0
  }

  options = cli.read<Slots>("slots") catch e { return cli.report(e) }
  perform(options) catch e { io.report(keeper.own_failure, "slots: {e}") }
}
