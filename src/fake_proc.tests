// Writes processes into a fake disk's /proc.
import io
import ./identity { Identity }

pub data Fake {
  pid: Int,
  parent: Int = 1,
  name: Text = "sim",
  state: Text = "S",
  is_exiting: Bool = false,
  threads: Int = 1,
  ticks: Int = 0,
  caught_signals: Int = 0,
  limit_mark: Identity? = none,
  variable_mark: Identity? = none,
}

// As in `helpers.keeper_of`, a process starts 900 ticks after its pid.
pub fn spawn(process: Fake) {
  Fake { pid, parent, name, state, threads, ticks, caught_signals, .. } = process
  flags = if process.is_exiting { 4 } else { 0 }
  stat = "{pid} ({name}) {state} {parent} 1 1 0 -1 {flags} 0 0 0 0 {ticks} 0 0 0 20 0 {threads} 0 "
    + "{pid + 900} 0 0 18446744073709551615 0 0 0 0 0 0 0 0 {caught_signals} 0 0 0 17\n"
  limit = process.limit_mark.map(keeper => "{keeper.mark()}") else "unlimited"
  variable = process.variable_mark.map(keeper => "SLOTS_BRANCH={keeper.mark()}\0") else ""

  io.make_folders("/proc/{pid}/task/{pid}")
  io.save("/proc/{pid}/stat", stat)
  io.save("/proc/{pid}/task/{pid}/stat", stat)
  io.save("/proc/{pid}/limits", "Limit  Soft  Hard\nMax file size  {limit}  unlimited  bytes\n")
  io.save("/proc/{pid}/environ", "HOME=/\0{variable}")
}
