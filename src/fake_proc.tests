// Writes processes into a fake disk's /proc.
import io
import ./fake_pids { identity_of }
import ./identity { Identity }

pub data Fake {
  pid: Int,
  parent: Int = 1,
  group: Int = 1,
  session: Int = 1,
  terminal: Int = 0,  // the device number of its controlling terminal
  name: Text = "sim",
  state: Text = "S",
  is_exiting: Bool = false,
  threads: Int = 1,
  ticks: Int = 0,
  reaped_ticks: Int = 0,
  asleep_in: Text = "do_wait",
  switches: Int = 0,
  caught_signals: Int = 0,
  tracer: Int = 0,
  limit_mark: Identity? = none,
  variable_mark: Identity? = none,
}

pub fn spawn(process: Fake) {
  Fake { pid, parent, group, session, name, state, threads, ticks, caught_signals, .. } = process
  flags = if process.is_exiting { 4 } else { 0 }
  stat = "{pid} ({name}) {state} {parent} {group} {session} {process.terminal} -1 {flags} "
    + "0 0 0 0 {ticks} 0 {process.reaped_ticks} 0 20 0 {threads} 0 "
    + "{identity_of(pid).started} 0 0 18446744073709551615 0 0 0 0 0 0 0 0 {caught_signals} 0 0 0 17\n"
  limit = process.limit_mark.map(keeper => "{keeper.mark()}") else "unlimited"
  variable = process.variable_mark.map(keeper => "SLOTS_BRANCH={keeper.mark()}\0") else ""

  io.make_folders("/proc/{pid}/fdinfo")
  io.save("/proc/{pid}/stat", stat)
  io.save("/proc/{pid}/limits", "Limit  Soft  Hard\nMax file size  {limit}  unlimited  bytes\n")
  io.save("/proc/{pid}/environ", "HOME=/\0{variable}")
  io.save("/proc/{pid}/mountinfo", mounts)
  add_thread(process, pid)
}

// Starts an anchor that's tied to `group`. It's the process `pid`, its pin and then its watcher.
pub fn spawn_anchor(
  pid: Int,
  parent: Int,
  group: Int = 1,
  session: Int = 1,
  limit_mark: Identity? = none,
) {
  spawn(Fake { pid, parent, group: pid, session, name: "timeout", limit_mark })
  io.save("/proc/{pid}/cmdline", "timeout\0" + "0\0slots\0--slots-anchor\0" + "1\0")
  spawn(Fake { pid: pid + 1, parent: pid, group, session, limit_mark })
  spawn(Fake { pid: pid + 2, parent: pid, group: pid, session, limit_mark })
}

// The thread is in a system call on descriptor 3.
pub fn add_thread(process: Fake, thread: Int) {
  folder: Path = "/proc/{process.pid}/task/{thread}"
  status = "Name:\tsim\nState:\t{process.state} (x)\nvoluntary_ctxt_switches:\t{process.switches}\n"
    + "nonvoluntary_ctxt_switches:\t1\nTracerPid:\t{process.tracer}\n"
  io.make_folders(folder)
  io.save("{folder}/status", status)
  io.save("{folder}/wchan", process.asleep_in)
  io.save("{folder}/syscall", "0 0x3 0x7ffddf5da060 0x80\n")
}

pub const disk_mount = 28
pub const pipe_mount = 15
const terminal_mount = 31

const mounts = "{disk_mount} 1 8:1 / / rw - ext4 /dev/sda1 rw\n"
  + "{terminal_mount} {disk_mount} 0:25 / /dev/pts rw - devpts devpts rw\n"

pub table End | flags: Str {
  reading     | "00"
  writing     | "02000001"
}

pub fn open_end(pid: Int, number: Int, end: End, inode: Int, mount: Int = pipe_mount) {
  info = "pos:\t0\nflags:\t{end.flags}\nmnt_id:\t{mount}\nino:\t{inode}\n"
  io.save("/proc/{pid}/fdinfo/{number}", info)
}

// Opens a file for which the kernel shows these further lines.
pub fn open_special(pid: Int, number: Int, lines: Str) {
  info = "pos:\t0\nflags:\t02\nmnt_id:\t{disk_mount}\nino:\t85\n{lines}\n"
  io.save("/proc/{pid}/fdinfo/{number}", info)
}

// Opens the side of a pseudo-terminal that its commands use.
pub fn open_slave(pid: Int, number: Int, index: Int) {
  open_end(pid, number, :reading, inode: index + 3, mount: terminal_mount)
}

pub fn open_pipe(pid: Int, mount: Int) { open_end(pid, 3, :reading, 777, mount) }
pub fn open_other_end(pid: Int) { open_end(pid, 4, :writing, 777) }

// Changes the state of a process that has one thread, and returns what it was.
pub fn change_state(pid: Int, state: Str) -> Text {
  stat = io.read_text("/proc/{pid}/stat")
  (head, some(tail)) = stat.cut_text(") ") else panic("`spawn` wrote it")
  io.save("/proc/{pid}/stat", "{head}) {state}{tail[1..]}")
  status: Path = "/proc/{pid}/task/{pid}/status"
  io.save(status, io.read_text(status).replace("\t{tail[..1]} (x)", "\t{state} (x)"))
  tail[..1]
}
