// Reads the machine's processes from /proc.
import file_details
import io
import unix
import ./identity { Identity, Pid, Ticks }

pub data ProcessStat {
  identity: Identity,
  parent: Int,  // 0 if it has none
  group: Int,
  session: Int,
  terminal: Int,  // the device number of its controlling terminal, or 0
  name: Text,
  state: u8,         // the letter that ps shows, for its main thread
  is_exiting: Bool,  // A large process can take seconds to exit, and is a parent until it has.
  threads: Int,
  own_ticks: Size,
  reaped_ticks: Size,  // the processor time of the children that it has waited for
  caught_signals: u64,
}

// A process whose main thread has exited looks like a zombie, but its other threads run on.
pub fn ProcessStat.is_alive(self) -> Bool { @state is not 'Z' | 'X' or @threads > 1 }

// A process that's being traced has its own letter for this.
pub fn ProcessStat.is_suspended(self) -> Bool { @state is 'T' | 't' }

pub fn ProcessStat.catches(self, signal: unix.SignalKind) -> Bool {
  has_signal(@caught_signals, signal)
}

fn has_signal(mask: u64, signal: unix.SignalKind) -> Bool {
  ((mask >> (signal.number - 1)) & 1) == 1
}

pub data Unreadable { pid: Int }

Unreadable is Shown {
  fn text(self) -> LogLine {
    "/proc describes process {@pid} in a format that isn't known"
  }
}

const exiting_flag = 4  // PF_EXITING

// Parses a line of /proc/PID/stat. A process chooses its own name, which may contain anything.
fn parse_stat(line: [u8]) -> ProcessStat? {
  (pid, some(rest)) = line.cut_bytes(" (") else return none
  (name, some(tail)) = rest.cut_last(')') else return none
  words = tail.words().list()
  ProcessStat {
    identity: Identity {
      pid: try Pid.of(try pid.to_int()),
      started: try Ticks.of(try field(words, 22)),
    },
    parent: try field(words, 4),
    group: try field(words, 5),
    session: try field(words, 6),
    terminal: try field(words, 7),
    name: name.utf8_lossy(),
    state: try (try words.first()).first(),
    is_exiting: ((try field(words, 9)) & exiting_flag) != 0,
    threads: try field(words, 20),
    own_ticks: try ticks_in(words, 14),
    reaped_ticks: try ticks_in(words, 16),
    caught_signals: try u64.of(try field(words, 34)),
  }
}

// Fields are numbered as in proc(5), where the one after the name is 3.
fn field(words: [[u8]], number: Int) -> Int? { (try words.get(number - 3)).to_int() }

// Adds a field of user time to the field of system time that follows it.
fn ticks_in(words: [[u8]], number: Int) -> Size? {
  Size.of(try (try field(words, number)).checked_add(try field(words, number + 1)))
}

// Returns none if the process is gone, or if the kernel keeps this file from us.
pub fn read_entry(path: Path) -> List<u8>? {
  FileInfo.forget_causes()
  io.read(path) catch e {
    if is_absent(e) { none } else { fail e }
  }
}

// ESRCH, which comes from a process that was reaped after the open, and from the variables of a
// zombie or a kernel thread.
const no_such_process = 3

// The mounts of a process that's exiting are `invalid`.
fn is_absent(e: io.Error) -> Bool {
  e.reason is :missing | :denied | :invalid
    or FileInfo.take_cause(e.reason)?.number == no_such_process
}

pub fn stat(pid: Int) -> ProcessStat? {
  line = try read_entry("/proc/{pid}/stat")
  parse_stat(line) else fail Unreadable { pid }
}

// Whether this very process is there, and still has all its children.
pub fn is_present(process: Identity) -> Bool {
  stat(process.pid) is some(found) and found.identity == process and not found.is_exiting
}

// The path of the file that a process is running. It changes if that file is replaced.
pub fn program_of(pid: Int) -> List<u8>? {
  file_details.link_target("/proc/{pid}/exe") catch e {
    if is_absent(e) { none } else { fail e }
  }
}

fn mark_in_limits(limits: [u8]) -> Identity? {
  (_, some(rest)) = limits.cut_bytes("\nMax file size") else return none
  Identity.from_mark(try (try rest.words().first()).to_int())
}

fn mark_in_variables(variables: [u8]) -> Identity? {
  for variable in variables.split(0) {
    if variable.strip_prefix("{identity.mark_variable}=") is some(value) {
      return Identity.from_mark(try value.to_int())
    }
  }

  none
}

// The keepers whose marks the process carries. Either copy may be stale or spoiled.
pub fn marks_of(pid: Int) -> List<Identity> {
  copies = [
    mark_in_limits(read_entry("/proc/{pid}/limits") else []),
    mark_in_variables(read_entry("/proc/{pid}/environ") else []),
  ]
  copies.filter_map(mark => mark)
}

// An anchor, as in anchor.stet, is a `timeout` that has this argument, and its children.
pub const anchor_argument = "--slots-anchor"

pub fn ProcessStat.is_anchor(self) -> Bool {
  @name == "timeout"
    and read_entry("/proc/{@identity.pid}/cmdline") is some(arguments)
    and arguments.contains("\0{anchor_argument}\0")
}

// A client that has children hands its request to a copy of itself, which it runs by this name.
pub const relayed_program = "/proc/self/exe"

// The process that ran a keeper's command line, and is waiting to hear how it ends.
pub fn ProcessStat.caller(self) -> Int? {
  arguments = read_entry("/proc/{@identity.pid}/cmdline") else []
  if arguments.starts_with("{relayed_program}\0") { stat(@parent)?.parent } else { @parent }
}

pub data Snapshot {
  processes: Map<Int, ProcessStat> = Map(),
  zombies: Map<Int, ProcessStat> = Map(),
  marks: Map<Int, List<Identity>> = Map(),
  anchors: Set<Int> = Set(),
  // False if processes came and went so fast that one may have been missed.
  is_complete: Bool = false,
  // If so, these are known to have no child that was.
  whole_families: Set<Identity> = Set(),
}

const max_passes = 20

// Lists the living processes, with the marks of those that started at `marks_since` or later.
//
// /proc can't be read at one instant. A process that's gone by the time it's read may have left a
// child that the listing missed, so this lists again until a pass has had no such surprise.
pub fn snapshot(marks_since: Ticks?) -> Snapshot {
  var found = Snapshot {}, seen = Set<Int>()
  for pass in 0..max_passes {
    var is_steady = pass > 0
    for name in io.list_names("/proc") {
      pid = name.to_int() else continue
      if seen.has(pid) and not found.has_lost_parent(pid) { continue }
      seen.add(pid)
      was_exiting = found.processes.get(pid) is some(process) and process.is_exiting
      if not found.add(pid, marks_since) and not was_exiting { is_steady = false }
    }

    found.is_complete = is_steady
    if is_steady { break }
  }

  // A parent is credited with a finished child's time, whether or not it has waited for it yet.
  for _, zombie in found.zombies {
    edit parent = found.processes.get(zombie.parent) else continue
    parent.reaped_ticks += zombie.own_ticks + zombie.reaped_ticks
  }

  found
}

// If a parent exited during the pass, its child has a new one by now.
fn Snapshot.has_lost_parent(self, pid: Int) -> Bool {
  @processes.get(pid) is some(process)
    and process.parent != 0
    and not @processes.has(process.parent)
}

// Returns false if the process turned out to be gone, or on its way.
fn Snapshot.add(edit self, pid: Int, marks_since: Ticks?) -> Bool {
  _ = @processes.swap_remove(pid)
  var process = stat(pid) else return false
  if marks_since is some(since) and process.identity.started >= since {
    marks = marks_of(pid)
    if not marks.is_empty() { @marks[pid] = marks }
    process = stat(pid) else return false  // A mark may be missing because it has just exited.
  }

  if process.is_anchor() { @anchors.add(pid) }
  if process.is_alive() { @processes[pid] = process } else { @zombies[pid] = process }
  not process.is_exiting
}

// Asks the kernel for the children that `parent` has now, and notes it if each was listed as such.
pub fn Snapshot.check_family(edit self, parent: Identity) {
  threads = numbers_in("/proc/{parent.pid}/task") else return
  for thread in threads {
    children = read_entry("/proc/{parent.pid}/task/{thread}/children") else return
    for word in children.words() {
      child = word.to_int() else fail Unreadable { pid: parent.pid }
      if @processes.get(child)?.parent != parent.pid { return }
    }
  }

  if is_present(parent) { @whole_families.add(parent) }
}

// Lists a process's threads or descriptors, or returns none as `read_entry` does.
pub fn numbers_in(folder: Path) -> List<Int>? {
  FileInfo.forget_causes()
  names = io.list_names(folder) catch e {
    if is_absent(e) { return none } else { fail e }
  }

  names.filter_map(name => name.to_int())
}

// The first word after `label`, in a file whose lines look like "label:  value".
fn labeled(contents: [u8], label: Str) -> [u8]? {
  (_, some(rest)) = contents.cut_bytes("\n{label}:") else return none
  rest.words().first()
}

fn labeled_number(contents: [u8], label: Str) -> Int? { (try labeled(contents, label)).to_int() }

pub data ThreadState { letter: u8, switches: Int }

pub fn thread_state(pid: Int, thread: Int) -> ThreadState? {
  status = try read_entry("/proc/{pid}/task/{thread}/status")
  voluntary = try labeled_number(status, "voluntary_ctxt_switches")
  ThreadState {
    letter: try (try labeled(status, "State")).first(),
    switches: try voluntary.checked_add(try labeled_number(status, "nonvoluntary_ctxt_switches")),
  }
}

// The process that's tracing this one, as a debugger does.
pub fn tracer_of(pid: Int) -> Int? {
  tracer = try labeled_number(try read_entry("/proc/{pid}/task/{pid}/status"), "TracerPid")
  if tracer == 0 { none } else { tracer }
}

// The first argument of the system call that a thread is asleep in.
pub fn first_argument(pid: Int, thread: Int) -> Int? {
  call = try read_entry("/proc/{pid}/task/{thread}/syscall")
  Int.of(try (try (try call.words().get(1)).strip_prefix("0x")).parse_digits(16))
}

pub data OpenFile { mount: Int, inode: Int }

// `access` tells the two ends of a pipe apart.
pub data Descriptor { file: OpenFile, access: Int }

const access_bits = 3  // O_ACCMODE
const read_only = 0
const write_only = 1

pub fn Descriptor.can_write(self) -> Bool { @access != read_only }
fn Descriptor.can_read(self) -> Bool { @access != write_only }

// Whether one of these could end a wait on the other. A pipe can be opened for both uses at once.
pub fn Descriptor.faces(self, other: Descriptor) -> Bool {
  @file == other.file
    and ((@can_read() and other.can_write()) or (@can_write() and other.can_read()))
}

pub fn descriptor(pid: Int, number: Int) -> Descriptor? {
  info = try read_entry("/proc/{pid}/fdinfo/{number}")
  flags = try (try labeled(info, "flags")).parse_digits(8)
  Descriptor {
    file: OpenFile {
      mount: try labeled_number(info, "mnt_id"),
      inode: try labeled_number(info, "ino"),
    },
    access: Int(flags & access_bits),
  }
}

pub fn descriptors_of(pid: Int) -> List<Descriptor> {
  numbers = numbers_in("/proc/{pid}/fdinfo") else return []
  numbers.filter_map(number => descriptor(pid, number))
}

// A file lock, by its kind, owner, file and range. It reads the same in each process that shares
// it.
pub type Lock = Text

// A pseudo-terminal, by its N in /dev/pts/N.
pub type Pty = Int where 0 <= it < 1 << 20

const pty_major = 136
const first_pty_inode = 3

pub fn ProcessStat.is_controlled_by(self, pty: Pty) -> Bool {
  @terminal == (pty_major << 8) | (pty & 0xff) | ((pty >> 8) << 20)
}

// Whether a process has the side of a pseudo-terminal that its commands use.
pub fn has_slave(pid: Int, pty: Pty) -> Bool {
  mounts = read_entry("/proc/{pid}/mountinfo") else return false
  pty_mounts = mounts.split('\n').filter(line => line.contains(" - devpts "))
  descriptors_of(pid).any(each => {
    each.file.inode == first_pty_inode + pty
      and pty_mounts.any(line => line.starts_with("{each.file.mount} "))
  })
}

// What a process has open, as far as that bears on pausing it.
pub data Belongings {
  locks: List<Lock> = [],
  masters: List<Pty> = [],
  reads_sigchld: Bool = false,  // through a signalfd
}

pub fn belongings(pid: Int) -> Belongings {
  var found = Belongings {}
  for number in numbers_in("/proc/{pid}/fdinfo") else [] {
    info = read_entry("/proc/{pid}/fdinfo/{number}") else continue
    found.locks.append(info.split('\n').filter_map(lock_in))
    if master_in(info) is some(pty) { found.masters.push(pty) }

    // The whole mask may not fit in an Int.
    low_signals = labeled(info, "sigmask")?.last_items(8).parse_digits(16) else 0
    if has_signal(u64(low_signals), :chld) { found.reads_sigchld = true }
  }

  found
}

fn master_in(info: [u8]) -> Pty? { Pty.of(try labeled_number(info, "tty-index")) }

// The line looks like "lock:  1: FLOCK  ADVISORY  WRITE 2529 fe:00:9977879 0 EOF".
fn lock_in(line: [u8]) -> Lock? {
  (_, lock) = (try line.strip_prefix("lock:")).cut(':')
  (try lock).utf8_lossy()
}

// Whether the process has called timer_create. The kernel doesn't show a call of alarm.
pub fn has_timers(pid: Int) -> Bool { read_entry("/proc/{pid}/timers") is some([_, ..]) }

// Unnamed pipes are on a file system that isn't mounted anywhere.
pub fn is_unnamed(pid: Int, file: OpenFile) -> Bool {
  mounts = read_entry("/proc/{pid}/mountinfo") else return false
  not mounts.split('\n').any(line => line.starts_with("{file.mount} "))
}
