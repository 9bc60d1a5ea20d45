// Keeps suspended work alive when its shell is left.
//
// A process group is *tied* to its session by each member whose parent is in another of the
// session's groups. When an exit takes the last tie, and a member is suspended, Linux sends the
// whole group SIGHUP and SIGCONT. It sends nothing if the last tie moves to another group.
//
// So a pausable job gets an *anchor*, which is one more tie. Its *pin* is in the job's group, with
// a parent that isn't. Once the other ties have gone, its *watcher* has the pin move out. The job
// itself stays in the group that its shell made, where the terminal and `kill %1` reach it without
// help.
//
// Any other job only gets one when it's needed for a stop, as stopping.stet says.
import error
import exec { any_argument }
import io
import net
import streams
import system
import tasks
import unix
import ./identity { Identity }
import ./procfs { ProcessStat }
import ./records

// The broker's signal for an owner to start its anchor. An earlier release ignores this one.
pub const summons = unix.SignalKind.winch

// Has an anchor hold this keeper's group, unless one does already or there's no need.
pub fn secure(folder: Path, me: ProcessStat) {
  owner = owner_for(me) else return

  // If the folder is missing, so is the broker, which the request will report.
  file = io.open_to_write(
    "{folder}/anchors",
    durable: false,
  ) catch io.Error { reason: :missing, .. } {
    return
  }

  // The anchor inherits this lock, and so shows the owner's other keepers that it's there.
  match Disk.lock(file.handle, owner.mark(), 1, :exclusive) {
    :done => start(owner, file)
    :failed(:busy) => {}
    :failed(e) => fail file.error(e)
  }
}

// Whether a keeper is below a pausable branch, and yet out of reach of that one's anchor, as in a
// terminal that the job has opened. Records that can't be read keep the broker from starting.
pub fn is_exposed(folder: Path, me: ProcessStat, marks: [Identity]) -> Bool {
  if marks.is_empty() or me.group == me.session or keeper_above(me) is not none { return false }
  tree = (records.last_saved(folder) catch _ { none }) else return false
  marks.any(mark => tree.by_keeper.get(mark) is some(id) and tree.is_pausable(id))
}

pub fn is_owner(keeper: ProcessStat) -> Bool { owner_for(keeper) == keeper.identity }

// The keeper for whose lifetime an anchor is needed, which is the outermost in the session. Any
// other group that's below that one stays tied, since it adopts the orphans. A session's first
// group never had a tie to lose.
fn owner_for(me: ProcessStat) -> Identity? {
  if me.group == me.session { return none }
  var owner = me
  while keeper_above(owner) is some(keeper) { owner = keeper }
  if owner.group == me.group { owner.identity } else { none }
}

// The next keeper up, if it's in the same session. One from another release doesn't count, since it
// might wait for the anchor while that waits for it.
fn keeper_above(below: ProcessStat) -> ProcessStat? {
  for mark in procfs.marks_of(below.identity.pid) {
    keeper = procfs.stat(mark.pid) else continue
    if keeper.identity == mark
        and mark.birth() < below.identity.birth()
        and keeper.session == below.session
        and procfs.program_of(mark.pid) == procfs.program_of(below.identity.pid) {
      return keeper
    }
  }

  none
}

// The pin outlasts whatever the job may, but stops when the job is stopped.
const ignored_signals = unix.SignalKind.all
  .filter(each => each.can_be_received and each is not :chld | :tstp | :cont)
  .map(each => "{each.number}")
  .join(" ")

// Stet can't move a running process to a group of its own, and `timeout 0` does just that. The pin
// moves when it reads a line from the watcher, which is "$@".
const script = """
  PATH=/usr/bin:/bin:$PATH
  trap '' {ignored_signals}
  (read line <&3; exec timeout 0 true) > /dev/null 2>&1 &
  exec timeout 0 "$@" $!
  """

const ready = "ready"

// It fails at any complaint, such as the loader's, but only once the anchor is running or has gone.
// Until then the broker could take that for the job's work, and signal it.
fn start(owner: Identity, lock: io.File) {
  (reports, child) = launch(owner, lock)
  var lines = streams.LineReader.new(system.no_limit), complaint: Text? = none
  loop {
    has_line = tasks.limit_waits(100ms, () => reports.next_line(edit lines)) catch e {
      if e.cause is not :timed_out { fail e }

      // A pause may have caught it before the broker could tell that it's an anchor.
      _ = Exec.signal(child, :cont, false)
      continue
    }

    if not has_line { fail cannot_start(complaint else "it has exited") }
    if lines.line() == ready { break }
    if complaint is none { complaint = lines.line().utf8_lossy() }
  }

  if complaint is some(reason) { fail cannot_start(reason) }
}

// Returns the anchor's standard error, and its first process.
fn launch(owner: Identity, lock: io.File) -> (net.Conn, exec.ChildId) {
  (to_read, to_write) = pipe()
  (reports, to_report) = pipe()
  :ok(shared_lock) = Exec.from_file(lock.handle, 0) else fail cannot_start("it can't have its lock")
  options = exec.Start {
    output: :conn(to_write.id()),
    error: :conn(to_report.id()),
    extra_fds: [to_read.id(), shared_lock.id()],
    group: :inherit,
    input_permit: exec.any_input(),
  }

  watcher: List<Text> = ["/proc/{Process.pid()}/exe", procfs.anchor_argument, "{owner.mark()}"]
  command: Command = "/bin/sh -c -- {any_argument(script)} slots {any_argument(watcher)}"
  match exec.start_detached(command, options) {
    :started(child) => (reports, child)
    :not_runnable => fail cannot_start("/bin/sh isn't a program")
    :failed(e) => fail cannot_start("/bin/sh: {e}")
  }
}

fn pipe() -> (net.Conn, net.Conn) {
  match take Exec.pipe() {
    :ok(reading, writing) => (reading, writing)
    :failed(e) => fail cannot_start("{e}")
  }
}

fn cannot_start(reason: Str) -> error.Error {
  error.other("can't start the anchor that keeps paused work alive: {system.unquoted_line(reason)}")
}

// What `script` tells the watcher.
pub data Orders { owner: Identity, pin: Int }

// Returns none unless this program was started as a watcher.
pub fn orders() -> Orders? {
  [first, owner, pin] = Env.args() else return none
  if first != procfs.anchor_argument { return none }
  Orders { owner: try Identity.from_mark(try owner.to_int()), pin: try pin.to_int() }
}

// How soon the watcher notices that the shell has gone.
const between_looks = 250ms

// The watcher's whole life. The anchor ends with it.
pub fn watch(orders: Orders) {
  Orders { owner, pin } = orders
  group = procfs.stat(pin)?.group else fail error.other("its pin has gone")
  own_group = Process.identity().process_group
  if group == own_group { fail error.other("it needs coreutils' timeout") }

  // Without this process, the rest would be taken for the job's work, and the owner would wait.
  head = procfs.stat(own_group)?.identity else fail error.other("its timeout has gone")
  io.print_error(ready)

  var tie: Int = owner.pid
  while not has_either_ended(owner, head, between_looks) { tie = find_tie(group, tie) else break }

  // After this the group is orphaned for good, but the lock still saves other keepers from looking.
  if pull_pin(orders, group) {
    while not has_either_ended(owner, head, forever) {}
  }
}

fn has_either_ended(one: Identity, other: Identity, time: Duration) -> Bool {
  results = tasks.limit_waits(
    time,
    () => tasks.race(
      () => ProcessControl.wait_for_exit(one.pid, one.started),
      () => ProcessControl.wait_for_exit(other.pid, other.started),
    ),
  )

  match results {
    (:exited, _) | (_, :exited) => true
    (:failed(_), _) | (_, :failed(_)) => {
      _ = tasks.sleep(between_looks)
      not procfs.is_present(one) or not procfs.is_present(other)
    }
    else => false
  }
}

// A member that ties the group, apart from pins. It's nearly always `likely` or an ancestor of
// that.
fn find_tie(group: Int, likely: Int) -> Int? {
  var next = likely
  while procfs.stat(next) is some(member) and member.group == group {
    if is_tie(member) { return next }
    next = member.parent
  }

  members = procfs.snapshot(none).processes.values().filter(each => each.group == group)
  members.first_where(is_tie)?.identity.pid
}

// A parent that can't be seen may be another user's shell.
fn is_tie(member: ProcessStat) -> Bool {
  if member.parent <= 1 or not member.is_alive() { return false }
  parent = procfs.stat(member.parent) else return true
  parent.group != member.group and parent.session == member.session and not parent.is_anchor()
}

// Returns once the pin is out of the group. Or it returns false if the whole job has been stopped,
// as by Ctrl-Z. With no shell to continue that, the anchor's exit has to bring the usual SIGHUP.
fn pull_pin(orders: Orders, group: Int) -> Bool {
  io.write_stdout("\n")
  while procfs.stat(orders.pin) is some(pin) and pin.is_alive() and pin.group == group {
    if pin.state == 'T' {
      if procfs.stat(orders.owner.pid)?.state == 'T' { return false }
      _ = ProcessControl.signal_exact(pin.identity.pid, pin.identity.started, :cont)
    }

    _ = tasks.sleep(5ms)
  }

  true
}
