// `slots start` and `slots run`. This process asks for the slots, runs the command, and then stays
// above everything that the command starts, which is how the broker traces it.
import error
import exec
import io
import sockets
import system
import tasks
import unix
import ./anchor
import ./branches { Request }
import ./client
import ./deadline { Seconds }
import ./identity { Identity }
import ./ledger { Count }
import ./procfs
import ./protocol { Message }
import ./records
import ./wording

// The exit code when the command wasn't run, as with env and timeout.
pub const own_failure: u8 = 125

// The exit code of a branch that was stopped, which sysexits.h calls a temporary failure.
const deadlocked: u8 = 75

// The exit code of a request that gave up, which sysexits.h calls an unavailable service.
const unavailable: u8 = 69

pub data Task {
  program: Text,
  arguments: List<Text>,
  size: Count,
  label: Text,
  is_job: Bool,
  caller_waits: Bool,
  caller_polls: Bool,
  pausable: Bool,
  max_wait: Seconds?,
}

// The command line for another copy of this program, which this one will only wait for.
fn Task.relayed(self, folder: Path) -> List<Text> {
  var options: List<Text> = [
    "--dir={folder.display()}",
    if @is_job { "start" } else { "run" },
    "--slots={@size}",
    "--name={@label}",
    if @caller_polls { "--caller-polls" } else { "--caller-waits" },
  ]
  if @pausable { options.push("--pausable") }
  if @max_wait is some(seconds) { options.push("--max-wait={seconds}") }
  options + ["--", @program] + @arguments
}

// Runs a task, and meanwhile answers any summons.
pub fn keep(folder: Path, task: Task) -> u8 {
  sockets.receive_signals([anchor.summons], signals => {
    tasks.cancel_when(
      () => run(folder, task),
      () => {
        while signals.next() is not none {
          answer_summons(folder) catch _ {}
        }
      },
    )
  })
}

// The job goes on whether or not this works. Resizing a terminal sends the same signal.
fn answer_summons(folder: Path) {
  me = procfs.stat(Process.pid()) else return
  if not anchor.is_owner(me) { return }
  tree = records.last_saved(folder) else return
  if tree.branches.all((_, branch) => branch.stopped_with is none) { return }

  // An anchor that's left half started could hang up the group itself.
  as_cleanup(() => anchor.secure(folder, me)) catch _ {}
  _ = client.call(folder, :anchored)
}

fn run(folder: Path, task: Task) -> u8 {
  // The command is only run on a grant, and never by a keeper that gives up.
  claim before supervise(_, _, _, waits_for_orphans) {
    not waits_for_orphans or last client.call_patiently returned :granted
  }

  claim before report_giving_up(_, _) { supervise never called }
  claim before supervise(_, _, _, _) { report_giving_up never called }

  // The process's own start won't do, since it may have been a shell for hours before an `exec`.
  gives_up_at = task.max_wait.map(seconds => deadline.after(seconds))
  me = procfs.stat(Process.pid()) else fail error.other("/proc can't be read")
  if Exec.adopt_orphans() is :failed(e) { fail error.other("can't adopt orphans: {e}") }

  // After `helper & exec slots run …`, the helper is our child, and would be taken for part of the
  // new branch. So a fresh copy of this program, which has no children, does the keeping.
  if not adopted().is_empty() {
    arguments = task.relayed(folder)
    return supervise(procfs.relayed_program, arguments, shared_start, waits_for_orphans: false)
  }

  // This comes before the request, since a branch may be paused as soon as it's granted.
  marks = procfs.marks_of(me.identity.pid)
  if task.pausable or anchor.is_exposed(folder, me, marks) { anchor.secure(folder, me) }

  request = Request {
    keeper: me.identity,
    size: task.size,
    label: task.label,
    caller_waits: task.caller_waits,
    caller_polls: task.caller_polls,
    pausable: task.pausable,
    deadline: gives_up_at,
  }

  message: Message = if task.is_job { :start(request) } else { :run(request) }
  match client.call_patiently(folder, message, gives_up_at, expects_broker: not marks.is_empty()) {
    :granted => {}
    :refused(reason) => return io.report(own_failure, "slots: {system.unquoted_line(reason)}")
    :stopped(report) => return report_stop(report)
    :gave_up if task.max_wait is some(seconds) => return report_giving_up(task.size, seconds)
    :gave_up | :finished | :noted | :tree(_) =>
      fail error.other("the broker's reply makes no sense")
  }

  code = supervise(
    task.program,
    task.arguments,
    marked_start(folder, me.identity, task.size),
    waits_for_orphans: true,
  )

  if say_farewell(folder, me.identity) is some(report) { report_stop(report) } else { code }
}

// Returns the report, if the branch was stopped. If this doesn't get through, the broker still
// notices that the keeper has gone, and it saved any stop before it sent a signal.
fn say_farewell(folder: Path, keeper: Identity) -> Text? {
  reply = tasks.limit_waits(5s, () => client.call(folder, :finish)) catch _ {
    tree = try (records.last_saved(folder) catch _ { none })
    return wording.stop_notice(tree, tree.branches[try tree.by_keeper.get(keeper)])
  }

  if reply is :stopped(report) { report } else { none }
}

fn report_giving_up(size: Count, seconds: Seconds) -> u8 {
  io.print_error("slots: gave up waiting for {wording.slots(size)} after {seconds} s")
  unavailable
}

fn report_stop(report: Str) -> u8 {
  io.print_error("slots: {report}")
  deadlocked
}

// The command shares this process's streams and its process group, as if it weren't wrapped.
const shared_start = exec.Start {
  input: :inherit,
  output: :inherit,
  error: :inherit,
  group: :inherit,
  passes_inherited_fds: true,
}

fn marked_start(folder: Path, keeper: Identity, size: Count) -> exec.Start {
  :ok(absolute_folder) = Disk.real_path(folder) else fail io.error(folder, :missing)
  var start = shared_start
  start.env = [
    exec.Variable { name: "SLOTS_DIR", value: absolute_folder },
    exec.Variable { name: "SLOTS_COUNT", value: "{size}" },
    exec.Variable { name: "SLOTS_BRANCH", value: "{keeper.mark()}" },
  ]

  // A real limit on file size is left as it is.
  if Process.resource_limit(:file_size) is :ok(soft, hard)
      and soft >= identity.lowest_mark
      and hard >= keeper.mark() {
    start.limits = [exec.ResourceLimit { resource: :file_size, soft: keeper.mark(), hard }]
  }

  start
}

// SIGCHLD, and all that would end this process, and so the command.
const caught_signals =
  unix.SignalKind.all.filter(each => each.can_be_received and each is not :tstp | :cont | :winch)

// Runs a command to its end, and returns a shell's code for it.
fn supervise(program: Str, arguments: [Text], start: exec.Start, waits_for_orphans: Bool) -> u8 {
  sockets.receive_signals(caught_signals, signals => {
    child = match exec.start(exec.any_program(program, arguments), start) {
      :started(started) => started
      :not_runnable => return io.report(126, "slots: {program} isn't a program")
      :failed(:missing) => return io.report(127, "slots: {program} wasn't found")
      :failed(e) => return io.report(126, "slots: can't run {program}: {e}")
    }

    while not Exec.has_ended(child) {
      if next_to_pass_on(signals) is some(signal) { _ = Exec.signal(child, signal, false) }
    }

    ending = exec.wait_for_end(child)
    while waits_for_orphans and has_descendants() {
      signal = next_to_pass_on(signals) else continue
      for orphan in adopted() { _ = Exec.signal_adopted(orphan, signal) }
    }

    exit_code(ending)
  })
}

// Waits for a signal, and returns it if the command should get it too. Ctrl-C and Ctrl-\ reach the
// whole process group without help.
fn next_to_pass_on(signals: sockets.SignalQueue) -> unix.SignalKind? {
  signal = signals.next()
  reap_orphans()
  if signal is some(:chld | :int | :quit) { none } else { signal }
}

fn reap_orphans() {
  while Exec.reap() is :exited(_, _) | :killed(_, _) {}
}

// This leaves out anchors, which only end after the job has.
fn adopted() -> List<Int> {
  match Exec.adopted() {
    :ok(pids) => pids.filter(pid => not (procfs.stat(pid) is some(child) and child.is_anchor()))
    :failed(e) => fail error.other("can't list this process's children: {e}")
  }
}

fn has_descendants() -> Bool {
  loop {
    reap_orphans()
    if not adopted().is_empty() { return true }

    // An orphan that exited just now may have left orphans of its own.
    if Exec.unreaped() is not :ok([_, ..]) { return false }
  }
}

fn exit_code(ending: exec.StopResult) -> u8 {
  match ending {
    :exited(code) => u8(code)
    :killed(number) => {
      // A shell only abandons its script at Ctrl-C if the command died of it.
      if number == unix.SignalKind.int.number { Signals.exit_with_signal(:int) }
      u8(128 + number)
    }
    :gone | :timed_out => panic("the command has ended, and is waited for once")
  }
}
