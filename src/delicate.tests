// Work that a pause would harm, from what the kernel shows to who is suspended.
import system { FakeDisk }
import ./fake_machine { Machine }
import ./fake_pids { command_pid, keeper_pid }
import ./fake_proc { Fake, open_slave, open_special, spawn }
import ./ledger { Id }

with Fs, Disk, FileInfo, FileControl = FakeDisk.new()

type Hazard =
  | debugger       // The branch's command is tracing its child.
  | attached       // So is something outside the job.
  | script(Child)  // The command has a terminal for its child, and will hear that it was stopped.
  | lock(Holder, kind: Text)

// How far the child of `script` has got.
type Child =
  | forked      // It has the terminal open, and has yet to begin its session.
  | redirected  // It's controlled by the terminal, and no longer has that open.

// The caller is between the client and its parent.
type Holder = solver | command | client | caller

fn hazards() -> List<Hazard> {
  locks = Holder.all.map(holder => Hazard.lock(holder, "FLOCK  ADVISORY  WRITE"))
  others = ["FLOCK  ADVISORY  READ", "POSIX  ADVISORY  WRITE", "OFDLCK ADVISORY  WRITE"]
  [:debugger, :attached, :script(:forked), :script(:redirected)]
    + locks
    + others.map(kind => Hazard.lock(:solver, kind))
}

fn take_lock(pid: Int, kind: Str = "FLOCK  ADVISORY  WRITE", inode: Int = 85) {
  open_special(pid, inode, "lock:\t1: {kind} 77 fe:00:{inode} 0 EOF")
}

// Puts a process between a nested branch's client and its parent's command, and returns it.
fn wrap_client(machine: Machine, id: Id) -> Int {
  parent = machine.broker.tree.branches[id].parent() else panic("it's nested")
  spawn(Fake { pid: 2000 + id, parent: command_pid(parent) })
  spawn(Fake { pid: keeper_pid(id), parent: 2000 + id })
  2000 + id
}

const solver = 1000

// The master side of /dev/pts/300, and that one's device number.
const terminal = "tty-index:\t300"
const terminal_device = 1083436

const child_signals = "sigmask:\tfffffffe08016206"
const other_signals = "sigmask:\t0000000008006206"

// Has the parent open a terminal, and run the solver on it.
fn Child.start(self, parent: Int) {
  open_special(parent, 3, terminal)
  match self {
    :forked => {
      open_special(solver, 3, terminal)
      open_slave(solver, 4, 300)
    }
    :redirected => spawn(Fake { pid: solver, parent, session: solver, terminal: terminal_device })
  }
}

fn Hazard.arise(self, machine: Machine, id: Id) {
  match self {
    :debugger => spawn(Fake { pid: solver, parent: command_pid(id), tracer: command_pid(id) })
    :attached => {
      spawn(Fake { pid: 5000 })
      spawn(Fake { pid: solver, parent: command_pid(id), tracer: 5000 })
    }
    :script(child) => {
      child.start(parent: command_pid(id))
      open_special(command_pid(id), 5, child_signals)
    }
    :lock(holder, kind) => {
      pid = match holder {
        :solver => solver
        :command => command_pid(id)
        :client => keeper_pid(id)
        :caller => wrap_client(machine, id)
      }

      take_lock(pid, kind)
    }
  }
}

// Why a pause is needed.
type Need = fair_share | deadlock | standoff

// `first` is the branch that would usually be paused for the request, and `second` is the next
// best. The process `solver` is a child of the command of `inner`, which is `first` or is below it.
data Setting { first: Id, second: Id, inner: Id, request: Id }

fn Need.arise(self, edit machine: Machine, is_nested: Bool) -> Setting {
  job = machine.hold(none, 1, :waits, pausable: true)
  count = if self is :fair_share { 2 } else { 3 }
  branches = List.filled_by(count, _ => machine.hold(job, 1, :waits))
  first = branches[count - 1]
  inner = if is_nested { machine.hold(first, 1, :waits) } else { first }
  spawn(Fake { pid: solver, parent: command_pid(inner) })
  if self is :fair_share {
    _ = machine.fill_up()
    return Setting { first, second: branches[0], inner, request: machine.ask(none, 1) }
  }

  request = machine.ask(branches[0], 2, max_wait: if self is :standoff { 1m } else { none })
  for id in [branches[1], inner] { _ = machine.ask(id, 2) }
  Setting { first, second: branches[1], inner, request }
}

test "whenever work turns out to be delicate, it's left alone, and other work is paused" {
  set_time_limit(120s)
  var machine = Machine.new(3)
  setting = each(Need.all).arise(edit machine, is_nested: each(false, true))
  hazard = hazards()[each(0..hazards().size)]

  // It may be that a pause has just begun, and has suspended the parent.
  if each(false, true) {
    while machine.suspended.is_empty() { machine.run_for(1ms) }
    expect machine.broker.tree.suspending() == [setting.first]
  }

  hazard.arise(machine, setting.inner)
  machine.run_for(3s)
  expect machine.is_running(setting.request) and machine.suspended_branches() == [setting.second]
  expect not machine.signaled.has((solver, :stop))
  if hazard is :debugger | :attached { expect not machine.signaled.has((solver, :cont)) }
}

test "a solver under strace is paused as usual" {
  var machine = Machine.new(3)
  setting = Need.fair_share.arise(edit machine, is_nested: false)
  spawn(Fake { pid: command_pid(setting.first), parent: keeper_pid(setting.first), name: "strace" })
  Hazard.debugger.arise(machine, setting.first)
  machine.run_for(3s)
  expect machine.is_running(setting.request) and machine.suspended_branches() == [setting.first]
}

test "a solver that only runs a terminal, or only reads its signals, is paused as usual" {
  var machine = Machine.new(3)
  setting = Need.fair_share.arise(edit machine, is_nested: false)
  command = command_pid(setting.first)
  if each(false, true) {
    each(Child.all).start(parent: command)
  } else {
    open_special(command, 3, child_signals)
  }

  open_special(command, 5, other_signals)
  machine.run_for(3s)
  expect machine.is_running(setting.request) and machine.suspended_branches() == [setting.first]
}

// What's handed down along with a terminal's master side.
type Heirloom = nothing | slave | control

test "a terminal that's only inherited spares nothing, wherever it came from" {
  set_time_limit(120s)
  var machine = Machine.new(3)
  setting = each(Need.all).arise(edit machine, is_nested: false)
  job = machine.broker.tree.branches[setting.first].job()
  clients = [keeper_pid(job), keeper_pid(setting.first)]
  line = [1, clients[0], command_pid(job), clients[1], command_pid(setting.first), solver]
  first_heir = each(1..line.size)
  heirloom = each(Heirloom.all)
  for at in first_heir..line.size {
    pid = line[at]
    if heirloom is :control {
      spawn(Fake { pid, parent: line[at - 1], terminal: terminal_device })
    }

    if heirloom is not :nothing { open_slave(pid, 8, 300) }
    open_special(pid, 7, terminal)

    // A command that was the first to have both sides has opened the terminal itself.
    is_opener = at == first_heir and heirloom is not :nothing and not clients.has(pid)
    if not is_opener { open_special(pid, 5, child_signals) }
  }

  machine.run_for(3s)
  expect machine.is_running(setting.request) and machine.suspended_branches() == [setting.first]
}

test "script is spared though it has inherited a terminal, even the one that it runs" {
  var machine = Machine.new(3)
  setting = Need.fair_share.arise(edit machine, is_nested: false)
  (inherited, child) = each(
    ("tty-index:\t1", Child.forked),
    ("tty-index:\t1", Child.redirected),
    (terminal, Child.redirected),
  )
  for id in machine.broker.tree.ledger.accounts.keys() {
    for pid in [keeper_pid(id), command_pid(id)] { open_special(pid, 7, inherited) }
    open_special(keeper_pid(id), 5, child_signals)
  }

  Hazard.script(child).arise(machine, setting.first)
  machine.run_for(3s)
  expect machine.is_running(setting.request) and machine.suspended_branches() == [setting.second]
}

test "a lock that's taken at the last moment calls the pause off" {
  var machine = Machine.new(3)
  setting = Need.fair_share.arise(edit machine, is_nested: false)
  while not machine.suspended.has(solver) { machine.run_for(1ms) }
  if each(false, true) { machine.run_for(1ms) }
  expect machine.is_running(setting.first)
  take_lock(solver)
  machine.run_for(3s)
  expect machine.suspended_branches() == [setting.second] and not machine.suspended.has(solver)
}

test "a lock around a whole job spares no solver, but one of its own still does" {
  var machine = Machine.new(3)
  setting = Need.fair_share.arise(edit machine, is_nested: false)
  job = machine.broker.tree.branches[setting.first].job()
  top = each(keeper_pid(job), command_pid(job))
  take_lock(top)
  if each(false, true) {
    for id in [setting.first, setting.second] {
      for pid in [keeper_pid(id), command_pid(id)] { take_lock(pid) }
    }
  }

  has_own = each(false, true)
  if has_own { take_lock(solver, inode: 86) }
  machine.run_for(3s)
  expect machine.suspended_branches() == if has_own { [setting.second] } else { [setting.first] }
}

test "an ensemble's lock spares its solvers, if its job has other work that could want it" {
  var machine = Machine.new(3)
  job = machine.hold(none, 1, :waits, pausable: true)
  other = machine.hold(job, 1)
  ensemble = machine.hold(job, 1, :waits)
  for _ in 0..2 { _ = machine.hold(ensemble, 1) }
  take_lock(command_pid(ensemble))
  _ = machine.ask(none, 1)
  machine.run_for(3s)
  expect machine.suspended_branches() == [other]
}

test "a whole job is only paused for a deadlock if its lock was taken outside it" {
  var machine = Machine.new(2)
  jobs = [false, true].map(pausable => machine.hold(none, 1, :waits, pausable))
  is_outside = each(false, true)
  take_lock(command_pid(jobs[1]))
  if is_outside { take_lock(keeper_pid(jobs[1])) }
  for id in jobs { _ = machine.ask(id, 2) }
  expect machine.victims_after(2s) == if is_outside { [] } else { [jobs[1]] }
}
