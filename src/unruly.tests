// Processes that call the broker in any order, forge marks and die at any moment. Whatever they do,
// no round may panic, since that would end the broker for every job.
import io
import system { FakeDisk }
import tasks
import unix
import ./branches { Request, Tree }
import ./broker { Broker, Call, Outcome }
import ./census { Traces }
import ./fake_machine { Manner }
import ./fake_pids { identity_of }
import ./fake_proc { Fake, change_state, spawn }

with Fs, Disk, FileInfo, FileControl = FakeDisk.new()

const capacity = 3

// Counts back from the newest process that's alive.
type Pick = Int where 0 <= it <= 7
type Width = Int where 1 <= it <= capacity + 1
type Say = start(Width) | run(Width) | finish | tree
type Burst = List<(Pick, Say)> where it.size <= 4

type Step =
  | fork(Pick, Manner, mark: Pick?)
  | launch(Pick, Width)  // It forks a keeper, which asks and then starts a command if it's granted.
  | die(Pick)
  | call(Burst)
  | pause
  | restart

type Steps = List<Step> where it.size <= 24

type Host {
  broker: Broker,
  is_pausable: Bool = false,  // what each request says
  alive: List<Fake> = [],
  suspended: Map<Int, Text> = Map(),  // each with the state that it was in
  last_pid: Int = 100,
}

// Process 1 stands in if none is alive.
fn Host.pid(self, pick: Pick) -> Int {
  if @alive.is_empty() { 1 } else { @alive[@alive.size - 1 - pick % @alive.size].pid }
}

fn Host.fork(edit self, parent: Int, manner: Manner, mark: Int? = none) -> Int {
  @last_pid += 1
  limit_mark = mark.map(identity_of)
  process = Fake {
    pid: @last_pid,
    parent,
    state: manner.state,
    asleep_in: manner.asleep_in,
    limit_mark,
  }

  spawn(process)
  @alive.push(process)
  @last_pid
}

fn Host.launch(edit self, parent: Int, size: Width) -> Int {
  keeper = @fork(parent, :waits)
  outcome = @run_round([@call(keeper, :start(size))])
  is_granted = @broker.reply_to(outcome.tickets[0]) == :granted
  if is_granted { @fork(keeper, :waits, keeper) } else { keeper }
}

fn Host.die(edit self, pid: Int) {
  io.remove_tree("/proc/{pid}")
  @alive.retain(process => process.pid != pid)
  _ = @suspended.swap_remove(pid)
  for edit orphan in @alive {
    if orphan.parent != pid { continue }
    orphan.parent = 1
    spawn(orphan)
    if @suspended.has(orphan.pid) { _ = change_state(orphan.pid, "T") }
  }
}

fn Host.call(self, caller: Int, say: Say) -> Call {
  keeper = identity_of(caller)
  Call {
    caller,
    message: match say {
      :start(size) => :start(Request { keeper, size, label: "sim", pausable: @is_pausable })
      :run(size) => :run(Request { keeper, size, label: "sim", pausable: @is_pausable })
      :finish => :finish
      :tree => :tree
    },
  }
}

fn Host.run_round(edit self, calls: [Call]) -> Outcome {
  was_stopping = @broker.tree.branches.any((_, branch) => branch.stopped_with is not none)
  outcome = @broker.run_round(calls)
  for ticket in outcome.tickets { _ = @broker.reply_to(ticket) }

  // A first stop has a report, and only ever hits processes that are waiting for a child.
  if not was_stopping {
    for (victim, signal) in outcome.signals {
      if @is_pausable and signal is :stop | :cont { continue }
      expect not outcome.reports.is_empty()
      expect @alive.any(each => each.pid == victim.pid and each.asleep_in == Manner.waits.asleep_in)
    }
  }

  for (process, signal) in outcome.signals { @deliver(process.pid, signal) }
  outcome
}

fn Host.deliver(edit self, pid: Int, signal: unix.SignalKind) {
  if signal is :stop and not @suspended.has(pid) { @suspended[pid] = change_state(pid, "T") }
  if signal is :cont and @suspended.swap_remove(pid) is some(state) { _ = change_state(pid, state) }
}

fn Host.take_step(edit self, step: Step) {
  match step {
    :fork(parent, manner, mark) => _ = @fork(@pid(parent), manner, mark.map(pick => @pid(pick)))
    :launch(parent, size) => _ = @launch(@pid(parent), size)
    :die(pick) => @die(@pid(pick))
    :call(burst) => _ = @run_round(burst.map(((pick, say)) => @call(@pid(pick), say)))
    :pause => {
      _ = tasks.sleep(2s)
      _ = @run_round([@call(1, :tree)])
    }
    :restart => {
      // Only a pause depends on the traces, to find a suspended orphan that has no marks.
      traces: Traces = if @is_pausable { @broker.traces } else { Map() }
      @broker =
        Broker.new(Tree.restore(@broker.tree.saved()) else panic("it was just saved"), traces)
    }
  }
}

test "no client can end the broker, get a working process stopped, or keep a slot once it's dead" (
  steps: Steps,
  is_tangled: Bool,
) {
  set_time_limit(120s)
  var host = Host { broker: Broker.new(Tree.new(capacity)) }
  commands = List.filled_by(2, _ => host.launch(1, 1))

  // These two are about to be found deadlocked.
  if is_tangled {
    for command in commands { _ = host.launch(command, capacity) }
  }

  for step in steps + [:pause] { host.take_step(step) }

  while not host.alive.is_empty() { host.die(host.pid(0)) }
  _ = host.run_round([])
  expect host.broker.tree.ledger.free == capacity and host.broker.tree.branches.is_empty()
}

test "whoever dies during a pause, at whatever moment, nothing is left suspended" (
  steps: Steps,
  rounds_before: Pick,
  is_nested: Bool,
) {
  set_time_limit(120s)
  var host = Host { broker: Broker.new(Tree.new(capacity)), is_pausable: true }
  parent = if is_nested { host.launch(1, 1) } else { 1 }
  commands = List.filled_by(2, _ => host.launch(parent, 1))
  for command in commands { _ = host.launch(command, capacity) }
  for _ in 0..rounds_before { host.take_step(:pause) }
  if rounds_before > 2 { expect not host.suspended.is_empty() }
  for step in steps + [:pause] { host.take_step(step) }

  // Whatever isn't suspended finishes, and so does whatever is killed.
  for _ in 0..40 {
    if host.alive.is_empty() { break }
    for pid in host.alive.map(process => process.pid) {
      if not host.suspended.has(pid) { host.die(pid) }
    }

    _ = tasks.sleep(2s)
    for (process, signal) in host.run_round([]).signals {
      if signal is :kill { host.die(process.pid) }
    }
  }

  expect host.alive.is_empty()
  _ = host.run_round([])
  expect host.broker.tree.ledger.free == capacity and host.broker.tree.branches.is_empty()
}
