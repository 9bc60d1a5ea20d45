// A broker and its jobs, on a fake disk's /proc.
import io
import tasks
import unix
import ./branches { Request, Tree }
import ./broker { Broker, Call }
import ./deadline
import ./fake_pids { command_pid, keeper_of, keeper_pid }
import ./fake_proc { Fake, change_state, spawn }
import ./helpers { held_by }
import ./identity { Identity }
import ./ledger { Count, Id }

// How a branch's command looks to the kernel.
pub table Manner | state: Str | asleep_in: Str {
  computes       | "R"        | "0"
  dozes          | "S"        | "hrtimer_nanosleep"
  waits          | "S"        | "do_wait"
}

pub type Machine {
  pub readonly broker: Broker,
  manners: Map<Id, Manner> = Map(),
  started: Set<Id> = Set(),
  pub readonly suspended: Map<Int, Text> = Map(),  // each with the state that it was in
  pub readonly signaled: List<(Int, unix.SignalKind)> = [],
}

pub fn Machine.new(capacity: Count) -> Machine {
  Machine { broker: Broker.new(Tree.new(capacity)) }
}

// Makes a request, whose command will behave in the given manner once it's granted.
pub fn Machine.ask(
  edit self,
  parent: Id?,
  size: Count,
  manner: Manner = :computes,
  caller_polls: Bool = false,
  pausable: Bool = false,
  max_wait: Duration? = none,
) -> Id {
  id = @broker.tree.last_id + 1
  pid = keeper_pid(id)
  spawn(Fake { pid, parent: parent.map(command_pid) else 1 })
  @manners[id] = manner
  request = Request {
    keeper: keeper_of(id),
    size,
    label: "sim",
    caller_polls,
    pausable,
    deadline: max_wait.map(time => deadline.now() + time.micros()),
  }

  @run_round([Call { caller: pid, message: :start(request) }])
  id
}

// Makes a request, and waits for it to be granted.
pub fn Machine.hold(
  edit self,
  parent: Id?,
  size: Count,
  manner: Manner = :computes,
  pausable: Bool = false,
) -> Id {
  id = @ask(parent, size, manner, pausable: pausable)
  if not @is_running(id) { @settle() }
  expect @is_running(id)
  id
}

// Has it be that a nested branch's client had a child, and so handed the request to a copy of
// itself. Returns the first copy, which is the keeper's parent.
pub fn Machine.relay(self, id: Id) -> Fake {
  parent = @broker.tree.branches[id].parent() else panic("it's nested")
  relay = Fake { pid: 3000 + id, parent: command_pid(parent) }
  spawn(relay)
  spawn(Fake { pid: keeper_pid(id), parent: relay.pid })
  io.save("/proc/{keeper_pid(id)}/cmdline", "/proc/self/exe\0run\0")
  relay
}

// Starts a job on each free slot.
pub fn Machine.fill_up(edit self) -> List<Id> {
  @settle()
  List.filled_by(@broker.tree.ledger.free, _ => @hold(none, 1))
}

// Ends a branch, and all that's below it.
pub fn Machine.end(edit self, id: Id) {
  for other, branch in @broker.tree.branches {
    if not branch.is_within(id) { continue }
    for pid in [keeper_pid(other), command_pid(other)] { io.remove_tree("/proc/{pid}") }
  }

  @run_round([])
}

// The requests that were waiting have to be made again.
pub fn Machine.restart(edit self) {
  @broker = Broker.new(Tree.restore(@broker.tree.saved()) else panic("it was just saved"))
}

// Lets the broker look for long enough to see who is idle.
pub fn Machine.settle(edit self) {
  _ = tasks.sleep(200ms)
  @run_round([])
}

// Lets the broker look twice a second for this long, and returns the victims that it has stopped.
pub fn Machine.victims_after(edit self, time: Duration) -> List<Id> {
  for _ in 0..time.ms() / 500 {
    _ = tasks.sleep(500ms)
    @deliver(@broker.run_round([]).signals)
    @start_commands()
  }

  @broker.tree.stops.map(stop => stop.victim)
}

// Lets the broker look as often as the daemon would, and expects it to stop nothing.
pub fn Machine.run_for(edit self, time: Duration) {
  end = Clock.monotonic() + time
  while Clock.monotonic() < end {
    _ = tasks.sleep(min(250ms, @broker.look_within() else forever))
    @run_round([])
  }
}

fn Machine.run_round(edit self, calls: [Call]) {
  outcome = @broker.run_round(calls)
  expect outcome.reports.is_empty()
  @deliver(outcome.signals)
  @start_commands()
}

// Suspends and continues processes. Ending them is left to the test.
fn Machine.deliver(edit self, signals: [(Identity, unix.SignalKind)]) {
  for (process, signal) in signals {
    @signaled.push((process.pid, signal))
    if signal is :stop { @suspended[process.pid] = change_state(process.pid, "T") }
    if signal is :cont and @suspended.swap_remove(process.pid) is some(state) {
      _ = change_state(process.pid, state)
    }
  }
}

// The branches whose commands are suspended.
pub fn Machine.suspended_branches(self) -> List<Id> {
  @broker.tree.branches.keys().filter(id => @suspended.has(command_pid(id)))
}

fn Machine.start_commands(edit self) {
  for id in @broker.tree.ledger.accounts.keys() {
    if not @started.has(id) { @behave(id, @manners[id]) }
  }
}

// Starts a branch's command, or changes what it's doing.
pub fn Machine.behave(edit self, id: Id, manner: Manner) {
  @started.add(id)
  spawn(Fake {
    pid: command_pid(id),
    parent: keeper_pid(id),
    state: manner.state,
    asleep_in: manner.asleep_in,
  })
}

pub fn Machine.is_running(self, id: Id) -> Bool { @broker.tree.ledger.accounts.has(id) }

pub fn Machine.has_given_up(self, id: Id) -> Bool { @broker.reply_to(:grant_of(id)) == :gave_up }

pub fn Machine.held_by(self, job: Id) -> Int { held_by(@broker.tree, job) }

pub fn Machine.drawing(edit self) -> Text {
  @run_round([Call { caller: 1, message: :tree }])
  some(:tree(text)) = @broker.reply_to(:drawing) else panic("the tree is always there")
  text
}
