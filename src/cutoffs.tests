// Stopped pipelines, on a kernel that does the worst that it could between any two signals.
import io
import system { FakeDisk }
import tasks
import unix
import ./branches { Tree }
import ./broker { Broker }
import ./fake_pids { command_pid, keeper_pid }
import ./fake_proc { Fake, change_state, open_end, spawn }
import ./helpers { ask, hold, pause }
import ./ledger { Id }
import ./rounds { signals_after }

with Fs, Disk, FileInfo, FileControl = FakeDisk.new()

// How many rounds a process goes on for once it has had SIGTERM.
table Temper | rounds: Int {
  dies       | 0
  tidies_up  | 4
  ignores    | 1000
}

type Launch = plain | running | waiting  // The last two are the phases of a `slots run`.

// One that `is_slow` takes a round to be suspended, as on a busy machine.
data Stage { launch: Launch, temper: Temper, is_slow: Bool }
type Stages = List<Stage> where 2 <= it.size <= 4

type Pick = Int where 0 <= it <= 3
type Pipes = List<(Pick, Pick)> where it.size <= 2
type Round = Int where 0 <= it <= 20

data Process {
  stage: Stage,
  keeps: Id? = none,
  reads: List<Int> = [],  // pipes, by their inodes
  writes: List<Int> = [],
  is_told_to_stop: Bool = false,
  is_suspended: Bool = false,
  has_heard: Bool = false,  // It's a waiting client that has been sent the news of the stop.
  rounds_left: Int? = none,
}

type Kernel {
  broker: Broker,
  alive: Map<Int, Process>,
  cut_short: List<Int> = [],  // those that were killed before they could tidy up
}

// A stopped job that has these stages, with a pipe for each pair in `pipes`.
fn Kernel.new(stages: [Stage], pipes: [(Int, Int)]) -> Kernel {
  var tree = Tree.new(5), alive = Map<Int, Process>()
  job = hold(edit tree, none, 1)
  top = keeper_pid(job)
  spawn(Fake { pid: top })
  for at, stage in stages {
    inodes = List.filled_by(pipes.size, inode => inode)
    process = Process {
      stage,
      reads: inodes.filter(inode => pipes[inode].1 == at),
      writes: inodes.filter(inode => pipes[inode].0 == at),
    }

    if stage.launch is :plain {
      start(edit alive, 1000 + at, top, process)
      continue
    }

    id = if stage.launch is :running { hold(edit tree, job, 1) } else { ask(edit tree, job, 5) }
    keeper = Process { ..process, keeps: id, stage: Stage { ..stage, temper: :dies } }
    start(edit alive, keeper_pid(id), top, keeper)
    if stage.launch is :running { start(edit alive, command_pid(id), keeper_pid(id), process) }
  }

  tree.stop(job, "stopped")
  Kernel { broker: Broker.new(tree), alive }
}

fn start(edit alive: Map<Int, Process>, pid: Int, parent: Int, process: Process) {
  spawn(Fake { pid, parent })
  for inode in process.reads { open_end(pid, 10 + inode, :reading, inode) }
  for inode in process.writes { open_end(pid, 20 + inode, :writing, inode) }
  alive[pid] = process
}

fn Kernel.run_round(edit self) {
  _ = tasks.sleep(500ms)
  for (process, signal) in @broker.run_round([]).signals {
    @deliver(process.pid, signal)
    @run_all()
  }

  for pid in @alive.keys() {
    if @alive[pid].keeps is some(id) and @broker.reply_to(:grant_of(id)) is some(:stopped(_)) {
      @alive[pid].has_heard = true
    }
  }

  @run_all()
  for pid in @alive.keys() {
    edit process = @alive[pid]
    if process.is_told_to_stop and not process.is_suspended { process.suspend(pid) }
    if not process.is_told_to_stop { process.rounds_left = process.rounds_left.map(n => n - 1) }
  }
}

fn Process.suspend(edit self, pid: Int) {
  @is_suspended = true
  _ = change_state(pid, "T")
}

fn Kernel.deliver(edit self, pid: Int, signal: unix.SignalKind) {
  edit process = @alive.get(pid) else return
  match signal {
    :stop => {
      process.is_told_to_stop = true
      if not process.stage.is_slow { process.suspend(pid) }
    }
    :cont => {
      process.is_told_to_stop = false
      process.is_suspended = false
      _ = change_state(pid, "S")
    }
    :term => process.rounds_left = process.rounds_left else process.stage.temper.rounds
    else => {
      expect signal is :kill
      if process.stage.temper is not :ignores { @cut_short.push(pid) }
      @end(pid)
    }
  }
}

fn Kernel.end(edit self, pid: Int) {
  _ = @alive.swap_remove(pid)
  io.remove_tree("/proc/{pid}")
}

// Ends each process that could end now, and then has each that could read do so.
fn Kernel.run_all(edit self) {
  while @alive.keys().first_where(pid => @could_end(pid)) is some(pid) { @end(pid) }
  for _, process in @alive {
    if process.keeps is not none or process.is_told_to_stop { continue }
    for inode in process.reads { expect @alive.any((_, other) => other.writes.has(inode)) }
  }
}

fn Kernel.could_end(self, pid: Int) -> Bool {
  process = @alive[pid]
  if process.is_suspended { return false }
  if process.rounds_left is some(left) and left <= 0 { return true }
  if process.keeps is some(id) {
    if process.is_told_to_stop { return false }
    if process.stage.launch is :running { return not @alive.has(command_pid(id)) }
    return process.has_heard
  }

  // One that was waiting to write gets SIGPIPE, even on its way to being suspended.
  process.stage.temper is :dies
    and process.writes.any(inode => not @alive.any((_, other) => other.reads.has(inode)))
}

fn play_out(stages: Stages, more_pipes: Pipes, restart_at: Round) {
  extras = more_pipes.filter(((from, to)) => from != to and max(from, to) < stages.size)
  var pipes = List.filled_by(stages.size - 1, at => (at, at + 1))
  for (from, to) in extras { pipes.push((from, to)) }

  var kernel = Kernel.new(stages, pipes)
  for round in 0..50 {
    if kernel.alive.is_empty() { break }
    if round == restart_at {
      kernel.broker = Broker.new(Tree.restore(kernel.broker.tree.saved()) else panic("it's sound"))
    }

    kernel.run_round()
  }

  expect kernel.alive.is_empty()

  // In a ring, no stage could go first.
  if extras.all(((from, to)) => from < to) { expect kernel.cut_short == [] }
}

test "a stopped pipeline ends, and no stage ever sees the end of its input" (
  stages: Stages,
  more_pipes: Pipes,
  restart_at: Round,
) {
  set_time_limit(120s)
  play_out(stages, more_pipes, restart_at)
}

// That's what Linux does to a foreground job under nohup when its terminal is closed.
test "nor does any in a plain pipeline whose whole job is continued" (stages: Stages, at: Round) {
  set_time_limit(120s)
  var kernel = Kernel.new(stages, List.filled_by(stages.size - 1, from => (from, from + 1)))
  for round in 0..50 {
    if kernel.alive.is_empty() { break }
    kernel.run_round()
    if round != at { continue }
    for pid in kernel.alive.keys() { kernel.deliver(pid, :cont) }
    kernel.run_all()
  }

  expect kernel.alive.is_empty() and kernel.cut_short == []
}

test "nor does either reader of a tee that's slow to be suspended" {
  tee = Stage { launch: each(:plain, :running), temper: :dies, is_slow: true }
  stubborn = Stage { launch: :plain, temper: :ignores, is_slow: false }
  other = Stage { launch: each(Launch.all), temper: each(Temper.all), is_slow: false }
  play_out([tee, stubborn, other], [(0, 2)], restart_at: 20)
}

test "a paused stage is killed without being continued, and only then does its feeder end" {
  var tree = Tree.new(2)
  job = hold(edit tree, none, 1, pausable: true)
  stage = hold(edit tree, job, 2)
  pause(edit tree, [stage], ask(edit tree, none, 2))
  tree.stop(job, "stopped")
  spawn(Fake { pid: 101 })
  spawn(Fake { pid: 102, parent: 101 })
  for (pid, parent) in [(110, 101), (120, 102)] { spawn(Fake { pid, parent, state: "T" }) }
  open_end(110, 1, :writing, 7)
  open_end(120, 0, :reading, 7)

  var broker = Broker.new(tree)
  expect signals_after(edit broker, 0s) == [(102, :stop)]
  _ = change_state(102, "T")
  expect signals_after(edit broker, 10ms) == [(120, :term), (102, :cont)]
  _ = change_state(102, "S")
  expect signals_after(edit broker, 3s) == [(120, :kill)]
  io.remove_tree("/proc/120")
  expect signals_after(edit broker, 10ms) == [(110, :term), (110, :cont)]
}
