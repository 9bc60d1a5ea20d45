// Pauses for a fair share, from what the kernel shows to who is suspended.
import sim
import system { FakeDisk }
import ./fake_machine { Machine }
import ./fake_pids { command_pid, keeper_pid }
import ./fake_proc { End, Fake, open_end, spawn }
import ./ledger { Count, Id }

with Fs, Disk, FileInfo, FileControl = FakeDisk.new()

// Has a job ask for solvers of these sizes, and returns them.
fn launch(edit machine: Machine, job: Id, sizes: [Count]) -> List<Id> {
  var solvers = List<Id>()
  for size in sizes { solvers.push(machine.ask(job, size)) }
  machine.settle()
  solvers
}

// Four solvers run, and the fifth waits.
fn sweep(edit machine: Machine, pausable: Bool = true) -> List<Id> {
  launch(edit machine, machine.hold(none, 1, :waits, pausable), [1; 5])
}

test "a newcomer starts after 2 s, and the solver that made room resumes ahead of the next" {
  sim.set_max_delay(0ms)
  var machine = Machine.new(4)
  solvers = sweep(edit machine)
  newcomer = machine.ask(none, 1)
  machine.run_for(1750ms)
  expect machine.suspended_branches() == []
  machine.run_for(500ms)
  if each(true, false) { machine.restart() }
  expect machine.is_running(newcomer) and machine.suspended_branches() == [solvers[3]]
  expect machine.drawing().contains("paused for #7; wants 1")

  machine.run_for(5s)
  machine.end(newcomer)
  expect machine.suspended_branches() == []
  expect machine.is_running(solvers[3]) and not machine.is_running(solvers[4])
}

test "nothing is paused in a job that didn't ask for that" {
  var machine = Machine.new(4)
  _ = sweep(edit machine, pausable: false)
  newcomer = machine.ask(none, 1)
  machine.run_for(5s)
  expect not machine.is_running(newcomer) and machine.suspended_branches() == []
}

test "two sweeps come to equal shares, and a job keeps its last solver" {
  var machine = Machine.new(4)
  first = sweep(edit machine)
  job = machine.ask(none, 1, :waits)
  machine.run_for(2500ms)
  second = launch(edit machine, job, [1; 4])
  for _ in 0..2 {
    machine.run_for(5s)
    expect (first + second).filter(id => machine.is_running(id)) == first[..2] + second[..2]
  }

  later = List.filled_by(2, _ => machine.ask(none, 1))
  machine.run_for(8s)
  expect machine.is_running(later[0]) and not machine.is_running(later[1])
  expect machine.suspended_branches() == first[1..4]
}

test "a request that's held back for a wide one has nothing paused, until that has gone" {
  var machine = Machine.new(4)
  solvers = sweep(edit machine)
  wide = machine.ask(none, 3)
  narrow = machine.ask(none, 1)
  machine.run_for(5s)
  expect machine.suspended_branches() == []

  machine.end(wide)
  machine.run_for(500ms)
  expect machine.is_running(narrow) and machine.suspended_branches() == [solvers[3]]
}

test "an ensemble is paused with its solver, and its other solver doesn't start meanwhile" {
  var machine = Machine.new(4)
  job = machine.hold(none, 1, :waits, pausable: true)
  ensembles = List.filled_by(4, _ => machine.hold(job, 1, :waits))
  solvers = ensembles.map(id => launch(edit machine, id, [1, 1]))
  newcomer = machine.ask(none, 1)
  machine.run_for(3s)
  expect machine.suspended_branches() == [ensembles[3], solvers[3][0]]
  expect machine.drawing()
    .starts_with("4 slots: 4 held, 0 free. 4 requests waiting. 1 branch paused.")

  machine.end(newcomer)
  expect machine.suspended_branches() == []
  expect solvers.all(pair => machine.is_running(pair[0]) and not machine.is_running(pair[1]))
}

test "a paused branch has others paused in its turn, once its job holds too little" {
  var machine = Machine.new(6)
  first = launch(edit machine, machine.hold(none, 1, :waits, pausable: true), [1; 6])
  job = machine.ask(none, 1, :waits, pausable: true)
  machine.run_for(2500ms)
  second = launch(edit machine, job, [1; 3])
  machine.run_for(3s)
  expect machine.suspended_branches() == first[3..]

  // A newcomer takes the slots of two of the first job's solvers.
  newcomer = machine.ask(none, 2)
  for id in first[..2] { machine.end(id) }
  expect machine.is_running(newcomer)
  machine.run_for(3s)
  expect machine.suspended_branches() == [first[4], first[5], second[2]]
}

test "a stage is only paused along with a branch that has its whole pipeline" {
  var machine = Machine.new(4)
  job = machine.hold(none, 1, :waits, pausable: true)
  _ = machine.hold(job, 2)
  has_ensemble = each(true, false)
  parent = if has_ensemble { machine.hold(job, 1, :waits) } else { job }
  stages = launch(edit machine, parent, [1, 1])
  for pid in [keeper_pid(stages[0]), command_pid(stages[0])] { open_end(pid, 1, :writing, 1) }
  for pid in [keeper_pid(stages[1]), command_pid(stages[1])] { open_end(pid, 0, :reading, 1) }
  if each(false, true) { open_end(machine.relay(stages[0]).pid, 1, :writing, 1) }
  if each(false, true) { open_end(machine.relay(stages[1]).pid, 0, :reading, 1) }

  newcomer = machine.ask(none, 1)
  machine.run_for(3s)
  expect machine.is_running(newcomer)
  expect machine.suspended_branches() == if has_ensemble { [parent] + stages } else { [job + 1] }
}

test "a solver that's piped to a plain command is only paused alone if its caller has the pipe" {
  var machine = Machine.new(2)
  job = machine.hold(none, 1, :waits, pausable: true)
  [other, stage] = launch(edit machine, job, [1, 1]) else panic("there are two")
  (near, far) = each((End.writing, End.reading), (End.reading, End.writing))
  spawn(Fake { pid: 1000, parent: command_pid(job) })
  open_end(1000, 3, far, 1)
  for pid in [keeper_pid(stage), command_pid(stage)] { open_end(pid, 4, near, 1) }
  if each(false, true) { open_end(machine.relay(stage).pid, 4, near, 1) }
  is_shared = each(false, true)
  if is_shared { open_end(command_pid(job), 4, near, 1) }

  _ = machine.ask(none, 1)
  machine.run_for(3s)
  expect machine.suspended_branches() == if is_shared { [stage] } else { [other] }
}
