// Requests that only wait for so long, from the broker's side.
import sim
import system { FakeDisk }
import tasks
import ./fake_machine { Machine }
import ./ledger { Id }

with Fs, Disk, FileInfo, FileControl = FakeDisk.new()

test "a request is granted until its deadline, and never from then on" {
  sim.set_max_delay(0ms)
  var machine = Machine.new(4)
  long = machine.hold(none, 3)
  request = machine.ask(none, 2, max_wait: 1s)
  time = each(0s, 999ms, 1s, 1001ms, 24h)
  _ = tasks.sleep(time)
  machine.end(long)
  for _ in 0..2 {
    expect machine.is_running(request) == (time < 1s)
    expect machine.has_given_up(request) == (time >= 1s)
    machine.run_for(2s)
  }
}

test "a request that arrives late gives up, though there's room" {
  var machine = Machine.new(4)
  request = machine.ask(none, 1, max_wait: 0s)
  expect machine.has_given_up(request) and machine.broker.tree.ledger.free == 4
}

test "the slots that were saved for it go to others, even before its client has exited" {
  sim.set_max_delay(0ms)
  var machine = Machine.new(4)
  _ = machine.hold(none, 3)
  wide = machine.ask(none, 4, max_wait: 3s)
  narrow = machine.ask(none, 1)
  machine.run_for(2750ms)
  expect not machine.is_running(narrow)
  machine.run_for(250ms)
  expect machine.has_given_up(wide) and machine.is_running(narrow)

  drawing = machine.drawing()
  expect drawing.starts_with("4 slots: 4 held, 0 free. 0 requests waiting.\n")
  expect drawing.contains("  gave up waiting\n")
  machine.end(wide)
  expect not machine.broker.tree.branches.has(wide)
}

test "a request below one with a limit has none" {
  var machine = Machine.new(4)
  long = machine.hold(none, 3)
  request = machine.ask(machine.ask(none, 1, :waits, max_wait: 1s), 2)
  machine.run_for(3s)
  machine.end(long)
  expect machine.is_running(request)
}

// Fills four slots with pausable solvers, each of which had a limit.
fn sweep(edit machine: Machine) -> List<Id> {
  job = machine.hold(none, 1, :waits, pausable: true)
  solvers = List.filled_by(4, _ => machine.ask(job, 1, max_wait: 1s))
  machine.settle()
  solvers
}

test "nothing is paused for a request that has given up" {
  var machine = Machine.new(4)
  _ = sweep(edit machine)
  request = machine.ask(none, 1, max_wait: each(1s, 2s))
  for _ in 0..16 {
    machine.run_for(250ms)
    expect machine.suspended_branches() == []
  }

  expect machine.has_given_up(request)
}

test "a paused solver resumes, however long ago its limit ran out" {
  var machine = Machine.new(4)
  solvers = sweep(edit machine)
  newcomer = machine.ask(none, 1, max_wait: 5s)
  machine.run_for(3s)
  if each(true, false) { machine.restart() }
  machine.run_for(5s)
  expect machine.is_running(newcomer) and machine.suspended_branches() == [solvers[3]]
  expect not machine.drawing().contains("gives up")
  machine.end(newcomer)
  expect machine.suspended_branches() == [] and solvers.all(id => machine.is_running(id))
}

test "a pause is called off if its request gives up, even after a restart" {
  sim.set_max_delay(0ms)
  var machine = Machine.new(4)
  solvers = sweep(edit machine)
  newcomer = machine.ask(none, 1, max_wait: 2005ms)
  machine.run_for(2s)
  expect machine.suspended_branches() == [solvers[3]]
  if each(true, false) { machine.restart() }
  machine.run_for(1s)
  expect machine.has_given_up(newcomer) and machine.suspended_branches() == []
  expect solvers.all(id => machine.is_running(id))
}

test "a request below a paused branch gives up on time, and isn't granted when that resumes" {
  var machine = Machine.new(4)
  solvers = sweep(edit machine)
  request = machine.ask(solvers[3], 1, max_wait: 5s)
  newcomer = machine.ask(none, 1)
  machine.run_for(3s)
  if each(true, false) { machine.restart() }
  expect machine.suspended_branches() == [solvers[3]] and not machine.has_given_up(request)
  expect machine.drawing().contains("wants 1, once #5 can go on; gives up in 2 s\n")
  machine.run_for(2s)
  if each(true, false) { machine.restart() }
  expect machine.has_given_up(request)

  for id in [newcomer, solvers[0], solvers[1]] { machine.end(id) }
  machine.run_for(1s)
  expect machine.suspended_branches() == [] and not machine.is_running(request)
}

test "nothing is stopped for waits that will end when one gives up" {
  var machine = Machine.new(4)
  jobs = List.filled_by(2, _ => machine.hold(none, 2, :waits))
  var caller = jobs[each(0, 1)]
  other = machine.ask(jobs.first_where(id => id != caller), 4)
  for _ in 0..each(0..3) { caller = machine.hold(caller, 1, :waits) }
  if each(true, false) { _ = machine.ask(caller, 3) }
  request = machine.ask(caller, 4, max_wait: 10s)
  expect machine.victims_after(12s) == [] and machine.has_given_up(request)

  // It's a deadlock if the caller wakes, and then waits with no limit.
  machine.behave(caller, :computes)
  machine.end(request)
  machine.behave(caller, :waits)
  _ = machine.ask(caller, 4)
  expect machine.victims_after(2s).size == 1 and not machine.has_given_up(other)
}

test "a deadlock is still broken while a request with a limit is queued behind it" {
  var machine = Machine.new(5)
  bystander = machine.hold(none, 1, :waits)
  jobs = List.filled_by(2, _ => machine.ask(none, 2, :waits, max_wait: 24h))
  _ = machine.ask(if each(true, false) { bystander } else { none }, 4, max_wait: 24h)
  for job in jobs { _ = machine.ask(job, 4) }
  expect machine.victims_after(2s) == [jobs[1]]
}

test "a limit below a paused branch doesn't keep a deadlock from being broken" {
  var machine = Machine.new(6)
  parents = List.filled_by(2, _ => machine.hold(none, 1, :waits))
  first = machine.hold(parents[0], 4, :waits, pausable: true)
  _ = machine.ask(first, 6)
  second = machine.ask(parents[1], 4, :waits)
  machine.run_for(2s)
  expect machine.suspended_branches() == [first] and machine.is_running(second)

  // Its caller is suspended, so nothing would come of its giving up.
  _ = machine.ask(first, 1, max_wait: 24h)
  _ = machine.ask(second, 6)
  expect machine.victims_after(3s).size == 1
}

test "pausable ensembles make way for each other's requests as if those had no limits" {
  var machine = Machine.new(4)
  job = machine.hold(none, 1, :waits, pausable: true)
  ensembles = List.filled_by(2, _ => machine.hold(job, 2, :waits))
  first = machine.ask(ensembles[0], 4, max_wait: if each(true, false) { 1m } else { none })
  second = machine.ask(ensembles[1], 4, max_wait: 1m)
  machine.run_for(1500ms)
  expect machine.is_running(first) and machine.suspended_branches() == [ensembles[1]]
  machine.end(ensembles[0])
  machine.run_for(1s)
  expect machine.is_running(second) and machine.suspended_branches() == []
}

test "if pausing wouldn't help, they're neither paused nor stopped" {
  var machine = Machine.new(6)
  jobs = List.filled_by(3, at => machine.hold(none, 2, :waits, pausable: at == 0))
  requests = jobs.map(job => machine.ask(job, 5, max_wait: 5s))
  machine.run_for(6s)
  expect machine.suspended_branches() == [] and requests.all(id => machine.has_given_up(id))
}

test "branches that could only take turns aren't driven to a stop while one is going to give up" {
  var machine = Machine.new(6)
  parents = List.filled_by(2, _ => machine.hold(none, 1, :waits))
  first = machine.hold(parents[0], 4, :waits, pausable: true)
  request = machine.ask(first, 6, max_wait: 20s)
  second = machine.ask(parents[1], 4, :waits, pausable: true)
  machine.run_for(2s)
  _ = machine.ask(second, 6)
  machine.run_for(20s)
  expect machine.has_given_up(request) and machine.suspended_branches() == [second]
}
