// Who gets the slots, from what the kernel shows to what the broker grants.
import system { FakeDisk }
import tasks
import ./fake_machine { Machine, Manner }
import ./ledger { Id }

with Fs, Disk, FileInfo, FileControl = FakeDisk.new()

test "a freed slot goes to the job with fewer, though the other's solvers have requests waiting" {
  manner = each(Manner.computes, Manner.dozes)
  size = each(2..=6)
  var machine = Machine.new(6)
  a = machine.hold(none, 1, :waits)
  b = machine.hold(none, 1, :waits)
  _ = machine.hold(a, 1, manner)
  solvers = List.filled_by(5, _ => machine.hold(b, 1, manner))
  second = machine.ask(a, 1)
  sixth = machine.ask(b, 1)
  for solver in solvers { _ = machine.ask(solver, size) }
  machine.settle()

  machine.end(solvers[2])
  expect machine.is_running(second) and not machine.is_running(sixth)
}

const capacity = 10

type Width = Int where 1 <= it <= capacity
type Widths = List<Width> where it.size <= 2
type Pair = Int where 1 <= it <= 2
type Levels = Int where 0 <= it <= 2

// A solver that's at work below some levels of wrappers, with requests of its own waiting.
data Solver { size: Pair, is_quiet: Bool, wrappers: Levels, extras: Widths }
type Solvers = List<Solver> where 1 <= it.size <= 3

// Returns the branches from the outermost wrapper down to the solver.
fn hold_solver(edit machine: Machine, job: Id, solver: Solver) -> List<Id> {
  var line = List<Id>()
  for _ in 0..solver.wrappers { line.push(machine.hold(line.last() else job, 1, :waits)) }
  manner: Manner = if solver.is_quiet { :dozes } else { :computes }
  line + [machine.hold(line.last() else job, solver.size, manner)]
}

fn ask_extras(edit machine: Machine, solvers: [Solver], lines: [List<Id>]) {
  for at, solver in solvers {
    for size in solver.extras { _ = machine.ask(lines[at].last(), size) }
  }
}

test "whatever a working job has waiting, one that holds fewer gets the next slot" (
  solvers: Solvers,
  queue: Widths,
) {
  var machine = Machine.new(capacity)
  rival = machine.hold(none, 2, :waits)
  lines = solvers.map(solver => hold_solver(edit machine, rival, solver))
  modest = machine.hold(none, 1, :waits)
  _ = machine.hold(modest, 1)
  [leaving, ..] = machine.fill_up() else panic("some slots are free")

  ask_extras(edit machine, solvers, lines)
  for size in queue { _ = machine.ask(rival, size) }
  next = machine.ask(modest, 1)
  machine.settle()
  machine.end(leaving)
  expect machine.is_running(next)
}

test "a job that only waits for a wide solver goes first, though it holds more" {
  var machine = Machine.new(6)
  narrow = machine.hold(none, 1, :waits)
  wide = machine.hold(none, 3, :waits)
  solvers = List.filled_by(3, _ => machine.hold(narrow, 1))
  for _ in 0..9 { _ = machine.ask(narrow, 1) }
  solver = machine.ask(wide, 5)
  machine.settle()
  for each_solver in solvers[..2] { machine.end(each_solver) }
  expect machine.is_running(solver)
}

test "a job that's stuck on a wide solver doesn't get its other requests ahead with it" {
  var machine = Machine.new(6)
  modest = machine.hold(none, 1, :waits)
  _ = machine.hold(modest, 1)
  rival = machine.hold(none, 1, :waits)
  ensemble = machine.hold(rival, 4, :waits)
  [leaving] = machine.fill_up() else panic("one slot is free")
  _ = machine.ask(ensemble, 6)
  another = machine.ask(rival, 1, :waits)
  next = machine.ask(modest, 1)
  machine.settle()

  machine.end(leaving)
  expect machine.is_running(next) and not machine.is_running(another)
}

test "a job that only waits keeps a slot from one with fewer just for a solver that can use it" {
  count = each(1..=3)
  held_by_siblings = 2 * (count - 1)
  size = each(3..=capacity - held_by_siblings)  // Any more would be a deadlock.
  needs_modest_to_end = size == capacity - held_by_siblings
  var machine = Machine.new(capacity)
  modest = machine.hold(none, 1, :waits)
  _ = machine.hold(modest, 1)
  rival = machine.hold(none, 1, :waits)
  ensembles = List.filled_by(count, _ => machine.hold(rival, 2, :waits))
  [leaving, ..] = machine.fill_up() else panic("some slots are free")
  for ensemble in ensembles { _ = machine.ask(ensemble, size) }
  another = machine.ask(rival, 1, :waits)
  next = machine.ask(modest, 1)
  machine.settle()

  machine.end(leaving)
  expect not machine.is_running(another)
  expect machine.is_running(next) == needs_modest_to_end
}

// Ends the oldest of a job's solvers that's running, and has the job ask for another.
fn turn_over(edit machine: Machine, job: Id, edit solvers: List<Id>) {
  machine.end(solvers.remove(0))
  solvers.push(machine.ask(job, 1))
  machine.settle()
}

test "a quiet job's wide request comes after a machine's worth of turns, and a computing one's doesn't" {
  manner = each(Manner.dozes, Manner.computes)
  count = each(1, 2)
  var machine = Machine.new(6)
  narrow = machine.hold(none, 1, :waits)
  wide = machine.hold(none, 1, :waits)
  parents = List.filled_by(count, _ => machine.hold(wide, 4 / count, manner))
  var solvers = List.filled_by(4, _ => machine.ask(narrow, 1))
  machine.settle()
  requests = parents.map(parent => machine.ask(parent, 4 / count + 1))
  machine.settle()

  for _ in 0..6 {
    turn_over(edit machine, narrow, edit solvers)
    expect machine.held_by(narrow) == 2
  }

  turn_over(edit machine, narrow, edit solvers)
  expect machine.is_running(requests[0]) == (manner is :dozes)
  if manner is :computes or count == 1 { return }

  // That was its one turn, so its other request has to wait again.
  machine.end(requests[0])
  machine.settle()
  expect machine.held_by(narrow) == 2 and not machine.is_running(requests[1])
}

test "the slots that were saved for a job that polls aren't lost when it wakes for a moment" {
  var machine = Machine.new(6)
  narrow = machine.hold(none, 1, :waits)
  poller = machine.hold(none, 3, :dozes)
  var solvers = List.filled_by(5, _ => machine.ask(narrow, 1))
  machine.settle()
  request = machine.ask(poller, 5)
  machine.settle()
  for _ in 0..7 { turn_over(edit machine, narrow, edit solvers) }
  expect machine.held_by(narrow) == 2

  machine.behave(poller, :computes)
  machine.settle()
  machine.behave(poller, :dozes)
  turn_over(edit machine, narrow, edit solvers)
  expect machine.is_running(request)
}

test "a wide request isn't starved by a stream of solvers that have requests waiting" {
  manner = each(Manner.computes, Manner.dozes)
  var machine = Machine.new(4)
  narrow = machine.hold(none, 1, :waits)
  wide = machine.hold(none, 1, :waits)
  solvers = List.filled_by(3, _ => machine.hold(narrow, 1, manner))
  for _ in 0..9 { _ = machine.ask(narrow, 1, manner) }
  request = machine.ask(wide, 3)
  for solver in solvers { _ = machine.ask(solver, 4) }
  machine.settle()

  for solver in solvers[..2] { machine.end(solver) }
  expect machine.is_running(request)
}

test "a computing solver's request doesn't take a slot that's saved for a job with fewer" {
  var machine = Machine.new(6)
  modest = machine.hold(none, 1, :waits)
  _ = machine.hold(modest, 1)
  rival = machine.hold(none, 1, :waits)
  solvers = List.filled_by(5, _ => machine.hold(rival, 1))
  _ = machine.ask(modest, 3)
  for solver in solvers { _ = machine.ask(solver, 1) }
  machine.settle()

  machine.end(solvers[0])
  expect machine.held_by(rival) == 4
}

test "whatever a working job has waiting, its freed slots are saved for one that holds fewer" (
  solvers: Solvers,
  queue: Widths,
  has_solver: Bool,
) {
  expect_slots_are_saved(solvers, queue, has_solver)
}

test "a job whose quiet solvers have ended only waits, and the wide request comes after its own" {
  quiet = Solver { size: 2, is_quiet: true, wrappers: 0, extras: [1] }
  expect_slots_are_saved([quiet, Solver { ..quiet, extras: [3] }], [3], has_solver: true)
}

fn expect_slots_are_saved(solvers: Solvers, queue: Widths, has_solver: Bool) {
  var machine = Machine.new(capacity)
  rival = machine.hold(none, 2, :waits)
  lines = solvers.map(solver => hold_solver(edit machine, rival, solver))
  modest = machine.hold(none, 1, :waits)
  if has_solver { _ = machine.hold(modest, 1) }
  request = machine.ask(modest, if has_solver { capacity - 3 } else { capacity - 2 })
  ask_extras(edit machine, solvers, lines)
  queued = queue.map(size => machine.ask(rival, size))
  machine.settle()

  var has_queue_begun = false
  for line in lines {
    has_queue_begun = queued.any(id => machine.is_running(id))
    held = machine.held_by(rival)
    machine.end(line[0])
    machine.settle()

    // Otherwise a solver may really be waiting for its request, and so has to be given it.
    if has_solver and solvers.all(solver => not solver.is_quiet) {
      expect machine.held_by(rival) <= held
    }
  }

  // If a quiet solver's request was in the way to the last, the rival now only waits, so its queue
  // goes ahead of a job that's computing.
  if has_solver and solvers.any(solver => solver.is_quiet) and not has_queue_begun {
    for id in queued {
      if machine.is_running(id) { machine.end(id) }
    }
  }

  expect machine.is_running(request)
}

test "a parent that spins while it waits gets to finish, when a wide request needs its slots" {
  var machine = Machine.new(6)
  narrow = machine.hold(none, 1, :waits)
  wide = machine.hold(none, 1, :waits)
  spinner = machine.hold(none, 2)
  var solvers = List.filled_by(3, _ => machine.ask(narrow, 1))
  request = machine.ask(wide, 5)
  child = machine.ask(spinner, 1)
  for _ in 0..8 { turn_over(edit machine, narrow, edit solvers) }
  expect machine.is_running(child)

  machine.end(spinner)
  for _ in 0..3 { turn_over(edit machine, narrow, edit solvers) }
  expect machine.is_running(request)
}

fn wait_ten_seconds(edit machine: Machine) {
  _ = tasks.sleep(10s)
  machine.settle()
}

test "a spinning parent and a wide request don't wait for each other while a long job runs" {
  var machine = Machine.new(6)
  _ = machine.hold(none, 1)
  spinner = machine.hold(none, 2)
  _ = machine.ask(none, 5)
  child = machine.ask(spinner, 1)
  wait_ten_seconds(edit machine)
  expect machine.is_running(child)
}

test "any parent whose end a wide request needs gets the free slots that it asks for" {
  manner = each(Manner.all)
  var machine = Machine.new(8)
  sweep: Id? = if each(true, false) { machine.hold(none, 1, :waits) } else { none }
  _ = machine.hold(sweep, 1)  // This one never ends.
  parent = machine.hold(sweep, 2, manner)
  asker: Id? = if each(true, false) { machine.hold(none, 1, :waits) } else { none }
  wide = machine.ask(asker, 7)  // With any fewer, it could wait for the solver instead.
  machine.settle()
  child = machine.ask(parent, each(1, 4))
  wait_ten_seconds(edit machine)
  expect machine.is_running(child)

  machine.end(parent)
  expect machine.is_running(wide)
}

test "long solvers with requests that only wait don't starve a wide request" {
  var machine = Machine.new(6)
  modest = machine.hold(none, 1, :waits)
  rival = machine.hold(none, 1, :waits)
  solvers = List.filled_by(5, _ => machine.hold(rival, 1))
  for _ in 0..5 { _ = machine.ask(rival, 1) }
  for solver in solvers { _ = machine.ask(solver, 6) }
  request = machine.ask(modest, 3)
  for solver in solvers[..2] {
    wait_ten_seconds(edit machine)
    machine.end(solver)
  }

  expect machine.is_running(request)
}

test "each ensemble lends its slot to a solver of its own, whatever the others have waiting" {
  var machine = Machine.new(4)
  sweep = machine.hold(none, 1, :waits)
  ensembles = List.filled_by(4, _ => machine.hold(sweep, 1, :waits))
  solvers = ensembles.map(ensemble => List.filled_by(2, _ => machine.ask(ensemble, 1)))
  machine.settle()
  for pair in solvers {
    expect pair.map(id => machine.is_running(id)) == [true, false]
  }
}

test "an ensemble's slots are saved for its own wide solver, and its neighbor's aren't" {
  var machine = Machine.new(6)
  sweep = machine.hold(none, 1, :waits)
  ensemble = machine.hold(sweep, 4, :waits)
  neighbor = machine.hold(sweep, 2, :waits)
  solvers = List.filled_by(4, _ => machine.hold(ensemble, 1))
  wide = machine.ask(ensemble, 4)
  later = machine.ask(ensemble, 1)
  beside = machine.ask(neighbor, 2)
  machine.settle()
  expect machine.is_running(beside)

  for solver in solvers {
    machine.end(solver)
    expect not machine.is_running(later)
  }

  expect machine.is_running(wide)
}
