// Deadlocks that are ended by pauses.
import system { FakeDisk }
import ./activity { Effort }
import ./branches { Tree }
import ./deadlock { Reprieves }
import ./fairness { Turns }
import ./fake_machine { Machine }
import ./fake_pids { command_pid, keeper_pid }
import ./fake_proc { Fake, spawn }
import ./helpers { all_are, all_ids, ask, finish, hold, parents_in, pause }
import ./stages { Stages }
import ./ledger { Count, Id }

with Fs, Disk, FileInfo, FileControl = FakeDisk.new()

// Adds a branch that waits for its children, and has done this much work.
fn waiter(edit machine: Machine, parent: Id?, size: Count, ticks: Int, pausable: Bool) -> Id {
  id = machine.hold(parent, size, :waits, pausable)
  spawn(Fake { pid: command_pid(id), parent: keeper_pid(id), ticks })
  id
}

test "the ensembles with the least work are paused, so that each solver runs in turn" {
  var machine = Machine.new(4)
  job = machine.hold(none, 1, :waits, pausable: true)
  var ensembles = [20, 40, 10, 30].map(ticks => waiter(edit machine, job, 1, ticks, false))
  var solvers = ensembles.map(id => machine.ask(id, 4))
  for next in [1, 2, 0, 0] {
    machine.run_for(3s)
    expect machine.is_running(solvers.remove(next))
    done = ensembles.remove(next)
    expect machine.suspended_branches() == ensembles
    machine.end(done)
  }
}

test "a pausable job is paused even if it has more work, unless that wouldn't be enough" {
  count = each(2, 3)
  var machine = Machine.new(2 * count)
  jobs = List.filled_by(count, at => waiter(edit machine, none, 2, 90 - at, pausable: at == 0))
  solvers = jobs.map(id => machine.ask(id, 2 * count - 1))
  expect machine.victims_after(3s) == jobs[2..]
  for id in jobs[2..] { machine.end(id) }
  expect machine.suspended_branches() == [jobs[0]] and machine.is_running(solvers[1])

  machine.end(jobs[1])
  machine.run_for(1s)
  expect machine.suspended_branches() == [] and machine.is_running(solvers[0])
}

test "the slots are kept for the request while it waits for a slow job, even through a restart" {
  var machine = Machine.new(4)
  slow = machine.hold(none, 1)
  cheap = waiter(edit machine, none, 1, 1, pausable: true)
  dear = waiter(edit machine, none, 2, 9, pausable: false)
  _ = machine.ask(cheap, 3)
  request = machine.ask(dear, 4)
  newcomer = machine.ask(none, 1)
  machine.run_for(2s)
  if each(true, false) { machine.restart() }
  machine.run_for(3s)
  expect machine.suspended_branches() == [cheap] and not machine.is_running(newcomer)
  machine.end(slow)
  expect machine.is_running(request)
}

test "a branch isn't paused for slots that would stay with its parent" {
  var machine = Machine.new(4)
  parent = machine.hold(none, 1, each(:waits, :dozes))
  cheap = waiter(edit machine, parent, 2, 1, pausable: true)
  dear = waiter(edit machine, none, 2, 9, pausable: false)
  _ = machine.ask(cheap, 3)
  _ = machine.ask(dear, 4)
  expect machine.victims_after(2s) == [cheap] and machine.suspended_branches() == []
}

test "a blocked sweep is paused with its running solver, if pausing its ensemble wouldn't do" {
  var machine = Machine.new(4)
  sweep = machine.hold(none, 1, :waits, pausable: true)
  solver = machine.hold(sweep, 1)
  ensemble = machine.hold(sweep, 1, :waits)
  other = machine.hold(none, 2, :waits)
  _ = machine.ask(ensemble, 3)
  request = machine.ask(other, 4)
  machine.run_for(2s)
  expect machine.is_running(request) and machine.suspended_branches() == [sweep, solver, ensemble]
}

// Finishes each branch that has no children, and breaks each deadlock, until nothing is left.
// Returns how many stops that took.
fn play_out(take tree: Tree) -> Int {
  var turns = Turns.new(), reprieves = Reprieves.new(), stops = 0
  for _ in 0..100 {
    if tree.branches.is_empty() { return stops }
    idle = all_ids(tree)
    tree.settle_loans(idle)
    turns.serve(edit tree, idle, all_are(tree, Effort.waiting))
    parents = parents_in(tree)
    if tree.ledger.accounts.keys().first_where(id => not parents.has(id)) is some(leaf) {
      finish(edit tree, leaf)
    } else if break_deadlock(edit tree, edit reprieves) {
      stops += 1
    }
  }

  panic("it has hung, or is going round in circles")
}

// Returns whether it had to stop a branch.
fn break_deadlock(edit tree: Tree, edit reprieves: Reprieves) -> Bool {
  work = Map.of(tree.branches.keys(), id => (id, 0s))
  blocked = parents_in(tree).filter(id => tree.ledger.accounts.has(id)).union(tree.dormant())
  found = deadlock.find(tree, blocked, Stages {}.with_dormant(tree), work) else return false
  choices = blocked.keys().filter(id => tree.can_pause(id))
  if reprieves.plan(tree, found, choices, work) is some(plan) {
    pause(edit tree, plan.tops, plan.request, is_for_deadlock: true)
    return false
  }

  for id in reverse tree.branches.keys() {
    if tree.branches[id].is_within(found.victim) { finish(edit tree, id) }
  }

  true
}

test "two branches that can only take turns are found out, and one is stopped" {
  var tree = Tree.new(6)
  parents = List.filled_by(2, _ => hold(edit tree, none, 1))
  first = hold(edit tree, parents[0], 4, pausable: true)
  _ = ask(edit tree, first, 6)
  second = ask(edit tree, parents[1], 4, pausable: true)
  pause(edit tree, [first], second, is_for_deadlock: true)
  expect tree.grant(second, all_ids(tree))
  _ = ask(edit tree, second, 6)
  expect play_out(tree) == 1
}

test "two branches that are each paused in the hope that the other will end don't go on for ever" {
  var tree = Tree.new(5)
  jobs = List.filled_by(3, _ => hold(edit tree, none, 1, pausable: true))
  first = hold(edit tree, jobs[2], 2)
  for job in [jobs[1], jobs[0]] { _ = ask(edit tree, job, 4) }
  _ = ask(edit tree, hold(edit tree, jobs[1], 2), 5)
  _ = ask(edit tree, hold(edit tree, first, 1), 5)
  expect play_out(tree) == 0
}

type Pick = Int where 0 <= it <= 11
type Width = Int where 1 <= it <= 5
data Asking { parent: Pick, size: Width, pausable: Bool }
type Askings = List<Asking> where it.size <= 14

test "every job comes to an end, and if all are pausable then none is ever stopped" (
  askings: Askings,
  are_all_pausable: Bool,
) {
  var tree = Tree.new(5)
  for _ in 0..2 { _ = hold(edit tree, none, 1, are_all_pausable) }
  for asking in askings {
    running = tree.ledger.accounts.keys()
    parent = running.get(asking.parent % (running.size + 1))
    id = ask(edit tree, parent, asking.size, asking.pausable or are_all_pausable)
    _ = tree.grant(id, all_ids(tree))
  }

  stops = play_out(tree)
  if are_all_pausable { expect stops == 0 }
}
