// Parents that compute beside their descendants, from what the kernel shows to what they're given.
import system { FakeDisk }
import ./fake_machine { Machine }
import ./ledger { Id }

with Fs, Disk, FileInfo, FileControl = FakeDisk.new()

type Pair = Int where 1 <= it <= 2

// A branch, and whether it computes once it has lent its slots to the next.
data Link { size: Pair, computes: Bool }
type Chain = List<Link> where 1 <= it.size <= 4
type Chains = List<Chain> where 1 <= it.size <= 3
type Spare = Int where 0 <= it <= 6

fn pass(edit machine: Machine, time: Duration) { expect machine.victims_after(time) == [] }

// Starts a job of nested branches that only wait, with a solver on one slot below them.
fn hold_chain(edit machine: Machine, chain: Chain) -> List<Id> {
  var ids = List<Id>()
  for link in chain { ids.push(machine.hold(ids.last(), link.size, :waits)) }
  _ = machine.hold(ids.last(), 1)
  ids
}

// The slots that a job has to hold, if each that's in use is to be counted.
fn needs(chain: Chain) -> Int {
  var total = 1
  for link in chain.reversed() {
    total = if link.computes { total + link.size } else { max(total, link.size) }
  }

  total
}

test "no slot is shown as free while it's in use, and a parent lends again once it waits" (
  chains: Chains,
  spare: Spare,
) {
  capacity = 2 * chains.size + 1 + spare
  var machine = Machine.new(capacity)
  jobs = chains.map(chain => hold_chain(edit machine, chain))
  pass(edit machine, 1s)
  at_rest = jobs.map(ids => machine.held_by(ids[0]))

  for at, chain in chains {
    for level, link in chain {
      if link.computes { machine.behave(jobs[at][level], :computes) }
    }
  }

  pass(edit machine, 2s)
  expect machine.broker.tree.ledger.held() == min(chains.sum(needs), capacity)
  for at, chain in chains { expect machine.held_by(jobs[at][0]) <= needs(chain) }
  expect machine.drawing().contains("short of") == (chains.sum(needs) > capacity)

  for ids in jobs {
    for id in ids { machine.behave(id, :waits) }
  }

  pass(edit machine, 1s)
  expect jobs.map(ids => machine.held_by(ids[0])) == at_rest
}

test "a job gets no slot from one that would hold fewer, by computing beside its descendants" {
  count = each(1..=6)
  var machine = Machine.new(8)
  plain = machine.hold(none, 1, :waits)
  sweep = machine.hold(none, 1, :waits)
  ensembles = List.filled_by(count, _ => machine.hold(sweep, 1, :waits))
  for id in ensembles { _ = machine.hold(id, 1) }
  var solvers = List.filled_by(8 - count, _ => machine.hold(plain, 1))
  solvers.append(List.filled_by(3, _ => machine.ask(plain, 1)))
  for id in ensembles { machine.behave(id, :computes) }
  pass(edit machine, 2s)

  for _ in 0..8 {
    machine.end(solvers.remove(0))
    solvers.push(machine.ask(plain, 1))
  }

  // The sweep's share is all that it uses, so it only grows while the other has at least as many.
  expect machine.held_by(sweep) == max(count, min(2 * count, 8 - 2 * count))
}

// Starts a job on `size` slots, which lends them all to a solver.
fn hold_parent(edit machine: Machine, size: Pair = 1) -> Id {
  parent = machine.hold(none, size, :waits)
  _ = machine.hold(parent, size)
  machine.settle()
  parent
}

fn compute(edit machine: Machine, id: Id) {
  machine.behave(id, :computes)
  pass(edit machine, 2s)
}

fn kept(machine: Machine, id: Id) -> Int { machine.broker.tree.ledger.kept(id) }

test "a parent that only wakes for a moment isn't short" {
  var machine = Machine.new(4)
  parent = hold_parent(edit machine)
  for _ in 0..3 {
    machine.behave(parent, :computes)
    pass(edit machine, 1s)
    expect kept(machine, parent) == 0
    machine.behave(parent, :dozes)
    pass(edit machine, 500ms)
  }
}

test "a parent gets free slots one at a time, ahead of its job's waiting requests" {
  var machine = Machine.new(5)
  parent = hold_parent(edit machine, 2)
  others = machine.fill_up()
  request = machine.ask(parent, each(1, 2))
  compute(edit machine, parent)
  expect machine.drawing().contains("running, and short of 2 slots\n")
  machine.end(others[0])
  expect machine.drawing().contains("running, and short of 1 slot\n")
  expect machine.drawing().starts_with("5 slots: 5 held, 0 free.")
  machine.end(others[1])
  expect kept(machine, parent) == 2 and not machine.is_running(request)
}

test "parents that are short take turns, when their jobs' shares are the same" {
  var machine = Machine.new(6)
  parents = List.filled_by(2, _ => hold_parent(edit machine, 2))
  leaving = machine.hold(none, 2)
  for id in parents { machine.behave(id, :computes) }
  pass(edit machine, 2s)
  machine.end(leaving)
  expect parents.map(id => kept(machine, id)) == [1, 1]
}

type Asker = new_job | own_job | bigger_job

test "the slots that are saved for a wide request stay saved, whosever it is" {
  var machine = Machine.new(7)
  parent = hold_parent(edit machine)
  bigger = machine.hold(none, 3)
  leaving = machine.hold(none, 1)
  above: Id? = match each(Asker.all) {
    :new_job => none
    :own_job => parent
    :bigger_job => bigger
  }

  wide = machine.ask(above, 3)
  compute(edit machine, parent)
  expect machine.drawing().starts_with("7 slots: 5 held, 2 free.")
  machine.end(leaving)
  expect machine.is_running(wide) and kept(machine, parent) == 0
  machine.end(wide)
  expect kept(machine, parent) == 1
}

test "no slot stays free from a parent that's short, while a wide request only waits for ensembles" {
  var machine = Machine.new(4)
  sweep = machine.hold(none, 1, :waits)
  ensembles = List.filled_by(2, _ => machine.hold(sweep, 1, :dozes))
  for id in ensembles {
    _ = machine.hold(id, 1)
    _ = machine.ask(id, 4)
  }

  _ = machine.ask(none, 3)
  compute(edit machine, ensembles[0])
  expect kept(machine, ensembles[0]) == 1
}

test "a parent that's short borrows its own ancestors' idle slots, unless they're being saved" {
  var machine = Machine.new(3)
  sweep = machine.hold(none, 3, :waits)
  ensemble = machine.hold(sweep, 1, :waits)
  _ = machine.hold(ensemble, 1)
  is_saved = each(true, false)
  if is_saved { _ = machine.ask(sweep, 3) }
  compute(edit machine, ensemble)
  expect (kept(machine, sweep), kept(machine, ensemble)) == if is_saved { (2, 0) } else { (1, 1) }
}
