// Parents that compute beside their descendants, from what the kernel shows to what they're given.
import system { FakeDisk }
import ./fake_machine { Machine }
import ./ledger { Id }

with Fs, Disk, FileInfo, FileControl = FakeDisk.new()

type Pair = Int where 1 <= it <= 2

// A branch, and whether it computes once it has lent its slots to the next.
data Link { size: Pair, computes: Bool }
type Chain = List<Link> where 1 <= it.size <= 4
type Chains = List<Chain> where 1 <= it.size <= 3
type Spare = Int where 0 <= it <= 6

fn pass(edit machine: Machine, time: Duration) { expect machine.victims_after(time) == [] }

// Starts a job of nested branches that only wait, with a solver on one slot below them.
fn hold_chain(edit machine: Machine, chain: Chain) -> List<Id> {
  var ids = List<Id>()
  for link in chain { ids.push(machine.hold(ids.last(), link.size, :waits)) }
  _ = machine.hold(ids.last(), 1)
  ids
}

// The slots that a job has to hold, if each that's in use is to be counted.
fn needs(chain: Chain) -> Int {
  var total = 1
  for link in chain.reversed() {
    total = if link.computes { total + link.size } else { max(total, link.size) }
  }

  total
}

test "no slot is shown as free while it's in use, and a parent lends again once it waits" (
  chains: Chains,
  spare: Spare,
) {
  capacity = 2 * chains.size + 1 + spare
  var machine = Machine.new(capacity)
  jobs = chains.map(chain => hold_chain(edit machine, chain))
  pass(edit machine, 1s)
  at_rest = jobs.map(ids => machine.held_by(ids[0]))

  for at, chain in chains {
    for level, link in chain {
      if link.computes { machine.behave(jobs[at][level], :computes) }
    }
  }

  pass(edit machine, 2s)
  expect machine.broker.tree.ledger.held() == min(chains.sum(needs), capacity)
  for at, chain in chains { expect machine.held_by(jobs[at][0]) <= needs(chain) }
  expect machine.drawing().contains("short of") == (chains.sum(needs) > capacity)

  for ids in jobs {
    for id in ids { machine.behave(id, :waits) }
  }

  pass(edit machine, 1s)
  expect jobs.map(ids => machine.held_by(ids[0])) == at_rest
}

test "a job gets no slot from one that would hold fewer, by computing beside its descendants" {
  count = each(1..=6)
  var machine = Machine.new(8)
  plain = machine.hold(none, 1, :waits)
  sweep = machine.hold(none, 1, :waits)
  ensembles = List.filled_by(count, _ => machine.hold(sweep, 1, :waits))
  for id in ensembles { _ = machine.hold(id, 1) }
  var solvers = List.filled_by(8 - count, _ => machine.hold(plain, 1))
  solvers.append(List.filled_by(3, _ => machine.ask(plain, 1)))
  for id in ensembles { machine.behave(id, :computes) }
  pass(edit machine, 2s)

  for _ in 0..8 {
    machine.end(solvers.remove(0))
    solvers.push(machine.ask(plain, 1))
  }

  // The sweep's share is all that it uses, so it only grows while the other has at least as many.
  expect machine.held_by(sweep) == max(count, min(2 * count, 8 - 2 * count))
}
