// An orphan keeps its branch's slots for as long as anything shows whose it is.
import io
import system { FakeDisk }
import ./branches { Tree }
import ./broker { Broker }
import ./fake_pids { keeper_of }
import ./fake_proc { Fake, spawn }
import ./helpers { hold }
import ./identity { Identity }
import ./records { Records }

with Fs, Disk, FileInfo, FileControl = FakeDisk.new()

// Job 1 runs 110, which has asked for branch 2. That one's keeper is 102, and this is its solver.
const solver = Fake { pid: 120, parent: 102 }

fn broker_with(process: Fake) -> Broker {
  var tree = Tree.new(4)
  _ = hold(edit tree, hold(edit tree, none, 1), 4)
  spawn(Fake { pid: 101 })
  spawn(Fake { pid: 110, parent: 101 })
  spawn(Fake { pid: 102, parent: 110 })
  spawn(process)
  Broker.new(tree)
}

fn kill_keeper_of(process: Fake, adopter: Int) {
  io.remove_tree("/proc/102")
  spawn(Fake { ..process, parent: adopter })
}

// What's left of a mark once a shell has rounded the limit to whole blocks.
const nobody = Identity { pid: 512, started: 1002 }

test "a limit that a script has saved and restored doesn't hide an orphan's variable" {
  process = Fake { ..solver, limit_mark: nobody, variable_mark: keeper_of(2) }
  var broker = broker_with(process)
  _ = broker.run_round([])
  kill_keeper_of(process, adopter: 1)
  _ = broker.run_round([])
  expect broker.tree.ledger.free == 0
}

fn each_mark() -> Identity? { each(none, nobody, keeper_of(1), keeper_of(2)) }

test "any one true sign of an orphan's branch is enough, whatever the others say" {
  process = Fake { ..solver, limit_mark: each_mark(), variable_mark: each_mark() }
  was_seen = each(true, false)
  var broker = broker_with(process)
  if was_seen { _ = broker.run_round([]) }
  kill_keeper_of(process, adopter: each(1, 101))
  _ = broker.run_round([])

  is_marked = process.limit_mark == keeper_of(2) or process.variable_mark == keeper_of(2)
  expect broker.tree.ledger.accounts.has(2) == (was_seen or is_marked)
}

fn restarted(broker: Broker) -> Broker {
  io.make_folders("/proc/sys/kernel/random")
  io.make_folders("broker")
  io.save("/proc/sys/kernel/random/boot_id", "first\n")
  var file = Records.open("broker")
  file.save(broker.tree)
  file.save_traces(broker.traces)
  reopened = Records.open("broker")
  Broker.new(reopened.load(4), reopened.traces)
}

test "an orphan that a broker has seen keeps its slots through restarts at any point, until it ends" {
  process = Fake { ..solver, limit_mark: each_mark() }
  var broker = broker_with(process)
  _ = broker.run_round([])
  for step in 0..4 {
    if step == 2 { kill_keeper_of(process, adopter: each(1, 101)) }
    if each(true, false) { broker = restarted(broker) } else { _ = broker.run_round([]) }
    expect broker.tree.ledger.free == 0
  }

  io.remove_tree("/proc/120")
  expect restarted(broker).tree.ledger.free == 3
}
