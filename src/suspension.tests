import io
import system { FakeDisk }
import tasks
import ./branches { Pause }
import ./census { survey }
import ./fake_pids { keeper_pid }
import ./fake_proc { Fake, add_thread, spawn }
import ./helpers { ask, finish, hold }
import ./rounds { Sent, by_pid }

with Fs, Disk, FileInfo, FileControl = FakeDisk.new()

type Bench { tree: Tree, suspender: Suspender = Suspender.new() }

const shell = Fake { pid: 120, parent: 102 }
const solver = Fake { pid: 121, parent: 120, state: "R" }

// Job 1's child, 2, is a shell and its solver. Its pause for request 3 has just begun.
fn Bench.new() -> Bench {
  var tree = Tree.new(2)
  child = hold(edit tree, hold(edit tree, none, 1, pausable: true), 2)
  tree.begin_pause([child], Pause { request: ask(edit tree, none, 1) })
  for process in [
    Fake { pid: 101 },
    Fake { pid: 110, parent: 101 },
    Fake { pid: 102, parent: 110 },
    Fake { pid: 103 },
    shell,
    solver,
  ] {
    spawn(process)
  }

  Bench { tree }
}

// Waits, and then takes just the suspender's steps of a round, so that nothing is granted.
fn Bench.look_in(edit self, time: Duration) -> Sent {
  _ = tasks.sleep(time)
  census = Census.of(@tree, survey(@tree))
  @tree.recover(census.presence())
  @tree.recover_paused(census.presence())
  @suspender.advance(edit @tree, census)
  by_pid(@suspender.due_signals(@tree, census))
}

fn halt(process: Fake) { spawn(Fake { ..process, state: "T" }) }

fn paused_bench() -> Bench {
  var bench = Bench.new()
  for process in [shell, solver] { halt(process) }
  for _ in 0..2 { _ = bench.look_in(10ms) }
  expect bench.tree.paused() == [2]
  bench
}

test "parents are suspended first, and the slots are only freed after two looks show all stopped" {
  var bench = Bench.new()
  expect bench.look_in(0s) == [(120, :stop)]
  halt(shell)
  expect bench.look_in(10ms) == [(121, :stop)]
  halt(solver)
  expect bench.look_in(10ms) == [] and bench.tree.ledger.free == 0

  // The solver had just forked.
  late = Fake { pid: 122, parent: 121, state: "R" }
  spawn(late)
  expect bench.look_in(10ms) == [(122, :stop)]
  halt(late)
  expect bench.look_in(10ms) == [] and bench.tree.ledger.free == 0
  expect bench.look_in(10ms) == [] and bench.tree.ledger.free == 1
}

test "a pause that can't be completed frees nothing, is called off, and isn't tried again at once" {
  var bench = Bench.new()
  for process in [shell, solver] { halt(process) }
  add_thread(Fake { ..solver, state: each("R", "S", "D") }, 125)
  for _ in 0..5 {
    expect bench.look_in(1s) == [] and bench.tree.ledger.free == 0
  }

  expect bench.look_in(1s) == [(121, :cont), (120, :cont)] and bench.tree.ledger.free == 0
  expect bench.look_in(59s) == [] and bench.suspender.choices(bench.tree) == []
  expect bench.look_in(1s) == [] and bench.suspender.choices(bench.tree) == [1, 2]
}

test "a parent that's in vfork counts as suspended once its child is" {
  var bench = Bench.new()
  spawn(Fake { ..shell, state: "D", asleep_in: "kernel_clone" })
  expect bench.look_in(0s) == [(120, :stop)]
  expect bench.look_in(200ms) == [(120, :stop), (121, :stop)]
  halt(solver)
  for _ in 0..2 { _ = bench.look_in(10ms) }
  expect bench.tree.paused() == [2]
}

test "a branch whose command is yet to start isn't taken for suspended" {
  var bench = Bench.new()
  for pid in [120, 121] { io.remove_tree("/proc/{pid}") }
  for _ in 0..3 {
    expect bench.look_in(10ms) == [] and bench.tree.ledger.free == 0
  }
}

test "a pause is called off if its request is withdrawn" {
  var bench = Bench.new()
  expect bench.look_in(0s) == [(120, :stop)]
  io.remove_tree("/proc/103")
  expect bench.look_in(10ms) == [(121, :cont), (120, :cont)]
  expect bench.look_in(10ms) == [] and bench.tree.ledger.kept(2) == 2
}

test "processes that someone else continues are suspended again, all at once" {
  var bench = paused_bench()
  for process in [shell, solver] { spawn(process) }
  expect bench.suspender.look_within(bench.tree) == 500ms
  expect bench.look_in(0s) == [(120, :stop), (121, :stop)]
}

test "a branch is continued once it has its slots, even if the broker died before it could say so" {
  var bench = paused_bench()
  finish(edit bench.tree, 3)
  expect bench.look_in(1s) == []
  expect bench.tree.grant(2, Set.of([1]))
  _ = bench.tree.resume()
  for _ in 0..2 {
    bench = Bench { tree: Tree.restore(bench.tree.saved()) else panic("it was just saved") }
    expect bench.look_in(10ms) == [(121, :cont), (120, :cont)]
  }

  expect bench.look_in(10ms) == [] and bench.suspender.look_within(bench.tree) is none
}

test "a keeper that was suspended just as it asked is continued, even if all above it have died" {
  var bench = paused_bench()
  request = ask(edit bench.tree, 2, 1)
  for pid in [102, 120, 121] { io.remove_tree("/proc/{pid}") }
  halt(Fake { pid: keeper_pid(request) })
  expect bench.look_in(10ms) == [(104, :cont)]
}
