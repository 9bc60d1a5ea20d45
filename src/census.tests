import io
import system { FakeDisk }
import ./fake_pids { keeper_of }
import ./fake_proc { Fake, spawn, spawn_anchor }
import ./helpers { ask, hold }

with Fs, Disk, FileInfo, FileControl = FakeDisk.new()

// Job 1 has keeper 101 and runs 110. That has asked for branch 2, whose keeper 102 runs 120.
fn nested_job() -> Tree {
  var tree = Tree.new(4)
  _ = hold(edit tree, hold(edit tree, none, 1), 1)
  spawn(Fake { pid: 1, parent: 0 })
  spawn(Fake { pid: 101 })
  spawn(Fake { pid: 110, parent: 101, ticks: 100, limit_mark: keeper_of(1) })
  spawn(Fake { pid: 102, parent: 110, limit_mark: keeper_of(1) })
  spawn(Fake { pid: 120, parent: 102, ticks: 20, limit_mark: keeper_of(2) })
  tree
}

fn take_census(tree: Tree) -> Census { Census.of(tree, survey(tree)) }

fn pids(census: Census, id: Id) -> List<Int> {
  census.members_of(id).map(process => Int(process.identity.pid)).sorted()
}

test "a process belongs to the nearest keeper above it" {
  tree = nested_job()
  spawn(Fake { pid: 7, parent: 120 })
  spawn(Fake { pid: 300 })
  census = take_census(tree)
  expect pids(census, 1) == [110] and pids(census, 2) == [7, 120]
  expect census.branch_of(7) == 2 and census.branch_of(300) is none
  expect census.work(tree) == Map.of_pairs([(1, 1.2s), (2, 200ms)])
}

test "an orphan stays in its branch, whoever adopts it" {
  tree = nested_job()
  io.remove_tree("/proc/102")
  spawn(Fake { pid: 120, parent: each(1, 101), limit_mark: keeper_of(2) })
  spawn(Fake { pid: 121, parent: 120 })
  census = take_census(tree)
  expect pids(census, 2) == [120, 121] and census.keepers.keys() == [1]
}

test "a mark can't move a process into another job" {
  var tree = nested_job()
  other = hold(edit tree, none, 1)
  spawn(Fake { pid: 130, parent: 120, limit_mark: keeper_of(other) })
  expect take_census(tree).branch_of(130) == 2
}

test "a process that reuses a keeper's pid inherits nothing" {
  var tree = Tree.new(1)
  id = hold(edit tree, none, 1)
  spawn(Fake { pid: 101 })
  spawn(Fake { pid: 110, parent: 101 })
  stat = io.read_text("/proc/101/stat")
  io.save("/proc/101/stat", stat.replace(" 1001 ", " 5000 "))
  expect not take_census(tree).keepers.has(id) and take_census(tree).branch_of(110) is none
}

test "a child of a keeper that's still waiting runs on the parent's slots" {
  var tree = nested_job()
  _ = ask(edit tree, 1, 4)
  spawn(Fake { pid: 103, parent: 110 })
  spawn(Fake { pid: 130, parent: 103 })
  expect pids(take_census(tree), 1) == [110, 130]
}

test "a loop of parents is traced to nobody" {
  tree = nested_job()
  spawn(Fake { pid: 5, parent: 6 })
  spawn(Fake { pid: 6, parent: 5 })
  expect take_census(tree).branch_of(5) is none
}

test "an anchor isn't among a branch's processes, wherever it is" {
  tree = nested_job()
  if each(false, true) { io.remove_tree("/proc/102") }
  spawn_anchor(130, parent: each(1, 101, 110, 120), limit_mark: keeper_of(1))
  census = take_census(tree)
  expect pids(census, 1) == [110] and pids(census, 2) == [120]
}

test "any other timeout is" {
  tree = nested_job()
  spawn(Fake { pid: 130, parent: 120, name: "timeout" })
  io.save("/proc/130/cmdline", "timeout\0" + "0\0solver\0")
  spawn(Fake { pid: 131, parent: 130 })
  expect pids(take_census(tree), 2) == [120, 130, 131]
}
