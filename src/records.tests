import system { FakeDisk }
import ./fake_proc { Fake, spawn }
import ./helpers { ask, hold, keeper_of, pause }

with Fs, Disk, FileInfo, FileControl = FakeDisk.new()

fn boot(name: Str) -> Records {
  io.make_folders("/proc/sys/kernel/random")
  io.make_folders("broker")
  io.save("/proc/sys/kernel/random/boot_id", "{name}\n")
  Records.open("broker")
}

// Saves a job that holds three of four slots, and has lent one of them.
fn save_job() -> Tree {
  var tree = Tree.new(4), records = boot("first")
  job = hold(edit tree, none, 3)
  _ = hold(edit tree, job, 1)
  _ = ask(edit tree, job, 4)
  records.save(tree)
  records.save_traces(Map.of_pairs([(Identity { pid: 110, started: 1010 }, keeper_of(1))]))
  tree
}

fn spawn_job() {
  spawn(Fake { pid: 101 })
  spawn(Fake { pid: 110, parent: 101 })
  spawn(Fake { pid: 102, parent: 110 })
}

test "a restart keeps every grant and loan" {
  tree = save_job()
  spawn_job()
  loaded = boot("first").load(4)
  expect loaded.ledger.accounts == tree.ledger.accounts and loaded.ledger.free == 1
  expect loaded.branches.keys() == [1, 2] and loaded.branches[2].ancestors == [1]
  expect loaded.last_id == 3
}

test "records from before --caller-polls still open" {
  tree = save_job()
  spawn_job()
  saved = io.read_text("broker/state-first.json")
  expect saved.contains(`,"caller_polls":false`)
  io.save("broker/state-first.json", saved.replace(`,"caller_polls":false`, ""))
  expect boot("first").load(4).ledger.accounts == tree.ledger.accounts
}

test "records from before --pausable still open, and nothing in them is pausable" {
  tree = save_job()
  spawn_job()
  saved = io.read_text("broker/state-first.json")
  marks = `,"phase":"running",`
    + `"pausing":{"is_dormant":false,"is_favored":false,"needs_continuing":false}`
  older = saved.replace(`,"pausable":false`, "").replace(marks, "")
  expect not older.contains("paus") and not older.contains("phase")
  io.save("broker/state-first.json", older)
  loaded = boot("first").load(4)
  expect loaded.ledger.accounts == tree.ledger.accounts and not loaded.is_pausable(2)
}

test "records from before --max-wait still open" {
  tree = save_job()
  spawn_job()
  older = io.read_text("broker/state-first.json").replace(`,"has_given_up":false`, "")
  expect not older.contains("given_up") and not older.contains("deadline")
  io.save("broker/state-first.json", older)
  expect boot("first").load(4).ledger.accounts == tree.ledger.accounts
}

test "a restart frees the slots of what has died meanwhile, but not an orphan's" {
  _ = save_job()
  spawn(Fake { pid: 120, limit_mark: keeper_of(2) })
  expect boot("first").load(4).ledger.free == 3
}

test "a restart can't have fewer slots than are held" {
  _ = save_job()
  spawn_job()
  expect boot("first").load(3).ledger.free == 0
  expect boot("first").load(2) fails error.Error { .. }
}

test "a reboot starts afresh" {
  _ = save_job()
  spawn_job()
  expect boot("second").load(4).ledger.free == 4 and io.list_names("broker").is_empty()
}

test "a damaged file is refused" {
  _ = save_job()
  good = io.read_text("broker/state-first.json")
  versions = [
    good[..20],
    good.replace(`"capacity":4`, `"capacity":2`),
    good.replace(`"parent":1`, `"parent":2`),
    good.replace(`"kept":1`, `"kept":2`),
    good.replace(`"kept":2`, `"kept":1`),  // The job has lent more than its child has.
    good.replace(`"pid":102,"started":1002`, `"pid":101,"started":1001`),  // One keeper has both.
  ]
  io.save("broker/state-first.json", versions[each(0..6)])
  expect boot("first").load(4) fails error.Error { .. }
}

test "damaged traces are refused" {
  _ = save_job()
  io.save("broker/traces-first.json", io.read("broker/traces-first.json")[..20])
  expect boot("first") fails error.Error { .. }
}

// Saves a job whose child, of three slots, has a request and is paused for another job's.
fn save_paused_job() -> Tree {
  var tree = Tree.new(4), records = boot("first")
  child = hold(edit tree, hold(edit tree, none, 1, pausable: true), 3)
  _ = ask(edit tree, child, 1)
  pause(edit tree, [child], ask(edit tree, none, 2))
  records.save(tree)
  spawn_job()
  spawn(Fake { pid: 120, parent: 102, state: "T" })
  spawn(Fake { pid: 103, parent: 120 })
  spawn(Fake { pid: 104 })
  tree
}

test "a restart keeps a pause, the request that it's for, and those below it" {
  tree = save_paused_job()
  loaded = boot("first").load(4)
  expect loaded.ledger == tree.ledger
  expect [2, 3, 4].all(id => loaded.branches[id].pausing == tree.branches[id].pausing)
  expect [2, 3, 4].map(id => loaded.branches[id].phase) == [:paused, :waiting, :waiting]
}

test "a restart can't have fewer slots than a paused branch needs, while that's alive" {
  _ = save_paused_job()
  expect boot("first").load(2) fails error.Error { .. }
  io.remove_tree("/proc/120")
  expect boot("first").load(2).paused().is_empty()
}

test "a damaged pause is refused" {
  _ = save_paused_job()
  good = io.read_text("broker/state-first.json")
  (before, after) = each(
    (`"need":3`, `"need":5`),
    (`"released":3`, `"released":4`),
    (`"phase":"paused"`, `"phase":"ended"`),
    (`"phase":"paused"`, `"phase":"running"`),
    (`"phase":"paused"`, `"phase":"waiting"`),
    (`"is_dormant":true`, `"is_dormant":false`),
  )
  expect good.contains(before)
  io.save("broker/state-first.json", good.replace(before, after))
  expect boot("first").load(4) fails error.Error { .. }
}
