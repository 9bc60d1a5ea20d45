import file_details
import system { FakeDisk }
import ./fake_pids { identity_of, keeper_of }
import ./fake_proc { Fake, spawn }
import ./helpers { ask, hold, pause }

with Fs, Disk, FileInfo, FileControl = FakeDisk.new()

// The kernel names each boot with a UUID.
const first = "0b5f3a52-7c1e-4d0a-9e66-2f41c8d7a9b3"
const second = "d94c6e10-53b8-4f27-a1c5-880e7b36f4d2"

fn first_state() -> Path { "broker/state-{first}.json" }
fn first_traces() -> Path { "broker/traces-{first}.json" }

fn boot(name: Str) -> Records {
  io.make_folders("/proc/sys/kernel/random")
  io.make_folders("broker")
  io.save("/proc/sys/kernel/random/boot_id", "{name}\n")
  Records.open("broker")
}

// Saves a job that holds three of four slots, and has lent one of them.
fn save_job() -> Tree {
  var tree = Tree.new(4), records = boot(first)
  job = hold(edit tree, none, 3)
  _ = hold(edit tree, job, 1)
  _ = ask(edit tree, job, 4)
  records.save(tree)
  records.save_traces(Map.of_pairs([(identity_of(110), keeper_of(1))]))
  tree
}

fn spawn_job() {
  spawn(Fake { pid: 101 })
  spawn(Fake { pid: 110, parent: 101 })
  spawn(Fake { pid: 102, parent: 110 })
}

test "a restart keeps every grant and loan" {
  tree = save_job()
  spawn_job()
  loaded = boot(first).load(4)
  expect loaded.ledger.accounts == tree.ledger.accounts and loaded.ledger.free == 1
  expect loaded.branches.keys() == [1, 2] and loaded.branches[2].ancestors == [1]
  expect loaded.last_id == 3
}

test "records from before --caller-polls still open" {
  tree = save_job()
  spawn_job()
  saved = io.read_text(first_state())
  expect saved.contains(`,"caller_polls":false`)
  io.save(first_state(), saved.replace(`,"caller_polls":false`, ""))
  expect boot(first).load(4).ledger.accounts == tree.ledger.accounts
}

test "records from before --pausable still open, and nothing in them is pausable" {
  tree = save_job()
  spawn_job()
  saved = io.read_text(first_state())
  marks = `,"phase":"running",`
    + `"pausing":{"is_dormant":false,"is_favored":false,"needs_continuing":false}`
  older = saved.replace(`,"pausable":false`, "").replace(marks, "")
  expect not older.contains("paus") and not older.contains("phase")
  io.save(first_state(), older)
  loaded = boot(first).load(4)
  expect loaded.ledger.accounts == tree.ledger.accounts and not loaded.is_pausable(2)
}

test "records from before --max-wait still open" {
  tree = save_job()
  spawn_job()
  older = io.read_text(first_state()).replace(`,"has_given_up":false`, "")
  expect not older.contains("given_up") and not older.contains("deadline")
  io.save(first_state(), older)
  expect boot(first).load(4).ledger.accounts == tree.ledger.accounts
}

test "a restart frees the slots of what has died meanwhile, but not an orphan's" {
  _ = save_job()
  spawn(Fake { pid: 120, limit_mark: keeper_of(2) })
  expect boot(first).load(4).ledger.free == 3
}

test "a restart can't have fewer slots than are held" {
  _ = save_job()
  spawn_job()
  expect boot(first).load(3).ledger.free == 0
  expect boot(first).load(2) fails error.Error { .. }
}

test "a reboot starts afresh" {
  _ = save_job()
  spawn_job()
  expect boot(second).load(4).ledger.free == 4 and io.list_names("broker").is_empty()
}

test "a damaged file is refused" {
  _ = save_job()
  good = io.read_text(first_state())
  versions = [
    good[..20],
    good.replace(`"capacity":4`, `"capacity":2`),
    good.replace(`"parent":1`, `"parent":2`),
    good.replace(`"kept":1`, `"kept":2`),
    good.replace(`"kept":2`, `"kept":1`),  // The job has lent more than its child has.
    good.replace(`"pid":102,"started":1002`, `"pid":101,"started":1001`),  // One keeper has both.
  ]
  io.save(first_state(), versions[each(0..6)])
  expect boot(first).load(4) fails error.Error { .. }
}

test "damaged traces are refused" {
  _ = save_job()
  io.save(first_traces(), io.read(first_traces())[..20])
  expect boot(first) fails error.Error { .. }
}

// Saves a job whose child, of three slots, has a request and is paused for another job's.
fn save_paused_job() -> Tree {
  var tree = Tree.new(4), records = boot(first)
  child = hold(edit tree, hold(edit tree, none, 1, pausable: true), 3)
  _ = ask(edit tree, child, 1)
  pause(edit tree, [child], ask(edit tree, none, 2))
  records.save(tree)
  spawn_job()
  spawn(Fake { pid: 120, parent: 102, state: "T" })
  spawn(Fake { pid: 103, parent: 120 })
  spawn(Fake { pid: 104 })
  tree
}

test "a restart keeps a pause, the request that it's for, and those below it" {
  tree = save_paused_job()
  loaded = boot(first).load(4)
  expect loaded.ledger == tree.ledger
  expect [2, 3, 4].all(id => loaded.branches[id].pausing == tree.branches[id].pausing)
  expect [2, 3, 4].map(id => loaded.branches[id].phase) == [:paused, :waiting, :waiting]
}

test "a restart can't have fewer slots than a paused branch needs, while that's alive" {
  _ = save_paused_job()
  expect boot(first).load(2) fails error.Error { .. }
  io.remove_tree("/proc/120")
  expect boot(first).load(2).paused().is_empty()
}

test "a damaged pause is refused" {
  _ = save_paused_job()
  good = io.read_text(first_state())
  (before, after) = each(
    (`"need":3`, `"need":5`),
    (`"released":3`, `"released":4`),
    (`"phase":"paused"`, `"phase":"ended"`),
    (`"phase":"paused"`, `"phase":"running"`),
    (`"phase":"paused"`, `"phase":"waiting"`),
    (`"is_dormant":true`, `"is_dormant":false`),
  )
  expect good.contains(before)
  io.save(first_state(), good.replace(before, after))
  expect boot(first).load(4) fails error.Error { .. }
}

const record_names: List<Text> = [
  "state-5e2a91c7-0d44-4b8e-b3f9-6a17c0e85d21.json",
  "traces-5e2a91c7-0d44-4b8e-b3f9-6a17c0e85d21.json",
  "state-{second}.json",
  "traces-{second}.json",
]

const their_names: List<Text> =
  record_names + ["state-0042.json", "traces-run1.json", "state-{first}.json.bak", "stops.log"]

// What a user might keep under a name.
type Theirs =
  | text(Text)
  | no_traces
  | annotated(is_state: Bool)  // a record, with a field added
  | backup(is_state: Bool)
  | folder
  | link

type Name = Int where 0 <= it < 8

// Returns the contents, or none for a folder or a link.
fn Theirs.put(self, path: Path) -> Text? {
  contents = match self {
    :text(text) => text
    :no_traces => `{"traces":[]}`
    :annotated(is_state) => record(is_state).trim_suffix("}") + `,"step":42}`
    :backup(is_state) => record(is_state)
    :folder => {
      io.make_folders(path)
      return none
    }
    :link => {
      io.save("broker/state.json", record(true))
      file_details.make_symlink("state.json", path)
      return none
    }
  }

  io.save(path, contents)
  contents
}

fn record(is_state: Bool) -> Text {
  io.read_text(if is_state { first_state() } else { first_traces() })
}

// Does all that a broker does to its folder after a reboot, unless it refuses to start.
fn serve_again() {
  var records = boot(second)
  records.save(records.load(4))
  records.save_traces(Map.of_pairs([(keeper_of(7), keeper_of(6))]))
  records.log_stop(report()) catch _ {}
}

fn report() -> Text {
  "{Clock.now()}: stopped #1 sim (pid 101) to break a deadlock."
}

test "whatever a user keeps in the folder stays as it is, and the broker's old records go" (
  files: List<(Name, Theirs)>,
) {
  _ = save_job()
  var kept = Map<Text, Text?>()
  for (at, theirs) in files {
    name = their_names[at]

    // A record's very contents, under a record's very name, are a record.
    is_record = theirs is :backup(is_state)
      and name.starts_with(if is_state { "state" } else { "traces" })
      and record_names.has(name)
    has_nothing_to_lose = name == "stops.log" and theirs == :text("")
    if not is_record and not has_nothing_to_lose and not kept.has(name) {
      kept[name] = theirs.put("broker/{name}")
    }
  }

  serve_again() catch _ { expect kept.keys().any(name => name.contains(second)) }

  for name, contents in kept {
    expect io.list_names("broker").has(name)
    if contents is some(text) { expect io.read_text("broker/{name}") == text }
  }

  expect not io.exists(first_state()) and not io.exists(first_traces())
}

test "the log of stops goes on from one broker to the next" {
  line = report()
  for name in [first, first, second] { boot(name).log_stop(line) }
  expect io.read_text("broker/stops.log") == "{line}\n".repeat(3)
}

type LogEvent = stop | emptied | removed | overwritten(Text) | linked_to_empty_file

test "each stop is logged, whatever has become of the log, unless that's now the user's" (
  events: List<LogEvent>,
) {
  records = boot(first)
  log: Path = "broker/stops.log"
  var expected = "", is_theirs = false
  for event in events {
    if event is not :stop {
      io.remove(log)
      expected = if event is :overwritten(text) { text } else { "" }
      is_theirs = expected != "" or event is :linked_to_empty_file
    }

    match event {
      :stop if is_theirs => expect records.log_stop(report()) fails error.Error { .. }
      :stop => {
        line = report()
        records.log_stop(line)
        expected.add("{line}\n")
      }
      :emptied | :overwritten(_) => io.save(log, expected)
      :removed => continue
      :linked_to_empty_file => {
        io.save("broker/empty", "")
        file_details.make_symlink("empty", log)
      }
    }

    expect io.read_text(log) == expected
  }
}
