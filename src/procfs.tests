import system { FakeDisk }
import ./fake_proc { Fake, spawn }

with Fs, Disk, FileInfo, FileControl = FakeDisk.new()

test "a real line of stat is parsed, whatever the process calls itself" {
  line = "2522 (a) R 7 (b) S 2520 2512 1529 0 -1 4194304 69 0 1 0 30 12 5 2 20 0 3 0 47830 2654208 "
    + "375 18446744073709551615 94216513204224 94216513280953 140728350909776 0 0 0 0 0 65538 1 0\n"
  expect parse_stat(line) == ProcessStat {
    identity: Identity { pid: 2522, started: 47830 },
    parent: 2520,
    group: 2512,
    session: 1529,
    terminal: 0,
    name: "a) R 7 (b",
    state: 'S',
    is_exiting: false,
    threads: 3,
    own_ticks: 42,
    reaped_ticks: 7,
    caught_signals: 65538,
  }
}

test "a line that can't be parsed isn't taken for a dead process" {
  spawn(Fake { pid: 5 })
  io.save("/proc/5/stat", "5 (sim) S 1")
  expect snapshot(none) fails Unreadable { pid: 5 }
}

test "a process whose children have used decades of processor time can still be read" {
  spawn(Fake { pid: 1, parent: 0, reaped_ticks: 1 << each(36..=50) })
  expect snapshot(none).processes.has(1)
}

test "a zombie isn't alive, unless it still has threads" {
  spawn(Fake { pid: 5, state: "Z", is_exiting: true })
  spawn(Fake { pid: 6, state: "Z", is_exiting: true, threads: 2 })
  found = snapshot(none)
  expect found.is_complete and found.processes.keys() == [6]
}

test "a process is listed until it has finished exiting" {
  spawn(Fake { pid: 5, state: "R", is_exiting: true })
  expect snapshot(none).processes.has(5)
}

test "a reused pid is another process" {
  spawn(Fake { pid: 5 })
  expect is_present(Identity { pid: 5, started: 905 })
  expect not is_present(Identity { pid: 5, started: 904 })
}

test "either copy of a mark is enough, and older processes aren't examined" {
  keeper = Identity { pid: 3, started: 903 }
  spawn(Fake { pid: 2, limit_mark: keeper })
  spawn(Fake { pid: 5, limit_mark: keeper })
  spawn(Fake { pid: 6, variable_mark: keeper })
  spawn(Fake { pid: 7 })
  marks: List<Identity> = [keeper]
  expect snapshot(903).marks == Map.of_pairs([(5, marks), (6, marks)])
  expect snapshot(none).marks.is_empty()
}
