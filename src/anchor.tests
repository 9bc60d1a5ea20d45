import file_details
import system { FakeDisk }
import ./fake_pids { keeper_of }
import ./fake_proc { Fake, spawn, spawn_anchor }

with Fs, Disk, FileInfo, FileControl = FakeDisk.new()

const shell = 50
const job = 101

fn spawn_keeper(process: Fake, program: Path = "slots") {
  spawn(process)
  file_details.make_symlink(program, "/proc/{process.pid}/exe")
}

// A shell has started the keeper 101 as a job, whose command is 110.
fn start_job() {
  spawn(Fake { pid: 1, parent: 0 })
  spawn(Fake { pid: shell, group: shell, session: shell })
  spawn_keeper(Fake { pid: job, parent: shell, group: job, session: shell })
  spawn(Fake { pid: 110, parent: job, group: job, session: shell, limit_mark: keeper_of(1) })
}

// The keeper of branch 2.
const nested = Fake { pid: 102, parent: 110, group: job, session: shell, limit_mark: keeper_of(1) }

fn owner_of(pid: Int) -> Identity? { owner_for(procfs.stat(pid) else panic("it was spawned")) }

test "all the keepers of a job share the anchor of the outermost" {
  start_job()
  spawn_keeper(nested)
  spawn_keeper(Fake { ..nested, pid: 103, parent: 102, limit_mark: keeper_of(2) })
  expect owner_of(each(101, 102, 103)) == keeper_of(1)
}

test "a group needs no anchor if a keeper outside it would adopt it, or it began the session" {
  start_job()
  spawn_keeper(Fake { ..nested, group: 102, session: each(shell, 102) })
  expect owner_of(102) is none
}

test "a keeper in a session of its own can't count on the one above" {
  start_job()
  spawn_keeper(Fake { ..nested, group: 102, session: 110 })
  expect owner_of(102) == keeper_of(2)
}

test "nor on one that has gone" {
  start_job()
  io.remove_tree("/proc/{job}")
  spawn_keeper(nested)
  expect owner_of(102) == keeper_of(2)
}

test "nor on one from another release" {
  start_job()
  spawn_keeper(nested, "newer")
  expect owner_of(102) == keeper_of(2)
}

test "marks that are forged to make a loop aren't followed for ever" {
  start_job()
  spawn_keeper(nested)
  spawn(Fake { pid: job, parent: shell, group: job, session: shell, limit_mark: keeper_of(2) })
  expect owner_of(102) == keeper_of(1)
}

test "a group is tied until its shell has gone, whatever anchors it has" {
  start_job()
  spawn_anchor(130, parent: job, group: job, session: shell)
  spawn_anchor(140, parent: job, group: job, session: shell)
  likely = each(job, 110, 131, 999)
  expect find_tie(job, likely) == job

  io.remove_tree("/proc/{shell}")
  spawn(Fake { pid: 7, group: 7, session: 7 })
  spawn(Fake { pid: job, parent: each(1, 7), group: job, session: shell })
  expect find_tie(job, likely) is none
}

test "another stage of the shell's pipeline ties it too, for as long as that's alive" {
  start_job()
  spawn(Fake { pid: job, group: job, session: shell })
  stage = Fake { pid: 120, parent: shell, group: job, session: shell }
  spawn(stage)
  expect find_tie(job, job) == 120
  spawn(Fake { ..stage, state: "Z" })
  expect find_tie(job, 120) is none
}

test "a shell that /proc hides may still be there" {
  start_job()
  io.remove_tree("/proc/{shell}")
  expect find_tie(job, job) == job
}
