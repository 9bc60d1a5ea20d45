import io
import sim
import system { FakeDisk }
import tasks
import ./branches { Request }
import ./fake_pids { keeper_of, keeper_pid }
import ./fake_proc { Fake, add_thread, disk_mount, open_pipe, pipe_mount, spawn }
import ./helpers { ask, hold }

with Fs, Disk, FileInfo, FileControl = FakeDisk.new()

// The job's own process. It has started keeper 102, which is waiting for slots.
const parent = Fake { pid: 110, parent: 101 }

// Watches the job for a simulated hour, calling `change` before each look.
fn watch_job<E>(change: fn(Int) fails E, caller_waits: Bool = false) -> List<Activity> {
  var tree = Tree.new(2), observer = Observer.new(), seen = List<Activity>()
  job = hold(edit tree, none, 1)
  _ = tree.admit(job, Request { keeper: keeper_of(2), size: 2, label: "sim", caller_waits })
  spawn(Fake { pid: 101 })
  spawn(Fake { pid: 102, parent: 110 })
  for round, pause in [0s, 10ms, 1s, 1h] {
    _ = tasks.sleep(pause)
    change(round)
    seen.push(observer.observe(tree, Census.of(tree, census.survey(tree))).activities[job])
  }

  seen
}

const blocks: List<Activity> = [:working, :resting, :blocked, :blocked]
const only_rests: List<Activity> = [:working, :working, :resting, :resting]
const works: List<Activity> = [:working, :working, :working, :working]

test "a parent that waits for a child lends at the second look, and is blocked soon after" {
  expect watch_job(_ => spawn(parent)) == blocks
}

test "a parent that computes or waits for the disk keeps its slots" {
  state = each("R", "D")
  expect watch_job(_ => spawn(Fake { ..parent, state })) == works
}

test "a parent that computes between looks keeps its slots" {
  ticks = [0, 1, 90, 300_000]
  expect watch_job(round => spawn(Fake { ..parent, ticks: ticks[round], switches: round })) == works
}

test "a parent that computes in one short process after another keeps its slots" {
  ticks = [0, 1, 90, 300_000]
  expect works
    == watch_job(round => spawn(Fake { ..parent, reaped_ticks: ticks[round], switches: round }))
}

test "a quiet parent lends, but is never blocked" {
  asleep_in = each("hrtimer_nanosleep", "do_poll", "futex_do_wait", "wait_woken", "0")
  expect watch_job(_ => spawn(Fake { ..parent, asleep_in })) == only_rests
}

test "an event loop is blocked if it has said that it only waits, and is in fact asleep" {
  event_loop = Fake { ..parent, asleep_in: "ep_poll" }
  expect watch_job(_ => spawn(event_loop), caller_waits: true) == blocks
  expect watch_job(_ => spawn(Fake { ..event_loop, state: "R" }), caller_waits: true) == works
}

test "a suspended parent isn't blocked" {
  expect watch_job(_ => spawn(Fake { ..parent, state: "T" })) == only_rests
}

test "a parent that has woken between looks isn't blocked" {
  expect watch_job(round => spawn(Fake { ..parent, switches: round })) == only_rests
}

test "one quiet thread or helper is enough to keep a branch from being blocked" {
  sleeper = Fake { pid: 111, parent: 110, asleep_in: "hrtimer_nanosleep" }
  is_thread = each(true, false)
  expect only_rests == watch_job(_ => {
    spawn(parent)
    if is_thread { add_thread(Fake { ..sleeper, pid: 110 }, 111) } else { spawn(sleeper) }
  })
}

test "a shell's wait blocks, but a wait with a time limit doesn't" {
  shell = Fake { ..parent, asleep_in: "sigsuspend", caught_signals: 0x10002 }
  expect watch_job(_ => spawn(shell)) == blocks
  expect watch_job(_ => spawn(Fake { ..shell, caught_signals: 0x16007 })) == only_rests
  expect watch_job(_ => spawn(Fake { ..parent, caught_signals: 0x2002 })) == only_rests
  expect watch_job(_ => spawn(Fake { ..parent, caught_signals: 0x4b81_3efb })) == blocks
}

fn watch_reader(mount: Int, is_inherited: Bool) -> List<Activity> {
  watch_job(_ => {
    spawn(Fake { ..parent, asleep_in: "pipe_read" })
    open_pipe(110, mount)
    if is_inherited { open_pipe(101, mount) }
  })
}

test "reading a pipe blocks only if nobody outside the branch can write to it" {
  expect watch_reader(pipe_mount, is_inherited: false) == blocks
  expect watch_reader(disk_mount, is_inherited: false) == only_rests
  expect watch_reader(pipe_mount, is_inherited: true) == only_rests
}

// Fails to read the parent's files whose names end in `name`, as the kernel does once it's exiting.
type Exiting { name: Text, reason: system.FsError }

Exiting is Fs {
  fn read(self, at: system.At, max_bytes: Int) -> Fs.read {
    if at is :path(path)
        and "{path.display()}".starts_with("/proc/110/")
        and "{path.display()}".ends_with(@name) {
      return :failed(@reason)
    }

    Fs.read(at, max_bytes)
  }

  forward begin,
    write,
    list,
    list_with_stat,
    stat_path,
    prefetch,
    mkdir,
    mkdir_above,
    rename,
    remove
}

test "a reader that exits while it's being looked at doesn't end the broker" {
  with Fs = Exiting { name: "mountinfo", reason: :invalid } {
    expect watch_reader(pipe_mount, is_inherited: false) == only_rests
  }
}

test "whichever file goes first as a parent exits, the broker goes on and doesn't find it blocked" {
  name = each("status", "wchan", "syscall", "fdinfo/3", "mountinfo")
  with Fs = Exiting { name, reason: each(system.FsError.missing, :denied, :invalid) } {
    expect not watch_reader(pipe_mount, is_inherited: false).has(:blocked)
  }
}

// The job's effort at each of some looks, which are 250 ms apart.
fn efforts_at(looks: [Fake]) -> List<Effort> {
  var tree = Tree.new(2), observer = Observer.new(), seen = List<Effort>()
  job = hold(edit tree, none, 1)
  _ = ask(edit tree, job, 2)
  spawn(Fake { pid: 101 })
  spawn(Fake { pid: 102, parent: 110 })
  for process in looks {
    spawn(process)
    _ = observer.observe(tree, Census.of(tree, census.survey(tree)))
    seen.push(observer.efforts()[job])
    _ = tasks.sleep(250ms)
  }

  seen
}

const awake = Fake { ..parent, state: "R" }
const asleep = Fake { ..parent, asleep_in: "hrtimer_nanosleep" }

test "a parent counts as waiting after two looks, and until it has stayed awake" {
  expect efforts_at([parent, parent, awake, parent, parent, awake, awake])
    == [:computing, :waiting, :waiting, :quiet, :waiting, :waiting, :computing]
}

test "a parent that polls stays quiet, until it has computed for a second" {
  expect efforts_at([asleep, asleep, awake, awake, asleep, awake, awake, awake, awake, awake])
    == [:computing] + List.filled(8, Effort.quiet) + [:computing]
}

// Where a branch's processor time shows up.
type Spender = itself | reaped_child | zombie | reaped_orphan

test "a dozing parent lends just when it used at most a fifth of a processor, however it did so" {
  sim.set_max_delay(0ms)
  percent = each(0, 19, 22, 100)
  spender = each(Spender.all)
  seen = watch_job(round => {
    spent = [0, 0, percent, 3601 * percent][round]
    spawn(asleep)
    spawn(match spender {
      :itself => Fake { ..asleep, ticks: spent }
      :reaped_child => Fake { ..asleep, reaped_ticks: spent }
      :zombie => Fake { pid: 111, parent: 110, state: "Z", is_exiting: true, ticks: spent }
      :reaped_orphan => Fake { pid: 101, reaped_ticks: spent }
    })
  })

  expect seen == if percent <= 20 { only_rests } else { works }
}

test "a dozing parent goes on lending while it collects the time of its finished solvers" {
  var tree = Tree.new(2), observer = Observer.new()
  job = hold(edit tree, none, 1)
  solvers = List.filled_by(5, _ => ask(edit tree, job, 1))
  spawn(Fake { pid: 101 })
  for id in solvers { spawn(Fake { pid: keeper_pid(id), parent: 110 }) }
  for finished, id in solvers {
    spawn(Fake { ..asleep, reaped_ticks: 500 * finished })
    seen = observer.observe(tree, Census.of(tree, census.survey(tree))).activities[job]
    if finished > 0 { expect seen is :resting }
    io.remove_tree("/proc/{keeper_pid(id)}")
    _ = tasks.sleep(250ms)
  }
}
