// A stop in a job that a shell started, which needs an anchor before anything is suspended.
import io
import system { FakeDisk }
import unix
import ./broker { Broker }
import ./fake_pids { keeper_of }
import ./fake_proc { Fake, change_state, open_end, spawn }
import ./helpers { ask, hold }
import ./rounds { Sent, signals_after }

with Fs, Disk, FileInfo, FileControl = FakeDisk.new()

const shell = 50
const top = 101

fn spawn_in_job(pid: Int, parent: Int, within: Id? = none) {
  spawn(Fake { pid, parent, group: top, session: shell, limit_mark: within.map(keeper_of) })
}

// The victim is branch 2 or the whole job. Its request, 3, may be feeding its command, 120.
fn stopped_job(victim: Id, has_pipe: Bool = true) -> Broker {
  var tree = Tree.new(2)
  _ = ask(edit tree, hold(edit tree, hold(edit tree, none, 1), 1), 2)
  tree.stop(victim, "stopped")
  spawn_in_job(top, parent: shell)
  spawn_in_job(102, parent: top, within: 1)
  for pid in [103, 120] { spawn_in_job(pid, parent: 102, within: 2) }
  if has_pipe {
    open_end(103, 1, :writing, 7)
    open_end(120, 0, :reading, 7)
  }

  Broker.new(tree)
}

fn only_suspends(sent: Sent) -> Bool {
  sent.has((103, :stop)) and sent.all(((_, signal)) => signal is :stop)
}

test "a stop does nothing until the job's client has answered, however slow that is" {
  var broker = stopped_job(victim: each(1, 2))
  expect signals_after(edit broker, 0s) == [(top, :winch)]
  for _ in 0..each(0, 1, 4) {
    expect signals_after(edit broker, 1s, answers: [102, 103, 120]) == []
    expect broker.reply_to(:grant_of(3)) is none
  }

  expect only_suspends(signals_after(edit broker, 10ms, answers: [top]))
}

test "the next broker asks again" {
  var broker = stopped_job(victim: 2)
  _ = signals_after(edit broker, 0s)
  broker = Broker.new(broker.tree)
  expect signals_after(edit broker, 0s) == [(top, :winch)]
}

test "a client that doesn't answer only delays the stop" {
  var broker = stopped_job(victim: 2)
  _ = signals_after(edit broker, 0s)
  expect only_suspends(signals_after(edit broker, 5s))
}

test "one that has died doesn't even do that" {
  var broker = stopped_job(victim: 2)
  _ = signals_after(edit broker, 0s)
  io.remove_tree("/proc/{top}")
  expect only_suspends(signals_after(edit broker, 10ms))
}

test "nor does one that's suspended" {
  var broker = stopped_job(victim: 2)
  _ = change_state(top, "T")
  expect only_suspends(signals_after(edit broker, 0s))
}

test "the next client down is asked in the place of one that was already dead" {
  var broker = stopped_job(victim: 2)
  io.remove_tree("/proc/{top}")
  expect signals_after(edit broker, 0s) == [(102, :winch)]
}

test "a stop that suspends nothing needs no anchor, until it cleans up with a pipeline" {
  var broker = stopped_job(victim: 2, has_pipe: false)
  expect signals_after(edit broker, 0s) == [(120, :term)]
  expect broker.reply_to(:grant_of(3)) is some(:stopped(_))

  io.remove_tree("/proc/103")
  spawn_in_job(121, parent: 120, within: 2)
  spawn_in_job(122, parent: 120, within: 2)
  open_end(121, 1, :writing, 7)
  open_end(122, 0, :reading, 7)
  expect signals_after(edit broker, 1s) == [(top, :winch)]
  expect signals_after(edit broker, 10ms, answers: [top]) == []
  expect signals_after(edit broker, 2s).has((122, :kill))
}
