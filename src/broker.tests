import io
import system { FakeDisk }
import tasks
import ./fake_pids { identity_of }
import ./fake_proc { Fake, open_other_end, open_pipe, pipe_mount, spawn }
import ./identity { Pid }
import ./ledger { Count }
import ./rounds { signals_after }

with Fs, Disk, FileInfo, FileControl = FakeDisk.new()

fn request(pid: Pid, size: Count) -> Request {
  Request { keeper: identity_of(pid), size, label: "sim" }
}

fn Broker.call(edit self, caller: Int, message: Message) -> Reply? {
  @reply_to(@run_round([Call { caller, message }]).tickets[0])
}

// A broker with two slots, and a job that holds one. Its keeper is 101, and its command is 110.
fn broker_with_job() -> Broker {
  var broker = Broker.new(Tree.new(2))
  spawn(Fake { pid: 101 })
  _ = broker.call(101, :start(request(101, 1)))
  spawn(Fake { pid: 110, parent: 101, limit_mark: request(101, 1).keeper })
  broker
}

test "a job that starts another job only gets a branch of itself" {
  var broker = broker_with_job()
  spawn(Fake { pid: 102, parent: 110 })
  expect broker.call(102, :start(request(102, 1))) == :granted
  expect broker.tree.branches[2].job() == 1
}

test "a stranger, an impostor and an impossible request are refused" {
  var broker = broker_with_job()
  spawn(Fake { pid: 102 })
  expect broker.call(102, :run(request(102, 1))) is some(:refused(_))
  expect broker.call(102, :start(request(110, 1))) is some(:refused(_))
  expect broker.call(102, :start(request(102, 3))) is some(:refused(_))
  expect broker.call(999, :start(request(999, 1))) is some(:refused(_))
  expect broker.tree.branches.size == 1
}

test "a request that's sent again is granted once" {
  var broker = broker_with_job()
  expect broker.call(101, :start(request(101, 1))) == :granted
  expect broker.tree.ledger.free == 1
}

test "a keeper can't give its slots back while its command is running" {
  var broker = broker_with_job()
  expect broker.call(101, :finish) == :finished and broker.tree.ledger.free == 1
  io.remove_tree("/proc/110")
  expect broker.call(101, :finish) == :finished and broker.tree.ledger.free == 2
}

test "callers who ask at once don't get the same slot" {
  var broker = broker_with_job()
  pids: List<Pid> = [102, 103, 104]
  for pid in pids { spawn(Fake { pid }) }
  outcome =
    broker.run_round(pids.map(pid => Call { caller: pid, message: :start(request(pid, 1)) }))
  expect outcome.tickets.map(ticket => broker.reply_to(ticket)) == [:granted, none, none]
}

test "a parent isn't blocked at the moment that one of its children finishes" {
  var broker = broker_with_job()
  pids: List<Pid> = [102, 103]
  for pid in pids {
    spawn(Fake { pid, parent: 110, asleep_in: "do_poll" })
    _ = broker.call(pid, :run(request(pid, 1)))
  }

  _ = tasks.sleep(1s)
  _ = broker.run_round([])
  expect broker.activities[1] is :blocked
  _ = broker.call(102, :finish)
  expect broker.activities[1] is :resting
}

// Two jobs each hold one slot and wait for both. The second, whose command is 120, has less work.
fn deadlocked_broker() -> Broker {
  var broker = broker_with_job()
  spawn(Fake { pid: 110, parent: 101, ticks: 50 })
  spawn(Fake { pid: 102 })
  _ = broker.call(102, :start(request(102, 1)))
  spawn(Fake { pid: 120, parent: 102, ticks: 5 })
  spawn(Fake { pid: 111, parent: 110 })
  spawn(Fake { pid: 121, parent: 120 })
  _ = broker.call(111, :run(request(111, 2)))
  _ = broker.call(121, :run(request(121, 2)))
  broker
}

test "a victim is asked to stop, then killed, and holds its slot until it's gone" {
  var broker = deadlocked_broker()
  expect signals_after(edit broker, 1s) == [(120, :term)]
  expect signals_after(edit broker, 1s) == []
  expect signals_after(edit broker, 2s) == [(120, :kill)]
  expect broker.reply_to(:grant_of(3)) is none
    and broker.reply_to(:grant_of(4)) is some(:stopped(_))

  for pid in [120, 121] { io.remove_tree("/proc/{pid}") }
  expect broker.call(102, :finish) is some(:stopped(report)) and report.contains("#3 sim (pid 111)")
  expect broker.reply_to(:grant_of(3)) == :granted and broker.tree.stops.size == 1
}

test "a job that's reading the answer of a service outside it isn't stopped" {
  var broker = deadlocked_broker()
  spawn(Fake { pid: 120, parent: 102, asleep_in: "pipe_read", switches: 1 })
  open_pipe(120, pipe_mount)
  spawn(Fake { pid: 300 })
  open_other_end(300)
  for _ in 0..5 { expect signals_after(edit broker, 1s) == [] }
}

test "a wait on a pipe gets a job stopped just when the other end is in its branch and nowhere else" {
  var broker = deadlocked_broker()
  spawn(Fake { pid: 120, parent: 102, asleep_in: each("pipe_read", "pipe_write"), switches: 1 })
  open_pipe(120, pipe_mount)
  spawn(Fake { pid: 300 })

  // If nobody is seen to have it, it's with another user's process, or on its way through a socket.
  inside = [120, 121].filter(_ => each(true, false))
  outside = [102, 110, 300].filter(_ => each(true, false))
  for pid in inside + outside { open_other_end(pid) }
  for _ in 0..3 { _ = signals_after(edit broker, 1s) }
  expect broker.tree.stops.size == if outside.is_empty() and not inside.is_empty() { 1 } else { 0 }
}

test "a job that has set a timer isn't stopped, whichever signal that sends" {
  var broker = deadlocked_broker()
  io.save("/proc/120/timers", "ID: 0\nsignal: 34/0000000000000000\nnotify: signal/pid.120\n")
  for _ in 0..5 { expect signals_after(edit broker, 1s) == [] }
}

test "a solver that has finished counts as work, though its parent hasn't collected it yet" {
  var broker = deadlocked_broker()
  spawn(Fake { pid: 122, parent: 120, state: "Z", is_exiting: true, ticks: 9000 })
  expect signals_after(edit broker, 1s) == [(110, :term)]
}

test "the freed slot goes to the survivor, and not to a job that was queued behind the deadlock" {
  var broker = deadlocked_broker()
  spawn(Fake { pid: 103 })
  _ = broker.call(103, :start(request(103, 1)))
  _ = signals_after(edit broker, 1s)
  for pid in [102, 120, 121] { io.remove_tree("/proc/{pid}") }
  _ = signals_after(edit broker, 10ms)
  expect broker.reply_to(:grant_of(3)) == :granted and broker.reply_to(:grant_of(5)) is none
}

test "a stop is carried through after a restart, and covers later requests" {
  var first = deadlocked_broker()
  _ = signals_after(edit first, 1s)
  var broker = Broker.new(Tree.restore(first.tree.saved()) else panic("it was just saved"))
  expect broker.call(121, :run(request(121, 2))) is some(:stopped(_))
  expect signals_after(edit broker, 3s) == [(120, :kill)]
}

test "a process that takes a waiting keeper's mark can't leave a state that a restart refuses" {
  var broker = broker_with_job()
  spawn(Fake { pid: 102, parent: 110 })
  expect broker.call(102, :run(request(102, 2))) is none

  // Marks are only read once some keeper has died.
  io.remove_tree("/proc/101")
  spawn(Fake { pid: 103, parent: 110, limit_mark: request(102, 2).keeper })
  spawn(Fake { pid: 110, state: "R", limit_mark: request(101, 1).keeper })
  _ = broker.call(103, :run(request(103, 1)))
  expect broker.tree.branches[3].parent() == 1
  expect Tree.restore(broker.tree.saved()) is not none
}

test "a keeper that finishes and asks again in the same round is refused, and the broker goes on" {
  var broker = broker_with_job()
  spawn(Fake { pid: 102, parent: 110 })
  expect broker.call(102, :run(request(102, 1))) == :granted

  var messages: List<Message> = [:finish, :run(request(102, 1))]
  if each(true, false) { messages.reverse() }
  tickets = broker.run_round(messages.map(message => Call { caller: 102, message })).tickets
  expect tickets.count(ticket => broker.reply_to(ticket) is some(:refused(_))) == 1
  expect broker.tree.branches.keys() == [1]
  expect broker.call(102, :run(request(102, 1))) == :granted
}

type Spent = Int where 0 <= it <= 1000

// The ticks of a process, of the children that it has reaped, and of one that it hasn't.
data Usage { own: Spent, reaped: Spent, unreaped: Spent }

fn Usage.total(self) -> Duration { 10ms * (@own + @reaped + @unreaped) }

fn Usage.spawn(self, pid: Int, parent: Int) {
  spawn(Fake { pid, parent, ticks: @own, reaped_ticks: @reaped })
  spawn(Fake { pid: pid + 500, parent: pid, state: "Z", is_exiting: true, ticks: @unreaped })
}

test "a branch's work is all the processor time that was spent inside it, and no other" (
  before_job: Usage,
  command: Usage,
  before_child: Usage,
  solver: Usage,
) {
  var broker = Broker.new(Tree.new(2))
  before_job.spawn(101, parent: 1)
  _ = broker.call(101, :start(request(101, 1)))
  command.spawn(110, parent: 101)
  before_child.spawn(102, parent: 110)
  _ = broker.call(102, :run(request(102, 1)))
  solver.spawn(120, parent: 102)

  tree = Tree.restore(broker.tree.saved()) else panic("it was just saved")
  work = Census.of(tree, census.survey(tree)).work(tree)
  expect work[2] == solver.total()
  expect work[1] == command.total() + before_child.total() + solver.total()
}
