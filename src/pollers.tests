// Parents whose requests say that they poll, whatever the kernel shows them doing.
import system { FakeDisk }
import ./fake_machine { Machine, Manner }
import ./fake_pids { command_pid, keeper_pid }
import ./fake_proc { Fake, open_end, spawn }

with Fs, Disk, FileInfo, FileControl = FakeDisk.new()

type Step = behave(Manner) | pause | restart
type Steps = List<Step> where it.size <= 6

test "a poller lends, and is never short, for just as long as its request lasts" (
  first: Manner,
  steps: Steps,
  has_spare_slot: Bool,
) {
  var machine = Machine.new(if has_spare_slot { 3 } else { 2 })
  poller = machine.hold(none, 2, first)
  solver = machine.ask(poller, 1, caller_polls: true)
  expect machine.is_running(solver)
  _ = machine.hold(poller, 1)

  for step in steps {
    match step {
      :behave(manner) => machine.behave(poller, manner)
      :pause => expect machine.victims_after(2s) == []
      :restart => machine.restart()
    }

    expect machine.drawing().contains("idle, but may wake by itself")
    expect machine.held_by(poller) == 2
  }

  machine.behave(poller, :computes)
  machine.end(solver)
  expect machine.victims_after(2s) == []
  expect machine.drawing().contains("short of 1 slot") != has_spare_slot
  expect machine.held_by(poller) == if has_spare_slot { 3 } else { 2 }
}

test "a poller is never stopped, nor is a job that's waiting for its slots" {
  var machine = Machine.new(4)
  other = machine.hold(none, 2, :waits)
  job = machine.hold(none, 1, :waits)
  poller = machine.hold(job, 2, each(Manner.all))

  // It may look like a stage that's blocked on a pipe, too.
  if each(true, false) {
    spawn(Fake { pid: command_pid(poller), parent: keeper_pid(poller), asleep_in: "pipe_read" })
    for pid in [keeper_pid(poller), command_pid(poller)] { open_end(pid, 3, :reading, 1) }
    open_end(command_pid(job), 4, :writing, 1)
  }

  _ = machine.ask(poller, 3, caller_polls: true)
  _ = machine.ask(other, 3)
  expect machine.victims_after(8s) == []
}

test "a poller's wide request comes when a quiet job's would, however it looks" {
  var machine = Machine.new(6)
  narrow = machine.hold(none, 1, :waits)
  poller = machine.hold(none, 4, each(Manner.all))
  var solvers = List.filled_by(4, _ => machine.ask(narrow, 1))
  machine.settle()
  request = machine.ask(poller, 5, caller_polls: true)
  for turn in 0..7 {
    machine.end(solvers.remove(0))
    solvers.push(machine.ask(narrow, 1))
    machine.settle()
    expect machine.is_running(request) == (turn == 6)
  }
}
