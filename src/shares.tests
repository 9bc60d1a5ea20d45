// Who gets the slots, from what the kernel shows to what the broker grants.
import system { FakeDisk }
import ./fake_machine { Machine, Manner }

with Fs, Disk, FileInfo, FileControl = FakeDisk.new()

test "a freed slot goes to the job with fewer, though the other's solvers have requests waiting" {
  manner = each(Manner.computes, Manner.dozes)
  size = each(2..=6)
  var machine = Machine.new(6)
  a = machine.hold(none, 1, :waits)
  b = machine.hold(none, 1, :waits)
  _ = machine.hold(a, 1, manner)
  solvers = List.filled_by(5, _ => machine.hold(b, 1, manner))
  second = machine.ask(a, 1)
  sixth = machine.ask(b, 1)
  for solver in solvers { _ = machine.ask(solver, size) }
  machine.settle()

  machine.end(solvers[2])
  expect machine.is_running(second) and not machine.is_running(sixth)
}
