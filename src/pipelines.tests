// Pipelines, from what the kernel shows to what the broker stops and grants.
import system { FakeDisk }
import ./fake_machine { Machine, Manner }
import ./fake_pids { command_pid, keeper_pid }
import ./fake_proc { End, Fake, disk_mount, open_end, pipe_mount, spawn }
import ./ledger { Count, Id }

with Fs, Disk, FileInfo, FileControl = FakeDisk.new()

const capacity = 6

type Pair = Int where 1 <= it <= 2
type Width = Int where 1 <= it <= capacity

type Stage =
  | plain  // a command with no `slots run`, such as tee
  | run(Pair)
  | wrapped(Pair)  // a `slots run` of a script, whose own `slots run` has the pipes

type Chain = List<Stage> where 1 <= it.size <= 3

// Stages that have begun, each waiting on its pipe for the next, and then one that asks for slots.
// They wait to write if `flows_on`, and otherwise to read.
data Pipeline { begun: Chain, last: Width, flows_on: Bool }

// A stage's processes, which all have its ends of the pipes. The last is the one that uses them.
type Processes = List<Fake>

fn user(processes: Processes) -> Fake { processes[processes.size - 1] }

fn begin(edit machine: Machine, parent: Id, stage: Stage, at: Int) -> Processes {
  match stage {
    :plain => [Fake { pid: 1000 + 10 * parent + at, parent: command_pid(parent) }]
    :run(size) => processes_of(machine.hold(parent, size, :waits), parent)
    :wrapped(size) => {
      wrapper = machine.hold(parent, 1, :waits)
      processes_of(wrapper, parent) + begin(edit machine, wrapper, :run(size), at)
    }
  }
}

fn processes_of(id: Id, parent: Id) -> Processes {
  [
    Fake { pid: keeper_pid(id), parent: command_pid(parent) },
    Fake { pid: command_pid(id), parent: keeper_pid(id) },
  ]
}

// The last stage's request, and the processes of the others.
data Laid { request: Id, stages: List<Processes> }

fn Pipeline.lay(
  self,
  edit machine: Machine,
  parent: Id,
  mount: Int = pipe_mount,
  max_wait: Duration? = none,
) -> Laid {
  stages = @begin(edit machine, parent)
  @complete(edit machine, parent, stages, mount, max_wait)
}

fn Pipeline.begin(self, edit machine: Machine, parent: Id) -> List<Processes> {
  List.filled_by(@begun.size, at => begin(edit machine, parent, @begun[at], at))
}

fn Pipeline.complete(
  self,
  edit machine: Machine,
  parent: Id,
  stages: List<Processes>,
  mount: Int = pipe_mount,
  max_wait: Duration? = none,
) -> Laid {
  request = machine.ask(parent, @last, max_wait: max_wait)
  for processes in stages { spawn(Fake { ..user(processes), asleep_in: @wait() }) }
  for at, processes in stages {
    for process in processes { open_end(process.pid, 3, @near(), inode(parent, at), mount) }
    next = stages.get(at + 1).map(each => each.map(process => process.pid))
    for pid in next else [keeper_pid(request)] {
      open_end(pid, 4, @far(), inode(parent, at), mount)
    }
  }

  Laid { request, stages }
}

fn inode(parent: Id, at: Int) -> Int { 10 * parent + at }

fn Pipeline.wait(self) -> Text {
  if @flows_on { "pipe_write" } else { "pipe_read" }
}

fn Pipeline.near(self) -> End {
  if @flows_on { :writing } else { :reading }
}

fn Pipeline.far(self) -> End {
  if @flows_on { :reading } else { :writing }
}

fn Pipeline.width(self) -> Int {
  @last + @begun.sum(stage => match stage {
    :plain => 0
    :run(size) | :wrapped(size) => size
  })
}

type Pick = Int where 0 <= it <= 2

// Why a pipeline that doesn't fit might go on all the same.
type Hope =
  | named_pipes
  | stranger(Pick)  // A process outside every job has the other end of one pipe.
  | other_job(Pick)
  | slow_stage(Pick, is_quiet: Bool)
  | quiet_parent
  | time_limit  // The last stage will give up.

test "a pipeline is stopped just when it can never go on, and then as a whole" (
  pipeline: Pipeline,
  hope: Hope?,
  is_nested: Bool,
  has_neighbor: Bool,
) {
  var machine = Machine.new(capacity + 1)
  neighbor = machine.hold(none, 1)
  job = machine.hold(none, 1, :waits)
  parent = if is_nested { machine.hold(job, 1, :waits) } else { job }
  mount = if hope == :named_pipes { disk_mount } else { pipe_mount }
  laid = pipeline.lay(edit machine, parent, mount, if hope == :time_limit { 1m } else { none })
  count = laid.stages.size
  match hope {
    some(:stranger(pick)) => {
      spawn(Fake { pid: 5000 })
      open_end(5000, 4, pipeline.far(), inode(parent, pick % count))
    }
    some(:other_job(pick)) =>
      open_end(command_pid(neighbor), 4, pipeline.far(), inode(parent, pick % count))
    some(:slow_stage(pick, is_quiet)) => {
      manner: Manner = if is_quiet { :dozes } else { :computes }
      process = user(laid.stages[pick % count])
      spawn(Fake { ..process, state: manner.state, asleep_in: manner.asleep_in })
    }
    some(:quiet_parent) => machine.behave(parent, :dozes)
    some(:named_pipes | :time_limit) | none => {}
  }

  if not has_neighbor and hope is not some(:other_job(_)) { machine.end(neighbor) }
  is_hopeless = hope is none and pipeline.width() > capacity + 1
  expect machine.victims_after(8s) == if is_hopeless { [parent] } else { [] }
}

type Ticks = Int where 0 <= it <= 3
type Works = List<Ticks> where 2 <= it.size <= 3

test "of ensembles whose pipelines fill the machine, just the one with the least work is stopped" (
  works: Works,
  has_tee: Bool,
  flows_on: Bool,
) {
  var machine = Machine.new(works.size)
  sweep = machine.hold(none, 1, :waits)
  ensembles = works.map(_ => machine.hold(sweep, 1, :waits))
  pipeline = Pipeline {
    begun: if has_tee { [:run(1), :plain] } else { [:run(1)] },
    last: 1,
    flows_on,
  }

  var cheapest = 0
  for at, id in ensembles {
    _ = pipeline.lay(edit machine, id)
    spawn(Fake { pid: command_pid(id), parent: keeper_pid(id), ticks: works[at] })
    if works[at] <= works[cheapest] { cheapest = at }
  }

  expect machine.victims_after(8s) == [ensembles[cheapest]]
}

test "a stage that splices isn't taken to be waiting for its input when its output is full" {
  var machine = Machine.new(4)
  job = machine.hold(none, 1, :waits)
  laid = Pipeline { begun: [:run(2)], last: 3, flows_on: false }.lay(edit machine, job)
  is_output = each(true, false)
  asleep_in = if is_output { "pipe_wait_writable" } else { "pipe_wait_readable" }
  spawn(Fake { ..user(laid.stages[0]), asleep_in })
  expect machine.victims_after(3s).is_empty() == is_output
}

test "a stop doesn't rest on an earlier look at who had a pipe" {
  var machine = Machine.new(4)
  job = machine.hold(none, 1, :dozes)
  _ = Pipeline { begun: [:run(2)], last: 3, flows_on: false }.lay(edit machine, job)
  expect machine.victims_after(500ms * each(2..8)) == []
  machine.behave(job, :waits)
  expect machine.victims_after(500ms) == []

  spawn(Fake { pid: 5000 })
  open_end(5000, 4, :writing, inode(job, 0))
  expect machine.victims_after(3s) == []
}

test "the tree says whom a blocked stage is waiting for" {
  var machine = Machine.new(4)
  _ = machine.hold(none, 2)
  job = machine.hold(none, 1, :waits)
  _ = Pipeline { begun: [:run(2)], last: 2, flows_on: true }.lay(edit machine, job)
  expect machine.victims_after(2s) == []
  expect machine.drawing().contains("blocked on a pipe, waiting for #4\n")
}

test "slots aren't saved for a wide request that needs a pipeline to end, while that waits for them" {
  var machine = Machine.new(4)
  job = machine.hold(none, 1, :waits)
  pipeline = Pipeline { begun: [:run(2)], last: 2, flows_on: true }
  stages = pipeline.begin(edit machine, job)
  _ = machine.ask(none, 3)
  laid = pipeline.complete(edit machine, job, stages)
  expect machine.victims_after(3s) == [] and machine.is_running(laid.request)
}

type Asker = new_job | other_job | same_job

const shapes: List<Chain> = [[:run(1)], [:run(2)], [:run(2), :plain], [:wrapped(2), :run(1)]]

test "a pipeline that fits and a wide request never wait for each other" {
  set_time_limit(120s)
  pipeline = Pipeline { begun: shapes[each(0..shapes.size)], last: each(1, 2), flows_on: true }
  asker = each(Asker.all)
  size = each(3..=capacity)
  var machine = Machine.new(capacity + 1)
  solver = machine.hold(none, 1)
  job = machine.hold(none, 1, :waits)
  parent = if asker is not :same_job and each(true, false) {
    machine.hold(job, 1, :waits)
  } else {
    job
  }

  above: Id? = match asker {
    :new_job => none
    :other_job => machine.hold(none, 1, :waits)
    :same_job => job
  }

  stages = pipeline.begin(edit machine, parent)
  machine.settle()
  wide = machine.ask(above, size)
  if machine.is_running(wide) { return }
  request = pipeline.complete(edit machine, parent, stages).request
  expect machine.victims_after(2s) == []

  // The pipeline goes first within its job, since it has begun. Otherwise it does just when the
  // solver's end wouldn't be enough for the wide request.
  needs_its_end = size + pipeline.width() - pipeline.last > capacity + 1
  goes_first = needs_its_end or asker is :same_job
  expect machine.is_running(request) == goes_first
  machine.end(solver)
  if goes_first and asker is :same_job { machine.end(request) }
  expect machine.is_running(wide) != needs_its_end
}

test "the rest of a blocked pipeline isn't starved by a stream of a job that holds fewer" {
  var machine = Machine.new(5)
  narrow = machine.hold(none, 1, :waits)
  job = machine.hold(none, 1, :waits)
  solvers = List.filled_by(3, _ => machine.hold(narrow, 1))
  pipeline = Pipeline { begun: [:run(2)], last: 2, flows_on: true }
  stages = pipeline.begin(edit machine, job)
  for _ in 0..9 { _ = machine.ask(narrow, 1) }
  laid = pipeline.complete(edit machine, job, stages)
  expect machine.victims_after(2s) == []
  for solver in solvers[..2] { machine.end(solver) }
  expect machine.is_running(laid.request)
}

// Who has the other end of a pipe that a deadlocked branch was started with.
type Neighbor = nobody | caller | plain | running_stage | waiting_stage | outsider

test "a deadlocked branch is stopped alone just when it isn't a stage of a pipeline" {
  set_time_limit(120s)
  neighbor = each(Neighbor.all)
  (near, far) = each((End.writing, End.reading), (End.reading, End.writing))
  (is_shared, is_named) = each((false, false), (true, false), (false, true))
  may_wake = each(true, false)
  is_relayed = each(false, true)
  var machine = Machine.new(5)
  dear = machine.hold(none, 2, :waits)
  spawn(Fake { pid: command_pid(dear), parent: keeper_pid(dear), ticks: 500 })
  job = machine.hold(none, 1, if may_wake { :dozes } else { :waits })
  hoarder = machine.hold(job, 2, :waits)
  others: Processes = match neighbor {
    :nobody => []
    :caller => [Fake { pid: command_pid(job) }]
    :plain => begin(edit machine, job, :plain, 0)
    :running_stage => begin(edit machine, job, :run(1), 0)
    :waiting_stage => processes_of(machine.ask(job, 4), job)[..1]
    :outsider => [Fake { pid: 5000 }]
  }

  if neighbor is :plain | :running_stage | :outsider {
    asleep_in = if far is :reading { "pipe_read" } else { "pipe_write" }
    spawn(Fake { ..user(others), asleep_in })
  }

  mount = if is_named { disk_mount } else { pipe_mount }
  for process in others { open_end(process.pid, 3, far, 1, mount) }
  for process in processes_of(hoarder, job) { open_end(process.pid, 4, near, 1, mount) }
  if is_relayed { open_end(machine.relay(hoarder).pid, 4, near, 1, mount) }
  if is_shared { open_end(command_pid(job), 4, near, 1, mount) }
  for id in [dear, hoarder] { _ = machine.ask(id, 4) }

  // One that only shares its caller's pipe is a command within a stage, unless it feeds a branch.
  is_stage = not is_named and match neighbor {
    :nobody | :caller | :outsider => false
    :plain => not is_shared
    :running_stage | :waiting_stage => not is_shared or near is :writing
  }

  victim = if not is_stage { hoarder } else if may_wake { dear } else { job }
  expect machine.victims_after(7s).first() == victim
}
