// Who gets the slots while a wide request waits for ensembles to end, and that it does come.
import ./fake_jobs { Order, Script, World, solver, wrapped }
import ./ledger { Count, Id }

// Always has more solvers waiting than there are slots.
fn endless(rounds: Int) -> Script { :stream(17, [solver(1, rounds), solver(1, rounds + 1)]) }

fn run(edit world: World, rounds: Int) {
  for _ in 0..rounds { _ = world.run_round() }
}

// Starts a command that only waits.
fn begin(edit world: World, parent: Id?, size: Count = 1) -> Id {
  id = world.ask(parent, Order { size, script: :stay(:waiting) })
  expect world.is_granted_within(id, 50)
  run(edit world, 2)
  id
}

test "a job's long ensembles don't take another's share while a wide request waits for them" {
  (slots, count, size) = each((8, 3, 6), (16, 6, 12))
  is_nested = each(true, false)
  var world = World.new(slots)
  plain = begin(edit world, none)
  sweep = begin(edit world, none)
  ensembles = List.filled_by(count, _ => begin(edit world, sweep))
  for id in ensembles + [plain] { world.switch(id, endless(6)) }
  run(edit world, 20)
  parent: Id? = if is_nested { begin(edit world, none) } else { none }
  request = world.ask(parent, solver(size, 6))
  run(edit world, 20)

  least = if is_nested { slots / 2 - 1 } else { slots / 2 }
  for _ in 0..100 {
    expect not world.run_round().has(request)
    expect world.held_by(plain) >= least and world.held_by(sweep) >= least
  }

  world.end([sweep])
  expect world.is_granted_within(request, 8)
}

fn ask_ensembles(edit world: World, sweep: Id) -> List<Id> {
  ensembles = List.filled_by(2, _ => world.ask(sweep, Order { size: 1, script: endless(6) }))
  run(edit world, 20)
  ensembles.filter(id => world.tree.has_been_granted(id))
}

test "a job whose ensembles have stood in the way begins no more, even once they've all ended" {
  var world = World.new(8)
  [first, second, late] = List.filled_by(3, _ => begin(edit world, none)) else panic("three")
  firsts = List.filled_by(2, _ => begin(edit world, first))
  seconds = List.filled_by(2, _ => begin(edit world, second))
  for id in firsts + seconds { world.switch(id, endless(6)) }
  request = world.ask(none, solver(5, 6))
  run(edit world, 20)

  // It can still lend its own slot to one.
  world.end(firsts)
  expect ask_ensembles(edit world, first).size == 1

  // Nobody could tell that this job's requests would be ensembles.
  lates = ask_ensembles(edit world, late)
  expect lates.size == 2
  world.end(lates)
  expect ask_ensembles(edit world, late).size == 1

  world.end(seconds[1..])
  expect world.is_granted_within(request, 10)
}

// Their job holds more than the plain one, so by the usual rule they would never get a free slot.
test "ensembles that can't go on without free slots get them, when a wide request needs their end" {
  var world = World.new(8)
  plain = begin(edit world, none)
  sweep = begin(edit world, none)
  lasting = List.filled_by(3, _ => begin(edit world, sweep))
  stalled = List.filled_by(2, _ => begin(edit world, sweep))
  for id in lasting + [plain] { world.switch(id, endless(6)) }
  run(edit world, 20)
  solvers = stalled.map(id => world.ask(id, solver(2, 6)))
  request = world.ask(none, solver(4, 6))

  // Once that solver has run, the plain job has all that the ensembles don't keep.
  expect world.is_granted_within(solvers[0], 50)
  run(edit world, 7)
  expect world.held_by(plain) == 3
  world.end([stalled[0]])

  expect world.is_granted_within(solvers[1], 50)
  world.end([stalled[1]])
  expect world.is_granted_within(request, 10)
}

test "ensembles that spin, and so never lend, get free slots when a wide request needs their end" {
  var world = World.new(8)
  plain = begin(edit world, none)
  sweep = begin(edit world, none)
  spinners = List.filled_by(5, _ => begin(edit world, sweep))
  for id in spinners { world.switch(id, :stay(:computing)) }
  world.switch(plain, endless(6))
  run(edit world, 20)
  solvers = spinners.map(id => world.ask(id, solver(1, 6)))
  request = world.ask(none, solver(6, 6))

  // The last of them can stay, on the sweep's own slot.
  for at, id in solvers[..4] {
    expect world.is_granted_within(id, 100)
    run(edit world, 7)
    world.end([spinners[at]])
  }

  expect world.is_granted_within(request, 10)
}

const capacity = 16

type Pair = Int where 1 <= it <= 2
type Levels = Int where 0 <= it <= 2
type Rounds = Int where 3 <= it <= 12
type Spare = Int where 0 <= it <= capacity
type Sizes = List<Pair> where 2 <= it.size <= 3

// A job with long ensembles of these sizes, below some levels of wrappers. Serial ones run one
// solver at a time, and so have none waiting.
data Sweep { wrappers: Levels, ensembles: Sizes, rounds: Rounds, is_serial: Bool = false }
type Sweeps = List<Sweep> where 1 <= it.size <= 2

type Width = Int where 1 <= it <= capacity

// Who makes the wide request. A new job may have another queued behind it.
type Asker = new_job(follower: Width?) | parent(wrappers: Levels) | plain_job

// A job with plain solvers, some sweeps, and a request that needs some of their ensembles to end.
data Contest { wrappers: Levels, rounds: Rounds, sweeps: Sweeps, asker: Asker, spare: Spare }

// Returns a new job, and the last of some levels of wrappers below it.
fn begin_job(edit world: World, wrappers: Levels) -> (Id, Id) {
  job = begin(edit world, none)
  var last = job
  for _ in 0..wrappers { last = begin(edit world, last) }
  (job, last)
}

// Returns the jobs that want slots, with the plain one first, and the wide request.
fn Contest.set_up(self, edit world: World) -> (List<Id>, Id) {
  (plain, launcher) = begin_job(edit world, @wrappers)
  var jobs: List<Id> = [plain], scripts: List<(Id, Script)> = [(launcher, endless(@rounds))]
  for sweep in @sweeps {
    (job, last) = begin_job(edit world, sweep.wrappers)
    jobs.push(job)
    for size in sweep.ensembles {
      script: Script = if sweep.is_serial {
        :series([solver(size, sweep.rounds)])
      } else {
        endless(sweep.rounds)
      }

      scripts.push((begin(edit world, last, size), script))
    }
  }

  parent: Id? = match @asker {
    :new_job(_) => none
    :parent(wrappers) => begin_job(edit world, wrappers).1
    :plain_job => launcher
  }

  for (id, script) in scripts { world.switch(id, script) }
  run(edit world, 20)

  // It would fit if each other job kept one slot, and doesn't while all the ensembles keep theirs.
  others = if @asker is :plain_job { jobs.size - 1 } else { jobs.size }
  in_the_way = @sweeps.sum(sweep => sweep.ensembles.sum() - 1)
  request = world.ask(parent, solver(capacity - others - @spare % in_the_way, 6))
  if @asker is :new_job(some(size)) { _ = world.ask(none, solver(size, 6)) }
  (jobs, request)
}

// Checks that no slot is left free, and that none goes to a job with more than one that's asking.
fn expect_usual_shares(edit world: World, jobs: [Id]) {
  for _ in 0..60 {
    before = jobs.map(job => world.held_by(job))
    _ = world.run_round()
    asking = jobs.filter(job => world.is_asking(job)).map(job => world.held_by(job))
    expect world.tree.ledger.free == 0
    for at, job in jobs {
      held = world.held_by(job)
      expect held <= before[at] or asking.all(other => held <= other + 1)
    }
  }
}

fn Contest.play(self) {
  var world = World.new(capacity)
  (jobs, request) = @set_up(edit world)

  // Until a serial ensemble asks again, it can't be told from a parent on its last solver.
  for sweep in @sweeps {
    if sweep.is_serial { run(edit world, sweep.rounds + 3) }
  }

  expect_usual_shares(edit world, jobs)

  // From here on it waits only for the plain job's running solvers.
  world.end(jobs[1..])
  expect world.is_granted_within(request, @rounds + 3)
}

test "while a wide request waits for ensembles, the fewest slots go first and none stand idle" (
  contest: Contest,
) {
  contest.play()
}

const simple_sweep = Sweep { wrappers: 0, ensembles: [1, 1, 1], rounds: 6 }

const simple = Contest {
  wrappers: 0,
  rounds: 6,
  sweeps: [simple_sweep],
  asker: :new_job(none),
  spare: 0,
}

test "a job doesn't lose its share while its own wide request waits for another's ensembles" {
  Contest { ..simple, asker: :plain_job }.play()
}

test "no slots stand idle for ensembles that run one solver after another" {
  Contest { ..simple, sweeps: [Sweep { ..simple_sweep, is_serial: true }] }.play()
}

test "no slots are saved for a new job that's held back for a wide request anyway" {
  Contest { ..simple, asker: :new_job(4) }.play()
}

test "no slots are saved for a new ensemble that's held back for a wide request anyway" {
  var world = World.new(capacity)
  (jobs, _) = Contest { ..simple, sweeps: [simple_sweep, simple_sweep] }.set_up(edit world)
  run(edit world, 1)
  world.end(world.tree.branches.keys().filter(id => world.tree.branches[id].parent() == jobs[1]))
  _ = world.ask(jobs[1], solver(4, 6))
  expect_usual_shares(edit world, [jobs[0], jobs[2]])
}

type Copies = Int where 1 <= it <= 6
type Round = Int where 1 <= it <= 40

// A job that never runs out of ensembles, each of which runs some solvers and ends.
data Stream { wrappers: Levels, queue: Copies, solvers: Copies, rounds: Rounds }
type Streams = List<Stream> where 1 <= it.size <= 3

fn Stream.order(self) -> Order {
  ensemble = Order { size: 1, script: :launch(List.filled(@solvers, solver(1, @rounds))) }
  wrapped(Order { size: 1, script: :stream(@queue, [ensemble]) }, @wrappers)
}

test "a wide request isn't starved by jobs that take turns to begin ensembles" (
  streams: Streams,
  is_nested: Bool,
  asked_at: Round,
) {
  var world = World.new(8)
  parent: Id? = if is_nested { begin(edit world, none) } else { none }
  for stream in streams { _ = world.ask(none, stream.order()) }
  run(edit world, asked_at)
  expect world.is_granted_within(world.ask(parent, solver(8 - streams.size, 6)), 300)
}

test "ensembles don't starve a wide request whose own job goes on asking for narrow solvers" (
  stream: Stream,
  asked_at: Round,
) {
  var world = World.new(8)
  plain = begin(edit world, none)
  world.switch(plain, endless(6))
  _ = world.ask(none, Stream { ..stream, wrappers: 0 }.order())
  run(edit world, asked_at)
  expect world.is_granted_within(world.ask(plain, solver(7, 6)), 300)
}
