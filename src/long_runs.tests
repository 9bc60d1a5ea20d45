// What each job gets over a long run, whatever shape its rivals take.
import ./fake_jobs { Order, Script, Work, World, solver, wrapped }
import ./ledger { Count, Id }

const capacity = 8

type Width = Int where 1 <= it <= capacity
type Widths = List<Width> where it.size <= 2
type Rounds = Int where 6 <= it <= 20
type Levels = Int where 0 <= it <= 2
type Copies = Int where 1 <= it <= 4
type Queue = Int where 1 <= it <= 12

// A solver on one slot, with requests of its own. Below some levels of wrappers, there are several.
data Solver { rounds: Rounds, is_quiet: Bool, extras: Widths, wrappers: Levels, copies: Copies }
type Solvers = List<Solver> where 1 <= it.size <= 3

// A job that asks for these solvers over and over.
data Rival { solvers: Solvers, queue: Queue }
type Rivals = List<Rival> where 1 <= it.size <= 3

// `extra` makes each of the solvers' own requests, from its width.
fn Rival.order(self, extra: fn(Width) -> Order) -> Order {
  orders = @solvers.map(each => {
    work = Work { rounds: each.rounds, is_quiet: each.is_quiet, extras: each.extras.map(extra) }
    one = Order { size: 1, script: :solve(work) }
    ensemble = Order { size: 1, script: :launch(List.filled(each.copies, one)) }
    if each.wrappers == 0 { one } else { wrapped(ensemble, each.wrappers - 1) }
  })

  Order { size: 1, script: :stream(@queue, orders) }
}

// A job that always has a few plain solvers waiting.
fn plain_job(rounds: Rounds) -> Order { Order { size: 1, script: :stream(4, [solver(1, rounds)]) } }

const warm_up = 50
const long_run = 300

// Adds up what each job holds in each round of a long run.
fn usage(edit world: World, jobs: [Id]) -> List<Int> {
  for _ in 0..warm_up { _ = world.run_round() }
  var totals = List.filled(jobs.size, 0)
  for _ in 0..long_run {
    _ = world.run_round()
    for at, job in jobs { totals[at] += world.held_by(job) }
  }

  totals
}

test "however many descendants a job has, it only ever grows to one slot more than a plain job" (
  rivals: Rivals,
  rounds: Rounds,
) {
  var world = World.new(capacity)
  jobs = rivals.map(rival => world.ask(none, rival.order(width => solver(1, 3 * width))))
  for _ in 0..warm_up { _ = world.run_round() }

  // It comes late, when the others have the whole machine.
  plain = world.ask(none, plain_job(rounds))
  var total = 0
  for _ in 0..long_run {
    before = jobs.map(job => world.held_by(job))
    _ = world.run_round()
    is_asking = world.is_asking(plain)
    for at, job in jobs {
      if is_asking {
        expect world.held_by(job) <= max(before[at], world.held_by(plain) + 1)
      }
    }

    total += world.held_by(plain)
  }

  // The others' ensembles aren't interrupted, so it can take a while to get its even share.
  expect total > long_run * capacity / (rivals.size + 1) / 2
}

test "requests of any width that are only there to wait don't gain a job even one slot" (
  rival: Rival,
  rounds: Rounds,
) {
  var world = World.new(capacity)
  jobs =
    [rival.order(width => solver(width, 0)), plain_job(rounds)].map(job => world.ask(none, job))
  [by_rival, by_plain] = usage(edit world, jobs) else panic("there are two jobs")
  expect by_rival < by_plain + long_run
  expect by_plain > long_run * capacity / 4
}

// Makes a request that's granted at once.
fn hold(edit world: World, parent: Id?, size: Count, script: Script) -> Id {
  id = world.ask(parent, Order { size, script })
  expect world.is_granted_within(id, 1)
  id
}

fn ask_solvers(edit world: World, parent: Id?, count: Size) {
  for _ in 0..count { _ = world.ask(parent, solver(1, 6)) }
}

type Spare = Int where 0 <= it <= 3
type Pair = Int where 1 <= it <= 2
type Round = Int where 1 <= it <= 40

// Who makes a wide request.
type Asker =
  | new_job
  | waiting(Pair)  // a parent on this many slots
  | quiet(Pair)
  | busy(Pair)  // It goes on to ask for a dozen narrow solvers of its own.
  | computing   // It holds one slot, so no job that's running holds fewer.

// The request leaves `spare` slots of all that it could ever get.
data Wide { asker: Asker, wrappers: Levels, spare: Spare, asked_at: Round }

fn hold_parent(edit world: World, wide: Wide) -> Id? {
  (size, script): (Count, Script) = match wide.asker {
    :new_job => return none
    :waiting(size) | :busy(size) => (size, :stay(:waiting))
    :quiet(size) => (size, :stay(:quiet))
    :computing => (1, :stay(:computing))
  }

  var above: Id? = none
  for _ in 0..wide.wrappers {
    above = hold(edit world, above, 1, :stay(:waiting))
    for _ in 0..2 { _ = world.run_round() }
  }

  hold(edit world, above, size, script)
}

test "a wide request isn't starved by other jobs' streams, whatever their shape" (
  rivals: Rivals,
  wide: Wide,
) {
  var world = World.new(capacity)
  parent = hold_parent(edit world, wide)
  for rival in rivals { _ = world.ask(none, rival.order(width => solver(width, 6))) }
  for _ in 0..wide.asked_at { _ = world.run_round() }

  // The rivals never end, so each keeps its own slot, and so does a parent that's computing.
  room = capacity - rivals.size - if wide.asker is :computing { 1 } else { 0 }
  request = world.ask(parent, solver(room - wide.spare, 6))
  if wide.asker is :busy(_) { ask_solvers(edit world, parent, 12) }
  expect world.is_granted_within(request, long_run)
}

// The rivals' solvers may be waiting for their requests, so the job's later ones aren't held back.
test "a wide request that waits while its job's other solvers run comes once they've run out" {
  var world = World.new(capacity)
  sweep = hold(edit world, none, 2, :stay(:waiting))
  rival = Solver { rounds: 6, is_quiet: false, extras: [1], wrappers: 0, copies: 1 }
  for queue in 1..=2 {
    _ = world.ask(none, Rival { solvers: [rival], queue }.order(width => solver(width, 6)))
  }

  for _ in 0..2 { _ = world.run_round() }
  request = world.ask(sweep, solver(capacity - 2, 6))
  ask_solvers(edit world, sweep, 60)
  while world.tree.branches.any((id, each) => each.job() == sweep and id > request) {
    if world.run_round().has(request) { return }
  }

  expect world.is_granted_within(request, 20)
}

test "a spinning parent's wide request waits for a job that holds fewer, until that stops asking" {
  var world = World.new(capacity)
  spinner = hold(edit world, none, 3, :stay(:computing))
  narrow = hold(edit world, none, 1, :stay(:waiting))
  ask_solvers(edit world, narrow, 150)
  for _ in 0..10 { _ = world.run_round() }

  request = world.ask(spinner, solver(4, 6))
  while world.is_asking(narrow) {
    expect world.tree.branches[request].wants_slots()
    _ = world.run_round()
  }

  expect world.is_granted_within(request, 10)
}
