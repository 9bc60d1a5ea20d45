// What each job gets over a long run, whatever shape its rivals take.
import ./fake_jobs { Order, Work, World, solver, wrapped }
import ./ledger { Id }

const capacity = 8

type Width = Int where 1 <= it <= capacity
type Widths = List<Width> where it.size <= 2
type Rounds = Int where 6 <= it <= 20
type Levels = Int where 0 <= it <= 2
type Copies = Int where 1 <= it <= 4
type Queue = Int where 1 <= it <= 12

// A solver on one slot, with requests of its own. Below some levels of wrappers, there are several.
data Solver { rounds: Rounds, is_quiet: Bool, extras: Widths, wrappers: Levels, copies: Copies }
type Solvers = List<Solver> where 1 <= it.size <= 3

// A job that asks for these solvers over and over.
data Rival { solvers: Solvers, queue: Queue }
type Rivals = List<Rival> where 1 <= it.size <= 3

// `extra` makes each of the solvers' own requests, from its width.
fn Rival.order(self, extra: fn(Width) -> Order) -> Order {
  orders = @solvers.map(each => {
    work = Work { rounds: each.rounds, is_quiet: each.is_quiet, extras: each.extras.map(extra) }
    one = Order { size: 1, script: :solve(work) }
    ensemble = Order { size: 1, script: :launch(:waiting, List.filled(each.copies, one)) }
    if each.wrappers == 0 { one } else { wrapped(ensemble, each.wrappers - 1) }
  })

  Order { size: 1, script: :stream(@queue, orders) }
}

// A job that always has a few plain solvers waiting.
fn plain_job(rounds: Rounds) -> Order { Order { size: 1, script: :stream(4, [solver(1, rounds)]) } }

const warm_up = 50
const long_run = 300

// Adds up what each job holds in each round of a long run.
fn usage(edit world: World, jobs: [Id]) -> List<Int> {
  for _ in 0..warm_up { _ = world.run_round() }
  var totals = List.filled(jobs.size, 0)
  for _ in 0..long_run {
    _ = world.run_round()
    for at, job in jobs { totals[at] += world.held_by(job) }
  }

  totals
}

test "however many descendants a job has, it only ever grows to one slot more than a plain job" (
  rivals: Rivals,
  rounds: Rounds,
) {
  var world = World.new(capacity)
  jobs = rivals.map(rival => world.ask(none, rival.order(width => solver(1, 3 * width))))
  for _ in 0..warm_up { _ = world.run_round() }

  // It comes late, when the others have the whole machine.
  plain = world.ask(none, plain_job(rounds))
  var total = 0
  for _ in 0..long_run {
    before = jobs.map(job => world.held_by(job))
    _ = world.run_round()
    is_asking = world.tree.branches.any((_, each) => each.job() == plain and each.wants_slots())
    for at, job in jobs {
      if is_asking {
        expect world.held_by(job) <= max(before[at], world.held_by(plain) + 1)
      }
    }

    total += world.held_by(plain)
  }

  // The others' ensembles aren't interrupted, so it can take a while to get its even share.
  expect total > long_run * capacity / (rivals.size + 1) / 2
}

test "requests of any width that are only there to wait don't gain a job even one slot" (
  rival: Rival,
  rounds: Rounds,
) {
  var world = World.new(capacity)
  jobs =
    [rival.order(width => solver(width, 0)), plain_job(rounds)].map(job => world.ask(none, job))
  [by_rival, by_plain] = usage(edit world, jobs) else panic("there are two jobs")
  expect by_rival < by_plain + long_run
  expect by_plain > long_run * capacity / 4
}
