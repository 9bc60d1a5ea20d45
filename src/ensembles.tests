// Who gets the slots while a wide request waits for ensembles to end, and that it does come.
import ./fake_jobs { Order, Script, World, solver }
import ./ledger { Count, Id }

// Always has more solvers waiting than there are slots.
fn endless(rounds: Int) -> Script { :stream(17, [solver(1, rounds), solver(1, rounds + 1)]) }

fn run(edit world: World, rounds: Int) {
  for _ in 0..rounds { _ = world.run_round() }
}

// Starts a command that only waits.
fn begin(edit world: World, parent: Id?, size: Count = 1) -> Id {
  id = world.ask(parent, Order { size, script: :stay(:waiting) })
  expect world.is_granted_within(id, 50)
  run(edit world, 2)
  id
}

test "a job's long ensembles don't take another's share while a wide request waits for them" {
  (capacity, count, size) = each((8, 3, 6), (16, 6, 12))
  is_nested = each(true, false)
  var world = World.new(capacity)
  plain = begin(edit world, none)
  sweep = begin(edit world, none)
  ensembles = List.filled_by(count, _ => begin(edit world, sweep))
  for id in ensembles + [plain] { world.switch(id, endless(6)) }
  run(edit world, 20)
  parent: Id? = if is_nested { begin(edit world, none) } else { none }
  request = world.ask(parent, solver(size, 6))
  run(edit world, 20)

  least = if is_nested { capacity / 2 - 1 } else { capacity / 2 }
  for _ in 0..100 {
    expect not world.run_round().has(request)
    expect world.held_by(plain) >= least and world.held_by(sweep) >= least
  }

  world.end([sweep])
  expect world.is_granted_within(request, 8)
}
