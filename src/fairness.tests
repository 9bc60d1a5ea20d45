import ./helpers { all_are, all_ids, ask, finish, held_by, hold }

fn serve(edit turns: Turns, edit tree: Tree) -> List<Id> {
  idle = all_ids(tree)
  tree.settle_loans(idle)
  turns.grant_due(edit tree, idle, all_are(tree, :waiting))
}

fn verdicts(tree: Tree) -> List<(Id, Verdict)> {
  var turns = Turns.new()
  turns.note_obstacles(tree, all_ids(tree), all_are(tree, :waiting))
  turns.review(tree, all_ids(tree), all_are(tree, :waiting)).verdicts
}

fn ask_many(edit tree: Tree, parent: Id, count: Int) {
  for _ in 0..count { _ = ask(edit tree, parent, 1) }
}

fn finish_oldest_child(edit tree: Tree) {
  running = tree.branches.values().filter(branch => branch.phase is :running and branch.depth() > 0)
  finish(edit tree, running[0].id)
}

test "a job with a hundred requests gets no more than a job with four" {
  var tree = Tree.new(8), turns = Turns.new()
  greedy = hold(edit tree, none, 1)
  modest = hold(edit tree, none, 1)
  ask_many(edit tree, greedy, 100)
  ask_many(edit tree, modest, 4)
  _ = serve(edit turns, edit tree)
  expect (held_by(tree, greedy), held_by(tree, modest)) == (4, 4)
}

test "a late job gets its half as the early job's work finishes" {
  var tree = Tree.new(8), turns = Turns.new()
  early = hold(edit tree, none, 1)
  ask_many(edit tree, early, 100)
  expect serve(edit turns, edit tree).size == 8
  late = ask(edit tree, none, 1)
  finish_oldest_child(edit tree)
  expect serve(edit turns, edit tree) == [late]

  ask_many(edit tree, late, 20)
  for round in 0..20 {
    _ = serve(edit turns, edit tree)
    if round >= 3 { expect (held_by(tree, early), held_by(tree, late)) == (4, 4) }
    finish_oldest_child(edit tree)
  }
}

test "slots are saved up for a wide request" {
  var tree = Tree.new(4), turns = Turns.new()
  narrow = hold(edit tree, none, 1)
  wide = hold(edit tree, none, 1)
  ask_many(edit tree, narrow, 4)
  [first, _, _] = serve(edit turns, edit tree) else panic("three fit")
  finish(edit tree, first)
  tree.settle_loans(all_ids(tree))
  solver = ask(edit tree, wide, 3)
  expect verdicts(tree) == [(solver, :too_few(2)), (solver - 1, :behind(solver))]
}

test "a wide request isn't starved by a stream of narrow ones" {
  var tree = Tree.new(4), turns = Turns.new()
  narrow = hold(edit tree, none, 1)
  wide = hold(edit tree, none, 1)
  ask_many(edit tree, narrow, 50)
  _ = serve(edit turns, edit tree)
  solver = ask(edit tree, wide, 3)
  for _ in 0..3 {
    finish_oldest_child(edit tree)
    _ = serve(edit turns, edit tree)
  }

  expect tree.branches[solver].phase is :running
}

test "a request that needs the slots of waiting ensembles lets them finish, and no more start" {
  var tree = Tree.new(4)
  sweep = hold(edit tree, none, 1)
  first = hold(edit tree, sweep, 1)
  second = hold(edit tree, sweep, 1)
  _ = hold(edit tree, first, 1)
  wide = ask(edit tree, hold(edit tree, none, 1), 3)
  third = ask(edit tree, sweep, 1)
  solvers = [ask(edit tree, first, 1), ask(edit tree, second, 1)]
  expect verdicts(tree)
    == [(wide, :too_few(2)), (solvers[0], :go), (solvers[1], :go), (third, :behind(wide))]
}

test "a moment with nothing running doesn't let requests that are held back go ahead" {
  var tree = Tree.new(6), turns = Turns.new()
  parent = hold(edit tree, none, 1)
  _ = ask(edit tree, parent, 5)
  sweep = hold(edit tree, none, 1)
  ensembles = List.filled_by(2, _ => hold(edit tree, sweep, 1))
  _ = ask(edit tree, parent, 1)
  solvers = ensembles.map(ensemble => ask(edit tree, ensemble, 1))
  expect serve(edit turns, edit tree) == solvers
}

test "a started job is served before a queue of new ones" {
  var tree = Tree.new(2), turns = Turns.new()
  jobs = List.filled_by(5, _ => ask(edit tree, none, 1))
  expect serve(edit turns, edit tree) == jobs[..2]
  solver = ask(edit tree, jobs[0], 2)
  finish(edit tree, jobs[1])
  expect serve(edit turns, edit tree) == [solver]
}

type Demand = Int where 0 <= it <= 12
type Demands = List<Demand> where it.size <= 4

test "no job with work waiting ends up two slots behind another" (demands: Demands) {
  var tree = Tree.new(9), turns = Turns.new()
  jobs = demands.map(_ => hold(edit tree, none, 1))
  for at, job in jobs { ask_many(edit tree, job, demands[at]) }
  _ = serve(edit turns, edit tree)
  for at, job in jobs {
    if held_by(tree, job) >= demands[at] { continue }
    expect tree.ledger.free == 0
    expect jobs.all(other => held_by(tree, other) <= held_by(tree, job) + 1)
  }
}
