import ./helpers { all_ids, ask, finish, hold }

test "an idle parent lends to its descendants, and a busy one doesn't" {
  var tree = Tree.new(2)
  sweep = hold(edit tree, none, 2)
  ensemble = hold(edit tree, sweep, 1)
  solver = ask(edit tree, ensemble, 2)
  expect not tree.grant(solver, Set.of([ensemble]))
  expect tree.grant(solver, Set.of([sweep, ensemble]))

  finish(edit tree, solver)
  expect (tree.ledger.kept(sweep), tree.ledger.kept(ensemble)) == (1, 1)
}

test "slots aren't lent sideways" {
  var tree = Tree.new(2)
  _ = hold(edit tree, none, 2)
  other = ask(edit tree, none, 1)
  expect not tree.grant(other, all_ids(tree))
}

test "a slot that was taken while the parent was busy becomes a loan" {
  var tree = Tree.new(2)
  parent = hold(edit tree, none, 1)
  child = ask(edit tree, parent, 1)
  expect tree.grant(child, Set()) and tree.ledger.free == 0
  tree.settle_loans(Set.of([parent]))
  expect tree.ledger.free == 1 and tree.ledger.kept(parent) == 0
}

test "a dead parent's spare slots come back, and its running child's don't" {
  var tree = Tree.new(4)
  parent = hold(edit tree, none, 4)
  child = hold(edit tree, parent, 1)
  finish(edit tree, parent)
  expect tree.ledger.free == 3 and tree.branches[parent].phase is :ended
  finish(edit tree, child)
  expect tree.ledger.free == 4 and tree.branches.is_empty()
}

test "a branch holds its slots before its command starts, and after its keeper dies" {
  var tree = Tree.new(1)
  id = hold(edit tree, none, 1)
  tree.recover(Presence { with_keeper: Set.of([id]), with_processes: Set() })
  expect tree.ledger.free == 0
  tree.recover(Presence { with_keeper: Set(), with_processes: Set.of([id]) })
  expect tree.ledger.free == 0
  tree.recover(Presence { with_keeper: Set(), with_processes: Set() })
  expect tree.ledger.free == 1
}

test "a request is withdrawn when its keeper dies" {
  var tree = Tree.new(1)
  finish(edit tree, ask(edit tree, none, 1))
  expect tree.branches.is_empty()
}

type Pick = Int where 0 <= it <= 7
type Width = Int where 1 <= it <= 4
type Step = request(Pick, Width, Bool) | exit(Pick) | settle(Pick)

test "what a branch has lent is always with its descendants" (steps: List<Step>) {
  var tree = Tree.new(6)
  for step in steps {
    ids = tree.branches.keys()
    match step {
      :request(pick, size, is_lent) => {
        id = ask(edit tree, ids.get(pick), size)
        if not tree.grant(id, if is_lent { all_ids(tree) } else { Set() }) { finish(edit tree, id) }
      }
      :exit(pick) => if ids.get(pick) is some(id) { finish(edit tree, id) }
      :settle(pick) => tree.settle_loans(Set.of(ids.last_items(pick)))
    }

    for id, branch in tree.branches {
      expect tree.ledger.accounts.has(id) == (branch.phase is :running)
      account = tree.ledger.accounts.get(id) else continue
      below = tree.branches.values().filter(other => other.ancestors.has(id))
      expect account.lent() <= below.sum(other => tree.ledger.kept(other.id))
    }
  }

  for id in tree.branches.keys() { finish(edit tree, id) }
  expect tree.ledger.free == 6 and tree.branches.is_empty()
}

test "the machine can't shrink below a request that's waiting" {
  var tree = Tree.new(4)
  _ = ask(edit tree, none, 3)
  expect not tree.resize(2) and tree.resize(3)
}

test "--pausable covers a branch and all below it, and nothing above or beside it" {
  var tree = Tree.new(4)
  job = hold(edit tree, none, 1)
  ensemble = hold(edit tree, job, 1, pausable: true)
  solver = hold(edit tree, ensemble, 1)
  _ = hold(edit tree, job, 1)
  expect tree.branches.keys().filter(id => tree.is_pausable(id)) == [ensemble, solver]
}
