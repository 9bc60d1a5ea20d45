import ./helpers { all_ids, ask, hold, parents_in, pause }
import ./ledger { Count }

fn choices_in(tree: Tree) -> List<Id> { tree.branches.keys().filter(id => tree.can_pause(id)) }

// What's paused for a new job, when every parent is idle.
fn paused_for(take tree: Tree, size: Count) -> List<Id>? {
  request = ask(edit tree, none, size)
  plan(tree, parents_in(tree), [request], choices_in(tree))?.tops
}

// Adds a job with solvers of these sizes, and returns them.
fn sweep(edit tree: Tree, sizes: [Count], pausable: Bool = true) -> List<Id> {
  job = hold(edit tree, none, 1, pausable)
  var solvers = List<Id>()
  for size in sizes { solvers.push(hold(edit tree, job, size)) }
  solvers
}

test "the last solvers are paused, as long as the job keeps as much as the newcomer gets" {
  var tree = Tree.new(4)
  solvers = sweep(edit tree, [1, 1, 1, 1])
  expect paused_for(tree, 1) == [solvers[3]]
  expect paused_for(tree, 2) == [solvers[3], solvers[2]]
  expect paused_for(tree, 3) is none
}

test "a job's only solver isn't paused, and nor is work that isn't pausable" {
  var tree = Tree.new(4)
  _ = if each(true, false) {
    sweep(edit tree, [4])
  } else {
    sweep(edit tree, [2, 2], pausable: false)
  }

  expect paused_for(tree, 1) is none
}

test "a solver that's on loan is paused with its ensemble, which lowers the share" {
  var tree = Tree.new(4)
  ensembles = sweep(edit tree, [1, 1, 1, 1])
  for id in ensembles { _ = hold(edit tree, id, 1) }
  expect paused_for(tree, 1) == [ensembles[3]]
}

test "each choice is from the largest share, and between equals it's the highest number" {
  var tree = Tree.new(7)
  large = sweep(edit tree, [1, 1, 1, 1])
  small = sweep(edit tree, [1, 1, 1])
  expect paused_for(tree, 2) == [large[3], small[2]]
}

// The rest is a slow model, which makes each pause on a copy of the tree. Its rule is the one that
// README.md gives under "For a fair share".

fn share_of(tree: Tree, job: Id) -> Int {
  ids = tree.branches.keys().filter(id => tree.branches[id].job() == job)
  ids.sum(id => tree.ledger.kept(id) + tree.shortage(id))
}

fn after_pause(take tree: Tree, idle: Set<Id>, id: Id, request: Id) -> Tree {
  pause(edit tree, [id], request)
  tree.settle_loans(idle)
  tree
}

fn has_solver(tree: Tree, idle: Set<Id>, job: Id) -> Bool {
  tree.ledger.accounts.any((id, _) => {
    below = tree.branches.values().filter(each => each.ancestors.has(id))
    tree.branches[id].job() == job
      and not idle.has(id)
      and below.all(each => each.phase is :waiting)
  })
}

fn slow_plan(take tree: Tree, idle: Set<Id>, request: Id) -> List<Id>? {
  var tops = List<Id>()
  asker = tree.branches[request].job()
  will_be = share_of(tree, asker) + tree.branches[request].size() - tree.loans_for(request, idle)
  loop {
    var granted = copy tree
    if granted.grant(request, idle) {
      expect share_of(granted, asker) == will_be
      return tops
    }

    qualified = choices_in(tree).filter(id => {
      job = tree.branches[id].job()
      later = after_pause(tree, idle, id, request)
      job != asker
        and will_be <= share_of(later, job) < share_of(tree, job)
        and has_solver(later, idle, job)
    })

    largest = try qualified.map(id => share_of(tree, tree.branches[id].job())).max()
    top = try qualified.filter(id => share_of(tree, tree.branches[id].job()) == largest).max()
    tree = after_pause(tree, idle, top, request)
    tops.push(top)
  }
}

type Pick = Int where 0 <= it <= 11
type Width = Int where 1 <= it <= 3
type Manner = idle | busy | computing
data Child { parent: Pick, size: Width, is_lent: Bool, manner: Manner }
type Children = List<Child> where it.size <= 16
type Asked = Int where 1 <= it <= 5

test "the plan is what the rule gives on the real ledger, one pause at a time" (
  children: Children,
  manners: [Manner; 3],
  size: Asked,
  is_nested: Bool,
) {
  var tree = Tree.new(60), manner_of = Map<Id, Manner>()
  jobs = List.filled_by(3, at => hold(edit tree, none, 1 + at % 2, pausable: true))
  for at, job in jobs { manner_of[job] = manners[at] }
  for job in jobs[..2] {
    for _ in 0..4 { _ = hold(edit tree, job, 1) }
  }

  for child in children {
    running = tree.ledger.accounts.keys()
    id = ask(edit tree, running[child.parent * 5 % running.size], child.size)
    _ = tree.grant(id, if child.is_lent { all_ids(tree) } else { Set() })
    manner_of[id] = child.manner
  }

  idle = parents_in(tree).filter(id => (manner_of.get(id) else :idle) is :idle)
  tree.note_computing(parents_in(tree).filter(id => manner_of.get(id) == :computing))
  tree.settle_loans(idle)
  if tree.ledger.free > 0 { _ = hold(edit tree, none, tree.ledger.free) }
  request = ask(edit tree, if is_nested { jobs[2] } else { none }, size)

  expected = slow_plan(tree, idle, request)
  expect plan(tree, idle, [request], choices_in(tree))?.tops == expected
  if expected is some([_, ..]) { expect is_uneven(tree, idle, [request], choices_in(tree)) }
}
