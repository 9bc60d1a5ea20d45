import ./activity { Effort }
import ./fairness { Turns }
import ./helpers { all_are, all_ids, ask, finish, hold, parents_in, pause }
import ./ledger { Count }
import ./pipelines { Peers, Pipelines }

// Each branch has done the given seconds of work, or else none.
fn victim(tree: Tree, blocked: Set<Id>, seconds: [(Id, Int)] = [], stages: [Id] = []) -> Id? {
  var work = Map.of(tree.branches.keys(), id => (id, 0s))
  for (id, count) in seconds { work[id] = 1s * count }
  tied = Stages { all: Set.of(stages) }.with_dormant(tree)
  find(tree, blocked.union(tree.dormant()), tied, work)?.victim
}

// Adds a branch that holds some slots and waits for more.
fn hoard(edit tree: Tree, parent: Id?, holds: Count, wants: Count) -> Id {
  id = hold(edit tree, parent, holds)
  _ = ask(edit tree, id, wants)
  id
}

test "of two that wait for each other, the one with less work is stopped, or else the younger" {
  var tree = Tree.new(4)
  a = hoard(edit tree, none, 2, 3)
  b = hoard(edit tree, none, 2, 3)
  expect victim(tree, all_ids(tree), [(a, 1), (b, 2)]) == a
  expect victim(tree, all_ids(tree), [(a, 2), (b, 1)]) == b
  expect victim(tree, all_ids(tree)) == b
}

test "there's no deadlock while one of them may wake by itself" {
  var tree = Tree.new(4)
  a = hoard(edit tree, none, 2, 3)
  _ = hoard(edit tree, none, 2, 3)
  expect victim(tree, Set.of([a])) is none
}

test "there's no deadlock while one of them has a child at work" {
  var tree = Tree.new(4)
  a = hoard(edit tree, none, 2, 3)
  b = hoard(edit tree, none, 2, 3)
  _ = hold(edit tree, b, 1)
  expect victim(tree, Set.of([a, b])) is none
}

test "waiting for a slow job isn't a deadlock, but a slow job doesn't hide one" {
  var tree = Tree.new(5)
  _ = hold(edit tree, none, 1)
  a = hoard(edit tree, none, 2, 5)
  b = hoard(edit tree, none, 2, 3)
  expect victim(tree, Set.of([a, b])) is none

  finish(edit tree, b + 1)
  _ = ask(edit tree, b, 4)
  expect victim(tree, Set.of([a, b])) == b
}

test "ensembles that deadlock over their sweep's slots don't take the sweep with them" {
  var tree = Tree.new(4)
  sweep = hold(edit tree, none, 4)
  first = hoard(edit tree, sweep, 2, 3)
  second = hoard(edit tree, sweep, 2, 3)
  expect victim(tree, all_ids(tree), [(sweep, 9), (first, 3), (second, 4)]) == first
}

test "a branch isn't stopped for slots that would only go back to its stuck parent" {
  var tree = Tree.new(4)
  sweep = hold(edit tree, none, 2)
  _ = hoard(edit tree, sweep, 1, 4)
  other = hoard(edit tree, none, 2, 4)
  expect victim(tree, all_ids(tree), [(sweep, 9), (other, 5)]) == other
}

test "a cheap branch is spared if a dearer one would have to go anyway" {
  var tree = Tree.new(5)
  a = hoard(edit tree, none, 2, 4)
  b = hoard(edit tree, none, 2, 4)
  small = hoard(edit tree, none, 1, 3)
  expect victim(tree, all_ids(tree), [(a, 9), (b, 5), (small, 1)]) == b
}

test "two cheap branches are stopped in place of a dear one, cheapest first" {
  var tree = Tree.new(6)
  dear = hoard(edit tree, none, 4, 6)
  b = hoard(edit tree, none, 1, 5)
  c = hoard(edit tree, none, 1, 5)
  expect victim(tree, all_ids(tree), [(dear, 99), (b, 2), (c, 1)]) == c
}

test "of two that would each make up what's missing, the one with less work is stopped" {
  var tree = Tree.new(9)
  cheap = hoard(edit tree, none, 1, 9)
  middling = hoard(edit tree, none, 1, 9)
  wide = hoard(edit tree, none, 3, 9)
  dear = hoard(edit tree, none, 4, 8)

  // The dear one needs four more slots, which are the wide one's and either of the others'.
  seconds = [(cheap, 1), (middling, 50), (wide, 60), (dear, 99)]
  for next in [cheap, wide] {
    expect victim(tree, all_ids(tree), seconds) == next
    tree.stop(next, "")
  }

  expect victim(tree, all_ids(tree), seconds) is none
}

test "waiting for a paused branch is only a deadlock if that could never resume" {
  var tree = Tree.new(4)
  parent = hold(edit tree, none, 1, pausable: true)
  ensemble = hold(edit tree, parent, 1)
  _ = hold(edit tree, ensemble, 3)
  _ = ask(edit tree, ensemble, 4)
  newcomer = ask(edit tree, none, 2)
  pause(edit tree, [ensemble], newcomer)
  expect tree.grant(newcomer, Set())
  expect victim(tree, Set.of([parent])) is none

  request = ask(edit tree, newcomer, 3)
  expect victim(tree, Set.of([parent, newcomer])) is none
  finish(edit tree, request)
  _ = ask(edit tree, newcomer, 4)
  expect victim(tree, Set.of([parent, newcomer]), [(parent, 9)]) == newcomer
  expect victim(tree, Set.of([parent, newcomer]), [(newcomer, 9)]) == parent
}

// Adds a branch with a pipeline whose first stage is running. Returns that branch and the stage.
fn pipeline(edit tree: Tree, parent: Id?, first: Count, second: Count) -> (Id, Id) {
  whole = hold(edit tree, parent, 1)
  stage = hold(edit tree, whole, first)
  _ = ask(edit tree, whole, second)
  (whole, stage)
}

test "a pipeline that can never fit is stopped whole, once the branch that has it is blocked" {
  var tree = Tree.new(4)
  sweep = hold(edit tree, none, 1)
  (ensemble, stage) = pipeline(edit tree, sweep, 3, 3)
  expect victim(tree, all_ids(tree), stages: [stage]) == ensemble
  expect victim(tree, Set.of([ensemble, stage]), stages: [stage]) == ensemble
  expect victim(tree, Set.of([sweep, stage]), stages: [stage]) is none

  // The ensemble is itself a stage of a longer pipeline.
  expect victim(tree, all_ids(tree), stages: [stage, ensemble]) == sweep
}

test "a pipeline and a hoarder that wait for each other are weighed by all their work" {
  var tree = Tree.new(4)
  hoarder = hoard(edit tree, none, 2, 3)
  (whole, stage) = pipeline(edit tree, none, 2, 1)
  expect victim(tree, all_ids(tree), [(hoarder, 5), (whole, 4), (stage, 1)], [stage]) == whole
  expect victim(tree, all_ids(tree), [(hoarder, 5), (whole, 6), (stage, 1)], [stage]) == hoarder
}

test "a pipeline that can never fit doesn't cost a cheaper one that's only waiting for its slots" {
  var tree = Tree.new(4)
  (cheap, first) = pipeline(edit tree, none, 1, 1)
  (dear, second) = pipeline(edit tree, none, 3, 3)
  expect victim(tree, all_ids(tree), [(cheap, 1), (dear, 9)], [first, second]) == dear
}

// Runs the real scheduler, with each branch finishing once it has no children, until nothing moves.
fn play_out(take tree: Tree, effort: Effort = :waiting) -> Tree {
  var turns = Turns.new()
  loop {
    idle = all_ids(tree)
    tree.settle_loans(idle)
    _ = turns.grant_due(edit tree, idle, all_are(tree, effort))
    leaf = tree.branches.values().first_where(branch => {
      branch.phase is :running and not parents_in(tree).has(branch.id)
    }) else return tree

    finish(edit tree, leaf.id)
  }
}

// Every tree that one more small request can make.
fn with_one_more(tree: Tree) -> List<Tree> {
  var trees = List<Tree>()
  running = tree.ledger.accounts.keys()
  for pick in 0..=running.size {
    for size in 1..=3 {
      var next = tree
      _ = next.grant(ask(edit next, running.get(pick), size), all_ids(tree))
      trees.push(next)
    }
  }

  trees
}

// Checks every tree that up to `asks` more requests can make, and counts the deadlocked ones.
fn check_all(tree: Tree, asks: Int) -> Int {
  found = victim(tree, parents_in(tree))
  rest = play_out(tree)
  if found is some(id) { expect rest.branches.has(id) }
  expect rest.branches.is_empty() == (victim(rest, parents_in(rest)) is none)

  var deadlocks = if found is none { 0 } else { 1 }
  if asks == 0 { return deadlocks }
  for next in with_one_more(tree) { deadlocks += check_all(next, asks - 1) }
  deadlocks
}

test "a deadlock is only found if the jobs would hang, and every hang is found" {
  set_time_limit(480s)
  expect check_all(Tree.new(each(3, 4)), 6) > 100
}

// Grants whatever fits, fair or not, and finishes it. Returns whether that frees any slots.
fn could_go_on(take tree: Tree) -> Bool {
  holders = tree.ledger.accounts.keys()
  if holders.is_empty() { return not tree.branches.is_empty() }
  for id in tree.branches.keys() {
    if tree.branches[id].wants_slots() and tree.grant(id, all_ids(tree)) { finish(edit tree, id) }
  }

  holders.any(id => not parents_in(tree).has(id))
}

fn check_no_stall(tree: Tree, effort: Effort, asks: Int) {
  expect not could_go_on(play_out(tree, effort))
  if asks == 0 { return }
  for next in with_one_more(tree) { check_no_stall(next, effort, asks - 1) }
}

test "saving slots up never hangs parents that wait in an event loop, or spin" {
  set_time_limit(480s)
  check_no_stall(Tree.new(4), each(Effort.quiet, Effort.computing), 6)
}

// Pipes each running branch with no children to its youngest sibling that's waiting.
fn pipe_siblings(tree: Tree) -> Peers {
  var peers: Peers = Map()
  for id, branch in tree.branches {
    if branch.phase is not :running or branch.depth() == 0 or parents_in(tree).has(id) { continue }
    siblings = tree.branches.values().filter(each => each.parent() == branch.parent())
    if siblings.last_where(each => each.wants_slots()) is some(next) { peers[id] = [next.id] }
  }

  peers
}

// As `play_out`, but a stage doesn't finish until the next has begun.
fn play_pipelines(take tree: Tree, take peers: Peers) -> (Tree, List<Id>) {
  var turns = Turns.new()
  loop {
    idle = all_ids(tree)
    tree.settle_loans(idle)
    piped = Pipelines.of(tree, parents_in(tree), peers)
    tree.note_pipelines(piped.stages, piped.awaited(tree))
    _ = turns.grant_due(edit tree, idle, all_are(tree, :waiting))
    peers.retain((_, next) => tree.branches[next[0]].wants_slots())
    leaf = tree.ledger.accounts.keys()
        .first_where(id => { not parents_in(tree).has(id) and not peers.has(id) })
      else return (tree, peers.keys())

    finish(edit tree, leaf)
  }
}

fn check_pipelines(tree: Tree, asks: Int) {
  peers = pipe_siblings(tree)
  if not peers.is_empty() {
    found = victim(tree, parents_in(tree).union(Set.of(peers.keys())), stages: peers.keys())
    (rest, stages) = play_pipelines(tree, peers)
    if found is some(id) { expect rest.branches.has(id) and not peers.has(id) }
    expect rest.branches.is_empty() == (victim(rest, all_ids(rest), stages: stages) is none)
  }

  if asks == 0 { return }
  for next in with_one_more(tree) { check_pipelines(next, asks - 1) }
}

test "a deadlock through pipelines is only found if the jobs would hang, and every hang is found" {
  set_time_limit(480s)
  check_pipelines(Tree.new(each(3, 4)), 6)
}
