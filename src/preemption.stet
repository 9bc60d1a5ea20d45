// Chooses the branches of other jobs to pause, so that a request gets its fair share.
import ./branches { Branch, Plan, Tree }
import ./ledger { Id }

// Returns the plan for the first of `requests` that pauses could make room for. It only chooses
// from `choices`.
pub fn plan(tree: Tree, idle: Set<Id>, requests: [Id], choices: [Id]) -> Plan? {
  claim if result is some(found) {
    requests.has(found.request) and every id in found.tops {
      choices.has(id) and tree.branches[id].job() != tree.branches[found.request].job()
    }
  }

  start = Trial.of(tree, idle)
  var tried = Set<Demand>()
  for request in requests {
    demand = start.demand_of(tree, idle, request)
    if tried.has(demand) { continue }
    tried.add(demand)
    others = choices.filter(id => tree.branches[id].job() != tree.branches[request].job())
    if choose(tree, idle, copy start, demand, others) is some(tops) {
      return Plan { request, tops }
    }
  }

  none
}

// Whether a plan could even begin. If not, there's no need to find out which branches are stages.
pub fn is_uneven(tree: Tree, idle: Set<Id>, requests: [Id], choices: [Id]) -> Bool {
  start = Trial.of(tree, idle)
  demands = Set.of(requests.map(id => start.demand_of(tree, idle, id)))
  demands.any(demand => choices.any(id => start.qualifies(tree, idle, id, demand)))
}

// A job needs `missing` free slots for a request, and will then have `share`.
data Demand { missing: Int, share: i128 }

fn choose(
  tree: Tree,
  idle: Set<Id>,
  take trial: Trial,
  demand: Demand,
  choices: [Id],
) -> List<Id>? {
  claim if result is some(tops) {
    every id in tops { choices.has(id) }
  }

  var tops = List<Id>()
  while trial.free < demand.missing {
    qualified = choices.filter(id => trial.qualifies(tree, idle, id, demand))
    top = try qualified.max_by(id => (trial.within[tree.branches[id].job()].share(), id))
    trial.pause(tree, idle, top)
    tops.push(top)
  }

  tops
}

// What a branch has, along with all below it.
data Load { kept: Int = 0, short: i128 = 0, solvers: Int = 0 }

fn Load.share(self) -> i128 { @kept + @short }

fn Load.plus(self, other: Load) -> Load {
  Load { kept: @kept + other.kept, short: @short + other.short, solvers: @solvers + other.solvers }
}

fn Load.minus(self, other: Load) -> Load {
  Load { kept: @kept - other.kept, short: @short - other.short, solvers: @solvers - other.solvers }
}

// The slots as they'd be after some pauses, once the loans had been settled. Each choice tries
// every branch, which would be too slow on copies of the tree.
type Trial { free: Int, kept: Map<Id, Int>, within: Map<Id, Load>, paused: Set<Id> = Set() }

fn Trial.of(tree: Tree, idle: Set<Id>) -> Trial {
  var within = Map<Id, Load>(), ensembles = Set<Id>()
  for id in reverse tree.branches.keys() {
    branch = tree.branches[id]
    is_solver = branch.phase is :running
      and branch.stopped_with is none
      and not (ensembles.has(id) or idle.has(id))
    own = Load {
      kept: tree.ledger.kept(id),
      short: tree.shortage(id),
      solvers: if is_solver { 1 } else { 0 },
    }

    within[id] = own.plus(within.get(id) else Load {})
    parent = branch.parent() else continue
    within[parent] = within[id].plus(within.get(parent) else Load {})
    if branch.phase is :running | :paused or ensembles.has(id) { ensembles.add(parent) }
  }

  kept = Map.of_pairs(tree.ledger.accounts.map((id, account) => (id, Int(account.kept))))
  Trial { free: tree.ledger.free, kept, within }
}

fn Trial.demand_of(self, tree: Tree, idle: Set<Id>, request: Id) -> Demand {
  wait = tree.branches[request]
  missing = wait.size() - tree.loans_for(request, idle)
  Demand { missing, share: @within[wait.job()].share() + missing }
}

fn Trial.qualifies(self, tree: Tree, idle: Set<Id>, id: Id, demand: Demand) -> Bool {
  branch = tree.branches[id]
  before = @within[branch.job()]
  if before.share() <= demand.share
      or @paused.has(id)
      or branch.ancestors.any(above => @paused.has(above)) {
    return false
  }

  // Pausing a whole job would leave it nothing.
  last = @losses(tree, idle, branch).last() else return false
  after = before.minus(last.load)
  demand.share <= after.share() < before.share() and after.solvers > 0
}

// `ancestor` gets `repaid` slots back, and `load` goes from it and what's below it.
data Loss { ancestor: Id, repaid: Int, load: Load }

// What pausing a branch would do to each of its ancestors, nearest first.
fn Trial.losses(self, tree: Tree, idle: Set<Id>, branch: Branch) -> List<Loss> {
  var losses = List<Loss>(), load = @within[branch.id]
  for ancestor in branch.ancestors {
    var repaid = 0
    if @kept.get(ancestor) is some(kept) {
      lent = tree.branches[ancestor].size() - kept

      // One that's idle lends again, to its other descendants.
      others = if idle.has(ancestor) { @within[ancestor].kept - kept - load.kept } else { 0 }
      repaid = (lent - others).clamp(0, load.kept)
    }

    load.kept -= repaid
    if tree.computing.has(ancestor) { load.short += repaid }
    losses.push(Loss { ancestor, repaid, load })
  }

  losses
}

fn Trial.pause(edit self, tree: Tree, idle: Set<Id>, id: Id) {
  @paused.add(id)
  for loss in @losses(tree, idle, tree.branches[id]) {
    @within[loss.ancestor] = @within[loss.ancestor].minus(loss.load)
    if loss.repaid > 0 { @kept[loss.ancestor] += loss.repaid }
    if loss.ancestor == tree.branches[id].job() { @free += loss.load.kept }
  }
}
