// The form in which a tree is saved for the next broker, and how it is checked as it is read back.
part of branches

// Most waiting requests aren't saved, since their keepers ask again. But a pause names the request
// that it's for, and the keeper of one below it may be suspended before it can ask.
pub fn Branch.is_saved(self) -> Bool {
  @phase is not :waiting or @pausing.is_favored or @pausing.is_dormant
}

spec fn Tree.saves(self, id: Id) -> Bool { @branches.get(id) is some(branch) and branch.is_saved() }

// What a restart needs.
pub data Saved { capacity: Count, last_id: Size, branches: List<SavedBranch>, stops: List<Stop> }

pub data SavedBranch {
  id: Id,
  parent: Id?,
  request: Request,
  earlier_ticks: Size = 0,
  has_started: Bool,
  stopped_with: Id?,
  kept: Size?,           // none unless it's running
  phase: Phase? = none,  // Records from before there were pauses only show this by `kept`.
  pausing: Pausing = Pausing {},
  has_given_up: Bool = false,
}

pub Saved is Json { is_saved = true }

pub fn Tree.saved(self) -> Saved {
  claim is_record_of(result, self)

  ids = @branches.keys().filter(id => @branches[id].is_saved())
  branches = ids.map(id => {
    branch = @branches[id]
    SavedBranch {
      id,
      parent: branch.parent(),
      request: branch.request,
      earlier_ticks: branch.earlier_ticks,
      has_started: branch.has_started,
      stopped_with: branch.stopped_with,
      kept: @ledger.accounts.get(id)?.kept,
      phase: branch.phase,
      pausing: branch.pausing,
      has_given_up: branch.has_given_up,
    }
  })

  Saved { capacity: @ledger.capacity, last_id: @last_id, branches, stops: @stops }
}

// Returns none if `saved` doesn't describe a tree that could have existed.
pub fn Tree.restore(saved: Saved) -> Tree? {
  claim every original: Tree {
    if is_record_of(saved, original) { result is some(tree) and has_same_grants(tree, original) }
  }

  var branches = Map<Id, Branch>(), by_keeper = Map<Identity, Id>()
  var ledger = Ledger.new(saved.capacity), last_id = 0
  for at, each_branch in saved.branches {
    invariant is_forest(branches, last_id) and is_booked(branches, ledger)
    invariant is_indexed(branches, by_keeper) and ledger.capacity == saved.capacity
    invariant 0 <= last_id <= saved.last_id
    invariant last_id == if at == 0 { 0 } else { saved.branches[at - 1].id }
    invariant every original: Tree {
      if is_record_of(saved, original) { has_grants_up_to(branches, ledger, original, last_id) }
    }

    SavedBranch {
      id,
      parent,
      request,
      earlier_ticks,
      has_started,
      stopped_with,
      kept,
      pausing,
      has_given_up,
      ..,
    } = each_branch

    prove every original: Tree {
      if is_record_of(saved, original) {
        (every other in last_id + 1..id { not original.saves(other) })
          and original.ledger.kept(id) <= ledger.free
      }
    } by {
      next_record_fits(saved, original, at, branches, ledger, last_id, id)
    }

    if not (last_id < id <= saved.last_id) or by_keeper.has(request.keeper) { return none }
    if parent is some(above) and (branches.get(above)?.phase else :waiting) is :waiting {
      return none
    }

    phase: Phase = each_branch.phase else if kept is none { :ended } else { :running }
    ancestors = ancestors_under(branches, parent)
    branch = Branch {
      id,
      ancestors,
      request,
      earlier_ticks,
      phase,
      has_started,
      stopped_with,
      pausing,
      has_given_up,
    }

    if (phase is :running) == (kept is none) { return none }
    if branch.lacks_slots() and branch.size() > saved.capacity { return none }
    if kept is some(count) {
      if count > branch.size() { return none }
      if not ledger.reopen(id, Account { size: branch.size(), kept: count }) { return none }
    }

    branches[id] = branch
    by_keeper[request.keeper] = id
    last_id = id
  }

  prove every original: Tree {
    if is_record_of(saved, original) {
      has_grants_up_to(branches, ledger, original, saved.last_id)
        and loans_are_below(branches, ledger)
        and ledger.free == original.ledger.free
    }
  } by {
    all_records_are_read(saved, original, branches, ledger, last_id)
  }

  if not loans_add_up(branches, ledger) { return none }
  Tree { branches, by_keeper, ledger, last_id: saved.last_id, stops: saved.stops }
}

// Whether two trees have the same grants, loans, pauses and stops. Only the second has the waiting
// requests that aren't saved.
pub spec fn has_same_grants(tree: Tree, original: Tree) -> Bool {
  has_grants_up_to(tree.branches, tree.ledger, original, original.last_id)
    and tree.ledger.capacity == original.ledger.capacity
    and tree.ledger.free == original.ledger.free
    and tree.last_id == original.last_id
    and tree.stops == original.stops
}

spec fn has_grants_up_to(
  branches: Map<Id, Branch>,
  ledger: Ledger,
  original: Tree,
  last_id: Int,
) -> Bool {
  every id: Id {
    if id <= last_id and original.saves(id) {
      branches.get(id) == original.branches.get(id)
        and ledger.accounts.get(id) == original.ledger.accounts.get(id)
    } else {
      not branches.has(id) and not ledger.accounts.has(id)
    }
  }
}
