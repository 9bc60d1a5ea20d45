part of branches

// If no branch that stays has lost its parent, none has lost an ancestor.
proof fn ancestors_stay(branches: Map<Id, Branch>, last_id: Int, gone: Set<Id>, id: Id) {
  require is_forest(branches, last_id) and branches.has(id) and not gone.has(id)
  require every other, branch in branches {
    gone.has(other) or if branch.parent() is some(parent) { not gone.has(parent) }
  }

  claim every ancestor in branches[id].ancestors { not gone.has(ancestor) }
  decreases id

  if branches[id].parent() is some(parent) { ancestors_stay(branches, last_id, gone, parent) }
}

// The accounts still match the branches, whether branch `id` has gone on or ended.
proof fn ending_stays_booked(
  earlier: Map<Id, Branch>,
  branches: Map<Id, Branch>,
  owing: Ledger,
  ledger: Ledger,
  id: Id,
) {
  require is_booked(earlier, owing) and ledger.capacity == owing.capacity
  require every other: Id { other == id or branches.get(other) == earlier.get(other) }
  require every other: Id { other == id or ledger.granted(other) == owing.granted(other) }
  require earlier.has(id) and branches.has(id) and branches[id].size() == earlier[id].size()
  require if branches[id].phase == earlier[id].phase {
    ledger.granted(id) == owing.granted(id)
  } else {
    branches[id].phase is :ended and not ledger.accounts.has(id)
  }

  claim is_booked(branches, ledger)
}

// Each of a branch's ancestors is older than the one before.
pub proof fn ancestors_differ(tree: Tree, id: Id) {
  require tree.branches.has(id)

  spec ancestors = tree.branches[id].ancestors
  claim every j in 0..ancestors.size {
    every i in 0..j { ancestors[i] > ancestors[j] }
  }

  claim has_no_repeats(ancestors)
}

pub proof fn ancestors_are_parents(tree: Tree, id: Id) {
  require tree.branches.has(id)

  spec ancestors = tree.branches[id].ancestors
  claim every ancestor in ancestors {
    any _, child in tree.branches { child.parent() == ancestor }
  }

  prove every at, ancestor in ancestors {
    tree.branches[if at == 0 { id } else { ancestors[at - 1] }].parent() == ancestor
  }
}

pub proof fn filter_has_no_repeats(ids: [Id], is_kept: fn(Id) -> Bool) {
  require has_no_repeats(ids)
  claim has_no_repeats(ids.filter(is_kept))
}

// Ids that count for nothing can be left out of a sum, and the order doesn't matter.
pub proof fn same_terms(a: [Id], b: [Id], term: fn(Id) -> Int) {
  require has_no_repeats(a) and has_no_repeats(b)
  require every id in a { term(id) == 0 or b.has(id) }
  require every id in b { term(id) == 0 or a.has(id) }
  claim a.sum(term) == b.sum(term)
  decreases a.size

  if a.last() is some(last) {
    if b.find(last) is some(at) {
      sum_without(b, at, term)
      same_terms(a[..a.size - 1], b.without(at), term)
    } else {
      same_terms(a[..a.size - 1], b, term)
    }
  } else {
    sum_bounds(b, term, 0, 0)
  }
}

// Every slot that's held is kept by some branch.
pub proof fn accounts_add_up(branches: Map<Id, Branch>, ledger: Ledger) {
  require every id, _ in ledger.accounts { branches.has(id) }
  claim branches.keys().sum(id => ledger.kept(id)) + ledger.free == ledger.capacity

  same_terms(branches.keys(), ledger.accounts.keys(), id => ledger.kept(id))
  prove ledger.accounts.keys().map(id => Int(ledger.kept(id)))
    == ledger.accounts.values().map(account => Int(account.kept))
}

proof fn some_accounts_fit(branches: Map<Id, Branch>, ledger: Ledger, ids: [Id]) {
  require has_no_repeats(ids) and every id, _ in ledger.accounts { branches.has(id) }
  claim ids.sum(id => ledger.kept(id)) + ledger.free <= ledger.capacity

  accounts_add_up(branches, ledger)
  same_terms(ids, branches.keys(), id => if ids.has(id) { ledger.kept(id) } else { 0 })
}

spec fn kept_outside(branches: Map<Id, Branch>, ledger: Ledger, top: Id) -> Int {
  claim result >= 0

  branches.keys()
    .sum(id => if id == top or is_below(branches, id, top) { 0 } else { ledger.kept(id) })
}

// A slot is either free, kept by `top`, kept below it or kept outside it.
proof fn slots_around(branches: Map<Id, Branch>, ledger: Ledger, top: Id) {
  require every id, _ in ledger.accounts { branches.has(id) }
  require branches.has(top) and not is_below(branches, top, top)
  claim ledger.free
      + ledger.kept(top)
      + kept_below(branches, ledger, top)
      + kept_outside(branches, ledger, top)
    == ledger.capacity

  accounts_add_up(branches, ledger)
  same_terms(branches.keys(), [top], id => if id == top { ledger.kept(id) } else { 0 })
}

// What's kept below a branch doesn't depend on phases, or on branches that have no account.
proof fn loans_carry_over(before: Map<Id, Branch>, after: Map<Id, Branch>, ledger: Ledger) {
  require every id, _ in ledger.accounts {
    before.has(id) and after.has(id) and before[id].ancestors == after[id].ancestors
  }

  require loans_are_below(before, ledger)
  claim loans_are_below(after, ledger)

  prove every top, _ in ledger.accounts {
    kept_below(before, ledger, top) == kept_below(after, ledger, top)
  } by {
    same_terms(before.keys(), after.keys(), id => if is_below(before, id, top) {
      ledger.kept(id)
    } else {
      0
    })
  }
}

// A grant or a refill moves slots down from ancestors, and takes the rest from outside them all.
proof fn grant_keeps_loans(
  branches: Map<Id, Branch>,
  last_id: Int,
  before: Ledger,
  after: Ledger,
  id: Id,
) {
  require is_forest(branches, last_id) and branches.has(id) and loans_are_below(branches, before)
  require every other, _ in before.accounts { branches.has(other) }
  require after.capacity == before.capacity and after.free <= before.free
  require after.kept(id) >= before.kept(id)
  require after.accounts.get(id) is some(account)
    and account.size - account.kept <= kept_below(branches, before, id)
  require every other: Id {
    other == id
      or (after.granted(other) == before.granted(other)
        and after.kept(other) <= before.kept(other)
        and (after.kept(other) == before.kept(other) or branches[id].ancestors.has(other)))
  }

  claim loans_are_below(branches, after)

  prove every top, account in after.accounts {
    account.size - account.kept <= kept_below(branches, after, top)
  } by {
    if branches[id].ancestors.has(top) {
      slots_around(branches, after, top)
      prove kept_outside(branches, after, top) <= kept_outside(branches, before, top)
    } else {
      prove every other in branches[id].ancestors { not is_below(branches, other, top) }
      prove kept_below(branches, after, top) >= kept_below(branches, before, top)
    }
  }
}

// Slots that `id` gives up only leave an ancestor's part of the tree once that has been repaid.
proof fn repaying_keeps_loans(
  branches: Map<Id, Branch>,
  last_id: Int,
  before: Ledger,
  after: Ledger,
  id: Id,
) {
  require is_forest(branches, last_id) and branches.has(id) and loans_are_below(branches, before)
  require every other, _ in before.accounts { branches.has(other) }
  require after.capacity == before.capacity
    and repays_in_order(before, after, id, branches[id].ancestors)
  require every other: Id {
    other == id
      or (after.granted(other) == before.granted(other) and after.kept(other) >= before.kept(other))
  }

  require if after.accounts.get(id) is some(account) {
    account.size - account.kept <= kept_below(branches, before, id)
  }

  claim loans_are_below(branches, after)

  prove every top, account in after.accounts {
    account.size - account.kept <= kept_below(branches, after, top)
  } by {
    if account.kept == account.size {
      prove kept_below(branches, after, top) >= 0
    } else if branches[id].ancestors.find(top) is some(at) {
      slots_around(branches, before, top)
      slots_around(branches, after, top)
      prove every other in branches[id].ancestors[..at] { is_below(branches, other, top) }
      prove kept_outside(branches, after, top) == kept_outside(branches, before, top)
    } else {
      prove kept_below(branches, after, top) >= kept_below(branches, before, top)
    }
  }
}

// Changing the accounts of older branches doesn't change what's kept below the younger ones.
proof fn later_branches_stay_settled(
  branches: Map<Id, Branch>,
  last_id: Int,
  at: Int,
  before: Ledger,
  after: Ledger,
) {
  require is_forest(branches, last_id) and 0 <= at < branches.size
  require every id: Id {
    id <= branches.keys()[at] or after.accounts.get(id) == before.accounts.get(id)
  }

  claim kept_below(branches, after, branches.keys()[at])
    == kept_below(branches, before, branches.keys()[at])
  claim every top in branches.keys()[at + 1..] {
    is_settled(branches, after, top) == is_settled(branches, before, top)
  }

  prove every top in branches.keys()[at..] {
    kept_below(branches, after, top) == kept_below(branches, before, top)
  } by {
    prove top >= branches.keys()[at]
  }
}

// A pass from the youngest branch to the oldest adds up some amount, by handing each total to the
// parent. This says that `totals` is right, once the pass has `left` branches to go.
pub spec fn has_totals(
  branches: Map<Id, Branch>,
  left: Int,
  totals: Map<Id, Int>,
  amount: fn(Id) -> Int,
) -> Bool {
  ids = branches.keys()
  0 <= left <= ids.size and every top in ids[..left] {
    (totals.get(top) else 0) == handed_up(branches, ids[left - 1], top, amount)
  }
}

// What has reached `top` when `next` is the youngest branch that's left.
pub spec fn handed_up(branches: Map<Id, Branch>, next: Id, top: Id, amount: fn(Id) -> Int) -> Int {
  branches.keys().sum(id => if has_reached(branches, next, id, top) { amount(id) } else { 0 })
}

pub spec fn has_reached(branches: Map<Id, Branch>, next: Id, id: Id, top: Id) -> Bool {
  id > next
    and is_below(branches, id, top)
    and every ancestor in branches[id].ancestors { ancestor <= top or ancestor > next }
}

// The youngest branch that's left has had all that's below it.
pub proof fn total_is_complete(
  branches: Map<Id, Branch>,
  last_id: Int,
  at: Int,
  totals: Map<Id, Int>,
  amount: fn(Id) -> Int,
) {
  require is_forest(branches, last_id) and 0 <= at and has_totals(branches, at + 1, totals, amount)

  spec next = branches.keys()[at]
  claim (totals.get(next) else 0)
    == branches.keys().sum(id => if is_below(branches, id, next) { amount(id) } else { 0 })
}

// Doing the branch at `at` adds its own amount, and its total, to its parent's. The amounts of the
// branches that are left may change meanwhile.
pub proof fn hand_up(
  branches: Map<Id, Branch>,
  last_id: Int,
  at: Int,
  totals: Map<Id, Int>,
  before: fn(Id) -> Int,
  after: fn(Id) -> Int,
) {
  require is_forest(branches, last_id) and 0 <= at and has_totals(branches, at + 1, totals, before)

  spec ids = branches.keys()
  spec done = ids[at]

  require every id in ids { after(id) >= 0 and (id <= done or after(id) == before(id)) }

  claim every top in ids[..at] {
    handed_up(branches, ids[at - 1], top, after)
      == (totals.get(top) else 0)
        + if branches[done].parent() == top { (totals.get(done) else 0) + after(done) } else { 0 }
  }

  claim if branches[done].parent() is some(parent) {
    ids[..at].has(parent)
      and 0 <= (totals.get(parent) else 0)
      and (totals.get(parent) else 0) + (totals.get(done) else 0) + after(done) <= ids.sum(after)
  }

  prove every top in ids[..at] {
    handed_up(branches, ids[at - 1], top, after)
      == handed_up(branches, done, top, before)
        + if branches[done].parent() == top {
          handed_up(branches, done, done, before) + after(done)
        } else {
          0
        }
  } by {
    hand_up_to(branches, last_id, done, ids[at - 1], top, before, after)
  }

  if branches[done].parent() is some(parent) { prove parent < done and ids.has(parent) }
}

proof fn hand_up_to(
  branches: Map<Id, Branch>,
  last_id: Int,
  done: Id,
  next: Id,
  top: Id,
  before: fn(Id) -> Int,
  after: fn(Id) -> Int,
) {
  require is_forest(branches, last_id) and branches.has(done) and top <= next < done
  require every id, _ in branches {
    id <= next or id == done or (id > done and after(id) == before(id))
  }

  spec is_parent = branches[done].parent() == top
  claim handed_up(branches, next, top, after)
    == handed_up(branches, done, top, before)
      + if is_parent { handed_up(branches, done, done, before) + after(done) } else { 0 }

  prove every id: Id {
    has_reached(branches, done, id, done) == is_below(branches, id, done)
  }

  prove has_reached(branches, next, done, top) == is_parent
  prove every id, _ in branches {
    if is_below(branches, id, done) {
      not has_reached(branches, done, id, top) and has_reached(branches, next, id, top) == is_parent
    } else {
      id == done or has_reached(branches, next, id, top) == has_reached(branches, done, id, top)
    }
  }

  same_terms(branches.keys(), [done], id => if id == done { after(id) } else { 0 })
}

// Whether `saved` lists just the branches of `tree` that are saved, in order.
pub spec fn is_record_of(saved: Saved, tree: Tree) -> Bool {
  saved.capacity == tree.ledger.capacity
    and saved.last_id == tree.last_id
    and saved.stops == tree.stops
    and (every j in 0..saved.branches.size {
      every i in 0..j { saved.branches[i].id < saved.branches[j].id }
    })
    and (every id, branch in tree.branches {
      not branch.is_saved() or saved.branches.any(record => record.id == id)
    })
    and every record in saved.branches {
      tree.branches.get(record.id) is some(branch)
        and branch.is_saved()
        and record.parent == branch.parent()
        and record.request == branch.request
        and record.earlier_ticks == branch.earlier_ticks
        and record.has_started == branch.has_started
        and record.stopped_with == branch.stopped_with
        and record.phase == branch.phase
        and record.pausing == branch.pausing
        and record.has_given_up == branch.has_given_up
        and record.kept == tree.ledger.accounts.get(record.id)?.kept
    }
}

// No grant is skipped, and the ones that have been read leave enough slots for the next.
proof fn next_record_fits(
  saved: Saved,
  original: Tree,
  at: Int,
  branches: Map<Id, Branch>,
  ledger: Ledger,
  last_id: Int,
  next: Id,
) {
  require is_record_of(saved, original) and has_grants_up_to(branches, ledger, original, last_id)
  require 0 <= at < saved.branches.size and ledger.capacity == saved.capacity
  require last_id == if at == 0 { 0 } else { saved.branches[at - 1].id }
  require next == saved.branches[at].id
  claim every other in last_id + 1..next { not original.saves(other) }
  claim original.ledger.kept(next) <= ledger.free

  accounts_add_up(original.branches, ledger)
  accounts_add_up(original.branches, original.ledger)
  ids = original.branches.keys()
  prove ids.sum(id => ledger.kept(id) + if id == next { original.ledger.kept(id) } else { 0 })
    <= ids.sum(id => original.ledger.kept(id))
}

proof fn all_records_are_read(
  saved: Saved,
  original: Tree,
  branches: Map<Id, Branch>,
  ledger: Ledger,
  last_id: Int,
) {
  require is_record_of(saved, original) and has_grants_up_to(branches, ledger, original, last_id)
  require ledger.capacity == saved.capacity
  require last_id == if saved.branches.last() is some(last) { last.id } else { 0 }
  claim has_grants_up_to(branches, ledger, original, saved.last_id)
  claim loans_are_below(branches, ledger)
  claim ledger.free == original.ledger.free

  prove every id: Id { ledger.accounts.get(id) == original.ledger.accounts.get(id) }

  accounts_add_up(original.branches, ledger)
  accounts_add_up(original.branches, original.ledger)
  prove every top, _ in ledger.accounts {
    kept_below(original.branches, ledger, top)
      == kept_below(original.branches, original.ledger, top)
  }

  loans_carry_over(original.branches, branches, ledger)
}

// Whether each branch was there before, with the same ancestors.
pub spec fn has_same_lines(branches: Map<Id, Branch>, before: Map<Id, Branch>) -> Bool {
  every id, branch in branches { before.get(id)?.ancestors == branch.ancestors }
}
