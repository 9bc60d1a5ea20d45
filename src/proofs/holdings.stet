part of holdings

// Whether every descendant of a member is a member too.
spec fn is_whole(tree: Tree, part: [Id]) -> Bool {
  every id, branch in tree.branches {
    if branch.ancestors.any(ancestor => part.has(ancestor)) { part.has(id) }
  }
}

spec fn total_below(tree: Tree, top: Id, held: fn(Id) -> Int) -> Int {
  tree.branches.keys().sum(id => if is_below(tree.branches, id, top) { held(id) } else { 0 })
}

spec fn total_in(tree: Tree, part: [Id], held: fn(Id) -> Int) -> Int {
  tree.branches.keys().sum(id => if part.has(id) { held(id) } else { 0 })
}

proof fn least_below_is_a_sum(tree: Tree, staying: Set<Id>, top: Id, first: Int) {
  require 0 <= first
  claim least_below(tree, staying, top, first)
    == total_below(tree, top, id => if id >= first { least_kept(tree, staying, id) } else { 0 })
  decreases max(tree.last_id - first + 1, 0)

  if first <= tree.last_id { least_below_is_a_sum(tree, staying, top, first + 1) }
}

// The definition, with a sum in place of its recursion.
proof fn keeps_the_rest(tree: Tree, staying: Set<Id>, id: Id) {
  require tree.branches.has(id)
  claim least_kept(tree, staying, id)
    == if tree.branches[id].phase is :running and staying.has(id) {
      max(
        tree.branches[id].size() - total_below(tree, id, each => least_kept(tree, staying, each)),
        0,
      )
    } else {
      0
    }

  least_below_is_a_sum(tree, staying, id, id + 1)
}

// Whether each running branch that stays has its slots in `held`, or has lent them downward.
spec fn covers(tree: Tree, staying: Set<Id>, held: fn(Id) -> Int) -> Bool {
  every id, branch in tree.branches {
    held(id) >= 0
      and if branch.phase is :running and staying.has(id) {
        branch.size() <= held(id) + total_below(tree, id, held)
      }
  }
}

// No way of sharing the slots out leaves fewer in a whole part of the tree than `least_kept` does.
proof fn none_keeps_less(tree: Tree, staying: Set<Id>, held: fn(Id) -> Int, part: [Id], from: Int) {
  require covers(tree, staying, held) and is_whole(tree, part)
  require 0 <= from <= tree.last_id + 1
    and every id in part { from <= id and tree.branches.has(id) }
  claim total_in(tree, part, id => least_kept(tree, staying, id)) <= total_in(tree, part, held)
  decreases tree.last_id + 1 - from

  if from > tree.last_id {
    prove part.is_empty()
  } else if not part.has(from) {
    none_keeps_less(tree, staying, held, part, from + 1)
  } else {
    below = part.filter(id => is_below(tree.branches, id, from))
    rest = part.filter(id => id != from and not is_below(tree.branches, id, from))
    prove is_whole(tree, below)
    prove is_whole(tree, rest)
    none_keeps_less(tree, staying, held, below, from + 1)
    none_keeps_less(tree, staying, held, rest, from + 1)
    keeps_the_rest(tree, staying, from)
    split_at(tree, part, from, below, rest, held)
    split_at(tree, part, from, below, rest, id => least_kept(tree, staying, id))
  }
}

proof fn split_at(tree: Tree, part: [Id], top: Id, below: [Id], rest: [Id], held: fn(Id) -> Int) {
  require tree.branches.has(top) and part.has(top)
  require every id, _ in tree.branches {
    below.has(id) == is_below(tree.branches, id, top)
      and (part.has(id) or not below.has(id))
      and rest.has(id) == (part.has(id) and id != top and not below.has(id))
  }

  claim total_in(tree, below, held) == total_below(tree, top, held)
  claim total_in(tree, part, held)
    == held(top) + total_below(tree, top, held) + total_in(tree, rest, held)

  branches.same_terms(tree.branches.keys(), [top], id => if id == top { held(id) } else { 0 })
}

// The ledger is one way of sharing them out.
proof fn never_more_than_exist(tree: Tree, staying: Set<Id>) {
  claim tree.branches.keys().sum(id => least_kept(tree, staying, id)) <= tree.ledger.capacity

  branches.accounts_add_up(tree.branches, tree.ledger)
  none_keeps_less(tree, staying, id => tree.ledger.kept(id), tree.branches.keys(), 0)
}

// What's left for a request is all but what's kept outside its own line of ancestors.
proof fn none_leaves_more(tree: Tree, staying: Set<Id>, held: fn(Id) -> Int, wait: Id) {
  require covers(tree, staying, held) and tree.branches.has(wait)

  spec ids = tree.branches.keys()
  spec lenders = tree.branches[wait].ancestors
  claim tree.ledger.capacity - ids.sum(held) + lenders.sum(held)
    <= room_left(tree, staying, lenders)

  others = ids.filter(id => not lenders.has(id))
  none_keeps_less(tree, staying, held, others, 0)
  branches.ancestors_differ(tree, wait)
  split_off(tree, lenders, others, held)
  split_off(tree, lenders, others, id => least_kept(tree, staying, id))
}

// A request has at least as much room if only some of the same running branches stay.
pub proof fn fewer_leave_more(tree: Tree, fewer: Set<Id>, more: Set<Id>, wait: Id) {
  require tree.branches.has(wait)
  require every id in fewer { more.has(id) or tree.branches.get(id)?.phase != :running }

  spec lenders = tree.branches[wait].ancestors
  claim room_left(tree, more, lenders) <= room_left(tree, fewer, lenders)

  none_leaves_more(tree, fewer, id => least_kept(tree, more, id), wait)
}

// So has a job.
pub proof fn fewer_leave_a_job_more(tree: Tree, fewer: Set<Id>, more: Set<Id>, job: Id) {
  require every id in fewer { more.has(id) }
  claim left_by_others(tree, more, job) <= left_by_others(tree, fewer, job)

  ids = tree.branches.keys()
  others = ids.filter(id => tree.branches.get(id)?.job() != job)
  prove every _, branch in tree.branches {
    every ancestor in branch.ancestors { tree.branches[ancestor].job() == branch.job() }
  }

  prove is_whole(tree, others)
  prove covers(tree, fewer, id => least_kept(tree, more, id)) by { least_covers(tree, more) }
  none_keeps_less(tree, fewer, id => least_kept(tree, more, id), others, 0)
  prove left_by_others(tree, more, job)
    == tree.ledger.capacity - total_in(tree, others, id => least_kept(tree, more, id))
  prove left_by_others(tree, fewer, job)
    == tree.ledger.capacity - total_in(tree, others, id => least_kept(tree, fewer, id))
}

proof fn least_covers(tree: Tree, staying: Set<Id>) {
  claim covers(tree, staying, id => least_kept(tree, staying, id))

  prove every id, branch in tree.branches {
    if branch.phase is :running and staying.has(id) {
      branch.size()
        <= least_kept(tree, staying, id)
          + total_below(tree, id, each => least_kept(tree, staying, each))
    }
  } by {
    keeps_the_rest(tree, staying, id)
  }
}

// A request has the whole machine if only its own ancestors stay.
pub proof fn all_is_left(tree: Tree, staying: Set<Id>, wait: Id) {
  require tree.branches.has(wait)

  spec lenders = tree.branches[wait].ancestors

  require every id, branch in tree.branches {
    if staying.has(id) and branch.phase is :running { lenders.has(id) }
  }

  claim room_left(tree, staying, lenders) == tree.ledger.capacity

  branches.same_terms(tree.branches.keys(), lenders, id => least_kept(tree, staying, id))
}

// A request gains room when a branch goes whose slots wouldn't just go back to another in its way.
pub proof fn top_makes_room(tree: Tree, staying: Set<Id>, rest: Set<Id>, top: Id, wait: Id) {
  require tree.branches.has(wait) and tree.branches.has(top)

  spec lenders = tree.branches[wait].ancestors

  require staying.has(top) and tree.branches[top].phase is :running and not lenders.has(top)
  require every id in tree.branches[top].ancestors {
    lenders.has(id) or not staying.has(id) or tree.branches[id].phase is not :running
  }

  require every id in rest {
    staying.has(id) and id != top and not is_below(tree.branches, id, top)
  }

  claim room_left(tree, rest, lenders) > room_left(tree, staying, lenders)

  ids = tree.branches.keys()
  prove every id, branch in tree.branches {
    if branch.phase is :running and rest.has(id) {
      branch.size()
        <= held_without(tree, staying, top, wait, id)
          + total_below(tree, id, each => held_without(tree, staying, top, wait, each))
    }
  } by {
    if not is_below(tree.branches, wait, id) {
      prove every other, _ in tree.branches {
        if is_below(tree.branches, other, id) {
          held_without(tree, staying, top, wait, other) == least_kept(tree, staying, other)
        }
      }

      prove total_below(tree, id, each => held_without(tree, staying, top, wait, each))
        == total_below(tree, id, each => least_kept(tree, staying, each))
    }
  }

  none_leaves_more(tree, rest, id => held_without(tree, staying, top, wait, id), wait)
  others = ids.filter(id => not is_below(tree.branches, wait, id))
  branches.ancestors_differ(tree, wait)
  split_off(tree, lenders, others, id => held_without(tree, staying, top, wait, id))
  split_off(tree, lenders, others, id => least_kept(tree, staying, id))
  below = ids.filter(id => is_below(tree.branches, id, top))
  outside = others.filter(id => id != top and not is_below(tree.branches, id, top))
  prove every id in lenders { not is_below(tree.branches, id, top) }
  split_at(tree, others, top, below, outside, id => least_kept(tree, staying, id))
  prove total_in(tree, others, id => held_without(tree, staying, top, wait, id))
    == total_in(tree, outside, id => least_kept(tree, staying, id))
}

// A way of sharing the slots out once `top` has gone.
spec fn held_without(tree: Tree, staying: Set<Id>, top: Id, wait: Id, id: Id) -> Int {
  claim result >= 0

  if id == top or is_below(tree.branches, id, top) { return 0 }
  if is_below(tree.branches, wait, id) {
    tree.ledger.granted(id) else 0
  } else {
    least_kept(tree, staying, id)
  }
}

proof fn split_off(tree: Tree, some_ids: [Id], others: [Id], held: fn(Id) -> Int) {
  require has_no_repeats(some_ids) and every id in some_ids { tree.branches.has(id) }
  require every id, _ in tree.branches { others.has(id) == not some_ids.has(id) }
  claim tree.branches.keys().sum(held) == some_ids.sum(held) + total_in(tree, others, held)

  branches.same_terms(tree.branches.keys(), some_ids, id => if some_ids.has(id) {
    held(id)
  } else {
    0
  })
}

proof fn some_of_the_values(kept: Map<Id, Size>, ids: [Id]) {
  require has_no_repeats(ids)
  claim ids.sum(id => kept.get(id) else 0) <= kept.values().sum()

  branches.same_terms(ids, kept.keys(), id => if ids.has(id) { kept.get(id) else 0 } else { 0 })
}
