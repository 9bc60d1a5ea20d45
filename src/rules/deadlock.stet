// The terms in which the claims about deadlocks are stated.
part of deadlock

// Whether nothing else is going on below these branches, and each request among them is larger than
// the room that they leave it. One that's `tied` is only stuck along with its parent.
pub spec fn is_stuck(tree: Tree, tied: Set<Id>, ids: Set<Id>) -> Bool {
  opaque
  (every id in ids { tree.branches.has(id) }) and every id, branch in tree.branches {
    if ids.has(id) {
      (not branch.is_in_line() or room_left(tree, ids, branch.ancestors) < branch.size())
        and (not tied.has(id) or (branch.parent() is some(parent) and ids.has(parent)))
    } else {
      every ancestor in branch.ancestors { not ids.has(ancestor) }
    }
  }
}

pub spec fn has_wait_within(tree: Tree, top: Id) -> Bool {
  any _, wait in tree.branches { wait.wants_slots() and wait.is_within(top) }
}

pub spec fn is_suspect(tree: Tree, tied: Set<Id>, blocked: Set<Id>, id: Id) -> Bool {
  tree.branches.get(id) is some(branch)
    and (branch.wants_slots() or (blocked.has(id) and (has_wait_within(tree, id) or tied.has(id))))
}

pub spec fn is_deadlock(tree: Tree, tied: Set<Id>, blocked: Set<Id>, ids: Set<Id>) -> Bool {
  not ids.is_empty()
    and is_stuck(tree, tied, ids)
    and every id in ids { is_suspect(tree, tied, blocked, id) }
}

// Whether a stuck branch has a part in the deadlock, and isn't just a request that's queued behind
// it.
pub spec fn is_cause(tree: Tree, stuck: Set<Id>, id: Id) -> Bool {
  stuck.has(id)
    and tree.branches.get(id) is some(branch)
    and (branch.phase is not :waiting or any ancestor in branch.ancestors { stuck.has(ancestor) })
}

// Those are enough to justify a stop, since they'd be deadlocked without the others.
pub proof fn causes_are_enough(
  tree: Tree,
  tied: Set<Id>,
  blocked: Set<Id>,
  stuck: Set<Id>,
  causes: Set<Id>,
) {
  require is_deadlock(tree, tied, blocked, stuck)
  require every id: Id { causes.has(id) == is_cause(tree, stuck, id) }
  claim is_deadlock(tree, tied, blocked, causes)

  prove every id in causes {
    room_left(tree, causes, tree.branches[id].ancestors)
      <= room_left(tree, stuck, tree.branches[id].ancestors)
  } by {
    holdings.fewer_leave_more(tree, stuck, causes, id)
  }

  prove is_stuck(tree, tied, causes)

  if causes.is_empty() { holdings.all_is_left(tree, stuck, stuck.keys()[0]) }
}

pub spec fn would_be_stopped(tree: Tree, id: Id, victims: [Id]) -> Bool {
  tree.branches.get(id) is some(branch) and any victim in victims { branch.is_within(victim) }
}

// Whether nothing would be left stuck, after stopping `victims` and everything below them.
pub spec fn would_end(tree: Tree, tied: Set<Id>, stuck: Set<Id>, victims: [Id]) -> Bool {
  opaque
  every ids: Set<Id> {
    if is_stuck_within(tree, tied, ids, stuck) and not ids.is_empty() {
      any id in ids { would_be_stopped(tree, id, victims) }
    }
  }
}

// Whether stopping `hoarder` would leave more room for a stuck request outside it.
pub spec fn is_hoarder(tree: Tree, stuck: Set<Id>, hoarder: Id) -> Bool {
  opaque
  stuck.has(hoarder) and tree.branches.get(hoarder)?.phase == :running and every rest: Set<Id> {
    if is_rest(tree, stuck, [hoarder], rest) {
      any id in rest { gains_room(tree, stuck, rest, id) }
    }
  }
}

// Whether `id` is a hoarder that isn't a stage, or is the nearest branch above one that is.
pub spec fn is_candidate(tree: Tree, stages: Set<Id>, stuck: Set<Id>, id: Id) -> Bool {
  stuck.has(id) and any hoarder in stuck {
    is_hoarder(tree, stuck, hoarder)
      and tree.branches.get(hoarder) is some(branch)
      and whole_around(branch, stages) == id
  }
}

// Whether `victims` would end the deadlock, and none of them could be spared even if every
// candidate with less work were stopped in its place.
pub spec fn is_cheapest_way(
  tree: Tree,
  tied: Set<Id>,
  stuck: Set<Id>,
  candidates: [Id],
  victims: [Id],
) -> Bool {
  would_end(tree, tied, stuck, victims)
    and (every victim in victims { candidates.has(victim) })
    and every at, candidate in candidates {
      if victims.has(candidate) {
        not would_end(tree, tied, stuck, candidates[..at] + victims.filter(id => id != candidate))
      }
    }
}

// Whether `a` has less to lose than `b`. Of two with equal work, the younger does.
pub spec fn loses_less(work: Map<Id, Duration>, a: Id, b: Id) -> Bool {
  work.get(a) is some(first)
    and work.get(b) is some(second)
    and (first < second or (first == second and a > b))
}
