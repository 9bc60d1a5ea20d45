// Finds branches that can never go on, and chooses which to stop.
//
// Time plays no part here. Anything that isn't blocked is assumed to finish and give its slots
// back, however long that takes, and so is anything that could then be granted. What's left is
// stuck.
import ./branches { Branch, Tree }
import ./holdings { Holdings }
import ./ledger { Id }

pub data Deadlock {
  stuck: Set<Id>,
  holders: List<Id>,  // those whose slots another is waiting for, least work first
  victim: Id,
}

// `blocked` has the branches whose processes are all waiting on their descendants.
pub fn find(tree: Tree, blocked: Set<Id>, work: Map<Id, Duration>) -> Deadlock? {
  claim if result is some(found) { found.stuck.has(found.victim) }

  // Nothing that could still be working is stopped, whether it's the victim or below it.
  claim if result is some(found) {
    every id, branch in tree.branches {
      if id == found.victim or branch.ancestors.has(found.victim) {
        branch.phase is :waiting or blocked.has(id)
      }
    }
  }

  // Every request there is larger than the room that the stuck branches leave it.
  claim if result is some(found) {
    every id, branch in tree.branches {
      if found.stuck.has(id) and branch.phase is :waiting {
        Holdings.of(tree, found.stuck).room(branch.ancestors) < branch.request.size
      }
    }
  }

  if blocked.is_empty() { return none }
  stuck = stuck_among(tree, suspects(tree, blocked))
  if stuck.is_empty() { return none }

  // Of two with equal work, the younger has less to lose.
  holders = holders_in(tree, stuck).sorted_by(id => (work[id], -id))
  Deadlock { stuck, holders, victim: holders[cheapest_needed(tree, stuck, holders)] }
}

// The waiting requests, and their blocked ancestors.
fn suspects(tree: Tree, blocked: Set<Id>) -> Set<Id> {
  claim every id, branch in tree.branches {
    if result.has(id) { branch.phase is :waiting or blocked.has(id) }
  }

  waits = tree.branches.keys().filter(id => tree.branches[id].wants_slots())
  above = waits.flat_map(id => tree.branches[id].ancestors)
  Set.of(waits + above.filter(id => blocked.has(id)))
}

// Drops each suspect that could make progress, until none of the rest can.
fn stuck_among(tree: Tree, take suspects: Set<Id>) -> Set<Id> {
  claim every id in result { (old suspects).has(id) }
  claim every id, branch in tree.branches {
    if branch.ancestors.any(ancestor => result.has(ancestor)) { result.has(id) }
  }

  claim every id, branch in tree.branches {
    if result.has(id) and branch.phase is :waiting {
      Holdings.of(tree, result).room(branch.ancestors) < branch.request.size
    }
  }

  loop {
    holdings = Holdings.of(tree, suspects)
    moving = tree.branches.keys().filter(id => shows_progress(tree, id, suspects, holdings))
    if moving.is_empty() { return suspects }

    // When a branch ends, its parent may wake and do anything, such as cancel its other requests.
    freed = Set.of(moving.flat_map(id => tree.branches[id].path()))
    suspects.retain(id => not freed.has(id))
  }
}

// Whether this is a suspect that could be granted, or something else that's going on below one.
fn shows_progress(tree: Tree, id: Id, suspects: Set<Id>, holdings: Holdings) -> Bool {
  branch = tree.branches[id]
  if not suspects.has(id) {
    return branch.ancestors.any(ancestor => suspects.has(ancestor))
  }

  branch.phase is :waiting and holdings.room(branch.ancestors) >= branch.request.size
}

// What's left of `stuck` after stopping `victims` and everything below them.
fn without(tree: Tree, stuck: Set<Id>, victims: [Id]) -> Set<Id> {
  gone = Set.of(victims)
  stuck.filter(id => not tree.branches[id].path().any(step => gone.has(step)))
}

// The stuck branches whose end would leave more room for a request outside them. That leaves out
// one whose slots would only go back to a parent that's stuck too.
fn holders_in(tree: Tree, stuck: Set<Id>) -> List<Id> {
  claim every id in result { stuck.has(id) }

  now = Holdings.of(tree, stuck)
  stuck.keys()
    .filter(id => tree.branches[id].phase is :running and makes_room(tree, stuck, now, id))
}

fn makes_room(tree: Tree, stuck: Set<Id>, now: Holdings, holder: Id) -> Bool {
  rest = without(tree, stuck, [holder])
  later = Holdings.of(tree, rest)
  rest.any(id => {
    branch = tree.branches[id]
    branch.phase is :waiting and later.room(branch.ancestors) > now.room(branch.ancestors)
  })
}

// Takes holders from the cheapest up until stopping them all would end the deadlock, and then
// spares the cheap ones whose stop would be for nothing. Returns the position of the first that's
// needed. If it isn't enough by itself, the next round finds what remains of the deadlock.
fn cheapest_needed(tree: Tree, stuck: Set<Id>, holders: [Id]) -> Size {
  var end = 1
  while not is_enough(tree, stuck, holders[..end]) { end += 1 }
  var first: Size = 0
  while is_enough(tree, stuck, holders[first + 1..end]) { first += 1 }
  first
}

fn is_enough(tree: Tree, stuck: Set<Id>, victims: [Id]) -> Bool {
  stuck_among(tree, without(tree, stuck, victims)).is_empty()
}
