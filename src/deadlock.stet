// Finds branches that can never go on, and chooses which to stop.
//
// Time plays no part here. Anything that isn't blocked is assumed to finish and give its slots
// back, however long that takes, and so is anything that could then be granted. What's left is
// stuck.
part proofs/deadlock

import ./branches { Branch, Tree, is_below }
import ./holdings { Holdings, room_left }
import ./ledger { Id }

pub data Deadlock {
  stuck: Set<Id>,
  holders: List<Id>,  // those whose slots another is waiting for, least work first
  victim: Id,
}

// Whether nothing else is going on below these branches, and each request among them is larger than
// the room that they leave it.
pub spec fn is_stuck(tree: Tree, ids: Set<Id>) -> Bool {
  opaque
  (every id in ids { tree.branches.has(id) }) and every id, branch in tree.branches {
    if ids.has(id) {
      branch.phase is not :waiting or room_left(tree, ids, branch.ancestors) < branch.request.size
    } else {
      every ancestor in branch.ancestors { not ids.has(ancestor) }
    }
  }
}

pub spec fn has_wait_within(tree: Tree, top: Id) -> Bool {
  any _, wait in tree.branches { wait.wants_slots() and wait.is_within(top) }
}

pub spec fn is_suspect(tree: Tree, blocked: Set<Id>, id: Id) -> Bool {
  tree.branches.get(id) is some(branch)
    and (branch.wants_slots() or (blocked.has(id) and has_wait_within(tree, id)))
}

pub spec fn is_deadlock(tree: Tree, blocked: Set<Id>, ids: Set<Id>) -> Bool {
  not ids.is_empty() and is_stuck(tree, ids) and every id in ids { is_suspect(tree, blocked, id) }
}

// `blocked` has the branches whose processes are all waiting on their descendants.
pub fn find(tree: Tree, blocked: Set<Id>, work: Map<Id, Duration>) -> Deadlock? {
  claim if result is some(found) { found.stuck.has(found.victim) }

  // What it finds is a deadlock, and it misses none.
  claim if result is some(found) { is_deadlock(tree, blocked, found.stuck) }
  claim every ids: Set<Id> {
    if is_deadlock(tree, blocked, ids) { result is some(found) and found.stuck.has_all(ids) }
  }

  // Nothing that could still be working is stopped, whether it's the victim or below it.
  claim if result is some(found) {
    every id, branch in tree.branches {
      if id == found.victim or branch.ancestors.has(found.victim) {
        branch.phase is :waiting or blocked.has(id)
      }
    }
  }

  prove every ids: Set<Id> {
    if is_deadlock(tree, blocked, ids) { not blocked.is_empty() }
  } by {
    someone_holds(tree, blocked, ids)
  }

  if blocked.is_empty() { return none }
  stuck = stuck_among(tree, suspects(tree, blocked))
  if stuck.is_empty() { return none }

  // Of two with equal work, the younger has less to lose.
  holders = holders_in(tree, stuck).sorted_by(id => (work[id], -id))
  needed = cheapest_needed(tree, stuck, holders)

  // If this one isn't enough by itself, the next search finds what remains of the deadlock.
  Deadlock { stuck, holders, victim: needed[0] }
}

// The waiting requests, and their blocked ancestors.
fn suspects(tree: Tree, blocked: Set<Id>) -> Set<Id> {
  claim every id: Id { result.has(id) == is_suspect(tree, blocked, id) }

  waits = tree.branches.keys().filter(id => tree.branches[id].wants_slots())
  lines = with_ancestors(tree, waits)
  prove every id: Id { lines.has(id) == has_wait_within(tree, id) }
  lines.filter(id => tree.branches[id].wants_slots() or blocked.has(id))
}

fn with_ancestors(tree: Tree, ids: [Id]) -> Set<Id> {
  proved require every id in ids { tree.branches.has(id) }
  claim never panics
  claim every top: Id {
    result.has(top) == any id in ids { tree.branches[id].is_within(top) }
  }

  var found = Set<Id>()
  for at, id in ids {
    invariant every top: Id {
      found.has(top) == any other in ids[..at] { tree.branches[other].is_within(top) }
    }

    found.add(id)
    found.extend(tree.branches[id].ancestors)
  }

  found
}

// Drops each suspect that could make progress, until none of the rest can.
fn stuck_among(tree: Tree, take suspects: Set<Id>) -> Set<Id> {
  proved require every id in suspects { tree.branches.has(id) }
  claim never panics
  claim terminates
  claim is_stuck(tree, result) and every id in result { (old suspects).has(id) }

  // It drops nothing that's really stuck.
  claim every ids: Set<Id> {
    if is_stuck_within(tree, ids, old suspects) { is_stuck_within(tree, ids, result) }
  }

  loop {
    invariant every id in suspects { (old suspects).has(id) }
    invariant every ids: Set<Id> {
      if is_stuck_within(tree, ids, old suspects) { is_stuck_within(tree, ids, suspects) }
    }

    decreases suspects.size

    holdings = Holdings.of(tree, suspects)
    moving = tree.branches.keys().filter(id => shows_progress(tree, id, suspects, holdings))
    prove every id, _ in tree.branches { moving.has(id) == can_move(tree, suspects, id) }
    if moving.is_empty() { return suspects }

    // When a branch ends, its parent may wake and do anything, such as cancel its other requests.
    freed = with_ancestors(tree, moving)
    prove every ids: Set<Id> {
      if is_stuck_within(tree, ids, suspects) {
        every id in freed { not ids.has(id) }
      }
    } by {
      stuck_stay_put(tree, ids, suspects)
    }

    prove can_move(tree, suspects, moving[0])
    prove freed.has(moving[0]) and every id in tree.branches[moving[0]].ancestors { freed.has(id) }
    prove any id in suspects { freed.has(id) }
    spec before = suspects
    suspects.retain(id => not freed.has(id))
    prove every id in before { suspects.has(id) == not freed.has(id) }
    prove suspects.size < before.size
  }
}

// Whether this is a suspect that could be granted, or something else that's going on below one.
fn shows_progress(tree: Tree, id: Id, suspects: Set<Id>, holdings: Holdings) -> Bool {
  require tree.branches.has(id)
  claim never panics
  claim if holdings.is_for(tree, suspects) { result == can_move(tree, suspects, id) }

  proof branches.ancestors_differ(tree, id)
  branch = tree.branches[id]
  if not suspects.has(id) {
    return branch.ancestors.any(ancestor => suspects.has(ancestor))
  }

  branch.phase is :waiting and holdings.room(branch.ancestors) >= branch.request.size
}

// What's left of `stuck` after stopping `victims` and everything below them.
fn without(tree: Tree, stuck: Set<Id>, victims: [Id]) -> Set<Id> {
  gone = Set.of(victims)
  stuck.filter(id => not tree.branches[id].path().any(step => gone.has(step)))
}

// The stuck branches whose end would leave more room for a request outside them. That leaves out
// one whose slots would only go back to a parent that's stuck too.
fn holders_in(tree: Tree, stuck: Set<Id>) -> List<Id> {
  claim every id in result { stuck.has(id) }

  now = Holdings.of(tree, stuck)
  stuck.keys()
    .filter(id => tree.branches[id].phase is :running and makes_room(tree, stuck, now, id))
}

fn makes_room(tree: Tree, stuck: Set<Id>, now: Holdings, holder: Id) -> Bool {
  rest = without(tree, stuck, [holder])
  later = Holdings.of(tree, rest)
  rest.any(id => {
    branch = tree.branches[id]
    branch.phase is :waiting and later.room(branch.ancestors) > now.room(branch.ancestors)
  })
}

// Takes holders from the cheapest up until stopping them all would end the deadlock, and then
// spares each that isn't needed, from the dearest down. Returns the rest, cheapest first.
fn cheapest_needed(tree: Tree, stuck: Set<Id>, holders: [Id]) -> List<Id> {
  var end = 1
  while not is_enough(tree, stuck, holders[..end]) { end += 1 }
  var needed = List<Id>()
  for at in reverse 0..end {
    if not is_enough(tree, stuck, holders[..at] + needed) { needed.insert(0, holders[at]) }
  }

  needed
}

fn is_enough(tree: Tree, stuck: Set<Id>, victims: [Id]) -> Bool {
  stuck_among(tree, without(tree, stuck, victims)).is_empty()
}
