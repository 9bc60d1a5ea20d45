// Finds branches that can never go on, and chooses which to stop.
//
// Time plays no part here. Anything that isn't blocked is assumed to finish and give its slots
// back, however long that takes, and so is anything that could then be granted. What's left is
// stuck.
//
// The branch that has a whole pipeline is stopped in the place of one of its stages. So a stage is
// *tied* to its parent: it's only stuck if that is. The loose ones are untied for a second search.
//
// A paused branch is a request like any other. Those below it can't go on without it, nor be
// stopped alone, so they're given here as blocked stages.
part reprieves, rules/deadlock, proofs/deadlock

import ./branches { Branch, Plan, Tree, is_below }
import ./holdings { Holdings, room_left }
import ./ledger { Id, has_no_repeats }
import ./stages { Stages }

pub data Deadlock {
  stuck: Set<Id>,
  tied: Set<Id>,
  candidates: List<Id>,  // those with slots that a stuck request is waiting for, least work first
  victim: Id,
}

// `blocked` has the branches whose processes are all waiting on their descendants, or on the rest
// of their pipelines.
pub fn find(tree: Tree, blocked: Set<Id>, stages: Stages, work: Map<Id, Duration>) -> Deadlock? {
  proved require every id, _ in tree.branches { work.has(id) }
  claim never panics
  claim terminates
  claim if result is some(found) {
    found.stuck.has(found.victim) and found.candidates.has(found.victim)
  }

  // What it finds is a deadlock, and it misses none.
  claim if result is some(found) {
    is_deadlock(tree, found.tied, blocked, found.stuck)
      and every id in stages.all { found.tied.has(id) or stages.loose.has(id) }
  }

  claim every ids: Set<Id> {
    if is_deadlock(tree, stages.all, blocked, ids) {
      result is some(found) and found.stuck.has_all(ids)
    }
  }

  // Nothing that could still be working is stopped, whether it's the victim or below it.
  claim if result is some(found) {
    every id, branch in tree.branches {
      if id == found.victim or branch.ancestors.has(found.victim) {
        branch.is_in_line() or blocked.has(id)
      }
    }
  }

  // No stage is left to take cut-off input for the whole.
  claim if result is some(found) { not stages.all.has(found.victim) }

  // The victim has the least work of those that have to go.
  claim if result is some(found) {
    (every id: Id {
      found.candidates.has(id) == is_candidate(tree, stages.all, found.stuck, id)
    })
      and (every j in 0..found.candidates.size {
        every i in 0..j { loses_less(work, found.candidates[i], found.candidates[j]) }
      })
      and any victims: List<Id> {
        is_cheapest_way(tree, found.tied, found.stuck, found.candidates, victims)
          and victims.has(found.victim)
          and every other in victims { not loses_less(work, other, found.victim) }
      }
  }

  // No work is thrown away if stopping only branches that have done less would end the deadlock.
  claim if result is some(found) {
    not would_end(
      tree,
      found.tied,
      found.stuck,
      found.candidates.filter(id => loses_less(work, id, found.victim)),
    )
  }

  prove every ids: Set<Id> {
    if is_deadlock(tree, stages.all, blocked, ids) { not blocked.is_empty() }
  } by {
    someone_holds(tree, stages.all, blocked, ids)
  }

  if blocked.is_empty() { return none }
  var tied = copy stages.all
  var stuck = stuck_among(tree, tied, suspects(tree, tied, blocked))
  if stuck.is_empty() and not stages.loose.is_empty() {
    tied = stages.all.difference(stages.loose)
    stuck = stuck_among(tree, tied, suspects(tree, tied, blocked))
  }

  if stuck.is_empty() { return none }

  // Of two with equal work, the younger has less to lose.
  candidates = candidates_in(tree, stages.all, stuck).sorted_by(id => (work[id], -id))
  prove every id: Id {
    candidates.has(id) == is_candidate(tree, stages.all, stuck, id)
  }

  prove has_no_repeats(candidates)
  prove every j in 0..candidates.size {
    every i in 0..j { loses_less(work, candidates[i], candidates[j]) }
  }

  // It may be that only stopping a loose stage would help.
  prove if identical(tied, stages.all) { would_end(tree, tied, stuck, candidates) } by {
    candidates_are_enough(tree, tied, blocked, stuck, candidates)
  }

  if not is_enough(tree, tied, stuck, candidates) { return none }
  needed = cheapest_needed(tree, tied, stuck, candidates)
  prove every other in needed { not loses_less(work, other, needed[0]) }
  proof cheaper_are_not_enough(
    tree,
    tied,
    stuck,
    candidates,
    needed,
    candidates.filter(id => loses_less(work, id, needed[0])),
  )

  // If this one isn't enough by itself, the next search finds what remains of the deadlock.
  Deadlock { stuck, tied, candidates, victim: needed[0] }
}

// The waiting requests, their blocked ancestors and the blocked stages.
fn suspects(tree: Tree, tied: Set<Id>, blocked: Set<Id>) -> Set<Id> {
  claim every id: Id { result.has(id) == is_suspect(tree, tied, blocked, id) }

  waits = tree.branches.keys().filter(id => tree.branches[id].wants_slots())
  lines = with_ancestors(tree, waits)
  prove every id: Id { lines.has(id) == has_wait_within(tree, id) }
  Set.of(tree.branches.keys().filter(id => {
    tree.branches[id].wants_slots() or (blocked.has(id) and (lines.has(id) or tied.has(id)))
  }))
}

fn with_ancestors(tree: Tree, ids: [Id]) -> Set<Id> {
  proved require every id in ids { tree.branches.has(id) }
  claim never panics
  claim every top: Id {
    result.has(top) == any id in ids { tree.branches[id].is_within(top) }
  }

  var found = Set<Id>()
  for at, id in ids {
    invariant every top: Id {
      found.has(top) == any other in ids[..at] { tree.branches[other].is_within(top) }
    }

    found.add(id)
    found.extend(tree.branches[id].ancestors)
  }

  found
}

// Drops each suspect that could make progress, until none of the rest can.
fn stuck_among(tree: Tree, tied: Set<Id>, take suspects: Set<Id>) -> Set<Id> {
  proved require every id in suspects { tree.branches.has(id) }
  claim never panics
  claim terminates
  claim is_stuck(tree, tied, result) and every id in result { (old suspects).has(id) }

  // It drops nothing that's really stuck.
  claim every ids: Set<Id> {
    if is_stuck_within(tree, tied, ids, old suspects) { is_stuck_within(tree, tied, ids, result) }
  }

  loop {
    invariant every id in suspects { (old suspects).has(id) }
    invariant every ids: Set<Id> {
      if is_stuck_within(tree, tied, ids, old suspects) {
        is_stuck_within(tree, tied, ids, suspects)
      }
    }

    decreases suspects.size

    holdings = Holdings.of(tree, suspects)
    moving = tree.branches.keys().filter(id => shows_progress(tree, tied, id, suspects, holdings))
    prove every id, _ in tree.branches { moving.has(id) == can_move(tree, tied, suspects, id) }
    if moving.is_empty() { return suspects }

    // When a branch ends, its parent may wake and do anything, such as cancel its other requests.
    freed = with_ancestors(tree, moving)
    prove every ids: Set<Id> {
      if is_stuck_within(tree, tied, ids, suspects) {
        every id in freed { not ids.has(id) }
      }
    } by {
      stuck_stay_put(tree, tied, ids, suspects)
    }

    prove can_move(tree, tied, suspects, moving[0])
    prove freed.has(moving[0]) and every id in tree.branches[moving[0]].ancestors { freed.has(id) }
    prove any id in suspects { freed.has(id) }
    spec before = suspects
    suspects.retain(id => not freed.has(id))
    prove every id in before { suspects.has(id) == not freed.has(id) }
    prove suspects.size < before.size
  }
}

// Whether this is a suspect that could be granted, a stage whose parent isn't a suspect, or
// something else that's going on below a suspect.
fn shows_progress(
  tree: Tree,
  tied: Set<Id>,
  id: Id,
  suspects: Set<Id>,
  holdings: Holdings,
) -> Bool {
  require tree.branches.has(id)
  claim never panics
  claim if holdings.is_for(tree, suspects) { result == can_move(tree, tied, suspects, id) }

  branch = tree.branches[id]
  if not suspects.has(id) {
    return branch.ancestors.any(ancestor => suspects.has(ancestor))
  }

  if tied.has(id) and not (branch.parent() is some(parent) and suspects.has(parent)) { return true }
  branch.is_in_line() and holdings.room(branch.ancestors) >= branch.size()
}

// What's left of `stuck` after stopping `victims` and everything below them.
fn without(tree: Tree, stuck: Set<Id>, victims: [Id]) -> Set<Id> {
  proved require every id in stuck { tree.branches.has(id) }
  claim never panics
  claim is_rest(tree, stuck, victims, result)

  gone = Set.of(victims)
  stuck.filter(
    id => not gone.has(id) and not tree.branches[id].ancestors.any(above => gone.has(above))
  )
}

fn candidates_in(tree: Tree, stages: Set<Id>, stuck: Set<Id>) -> List<Id> {
  proved require every id in stuck { tree.branches.has(id) }
  claim never panics
  claim every id: Id { result.has(id) == is_candidate(tree, stages, stuck, id) }
  claim has_no_repeats(result)

  hoarders = hoarders_in(tree, stuck)
  prove every id in hoarders { stuck.has(id) } by { unfold is_hoarder(tree, stuck, id) }
  var wholes = Set<Id>()
  for at, hoarder in hoarders {
    invariant every id: Id {
      wholes.has(id)
        == (stuck.has(id)
          and any other in hoarders[..at] { whole_around(tree.branches[other], stages) == id })
    }

    if whole_around(tree.branches[hoarder], stages) is some(id) and stuck.has(id) { wholes.add(id) }
  }

  wholes.keys()
}

// The nearest branch that has all of every pipeline that this one is in, which may be itself.
pub fn whole_around(branch: Branch, stages: Set<Id>) -> Id? {
  if not stages.has(branch.id) { return branch.id }
  branch.ancestors.first_where(id => not stages.has(id))
}

// A *hoarder* is a stuck branch whose end would leave more room for a request outside it. That
// leaves out one whose slots would only go back to a parent that's stuck too.
fn hoarders_in(tree: Tree, stuck: Set<Id>) -> List<Id> {
  proved require every id in stuck { tree.branches.has(id) }
  claim never panics
  claim every id: Id { result.has(id) == is_hoarder(tree, stuck, id) }
  claim has_no_repeats(result)

  now = Holdings.of(tree, stuck)
  prove every id: Id {
    if is_hoarder(tree, stuck, id) { stuck.has(id) }
  } by {
    unfold is_hoarder(tree, stuck, id)
  }

  proof branches.filter_has_no_repeats(stuck.keys(), id => is_hoarder(tree, stuck, id))
  stuck.keys().filter(id => makes_room(tree, stuck, now, id))
}

fn makes_room(tree: Tree, stuck: Set<Id>, now: Holdings, hoarder: Id) -> Bool {
  proved require stuck.has(hoarder) and now.is_for(tree, stuck)
  proved require every id in stuck { tree.branches.has(id) }
  claim never panics
  claim result == is_hoarder(tree, stuck, hoarder)

  if tree.branches[hoarder].phase is not :running { return false }
  rest = without(tree, stuck, [hoarder])
  later = Holdings.of(tree, rest)
  proof any_rest_will_do(tree, stuck, hoarder, rest)
  prove every id in rest { has_no_repeats(tree.branches[id].ancestors) } by {
    branches.ancestors_differ(tree, id)
  }

  rest.any(id => {
    branch = tree.branches[id]
    branch.is_in_line() and later.room(branch.ancestors) > now.room(branch.ancestors)
  })
}

// Takes candidates from the cheapest up until stopping them all would end the deadlock, and then
// spares each that isn't needed, from the dearest down. Returns the rest, cheapest first.
fn cheapest_needed(tree: Tree, tied: Set<Id>, stuck: Set<Id>, candidates: [Id]) -> List<Id> {
  proved require is_stuck(tree, tied, stuck) and not stuck.is_empty()
  proved require has_no_repeats(candidates) and would_end(tree, tied, stuck, candidates)
  claim never panics
  claim terminates
  claim is_cheapest_way(tree, tied, stuck, candidates, result)
  claim result.size > 0 and any at, candidate in candidates {
    candidate == result[0] and every victim in result { candidates[at..].has(victim) }
  }

  prove not would_end(tree, tied, stuck, [])
  var end = 1
  while not is_enough(tree, tied, stuck, candidates[..end]) {
    // Stopping them all is enough, so this never runs past the last.
    invariant 1 <= end <= candidates.size
    decreases candidates.size - end

    end += 1
  }

  var needed = List<Id>()
  for at in reverse 0..end {
    // Those that are needed so far are enough, along with the ones that are still to be tried.
    invariant is_spared_down_to(tree, tied, stuck, candidates, needed, at)

    proof spare_or_keep(tree, tied, stuck, candidates, needed, at)
    if not is_enough(tree, tied, stuck, candidates[..at] + needed[..]) {
      needed.insert(0, candidates[at])
    }
  }

  needed
}

fn is_enough(tree: Tree, tied: Set<Id>, stuck: Set<Id>, victims: [Id]) -> Bool {
  proved require every id in stuck { tree.branches.has(id) }
  claim never panics
  claim result == would_end(tree, tied, stuck, victims)

  left = stuck_among(tree, tied, without(tree, stuck, victims))
  prove is_stuck_within(tree, tied, left, stuck)
    and every id in left { not would_be_stopped(tree, id, victims) }
  left.is_empty()
}
