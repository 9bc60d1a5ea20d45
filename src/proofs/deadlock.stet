part of deadlock

spec fn is_stuck_within(tree: Tree, tied: Set<Id>, ids: Set<Id>, suspects: Set<Id>) -> Bool {
  is_stuck(tree, tied, ids) and every id in ids { suspects.has(id) }
}

spec fn can_move(tree: Tree, tied: Set<Id>, suspects: Set<Id>, id: Id) -> Bool {
  tree.branches.get(id) is some(branch)
    and if suspects.has(id) {
      (branch.is_in_line() and room_left(tree, suspects, branch.ancestors) >= branch.size())
        or (tied.has(id) and not (branch.parent() is some(parent) and suspects.has(parent)))
    } else {
      any ancestor in branch.ancestors { suspects.has(ancestor) }
    }
}

// More suspects only leave less room, so nothing moves in a part that's stuck by itself.
proof fn stuck_stay_put(tree: Tree, tied: Set<Id>, ids: Set<Id>, suspects: Set<Id>) {
  require is_stuck_within(tree, tied, ids, suspects)
  claim every id, branch in tree.branches {
    if can_move(tree, tied, suspects, id) {
      every top in ids { not branch.is_within(top) }
    }
  }

  prove every id in ids { not can_move(tree, tied, suspects, id) } by {
    holdings.fewer_leave_more(tree, ids, suspects, id)
  }
}

// Requests alone hold nothing, so they can't be stuck.
proof fn someone_holds(tree: Tree, tied: Set<Id>, blocked: Set<Id>, ids: Set<Id>) {
  require is_deadlock(tree, tied, blocked, ids)
  claim any id in ids { blocked.has(id) }

  first = ids.keys()[0]
  if every id in ids { not blocked.has(id) } { holdings.all_is_left(tree, ids, first) }
}

spec fn is_rest(tree: Tree, stuck: Set<Id>, victims: [Id], rest: Set<Id>) -> Bool {
  every id: Id {
    rest.has(id) == (stuck.has(id) and not would_be_stopped(tree, id, victims))
  }
}

spec fn gains_room(tree: Tree, stuck: Set<Id>, rest: Set<Id>, id: Id) -> Bool {
  tree.branches.get(id) is some(branch)
    and branch.is_in_line()
    and room_left(tree, rest, branch.ancestors) > room_left(tree, stuck, branch.ancestors)
}

// The order of a set's members doesn't matter.
proof fn any_rest_will_do(tree: Tree, stuck: Set<Id>, hoarder: Id, rest: Set<Id>) {
  require stuck.has(hoarder) and tree.branches.get(hoarder)?.phase == :running
  require is_rest(tree, stuck, [hoarder], rest)
  claim is_hoarder(tree, stuck, hoarder) == any id in rest { gains_room(tree, stuck, rest, id) }

  prove every other: Set<Id> {
    if is_rest(tree, stuck, [hoarder], other) {
      every id in rest {
        if gains_room(tree, stuck, rest, id) {
          other.has(id) and gains_room(tree, stuck, other, id)
        }
      }
    }
  } by {
    prove every id in rest {
      if gains_room(tree, stuck, rest, id) { other.has(id) and gains_room(tree, stuck, other, id) }
    } by {
      holdings.fewer_leave_more(tree, other, rest, id)
    }
  }
}

// A stage is only stuck along with the branch that has its whole pipeline.
proof fn whole_is_stuck(tree: Tree, tied: Set<Id>, ids: Set<Id>, id: Id) {
  require is_stuck(tree, tied, ids) and ids.has(id) and tree.branches.has(id)
  claim whole_around(tree.branches[id], tied) is some(whole)
    and ids.has(whole)
    and not tied.has(whole)
    and tree.branches[id].is_within(whole)
  decreases id

  if tied.has(id) and tree.branches[id].parent() is some(parent) {
    whole_is_stuck(tree, tied, ids, parent)
  }
}

// What's stuck has a request in it, which is short of slots that some hoarder has.
proof fn candidates_are_enough(
  tree: Tree,
  tied: Set<Id>,
  blocked: Set<Id>,
  stuck: Set<Id>,
  candidates: [Id],
) {
  require is_deadlock(tree, tied, blocked, stuck)
  require every id: Id { candidates.has(id) == is_candidate(tree, tied, stuck, id) }
  claim would_end(tree, tied, stuck, candidates)

  prove every ids: Set<Id> {
    if is_stuck_within(tree, tied, ids, stuck) and not ids.is_empty() {
      any id in ids { would_be_stopped(tree, id, candidates) }
    }
  } by {
    whole_is_stuck(tree, tied, ids, ids.keys()[0])
    first = whole_around(tree.branches[ids.keys()[0]], tied) else 0
    prove is_suspect(tree, tied, blocked, first) and has_wait_within(tree, first)
    wait = tree.branches.keys()
        .first_where(id => tree.branches[id].wants_slots() and tree.branches[id].is_within(first))
      else 0
    prove ids.has(wait) and tree.branches[wait].is_in_line()
    if ids.keys().first_where(id => is_in_the_way(tree, stuck, id, wait)) is some(other) {
      below_a_hoarder(tree, tied, stuck, candidates, other, wait)
    } else {
      holdings.all_is_left(tree, ids, wait)
    }
  }
}

spec fn is_in_the_way(tree: Tree, stuck: Set<Id>, id: Id, wait: Id) -> Bool {
  stuck.has(id)
    and tree.branches.get(id)?.phase == :running
    and not is_below(tree.branches, wait, id)
}

// The topmost branch that's in a request's way is a hoarder.
proof fn below_a_hoarder(
  tree: Tree,
  tied: Set<Id>,
  stuck: Set<Id>,
  candidates: [Id],
  id: Id,
  wait: Id,
) {
  require stuck.has(wait) and tree.branches.get(wait) is some(request) and request.is_in_line()
  require is_in_the_way(tree, stuck, id, wait) and is_stuck(tree, tied, stuck)
  require every other: Id {
    candidates.has(other) == is_candidate(tree, tied, stuck, other)
  }

  claim would_be_stopped(tree, id, candidates)
  decreases id

  if tree.branches[id].ancestors.first_where(above => is_in_the_way(tree, stuck, above, wait))
      is some(above) {
    below_a_hoarder(tree, tied, stuck, candidates, above, wait)
  } else {
    prove every rest: Set<Id> {
      if is_rest(tree, stuck, [id], rest) { rest.has(wait) and gains_room(tree, stuck, rest, wait) }
    } by {
      holdings.top_makes_room(tree, stuck, rest, id, wait)
    }

    prove is_hoarder(tree, stuck, id)
    whole_is_stuck(tree, tied, stuck, id)
  }
}

proof fn more_victims_do_too(tree: Tree, tied: Set<Id>, stuck: Set<Id>, fewer: [Id], more: [Id]) {
  require every id in fewer { more.has(id) }
  claim if would_end(tree, tied, stuck, fewer) { would_end(tree, tied, stuck, more) }
}

// Whether `needed` has just the candidates from `at` on that can't be spared.
spec fn is_spared_down_to(
  tree: Tree,
  tied: Set<Id>,
  stuck: Set<Id>,
  candidates: [Id],
  needed: [Id],
  at: Int,
) -> Bool {
  0 <= at <= candidates.size
    and would_end(tree, tied, stuck, candidates[..at] + needed)
    and (needed.size == 0 or any i in at..candidates.size {
      candidates[i] == needed[0] and every victim in needed { candidates[i..].has(victim) }
    })
    and every i in at..candidates.size {
      if needed.has(candidates[i]) {
        not would_end(tree, tied, stuck, candidates[..i] + needed.filter(id => id != candidates[i]))
      }
    }
}

proof fn spare_or_keep(
  tree: Tree,
  tied: Set<Id>,
  stuck: Set<Id>,
  candidates: [Id],
  needed: [Id],
  at: Int,
) {
  require has_no_repeats(candidates)
    and 0 <= at
    and is_spared_down_to(tree, tied, stuck, candidates, needed, at + 1)

  spec kept = [candidates[at]] + needed
  claim is_spared_down_to(
    tree,
    tied,
    stuck,
    candidates,
    if would_end(tree, tied, stuck, candidates[..at] + needed) { needed } else { kept },
    at,
  )

  prove every victim in needed { candidates[at + 1..].has(victim) }
  if not would_end(tree, tied, stuck, candidates[..at] + needed) {
    prove every i in at..candidates.size {
      if kept.has(candidates[i]) {
        not would_end(tree, tied, stuck, candidates[..i] + kept.filter(id => id != candidates[i]))
      }
    } by {
      more_victims_do_too(
        tree,
        tied,
        stuck,
        candidates[..i] + kept.filter(id => id != candidates[i]),
        if i == at {
          candidates[..at] + needed
        } else {
          candidates[..i] + needed.filter(id => id != candidates[i])
        },
      )
    }
  }
}

proof fn cheaper_are_not_enough(
  tree: Tree,
  tied: Set<Id>,
  stuck: Set<Id>,
  candidates: [Id],
  victims: [Id],
  cheaper: [Id],
) {
  require is_cheapest_way(tree, tied, stuck, candidates, victims) and victims.size > 0
  require every at, candidate in candidates {
    if candidate == victims[0] {
      every id in cheaper { candidates[..at].has(id) }
    }
  }

  claim not would_end(tree, tied, stuck, cheaper)

  if candidates.find(victims[0]) is some(at) {
    more_victims_do_too(
      tree,
      tied,
      stuck,
      cheaper,
      candidates[..at] + victims.filter(id => id != candidates[at]),
    )
  }
}
