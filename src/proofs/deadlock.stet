part of deadlock

spec fn is_stuck_within(tree: Tree, ids: Set<Id>, suspects: Set<Id>) -> Bool {
  is_stuck(tree, ids) and every id in ids { suspects.has(id) }
}

spec fn can_move(tree: Tree, suspects: Set<Id>, id: Id) -> Bool {
  tree.branches.get(id) is some(branch)
    and if suspects.has(id) {
      branch.phase is :waiting
        and room_left(tree, suspects, branch.ancestors) >= branch.request.size
    } else {
      any ancestor in branch.ancestors { suspects.has(ancestor) }
    }
}

// More suspects only leave less room, so nothing moves in a part that's stuck by itself.
proof fn stuck_stay_put(tree: Tree, ids: Set<Id>, suspects: Set<Id>) {
  require is_stuck_within(tree, ids, suspects)
  claim every id, branch in tree.branches {
    if can_move(tree, suspects, id) {
      every top in ids { not branch.is_within(top) }
    }
  }

  prove every id in ids { not can_move(tree, suspects, id) } by {
    holdings.fewer_leave_more(tree, ids, suspects, id)
  }
}

// Requests alone hold nothing, so they can't be stuck.
proof fn someone_holds(tree: Tree, blocked: Set<Id>, ids: Set<Id>) {
  require is_deadlock(tree, blocked, ids)
  claim any id in ids { blocked.has(id) }

  first = ids.keys()[0]
  if every id in ids { not blocked.has(id) } { holdings.all_is_left(tree, ids, first) }
}
