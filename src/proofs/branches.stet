part of branches

// If no branch that stays has lost its parent, none has lost an ancestor.
proof fn ancestors_stay(branches: Map<Id, Branch>, last_id: Int, gone: Set<Id>, id: Id) {
  require is_forest(branches, last_id) and branches.has(id) and not gone.has(id)
  require every other, branch in branches {
    gone.has(other) or if branch.parent() is some(parent) { not gone.has(parent) }
  }

  claim every ancestor in branches[id].ancestors { not gone.has(ancestor) }
  decreases id

  if branches[id].parent() is some(parent) { ancestors_stay(branches, last_id, gone, parent) }
}
