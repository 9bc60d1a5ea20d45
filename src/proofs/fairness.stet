part of fairness

proof fn ranks_are_fair(turns: Turns, tree: Tree, idle: Set<Id>, efforts: Map<Id, Effort>, id: Id) {
  require every other: Id {
    if is_wait(tree, other) and turns.rank(tree, efforts, other) < turns.rank(tree, efforts, id) {
      any first: Id {
        is_short(tree, idle, first)
          and turns.rank(tree, efforts, first) <= turns.rank(tree, efforts, other)
      }
    }
  }

  claim is_fair(tree, idle, efforts, id)

  prove every other: Id {
    turns.rank(tree, efforts, other) <= share(tree, job_of(tree, other))
      and if makes_effort(tree, efforts, job_of(tree, other), :computing) {
        turns.rank(tree, efforts, other) == share(tree, job_of(tree, other))
      }
  } by {
    unfold turns.rank(tree, efforts, other)
  }
}
