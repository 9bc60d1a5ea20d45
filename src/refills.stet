// Which parent that's short is given a slot next, in place of one that it has lent.
part of fairness

// The slot comes from an idle ancestor, or else it's a free one.
data Refill { parent: Id, lender: Id? }

// Returns none if there's no slot for any of them, or if it's a request's turn first.
fn Turns.next_refill(self, tree: Tree, idle: Set<Id>, efforts: Map<Id, Effort>) -> Refill? {
  proved require has_efforts(tree, efforts)
  claim never panics
  claim if result is some(refill) { tree.can_refill(refill.parent, refill.lender) }
  claim if result is some(refill) and refill.lender is some(id) { idle.has(id) }
  claim every id: Id {
    if result is none and tree.shortage(id) > 0 and tree.ledger.free > 0 {
      any other: Id { is_wait(tree, other) }
    }
  }

  claim if result is some(refill) and refill.lender is none {
    is_fair_refill(tree, idle, refill.parent)
  }

  parents = tree.branches.keys().filter(id => tree.shortage(id) > 0)
  if parents.is_empty() { return none }
  review = @review(tree, idle, efforts)
  if review.verdicts.any(
    ((id, verdict)) => verdict is :go and tree.branches[id].pausing.is_favored
  ) {
    return none
  }

  for parent in parents {
    lender = tree.branches[parent].ancestors.first_where(id => {
      idle.has(id) and tree.can_spare(id) and not review.reservations.on_lenders.has(id)
    })

    if lender is some(id) { return Refill { parent, lender: id } }
  }

  if tree.ledger.free == 0 { return none }
  load = @workload(tree, efforts)
  parent = try parents.min_by(id => @standing_of_job(tree.branches[id].job(), load))
  standing = @standing_of_job(tree.branches[parent].job(), load)
  prove standing.0 == share(tree, job_of(tree, parent))
  prove every id in parents { share(tree, job_of(tree, id)) >= standing.0 }
  prove every id: Id {
    if tree.shortage(id) > 0 { parents.has(id) }
  }

  for at, (id, verdict) in review.verdicts {
    invariant at == 0
      or review.verdicts[0].1 is not :go
      or @rank(tree, efforts, review.verdicts[0].0) >= standing.0

    if verdict is not :go and not review.reservations.saves_for(id) { continue }
    its_standing = (@counted_share(tree, id, efforts, load), @last_turn(tree.branches[id]))
    if its_standing < standing or @saved_for == id { return none }

    // This one is about to take a free slot, so that isn't being saved from the parent either.
    if verdict is :go and tree.loans_for(id, idle) < tree.branches[id].size() { break }
  }

  prove every id: Id { @rank(tree, efforts, id) <= share(tree, job_of(tree, id)) } by {
    unfold @rank(tree, efforts, id)
  }

  prove review.verdicts.is_empty()
    or review.verdicts[0].1 is not :go
    or @rank(tree, efforts, review.verdicts[0].0) >= standing.0
  Refill { parent, lender: none }
}

fn Turns.standing_of_job(self, job: Id, load: Workload) -> (i128, Size) {
  (load.jobs[job].share, @last_by_job.get(job) else 0)
}

// A request that has slots saved for it keeps them, even from a parent that then falls short and
// would rank before it.
fn Turns.note_savings(edit self, tree: Tree, idle: Set<Id>, efforts: Map<Id, Effort>) {
  proved require has_efforts(tree, efforts)
  claim never panics

  @saved_for = none
  if tree.ledger.free == 0 { return }
  review = @review(tree, idle, efforts)
  @saved_for = review.verdicts.first_where(((id, _)) => review.reservations.saves_for(id))?.0
}
