// The terms in which the claims about fairness are stated.
part of fairness

// Nothing that a computing job has, or has asked for, gets it ahead of a job that holds fewer
// slots. That takes some other job's request that doesn't fit, or a pause for one of its own.
spec fn is_fair(tree: Tree, idle: Set<Id>, efforts: Map<Id, Effort>, id: Id) -> Bool {
  opaque
  job = job_of(tree, id)
  every other: Id {
    if makes_effort(tree, efforts, job, :computing)
        and not is_favored(tree, id)
        and is_wait(tree, other)
        and share(tree, job_of(tree, other)) < share(tree, job) {
      any first: Id {
        does_not_fit(tree, idle, first)
          and (share(tree, job_of(tree, first)) < share(tree, job)
            or is_favored(tree, first)
            or not makes_effort(tree, efforts, job_of(tree, first), :computing))
      }
    }
  }
}

// Computing beside its descendants doesn't get a job a free slot ahead of one with a smaller share,
// whether that's short too or has a request waiting. That takes a request that doesn't fit.
spec fn is_fair_refill(tree: Tree, idle: Set<Id>, parent: Id) -> Bool {
  every other: Id {
    if share(tree, job_of(tree, other)) < share(tree, job_of(tree, parent)) {
      tree.shortage(other) == 0
        and if is_wait(tree, other) {
          any first: Id { does_not_fit(tree, idle, first) }
        }
    }
  }
}

// Slots are saved up for a request that's worth it, unless it may itself have to wait for one that
// isn't, or for the one that it was paused for.
spec fn Turns.is_saved_for(
  self,
  tree: Tree,
  idle: Set<Id>,
  efforts: Map<Id, Effort>,
  id: Id,
) -> Bool {
  @is_worth_saving_for(tree, idle, efforts, id) and not any first: Id {
    (@may_bar(tree, idle, efforts, first, job_of(tree, id))
        or (does_not_fit(tree, idle, first) and tree.branches[id].is_paused_for(first)))
      and @rank(tree, efforts, first) <= @rank(tree, efforts, id)
  }
}

// A request that needs more than the running solvers to end may hold back its own job, a new job,
// or one whose ensembles have stood in its way.
spec fn Turns.may_bar(
  self,
  tree: Tree,
  idle: Set<Id>,
  efforts: Map<Id, Effort>,
  id: Id,
  job: Id,
) -> Bool {
  does_not_fit(tree, idle, id)
    and not @is_worth_saving_for(tree, idle, efforts, id)
    and (job == job_of(tree, id)
      or is_wait(tree, job)
      or (@obstacles.get(id) is some(obstacles) and obstacles.has(job)))
}

// Whether a request doesn't fit, but would once the running solvers had ended. Those are the
// branches with nothing to wait for, that haven't launched more since a wide request began to wait.
spec fn Turns.is_worth_saving_for(
  self,
  tree: Tree,
  idle: Set<Id>,
  efforts: Map<Id, Effort>,
  id: Id,
) -> Bool {
  does_not_fit(tree, idle, id)
    and will_free_slots(tree)
    and would_fit_later(tree, efforts, @launching, id)
}

spec fn would_fit_later(tree: Tree, efforts: Map<Id, Effort>, launching: Set<Id>, id: Id) -> Bool {
  opaque
  wait = tree.branches.get(id) else return false
  willing = wait.ancestors.filter(each => efforts.get(each) != :computing)
  every parents: Set<Id> {
    if every each: Id { parents.has(each) == is_ensemble(tree, launching, each) } {
      wait.size() <= room_left(tree, parents, willing)
    }
  }
}

spec fn is_ensemble(tree: Tree, launching: Set<Id>, id: Id) -> Bool {
  is_waiting_parent(tree, id) or (launching.has(id) and tree.branches.has(id))
}

// Whether a request's ancestors could lend it all that it needs, from slots that no other is
// waiting to borrow.
spec fn fits_in_spare_loans(tree: Tree, idle: Set<Id>, id: Id) -> Bool {
  opaque
  wait = tree.branches.get(id) else return false
  lenders = wait.ancestors.filter(each => idle.has(each))
  wait.size() <= lenders.sum(each => spare(tree, idle, each))
}

spec fn spare(tree: Tree, idle: Set<Id>, lender: Id) -> Int {
  claim 0 <= result <= tree.ledger.kept(lender)

  if is_sought(tree, idle, lender) { 0 } else { tree.ledger.kept(lender) }
}

// Whether a request that doesn't fit yet could borrow from `lender`.
spec fn is_sought(tree: Tree, idle: Set<Id>, lender: Id) -> Bool {
  any id, wait in tree.branches { does_not_fit(tree, idle, id) and wait.ancestors.has(lender) }
}

// The slots that a request's job is counted as holding. The lowest goes first.
spec fn Turns.rank(self, tree: Tree, efforts: Map<Id, Effort>, id: Id) -> Int {
  opaque
  job = job_of(tree, id)
  has_waited = @quiet_since.get(job) is some(since) and @count - since >= tree.ledger.capacity
  is_at_work = makes_effort(tree, efforts, job, :computing)
    or (makes_effort(tree, efforts, job, :quiet) and not has_waited)
  is_additional = tree.branches.get(id) is some(wait)
    and wait.phase is not :paused
    and is_beside_a_wait(tree, wait)
    and not tree.awaited.has(id)
  if is_favored(tree, id) { return -1 }
  if is_at_work or is_additional { share(tree, job) } else { 0 }
}

spec fn is_favored(tree: Tree, id: Id) -> Bool {
  tree.branches.get(id) is some(wait) and wait.pausing.is_favored
}

spec fn job_of(tree: Tree, id: Id) -> Id { tree.branches.get(id)?.job() else id }

spec fn does_not_fit(tree: Tree, idle: Set<Id>, id: Id) -> Bool {
  is_wait(tree, id) and not fits(tree, id, idle)
}

spec fn is_wait(tree: Tree, id: Id) -> Bool {
  tree.branches.get(id) is some(branch) and branch.wants_slots()
}

spec fn Turns.is_justified(
  self,
  tree: Tree,
  idle: Set<Id>,
  efforts: Map<Id, Effort>,
  id: Id,
  verdict: Verdict,
) -> Bool {
  is_wait(tree, id)
    and (verdict is :go or not fits_in_spare_loans(tree, idle, id))
    and match verdict {
      :go => fits(tree, id, idle)
      :too_few(_) => not fits(tree, id, idle)
      :behind(owner) => fits(tree, id, idle)
        and does_not_fit(tree, idle, owner)
        and @rank(tree, efforts, owner) <= @rank(tree, efforts, id)
    }
}
