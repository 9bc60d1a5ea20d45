part of fairness

proof fn ranks_are_fair(turns: Turns, tree: Tree, idle: Set<Id>, efforts: Map<Id, Effort>, id: Id) {
  require every other: Id {
    if is_wait(tree, other) and turns.rank(tree, efforts, other) < turns.rank(tree, efforts, id) {
      any first: Id {
        does_not_fit(tree, idle, first)
          and turns.rank(tree, efforts, first) <= turns.rank(tree, efforts, other)
      }
    }
  }

  claim is_fair(tree, idle, efforts, id)

  prove every other: Id {
    turns.rank(tree, efforts, other) <= share(tree, job_of(tree, other))
      and if makes_effort(tree, efforts, job_of(tree, other), :computing)
          and not is_favored(tree, other) {
            turns.rank(tree, efforts, other) == share(tree, job_of(tree, other))
          }
  }
}

spec fn Outlook.is_for(self, tree: Tree) -> Bool {
  (every id in @parents { tree.branches.has(id) }) and every depth, holdings in @by_depth {
    (depth > 0 or holdings.free == tree.ledger.capacity) and any staying: Set<Id> {
      holdings.is_for(tree, staying) and @stays_at(tree, depth, staying)
    }
  }
}

spec fn Outlook.stays_at(self, tree: Tree, depth: Int, staying: Set<Id>) -> Bool {
  every id: Id {
    staying.has(id)
      == (@parents.has(id) and tree.branches.get(id) is some(branch) and branch.depth() < depth)
  }
}

// Whether a request would fit if all these parents stayed.
spec fn Outlook.leaves_room(self, tree: Tree, efforts: Map<Id, Effort>, id: Id) -> Bool {
  wait = tree.branches.get(id) else return false
  willing = wait.ancestors.filter(each => efforts.get(each) != :computing)
  every staying: Set<Id> {
    if @stays_at(tree, @deepest, staying) { wait.size() <= room_left(tree, staying, willing) }
  }
}

spec fn Outlook.is_within(self, other: Outlook) -> Bool {
  @deepest == other.deepest and every id in @parents { other.parents.has(id) }
}

spec fn Outlook.has_all_ensembles(self, tree: Tree, launching: Set<Id>) -> Bool {
  (every id: Id { @parents.has(id) == is_ensemble(tree, launching, id) })
    and every _, branch in tree.branches { branch.depth() < @deepest }
}

spec fn are_outlooks(
  own_job: Outlook,
  other_jobs: Outlook,
  tree: Tree,
  launching: Set<Id>,
) -> Bool {
  own_job.is_for(tree)
    and other_jobs.is_for(tree)
    and other_jobs.is_within(own_job)
    and own_job.has_all_ensembles(tree, launching)
}

spec fn Walk.is_for(self, tree: Tree, launching: Set<Id>) -> Bool {
  are_outlooks(@own_job, @other_jobs, tree, launching) and @reservations.deepest == @own_job.deepest
}

proof fn ensembles_leave_room(
  outlook: Outlook,
  tree: Tree,
  efforts: Map<Id, Effort>,
  launching: Set<Id>,
  id: Id,
) {
  require outlook.is_for(tree) and outlook.has_all_ensembles(tree, launching)
  claim if would_fit_later(tree, efforts, launching, id) { outlook.leaves_room(tree, efforts, id) }
}

// Other jobs are reckoned to keep no more than they would with all their waiting parents.
proof fn others_leave_room(
  own_job: Outlook,
  other_jobs: Outlook,
  tree: Tree,
  efforts: Map<Id, Effort>,
  id: Id,
  staying: Set<Id>,
  needed: Int,
) {
  require other_jobs.is_within(own_job) and own_job.leaves_room(tree, efforts, id)
  require tree.branches.has(id) and other_jobs.stays_at(tree, other_jobs.deepest, staying)

  spec wait = tree.branches[id]
  spec willing = wait.ancestors.filter(each => efforts.get(each) != :computing)

  require any parents: Set<Id> {
    own_job.stays_at(tree, own_job.deepest, parents)
      and needed
        == wait.size()
          + left_by_others(tree, parents, wait.job())
          - room_left(tree, parents, willing)
  }

  claim left_by_others(tree, staying, wait.job()) >= needed

  prove every parents: Set<Id> {
    if own_job.stays_at(tree, own_job.deepest, parents) {
      wait.size() <= room_left(tree, parents, willing)
        and left_by_others(tree, parents, wait.job()) <= left_by_others(tree, staying, wait.job())
    }
  } by {
    holdings.fewer_leave_a_job_more(tree, staying, parents, wait.job())
  }
}

// Whether each reservation is for a request that doesn't fit and `is_earlier`, and could use what
// it holds.
spec fn Reservations.are_owned(
  self,
  tree: Tree,
  idle: Set<Id>,
  is_earlier: fn(Id) -> Bool,
) -> Bool {
  (every lender, held in @on_lenders {
    does_not_fit(tree, idle, held.owner)
      and is_earlier(held.owner)
      and is_sought(tree, idle, lender)
  })
    and (every _, held in @on_jobs {
      does_not_fit(tree, idle, held.owner) and is_earlier(held.owner)
    })
    and (if @on_all_jobs is some(held) {
      does_not_fit(tree, idle, held.owner) and is_earlier(held.owner)
    })
    and if @right_of_way is some(way) {
      does_not_fit(tree, idle, way.owner) and is_earlier(way.owner)
    }
}

spec fn Reservations.are_empty(self) -> Bool {
  @on_lenders.is_empty() and @on_jobs.is_empty() and @on_all_jobs is none and @right_of_way is none
}

spec fn Reservations.is_saving(self, deepest: Int) -> Bool {
  @on_all_jobs is some(held) and held.depth >= deepest
}

// Unless all the free slots are being saved, a job is only kept from them as `may_bar` allows.
spec fn Turns.explains(
  self,
  reservations: Reservations,
  tree: Tree,
  idle: Set<Id>,
  efforts: Map<Id, Effort>,
  deepest: Int,
) -> Bool {
  reservations.is_saving(deepest)
    or ((every job, held in reservations.on_jobs { @may_bar(tree, idle, efforts, held.owner, job) })
      and if reservations.on_all_jobs is some(held) {
        held.depth == 0 and not @is_worth_saving_for(tree, idle, efforts, held.owner)
      })
}

proof fn spare_loans_are_loans(tree: Tree, idle: Set<Id>, id: Id) {
  claim if fits_in_spare_loans(tree, idle, id) { shortfall(tree, id, idle) == 0 }
}
