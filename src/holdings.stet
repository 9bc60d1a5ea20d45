// Looks ahead: how many slots could a request get, once all but some branches have finished?
part proofs/holdings

import ./branches { Tree, has_totals, is_below }
import ./ledger { Id, Ledger, has_no_repeats }

// What the branches that stay would keep, if each lent all that it could to those below it.
pub type Holdings {
  pub readonly free: Size,
  pub readonly kept: Map<Id, Size>,
  by_job: Map<Id, Size> = Map(),
}
  claim @free + @kept.values().sum() <= 1 << 56
  claim every _, held in @by_job { @free + held <= 1 << 56 }

// A running branch that stays keeps just the slots that its descendants don't.
pub spec fn least_kept(tree: Tree, staying: Set<Id>, id: Id) -> Int {
  claim result >= 0
  decreases (max(tree.last_id - id + 1, 0), 0)

  branch = tree.branches.get(id) else return 0
  if branch.phase is not :running or not staying.has(id) { return 0 }
  max(branch.size() - least_below(tree, staying, id, id + 1), 0)
}

// What the descendants of `top` would keep, counting those from `first` on.
spec fn least_below(tree: Tree, staying: Set<Id>, top: Id, first: Int) -> Int {
  decreases (max(tree.last_id - first + 1, 0), 1)

  if not (0 <= first <= tree.last_id) { return 0 }
  own = if is_below(tree.branches, first, top) { least_kept(tree, staying, first) } else { 0 }
  own + least_below(tree, staying, top, first + 1)
}

// The slots that the branches that stay would leave for a request that can borrow from `lenders`.
pub spec fn room_left(tree: Tree, staying: Set<Id>, lenders: [Id]) -> Int {
  tree.ledger.capacity
    - tree.branches.keys().sum(id => least_kept(tree, staying, id))
    + lenders.sum(id => least_kept(tree, staying, id))
}

// The slots that the other jobs' branches that stay would leave for this job.
pub spec fn left_by_others(tree: Tree, staying: Set<Id>, job: Id) -> Int {
  room_left(tree, staying, []) + least_in_job(tree, staying, job, tree.branches.keys())
}

spec fn least_in_job(tree: Tree, staying: Set<Id>, job: Id, ids: [Id]) -> Int {
  ids.sum(id => if tree.branches.get(id)?.job() == job { least_kept(tree, staying, id) } else { 0 })
}

// However the slots are shared out while those branches run, a request can't get more than that.
pub proof fn never_more_room(tree: Tree, staying: Set<Id>, wait: Id, later: Ledger) {
  require tree.branches.has(wait) and later.capacity == tree.ledger.capacity
  require branches.loans_are_below(tree.branches, later)
  require every id, _ in later.accounts { tree.branches.has(id) }
  require every id in staying { later.granted(id) == tree.ledger.granted(id) }

  spec lenders = tree.branches[wait].ancestors
  claim later.free + lenders.sum(id => later.kept(id)) <= room_left(tree, staying, lenders)

  branches.accounts_add_up(tree.branches, later)
  none_leaves_more(tree, staying, id => later.kept(id), wait)
}

pub spec fn Holdings.is_for(self, tree: Tree, staying: Set<Id>) -> Bool {
  @free == room_left(tree, staying, [])
    and (every id: Id { (@kept.get(id) else 0) == least_kept(tree, staying, id) })
    and every job: Id {
      (@by_job.get(job) else 0) == least_in_job(tree, staying, job, tree.branches.keys())
    }
}

pub fn Holdings.of(tree: Tree, staying: Set<Id>) -> Holdings {
  claim never panics
  claim result.is_for(tree, staying)

  var free: Size = tree.ledger.capacity, kept = Map<Id, Size>(), by_job = Map<Id, Size>()
  var kept_below = Map<Id, Int>()
  ids = tree.branches.keys()
  proof never_more_than_exist(tree, staying)
  for at, id in reverse ids {
    invariant has_totals(tree.branches, at, kept_below, each => least_kept(tree, staying, each))
    invariant free + ids[at..].sum(each => least_kept(tree, staying, each)) == tree.ledger.capacity
    invariant free + kept.values().sum() == tree.ledger.capacity
    invariant every _, held in by_job { free + held <= tree.ledger.capacity }
    invariant every job: Id {
      (by_job.get(job) else 0) == least_in_job(tree, staying, job, ids[at..])
    }

    invariant every other, _ in kept { ids[at..].has(other) }
    invariant every other in ids[at..] {
      (kept.get(other) else 0) == least_kept(tree, staying, other)
    }

    proof branches.total_is_complete(
      tree.branches,
      tree.last_id,
      at,
      kept_below,
      each => least_kept(tree, staying, each),
    )
    proof branches.hand_up(
      tree.branches,
      tree.last_id,
      at,
      kept_below,
      each => least_kept(tree, staying, each),
      each => least_kept(tree, staying, each),
    )
    prove every job: Id {
      least_in_job(tree, staying, job, ids[at..])
        == least_in_job(tree, staying, job, ids[at + 1..])
          + if tree.branches[id].job() == job { least_kept(tree, staying, id) } else { 0 }
    }

    branch = tree.branches[id]
    var total = kept_below.get(id) else 0
    if branch.phase is :running and staying.has(id) {
      own = max(branch.size() - total, 0)
      prove own == least_kept(tree, staying, id) by { keeps_the_rest(tree, staying, id) }
      prove ids[at..].sum(each => least_kept(tree, staying, each)) <= tree.ledger.capacity
      kept[id] = own
      by_job.get_or_insert(branch.job(), 0) += own
      free -= own
      total += own
    }

    if branch.parent() is some(parent) { kept_below.get_or_insert(parent, 0) += total }
  }

  Holdings { free, kept, by_job }
}

// The most slots that a request could get, with loans from `lenders`.
pub fn Holdings.room(self, lenders: [Id]) -> Size {
  proved require has_no_repeats(lenders)
  claim never panics
  claim result >= @free
  claim every tree: Tree {
    every staying: Set<Id> {
      if @is_for(tree, staying) { result == room_left(tree, staying, lenders) }
    }
  }

  proof some_of_the_values(@kept, lenders)
  @free + lenders.sum(id => @kept.get(id) else 0)
}

// The slots that other jobs would leave for this one.
pub fn Holdings.left_for(self, job: Id) -> Size {
  claim every tree: Tree {
    every staying: Set<Id> {
      if @is_for(tree, staying) { result == left_by_others(tree, staying, job) }
    }
  }

  @free + (@by_job.get(job) else 0)
}

// The jobs that keep more slots here than in `other`.
pub fn Holdings.jobs_with_more_than(self, other: Holdings) -> List<Id> {
  @by_job.keys().filter(job => @by_job[job] > (other.by_job.get(job) else 0))
}
