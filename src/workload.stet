// Sums up each job's share, and which branches are working and which are waiting.
part proofs/workload

import ./activity { Effort, has_efforts }
import ./branches { Branch, Tree }
import ./ledger { Id }

// A job's effort is that of its busiest branch. Its share can be more slots than exist.
pub data Job { share: i128 = 0, effort: Effort = :waiting }

pub type Workload {
  pub readonly jobs: Map<Id, Job> = Map(),
  // The branches that have a request waiting below them. They may be at work all the same. A
  // blocked stage counts as one, since it can't end until the rest of its pipeline has had slots.
  pub readonly waiting_parents: Set<Id> = Set(),
  // Those of them that may be unable to finish without it. A solver that's computing isn't one.
  // But it may be spinning while it waits, so it is if it has children running, or if the request
  // has waited for long.
  pub readonly held_up: Set<Id> = Set(),
  // The branches that have a child running.
  launchers: Set<Id> = Set(),
  // Each branch's oldest child that's a waiting parent.
  first_waiting_child: Map<Id, Id> = Map(),
  // Whether a branch is running with no request waiting below it, and so will finish by itself.
  pub readonly has_plain_work: Bool = false,
  // The ancestors of the waiting parents that may be at work.
  above_work: Set<Id> = Set(),
}

// All the slots that a job's branches have, whether they were lent to them or not, and all that
// they're short of.
pub spec fn share(tree: Tree, job: Id) -> Int {
  claim result >= 0

  tree.branches.keys().sum(id => if tree.branches.get(id)?.job() == job {
    tree.ledger.kept(id) + tree.shortage(id)
  } else {
    0
  })
}

pub spec fn is_waiting_parent(tree: Tree, id: Id) -> Bool {
  (tree.stages.blocked.has(id) and tree.branches.has(id))
    or any _, wait in tree.branches { wait.wants_slots() and wait.ancestors.has(id) }
}

// Whether some branch of a job is running with this effort. One with no request waiting is at work.
pub spec fn makes_effort(tree: Tree, efforts: Map<Id, Effort>, job: Id, effort: Effort) -> Bool {
  any id, branch in tree.branches {
    branch.job() == job and branch.phase is :running and effort_of(tree, efforts, id) == effort
  }
}

// Whether some branch is running with no request waiting below it.
pub spec fn will_free_slots(tree: Tree) -> Bool {
  any id, branch in tree.branches { branch.phase is :running and not is_waiting_parent(tree, id) }
}

pub spec fn effort_of(tree: Tree, efforts: Map<Id, Effort>, id: Id) -> Effort {
  if tree.stages.blocked.has(id) { return :waiting }
  if is_waiting_parent(tree, id) { efforts.get(id) else :computing } else { :computing }
}

pub spec fn is_beside_a_wait(tree: Tree, wait: Branch) -> Bool {
  wait.parent() is some(parent) and any id, branch in tree.branches {
    id < wait.id and branch.parent() == parent and is_waiting_parent(tree, id)
  }
}

pub spec fn Workload.is_for(self, tree: Tree, efforts: Map<Id, Effort>) -> Bool {
  opaque
  (every id: Id { @waiting_parents.has(id) == is_waiting_parent(tree, id) })
    and @waiting_parents.has_all(@held_up)
    and @has_plain_work == will_free_slots(tree)
    and (every _, branch in tree.branches {
      @jobs.has(branch.job()) and @is_additional(branch) == is_beside_a_wait(tree, branch)
    })
    and every id, job in @jobs {
      job.share == share(tree, id)
        and job.effort
          == if makes_effort(tree, efforts, id, :computing) {
            :computing
          } else if makes_effort(tree, efforts, id, :quiet) {
            :quiet
          } else {
            :waiting
          }
    }
}

pub fn Workload.of(
  tree: Tree,
  efforts: Map<Id, Effort>,
  has_waited_long: fn(Branch) -> Bool,
) -> Workload {
  proved require has_efforts(tree, efforts)
  claim never panics
  claim result.is_for(tree, efforts)

  ids = tree.branches.keys()
  running = tree.ledger.accounts.keys()
  prove every id in running { tree.branches.has(id) }
  launchers = Set.of(running.filter_map(id => tree.branches[id].parent()))
  stages = tree.stages.blocked.filter(id => tree.branches.has(id))
  var load = Workload { launchers, waiting_parents: stages, held_up: stages }
  for at, id in ids {
    invariant load.jobs.is_empty()
      and load.first_waiting_child.is_empty()
      and not load.has_plain_work
    invariant load.waiting_parents.has_all(load.held_up)
    invariant every top: Id {
      load.waiting_parents.has(top)
        == ((tree.stages.blocked.has(top) and tree.branches.has(top)) or any other in ids[..at] {
          tree.branches[other].wants_slots() and tree.branches[other].ancestors.has(top)
        })
    }

    branch = tree.branches[id]
    if not branch.wants_slots() { continue }
    parent = branch.parent() else continue
    load.waiting_parents.extend(branch.ancestors)
    if efforts[parent] is not :computing or launchers.has(parent) or has_waited_long(branch) {
      load.held_up.extend(branch.ancestors)
    }
  }

  prove every id: Id { load.waiting_parents.has(id) == is_waiting_parent(tree, id) }
  for at, id in ids {
    invariant every top: Id {
      load.waiting_parents.has(top) == is_waiting_parent(tree, top)
    }

    invariant load.waiting_parents.has_all(load.held_up)
    invariant every _, job in load.jobs { 0 <= job.share <= at * (1 << 56) }
    invariant has_shares(load.jobs, tree, ids[..at])
    invariant has_job_efforts(load.jobs, tree, efforts, ids[..at])
    invariant has_first_children(load.first_waiting_child, tree, ids[..at])
    invariant load.has_plain_work == any other in ids[..at] {
      tree.branches[other].phase is :running and not is_waiting_parent(tree, other)
    }

    prove every job: Id {
      held_among(tree, job, ids[..at + 1])
        == held_among(tree, job, ids[..at])
          + if tree.branches[id].job() == job {
            tree.ledger.kept(id) + tree.shortage(id)
          } else {
            0
          }
    }

    prove if is_waiting_parent(tree, id) { tree.stages.blocked.has(id) or efforts.has(id) }
    load.add(tree, tree.branches[id], efforts)
  }

  prove ids[..ids.size] == ids
  proof sums_up(load, tree, efforts)
  load
}

inline fn Workload.add(edit self, tree: Tree, branch: Branch, efforts: Map<Id, Effort>) {
  is_plain = not @waiting_parents.has(branch.id)
  if not is_plain and branch.parent() is some(parent) {
    _ = @first_waiting_child.get_or_insert(parent, branch.id)
  }

  edit job = @jobs.get_or_insert(branch.job(), Job {})
  if branch.phase is not :running { return }
  effort: Effort = if is_plain {
    :computing
  } else if tree.stages.blocked.has(branch.id) {
    :waiting
  } else {
    efforts[branch.id]
  }

  job.share += tree.ledger.kept(branch.id) + tree.shortage(branch.id)
  if Int(effort) > Int(job.effort) { job.effort = effort }
  if is_plain {
    @has_plain_work = true
  } else if effort is not :waiting {
    @above_work.extend(branch.ancestors)
  }
}

// Whether a request would begin another branch beside an earlier one that's still waiting.
pub fn Workload.is_additional(self, wait: Branch) -> Bool {
  wait.parent() is some(parent) and @first_waiting_child.get(parent) is some(id) and id < wait.id
}

pub fn Workload.has_running_sibling(self, wait: Branch) -> Bool {
  wait.parent() is some(parent) and @launchers.has(parent)
}

// Whether holding a request back could stall the machine. If every running branch has a request
// waiting, it may be that none can finish until one is granted. But granting this one frees nothing
// while its parent has another branch that may be at work, since the parent has to wait for that.
// A paused branch is let through even so, since it may be hiding a deadlock.
pub fn Workload.may_stall_without(self, wait: Branch) -> Bool {
  is_futile = wait.phase is :waiting and wait.parent() is some(parent) and @above_work.has(parent)
  not @has_plain_work and not is_futile
}
