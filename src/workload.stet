// Sums up what each job holds, and which branches are working and which are waiting.
import ./activity { Effort }
import ./branches { Branch, Tree }
import ./ledger { Id }

// A job's effort is that of its busiest branch.
pub data Job { held: Int = 0, effort: Effort = :waiting }

pub type Workload {
  pub readonly jobs: Map<Id, Job> = Map(),
  // The branches that have a request waiting below them. They may be at work all the same.
  pub readonly waiting_parents: Set<Id> = Set(),
  // Those of them that may be unable to finish without it. A solver that's computing isn't one.
  // But it may be spinning while it waits, so it is if it has children running, or if its job has
  // been passed over for long.
  pub readonly held_up: Set<Id> = Set(),
  // Each branch's oldest child that's a waiting parent.
  first_waiting_child: Map<Id, Id> = Map(),
  // Whether a branch is running with no request waiting below it, and so will finish by itself.
  has_plain_work: Bool = false,
  // The ancestors of the waiting parents that may be at work.
  above_work: Set<Id> = Set(),
}

pub fn Workload.of(
  tree: Tree,
  efforts: Map<Id, Effort>,
  is_passed_over: fn(Id) -> Bool,
) -> Workload {
  var load = Workload {}
  launchers = Set.of(tree.ledger.accounts.keys().filter_map(id => tree.branches[id].parent()))
  for _, branch in tree.branches {
    if not branch.wants_slots() { continue }
    parent = branch.parent() else continue
    load.waiting_parents.extend(branch.ancestors)
    if efforts[parent] is not :computing or launchers.has(parent) or is_passed_over(branch.job()) {
      load.held_up.extend(branch.ancestors)
    }
  }

  for _, branch in tree.branches { load.add(branch, tree.ledger.kept(branch.id), efforts) }
  load
}

fn Workload.add(edit self, branch: Branch, kept: Size, efforts: Map<Id, Effort>) {
  is_plain = not @waiting_parents.has(branch.id)
  if not is_plain and branch.parent() is some(parent) {
    _ = @first_waiting_child.get_or_insert(parent, branch.id)
  }

  edit job = @jobs.get_or_insert(branch.job(), Job {})
  if branch.phase is not :running { return }
  effort: Effort = if is_plain { :computing } else { efforts[branch.id] }
  job.held += kept
  if Int(effort) > Int(job.effort) { job.effort = effort }
  if is_plain {
    @has_plain_work = true
  } else if effort is not :waiting {
    @above_work.extend(branch.ancestors)
  }
}

// Whether a request would begin another branch beside an earlier one that's still waiting.
pub fn Workload.is_additional(self, wait: Branch) -> Bool {
  wait.parent() is some(parent) and @first_waiting_child.get(parent) is some(id) and id < wait.id
}

// Whether holding a request back could stall the machine. If every running branch has a request
// waiting, it may be that none can finish until one is granted. But granting this one frees nothing
// while its parent has another branch that may be at work, since the parent has to wait for that.
pub fn Workload.may_stall_without(self, wait: Branch) -> Bool {
  not @has_plain_work and not (wait.parent() is some(parent) and @above_work.has(parent))
}
