// Sums up what each job holds, and whether it has work going on.
import ./activity { Effort }
import ./branches { Branch, Tree }
import ./ledger { Id }

// A job's effort is that of its busiest branch.
pub data Job { held: Int = 0, effort: Effort = :waiting }

pub type Workload {
  pub readonly jobs: Map<Id, Job> = Map(),
  // The branches that have a request waiting below them. They may be at work all the same.
  pub readonly waiting_parents: Set<Id>,
  // Whether a branch is running with no request waiting below it, and so will finish by itself.
  pub readonly has_plain_work: Bool = false,
  // Each branch's oldest child that's a waiting parent.
  first_waiting_child: Map<Id, Id> = Map(),
}

pub fn Workload.of(tree: Tree, efforts: Map<Id, Effort>) -> Workload {
  var waiting_parents = Set<Id>()
  for _, branch in tree.branches {
    if branch.wants_slots() { waiting_parents.extend(branch.ancestors) }
  }

  var load = Workload { waiting_parents }
  for id, branch in tree.branches {
    is_plain = not load.waiting_parents.has(id)
    if not is_plain and branch.parent() is some(parent) {
      _ = load.first_waiting_child.get_or_insert(parent, id)
    }

    edit job = load.jobs.get_or_insert(branch.job(), Job {})
    if branch.phase is not :running { continue }
    effort: Effort = if is_plain { :computing } else { efforts[id] }
    job.held += tree.ledger.kept(id)
    if Int(effort) > Int(job.effort) { job.effort = effort }
    if is_plain { load.has_plain_work = true }
  }

  load
}

// Whether a request would begin another branch beside an earlier one that's still waiting.
pub fn Workload.is_additional(self, wait: Branch) -> Bool {
  wait.parent() is some(parent) and @first_waiting_child.get(parent) is some(id) and id < wait.id
}
