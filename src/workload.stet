// Sums up what each job holds, and whether it has work going on.
import ./activity { Effort }
import ./branches { Tree }
import ./ledger { Id }

// A job's effort is that of its busiest branch.
pub data Job { held: Int = 0, effort: Effort = :waiting }

pub type Workload {
  pub readonly jobs: Map<Id, Job> = Map(),
  // The branches that have a request waiting below them. They may be at work all the same.
  pub readonly waiting_parents: Set<Id>,
  // Whether a branch is running with no request waiting below it, and so will finish by itself.
  pub readonly has_plain_work: Bool = false,
}

pub fn Workload.of(tree: Tree, efforts: Map<Id, Effort>) -> Workload {
  var waiting_parents = Set<Id>()
  for _, branch in tree.branches {
    if branch.wants_slots() { waiting_parents.extend(branch.ancestors) }
  }

  var load = Workload { waiting_parents }
  for id, branch in tree.branches {
    edit job = load.jobs.get_or_insert(branch.job(), Job {})
    if branch.phase is not :running { continue }
    is_plain = not load.waiting_parents.has(id)
    effort: Effort = if is_plain { :computing } else { efforts[id] }
    job.held += tree.ledger.kept(id)
    if Int(effort) > Int(job.effort) { job.effort = effort }
    if is_plain { load.has_plain_work = true }
  }

  load
}
