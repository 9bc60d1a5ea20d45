part of workload

// These say that each part of a Workload is right for the branches that are `done`.

spec fn held_among(tree: Tree, job: Id, done: [Id]) -> Int {
  done.sum(id => if tree.branches.get(id)?.job() == job {
    tree.ledger.kept(id) + tree.shortage(id)
  } else {
    0
  })
}

spec fn has_shares(jobs: Map<Id, Job>, tree: Tree, done: [Id]) -> Bool {
  (every id in done {
    tree.branches.get(id) is some(branch) and jobs.has(branch.job())
  }) and every job: Id { (jobs.get(job)?.share else 0) == held_among(tree, job, done) }
}

spec fn has_job_efforts(
  jobs: Map<Id, Job>,
  tree: Tree,
  efforts: Map<Id, Effort>,
  done: [Id],
) -> Bool {
  (every id in done {
    if tree.branches.get(id) is some(branch) and branch.phase is :running {
      jobs.get(branch.job()) is some(job) and Int(job.effort) >= Int(effort_of(tree, efforts, id))
    }
  })
    and every id, job in jobs {
      job.effort is :waiting or makes_effort(tree, efforts, id, job.effort)
    }
}

spec fn has_first_children(first: Map<Id, Id>, tree: Tree, done: [Id]) -> Bool {
  (every parent, id in first {
    done.has(id)
      and tree.branches.get(id) is some(branch)
      and branch.parent() == parent
      and is_waiting_parent(tree, id)
  })
    and every id in done {
      if tree.branches.get(id) is some(branch)
          and branch.parent() is some(parent)
          and is_waiting_parent(tree, id) {
        first.get(parent) is some(oldest) and oldest <= id
      }
    }
}

proof fn sums_up(load: Workload, tree: Tree, efforts: Map<Id, Effort>) {
  spec ids = tree.branches.keys()

  require every id: Id { load.waiting_parents.has(id) == is_waiting_parent(tree, id) }
  require load.waiting_parents.has_all(load.held_up)
  require has_shares(load.jobs, tree, ids) and has_job_efforts(load.jobs, tree, efforts, ids)
  require has_first_children(load.first_waiting_child, tree, ids)
  require load.has_plain_work == any id in ids {
    tree.branches[id].phase is :running and not is_waiting_parent(tree, id)
  }

  claim load.is_for(tree, efforts)

  prove every _, branch in tree.branches { load.jobs.has(branch.job()) }
  prove every _, branch in tree.branches {
    if load.is_additional(branch) { is_beside_a_wait(tree, branch) }
  }

  prove every _, branch in tree.branches {
    if is_beside_a_wait(tree, branch) { load.is_additional(branch) }
  }

  prove every id, job in load.jobs { job.share == share(tree, id) }
  prove every id, job in load.jobs {
    if makes_effort(tree, efforts, id, :computing) { job.effort is :computing }
  }

  prove every id, job in load.jobs {
    if makes_effort(tree, efforts, id, :quiet) { job.effort is not :waiting }
  }
}
