// How far a request that doesn't fit has to hold others back, going by which parents have to end.
part of fairness

// How deep a request that doesn't fit holds back those of its own job. It doesn't while other jobs'
// older ensembles leave it no room, since that would only hand them its job's share. Younger ones
// don't count: they can go ahead of it for as long as its job holds more, and so could starve it.
fn reach_within_job(
  edit own_job: Outlook,
  edit other_jobs: Outlook,
  tree: Tree,
  id: Id,
  idle: Set<Id>,
) -> Size? {
  proved require own_job.is_for(tree) and other_jobs.is_for(tree) and is_wait(tree, id)
  claim never panics
  claim own_job.is_for(tree)
    and identical(own_job, Outlook { ..old own_job, by_depth: own_job.by_depth })
  claim other_jobs.is_for(tree)
    and identical(other_jobs, Outlook { ..old other_jobs, by_depth: other_jobs.by_depth })

  wait = tree.branches[id]
  lenders = wait.lenders(idle)
  depth = own_job.depth_to_hold_back(tree, holdings => holdings.room(lenders) >= wait.size())
    else panic("no request is larger than the machine")
  if other_jobs.older_leave_room(tree, wait) { return depth }
  if own_job.jobs_in_the_way(tree, depth).has(wait.job()) { depth } else { none }
}

// Other jobs aren't held back while the request's own job leaves no room for it. A parent that has
// only woken for a moment will lend again, so it isn't in the way.
fn reach_across_jobs(
  edit own_job: Outlook,
  edit other_jobs: Outlook,
  tree: Tree,
  id: Id,
  efforts: Map<Id, Effort>,
) -> Size? {
  proved require own_job.is_for(tree) and other_jobs.is_for(tree)
  proved require is_wait(tree, id) and has_efforts(tree, efforts)
  claim never panics
  claim own_job.is_for(tree)
    and identical(own_job, Outlook { ..old own_job, by_depth: own_job.by_depth })
  claim other_jobs.is_for(tree)
    and identical(other_jobs, Outlook { ..old other_jobs, by_depth: other_jobs.by_depth })
  claim if (old other_jobs).is_within(old own_job)
      and (old own_job).leaves_room(tree, efforts, id) {
    result == other_jobs.deepest
  }

  wait = tree.branches[id]
  willing = wait.ancestors.filter(each => efforts[each] is not :computing)
  proof branches.ancestors_differ(tree, id)
  proof branches.filter_has_no_repeats(wait.ancestors, each => efforts.get(each) != :computing)
  needed = wait.size() + own_job.in_the_way(tree, wait.job(), willing)
  spec has_room =
    (old other_jobs).is_within(old own_job) and (old own_job).leaves_room(tree, efforts, id)
  prove willing == wait.ancestors.filter(each => efforts.get(each) != :computing)
  prove every staying: Set<Id> {
    if has_room and other_jobs.stays_at(tree, other_jobs.deepest, staying) {
      left_by_others(tree, staying, wait.job()) >= needed
    }
  } by {
    others_leave_room(own_job, other_jobs, tree, efforts, id, staying, needed)
  }

  other_jobs.depth_to_hold_back(tree, holdings => holdings.left_for(wait.job()) >= needed)
}

// A parent that's waiting for slots, or goes on asking for them, won't give its own back until it
// has had them. `by_depth[d]` is what would be held if the only branches left were such parents at
// depths less than d. No branch is as deep as `deepest`.
type Outlook { parents: Set<Id>, deepest: Size, by_depth: Map<Size, Holdings> = Map() }

// The parents that a request has to reckon with: for its own job's sake, and then for the others'.
fn Turns.outlooks(
  self,
  tree: Tree,
  efforts: Map<Id, Effort>,
  load: Workload,
) -> (Outlook, Outlook) {
  proved require load.is_for(tree, efforts)
  claim never panics
  claim are_outlooks(result.0, result.1, tree, @launching)

  launching = @launching.filter(id => tree.branches.has(id))
  depths = tree.branches.keys().map(id => tree.branches[id].depth())
  deepest = (depths.max() else 0) + 1
  prove every id: Id { load.waiting_parents.has(id) == is_waiting_parent(tree, id) }
  prove every id in load.waiting_parents { tree.branches.has(id) }
  prove every id in load.held_up { load.waiting_parents.has(id) }
  prove every id: Id {
    launching.has(id) == (@launching.has(id) and tree.branches.has(id))
  }

  prove every id, _ in tree.branches { tree.branches[id].depth() < deepest }
  (
    Outlook { parents: load.waiting_parents.union(launching), deepest },
    Outlook { parents: load.held_up.union(launching), deepest },
  )
}

// A request holds back as much as it can without holding up the parents that have to finish first.
// If it needs the slots of waiting ensembles, say, their solvers go on, but no new ensemble starts.
inline fn Outlook.depth_to_hold_back(
  edit self,
  tree: Tree,
  has_room: fn(Holdings) -> Bool,
) -> Size? {
  proved require @is_for(tree)

  var depth = @deepest
  loop {
    invariant @is_for(tree) and depth <= @deepest
    decreases depth

    @look(tree, depth)
    if has_room(@by_depth[depth]) { return depth }
    if depth == 0 { return none }
    depth -= 1
  }
}

// The slots that a job's parents would keep, apart from those of `lenders`.
fn Outlook.in_the_way(edit self, tree: Tree, job: Id, lenders: [Id]) -> Int {
  proved require @is_for(tree) and has_no_repeats(lenders)
  claim @is_for(tree) and identical(self, Outlook { ..old self, by_depth: @by_depth })

  claim any staying: Set<Id> {
    @stays_at(tree, @deepest, staying)
      and result == left_by_others(tree, staying, job) - room_left(tree, staying, lenders)
  }

  @look(tree, @deepest)
  @by_depth[@deepest].left_for(job) - @by_depth[@deepest].room(lenders)
}

// Whether a request would fit beside the other jobs' parents that asked before it did.
fn Outlook.older_leave_room(edit self, tree: Tree, wait: Branch) -> Bool {
  proved require @is_for(tree)
  claim never panics
  claim @is_for(tree) and identical(self, Outlook { ..old self, by_depth: @by_depth })

  @look(tree, @deepest)
  holdings = @by_depth[@deepest]
  if holdings.left_for(wait.job()) >= wait.size() { return true }
  rest =
    holdings.kept.keys().filter(id => id > wait.id or tree.branches.get(id)?.job() == wait.job())
  holdings.room(rest) >= wait.size()
}

// The jobs that would keep fewer slots once their parents at `depth` and below had ended.
fn Outlook.jobs_in_the_way(edit self, tree: Tree, depth: Size) -> List<Id> {
  proved require @is_for(tree)
  claim never panics
  claim @is_for(tree) and identical(self, Outlook { ..old self, by_depth: @by_depth })

  @look(tree, @deepest)
  @look(tree, depth)
  @by_depth[@deepest].jobs_with_more_than(@by_depth[depth])
}

fn Outlook.look(edit self, tree: Tree, depth: Size) {
  proved require @is_for(tree)
  claim never panics
  claim @is_for(tree) and identical(self, Outlook { ..old self, by_depth: @by_depth })
  claim @by_depth.has(depth) and (depth > 0 or @by_depth[depth].free == tree.ledger.capacity)

  if @by_depth.has(depth) { return }
  staying = @parents.filter(id => tree.branches[id].depth() < depth)
  prove if depth == 0 {
    every id: Id { least_kept(tree, staying, id) == 0 }
  }

  @by_depth[depth] = Holdings.of(tree, staying)
}
