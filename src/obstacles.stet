// What's remembered, from one grant to the next, about the ensembles that wide requests wait for.
part of fairness

// The jobs whose ensembles have stood in a request's way, each with the greatest depth of those.
type Obstacles = Map<Id, Size>

// A job is remembered for as long as the request waits. Otherwise two jobs could take turns to
// begin ensembles for ever, each while the other's were in the way.
fn Turns.note_obstacles(edit self, tree: Tree, idle: Set<Id>, efforts: Map<Id, Effort>) {
  proved require has_efforts(tree, efforts)
  claim never panics

  @obstacles.retain((id, _) => tree.branches.get(id) is some(wait) and wait.wants_slots())
  wide = waits_in(tree).filter(id => tree.branches[id].is_wide() and not fits_now(tree, id, idle))
  @note_launches(tree, wide.first())
  if wide.is_empty() { return }

  var (own_job, other_jobs) = @outlooks(tree, efforts, @workload(tree, efforts))
  for id in wide {
    depth = reach_across_jobs(edit own_job, edit other_jobs, tree, id, efforts) else continue
    if depth == 0 or depth == other_jobs.deepest { continue }
    edit obstacles = @obstacles.get_or_insert(id, Map())
    for job in other_jobs.jobs_in_the_way(tree, depth) {
      if job != tree.branches[id].job() { obstacles[job] = max(obstacles.get(job) else 0, depth) }
    }
  }
}

fn Turns.note_launches(edit self, tree: Tree, oldest_wide: Id?) {
  claim never panics

  // One that's being paused is about to give up its slots, as a solver would.
  @launching.retain(
    id => oldest_wide is not none
      and tree.branches.get(id) is some(parent)
      and not parent.is_in_pause()
  )
  oldest = oldest_wide else return
  for id, branch in tree.branches {
    if id > oldest and branch.phase is :running and not branch.is_in_pause() {
      @launching.extend(branch.ancestors)
    }
  }
}

// Notes the requests that a pipeline is waiting for, or whose parents have nothing else running,
// and that need only wait for solvers.
fn Turns.note_stalled(edit self, tree: Tree, idle: Set<Id>, load: Workload) {
  claim never panics

  if @obstacles.is_empty() {
    @stalled_since = Map()
    return
  }

  later = Holdings.of(tree, load.waiting_parents.union(@launching))
  stalled = waits_in(tree).filter(id => {
    wait = tree.branches[id]
    is_needed = tree.awaited.has(id) or not load.has_running_sibling(wait)
    is_needed and later.room(wait.lenders(idle)) >= wait.size()
  })

  @stalled_since = Map.of(stalled, id => (id, @stalled_since.get(id) else @count))
}

// A job's stalled requests share one turn, so when one is granted the others' waits begin again.
fn Turns.note_unstalled(edit self, tree: Tree, granted: Id) {
  if not @stalled_since.has(granted) { return }
  job = tree.branches.get(granted)?.job()
  @stalled_since.retain((id, _) => tree.branches.get(id)?.job() != job)
}

fn Turns.is_overdue(self, id: Id, capacity: Count) -> Bool {
  @stalled_since.get(id) is some(since) and @count - since >= capacity
}
