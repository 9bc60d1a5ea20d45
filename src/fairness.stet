// Decides whose request is granted next.
//
// Jobs are ranked, and not requests, so more descendants don't get a job more turns. The job that
// holds the fewest slots comes first, and a tie goes to the one that was served longest ago. A job
// that does nothing but wait counts as holding none, for just the requests that it's stuck on.
// Within a job, requests go depth first, so that a branch that has begun can finish before another
// begins.
import ./activity { Effort }
import ./branches { Branch, Tree, has_no_repeats }
import ./holdings { Holdings }
import ./ledger { Count, Id }
import ./workload { Workload }

pub type Verdict =
  | go
  | short(available: Int)
  | behind(Id)  // It fits, but the slots are being saved for this request.

pub type Turns {
  count: Int = 0,
  last_by_job: Map<Id, Int> = Map(),
  // The jobs that haven't started share one turn. If each had its own, a queue of them would take
  // every slot that the running jobs need in order to finish.
  last_of_new_jobs: Int = 0,
  quiet_since: Map<Id, Int> = Map(),  // the count as of which each quiet job has been quiet
}

pub fn Turns.new() -> Turns { Turns {} }

// Grants every request whose turn it is, and returns them in order.
pub fn Turns.grant_due(
  edit self,
  edit tree: Tree,
  idle: Set<Id>,
  efforts: Map<Id, Effort>,
) -> List<Id> {
  var granted = List<Id>()
  while @review(tree, idle, efforts).first_where(((_, verdict)) => verdict is :go)
      is some((id, _)) {
    if not tree.grant(id, idle) { panic("a request that's told to go fits") }
    granted.push(id)
    @count += 1
    @last_by_job[tree.branches[id].job()] = @count
    if tree.branches[id].parent() is none { @last_of_new_jobs = @count }
  }

  @last_by_job.retain((job, _) => tree.branches.has(job))
  @note_quiet_jobs(@workload(tree, efforts))
  granted
}

fn Turns.workload(self, tree: Tree, efforts: Map<Id, Effort>) -> Workload {
  Workload.of(tree, efforts, job => @count - (@last_by_job.get(job) else 0) >= tree.ledger.capacity)
}

// A job that has just been granted something isn't quiet, so its wait begins again.
fn Turns.note_quiet_jobs(edit self, load: Workload) {
  quiet = load.jobs.keys().filter(job => load.jobs[job].effort is :quiet)
  @quiet_since = Map.of(quiet, job => (job, @quiet_since.get(job) else @count))
}

// A quiet solver looks just like an event loop that's waiting for its request. So that the first
// gains nothing and the second isn't starved, a quiet job is taken to be at work until the others
// have had as many turns as there are slots.
fn Turns.only_waits(self, job: Id, effort: Effort, capacity: Count) -> Bool {
  match effort {
    :waiting => true
    :quiet => @quiet_since.get(job) is some(since) and @count - since >= capacity
    :computing => false
  }
}

// Sends a stopped job and the new jobs to the back, so that the freed slots go to the jobs that
// were deadlocked over them.
pub fn Turns.note_stop(edit self, job: Id) {
  @count += 1
  @last_by_job[job] = @count
  @last_of_new_jobs = @count
}

// A request that doesn't fit yet holds back the later ones that are no deeper than `depth`.
data Reservation { owner: Id, depth: Size }

fn wider(current: Reservation?, other: Reservation) -> Reservation {
  if current is some(held) and held.depth >= other.depth { held } else { other }
}

// Lists the waiting requests in the order that they're served, each with what stops it.
pub fn Turns.review(
  self,
  tree: Tree,
  idle: Set<Id>,
  efforts: Map<Id, Effort>,
) -> List<(Id, Verdict)> {
  waits = tree.branches.values().filter(branch => branch.wants_slots())
  deepest = waits.map(wait => wait.depth()).max() else return []
  load = @workload(tree, efforts)
  var own_job = Outlook { parents: load.waiting_parents, deepest }
  var other_jobs = Outlook { parents: load.held_up, deepest }

  var verdicts = List<(Id, Verdict)>()
  var within_jobs = Map<Id, Reservation>(), across_jobs: Reservation? = none
  for wait in @in_order(waits, load, tree.ledger.capacity) {
    prove tree.branches.get(wait.id) == wait
    proof branches.ancestors_differ(tree, wait.id)
    job = wait.job()
    lenders = wait.lenders(idle)
    loans = lenders.sum(id => tree.ledger.kept(id))
    size = wait.request.size
    verdict: Verdict = if size > loans + tree.ledger.free {
      depth = own_job.depth_to_hold_back(tree, holdings => holdings.room(lenders) >= size)
        else panic("no request is larger than the machine")
      within_jobs[job] = wider(within_jobs.get(job), Reservation { owner: wait.id, depth })

      // Other jobs aren't held back while the request's own job leaves no room for it. A parent
      // that has only woken for a moment will lend again, so it isn't in the way.
      willing = wait.ancestors.filter(id => efforts[id] is not :computing)
      proof branches.filter_has_no_repeats(wait.ancestors, id => efforts.get(id) != :computing)
      needed = size + own_job.in_the_way(tree, job, willing)
      if other_jobs.depth_to_hold_back(tree, holdings => holdings.left_for(job) >= needed)
          is some(reach) {
        across_jobs = wider(across_jobs, Reservation { owner: wait.id, depth: reach })
      }

      :short(loans + tree.ledger.free)
    } else if load.may_stall_without(wait) {
      :go
    } else if within_jobs.get(job) is some(held) and wait.depth() <= held.depth {
      :behind(held.owner)
    } else if size > loans and across_jobs is some(held) and wait.depth() <= held.depth {
      :behind(held.owner)
    } else {
      :go
    }

    verdicts.push((wait.id, verdict))
  }

  verdicts
}

fn Turns.in_order(self, waits: [Branch], load: Workload, capacity: Count) -> List<Branch> {
  waits.sorted_by(wait => {
    job = wait.job()
    last_turn = if job == wait.id { @last_of_new_jobs } else { @last_by_job.get(job) else 0 }
    goes_first = @only_waits(job, load.jobs[job].effort, capacity) and not load.is_additional(wait)
    share = if goes_first { 0 } else { load.jobs[job].held }
    (share, last_turn, wait.path())
  })
}

// A parent that's waiting for slots can't give its own back until it gets them. `by_depth[d]` is
// what would be held if the only branches left were such parents at depths less than d.
type Outlook { parents: Set<Id>, deepest: Size, by_depth: Map<Size, Holdings> = Map() }

// A request holds back as much as it can without holding up the parents that have to finish first.
// If it needs the slots of waiting ensembles, say, their solvers go on, but no new ensemble starts.
fn Outlook.depth_to_hold_back(edit self, tree: Tree, has_room: fn(Holdings) -> Bool) -> Size? {
  for depth in reverse 0..=@deepest {
    @look(tree, depth)
    if has_room(@by_depth[depth]) { return depth }
  }

  none
}

// The slots that a job's parents would keep, apart from those of `lenders`.
fn Outlook.in_the_way(edit self, tree: Tree, job: Id, lenders: [Id]) -> Int {
  proved require has_no_repeats(lenders)

  @look(tree, @deepest)
  @by_depth[@deepest].left_for(job) - @by_depth[@deepest].room(lenders)
}

fn Outlook.look(edit self, tree: Tree, depth: Size) {
  if @by_depth.has(depth) { return }
  staying = @parents.filter(id => tree.branches[id].depth() < depth)
  @by_depth[depth] = Holdings.of(tree, staying)
}
