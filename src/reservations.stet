// What the requests that don't fit yet hold back, among those that come after them.
part of fairness

// `owner` holds back the requests that are no deeper than `depth`.
data Reservation { owner: Id, depth: Size }

fn wider(current: Reservation?, other: Reservation) -> Reservation {
  if current is some(held) and held.depth >= other.depth { held } else { other }
}

// `owner` needs an ensemble to end, and so saves the free slots for that ensemble's request.
data RightOfWay { owner: Id, stalled: Id }

// All that's held back. The first is on each lender's own slots, and the others are on the free
// slots.
type Reservations {
  on_lenders: Map<Id, Reservation> = Map(),
  on_jobs: Map<Id, Reservation> = Map(),
  on_all_jobs: Reservation? = none,
  right_of_way: RightOfWay? = none,
  awaited: Set<Id> = Set(),  // by the stages of pipelines
  long_pauses: Set<Id> = Set(),
  deepest: Size = 0,  // A reservation this deep saves up the slots of the running solvers.
}

// The rest of a pipeline is never a new ensemble, since what has begun can't end without it.
fn Reservations.depth_of(self, wait: Branch) -> Size {
  if @awaited.has(wait.id) { @deepest } else { wait.depth() }
}

// A paused branch doesn't take its slots back from the request that they were freed for.
fn Reservations.covers(self, held: Reservation, wait: Branch) -> Bool {
  @depth_of(wait) <= held.depth
    or (wait.is_paused_for(held.owner) and not @long_pauses.has(wait.id))
}

// A pass over waiting requests in their order, with what those so far have reserved.
type Walk {
  reservations: Reservations,
  own_job: Outlook,
  other_jobs: Outlook,
  overdue: List<Overdue>,
}

// A stalled request whose turn has come, and its place in that order.
data Overdue { id: Id, place: Size }

fn Turns.begin_walk(
  self,
  tree: Tree,
  order: [Id],
  efforts: Map<Id, Effort>,
  load: Workload,
) -> Walk {
  proved require load.is_for(tree, efforts)
  claim never panics
  claim result.is_for(tree, @launching) and result.reservations.are_empty()

  (own_job, other_jobs) = @outlooks(tree, efforts, load)
  var overdue = List<Overdue>()
  for place, id in order {
    if @is_overdue(id, tree.ledger.capacity) { overdue.push(Overdue { id, place }) }
  }

  reservations = Reservations {
    awaited: tree.awaited,
    long_pauses: @long_pauses,
    deepest: own_job.deepest,
  }

  Walk { reservations, own_job, other_jobs, overdue }
}

// Adds what the request at `place` in the walk holds back, given that it doesn't fit.
fn Turns.hold_back(
  self,
  edit walk: Walk,
  tree: Tree,
  idle: Set<Id>,
  efforts: Map<Id, Effort>,
  id: Id,
  place: Size,
) {
  proved require does_not_fit(tree, idle, id) and has_efforts(tree, efforts)
  proved require walk.is_for(tree, @launching)
  proved require @explains(walk.reservations, tree, idle, efforts, walk.own_job.deepest)
  proved require walk.reservations.are_owned(
    tree,
    idle,
    owner => @rank(tree, efforts, owner) <= @rank(tree, efforts, id),
  )
  claim never panics
  claim walk.is_for(tree, @launching) and walk.own_job.deepest == old walk.own_job.deepest
  claim @explains(walk.reservations, tree, idle, efforts, walk.own_job.deepest)
  claim walk.reservations.are_owned(
    tree,
    idle,
    owner => @rank(tree, efforts, owner) <= @rank(tree, efforts, id),
  )
  claim if (old walk.reservations).is_saving(walk.own_job.deepest)
      or @is_saved_for(tree, idle, efforts, id) {
    walk.reservations.is_saving(walk.own_job.deepest)
  }

  wait = tree.branches[id]
  within_job = reach_within_job(edit walk.own_job, edit walk.other_jobs, tree, id, idle)
  if within_job is some(depth) { walk.reservations.reserve_loans(wait, depth) }

  // It would be held back even if it fitted, so free slots that were saved for it would stand idle.
  if walk.reservations.reservation_against(wait) is not none { return }

  proof ensembles_leave_room(walk.own_job, tree, efforts, @launching, id)
  across_jobs = reach_across_jobs(edit walk.own_job, edit walk.other_jobs, tree, id, efforts)
  if within_job is some(depth) {
    walk.reservations.reserve_in_job(wait.job(), Reservation { owner: id, depth })
  }

  depth = across_jobs else return
  if depth == walk.other_jobs.deepest {
    // It waits only for running solvers, so every free slot is saved up for it.
    walk.reservations.reserve_in_all_jobs(Reservation { owner: id, depth })
    return
  }

  obstacles = @obstacles.get(id) else Map()
  later = walk.overdue.filter(each => each.place > place).map(each => each.id)
  walk.reservations.bar_ensembles(id, depth, obstacles)
  walk.reservations.make_way(tree, id, depth, obstacles, later)
}

fn Reservations.reserve_loans(edit self, wait: Branch, depth: Size) {
  claim never panics
  claim identical(self, Reservations { ..old self, on_lenders: @on_lenders })
  claim every lender, held in @on_lenders {
    (old @on_lenders).get(lender) == held or (held.owner == wait.id and wait.ancestors.has(lender))
  }

  for lender in wait.ancestors {
    @on_lenders[lender] = wider(@on_lenders.get(lender), Reservation { owner: wait.id, depth })
  }
}

fn Reservations.reserve_in_job(edit self, job: Id, reservation: Reservation) {
  @on_jobs[job] = wider(@on_jobs.get(job), reservation)
}

fn Reservations.reserve_in_all_jobs(edit self, reservation: Reservation) {
  @on_all_jobs = wider(@on_all_jobs, reservation)
}

// A request that has to wait for the ensembles at `depth` to end can't use any slots yet. So it
// holds back just new jobs, and new ensembles of the jobs whose ensembles have been in its way.
fn Reservations.bar_ensembles(edit self, owner: Id, depth: Size, obstacles: Obstacles) {
  claim never panics
  claim identical(self, Reservations { ..old self, on_jobs: @on_jobs, on_all_jobs: @on_all_jobs })
  claim @on_all_jobs == (old @on_all_jobs else Reservation { owner, depth: 0 })
  claim every job, held in @on_jobs {
    (old @on_jobs).get(job) == held or (held.owner == owner and obstacles.has(job))
  }

  for job, level in obstacles {
    @reserve_in_job(job, Reservation { owner, depth: min(level, depth) })
  }

  @reserve_in_all_jobs(Reservation { owner, depth: 0 })
}

// By the usual rule, an ensemble in the way might never get the free slots that it needs in order
// to end. So the first of the `overdue` requests that such an ensemble has made takes owner's
// place.
fn Reservations.make_way(
  edit self,
  tree: Tree,
  owner: Id,
  depth: Size,
  obstacles: Obstacles,
  overdue: [Id],
) {
  claim never panics
  claim identical(self, Reservations { ..old self, right_of_way: @right_of_way })
  claim @right_of_way == old @right_of_way or @right_of_way?.owner == owner

  if @right_of_way is not none or depth == 0 { return }
  stalled = overdue.first_where(id => {
    tree.branches.get(id) is some(wait) and obstacles.has(wait.job()) and @depth_of(wait) > depth
  }) else return

  @right_of_way = RightOfWay { owner, stalled }
}

// Whether all the free slots are being saved for a request's sake.
fn Reservations.saves_for(self, id: Id) -> Bool {
  @right_of_way?.owner == id
    or (@on_all_jobs is some(held) and held.owner == id and held.depth >= @deepest)
}

fn Reservations.reservation_against(self, wait: Branch) -> Reservation? {
  if @on_jobs.get(wait.job()) is some(held) and @covers(held, wait) { return held }
  if @on_all_jobs is some(held) and @covers(held, wait) { held } else { none }
}

// The request, if any, that keeps `wait` from the free slots.
fn Reservations.rival_for_free_slots(self, wait: Branch) -> Id? {
  way = @right_of_way else return @reservation_against(wait)?.owner
  if way.stalled != wait.id { return way.owner }
  if @on_all_jobs is some(held) and @covers(held, wait) { held.owner } else { none }
}

// The request, if any, that has reserved slots which request `id` would have to borrow. Loans come
// from the nearest ancestor first, and those that aren't reserved are always the nearest.
fn Reservations.rival_for_loans(self, tree: Tree, id: Id, idle: Set<Id>) -> Id? {
  proved require tree.branches.has(id)
  proved require every lender, _ in @on_lenders { is_sought(tree, idle, lender) }
  claim never panics
  claim if result is some(owner) {
    not fits_in_spare_loans(tree, idle, id) and any _, held in @on_lenders { held.owner == owner }
  }

  wait = tree.branches[id]
  lenders = wait.lenders(idle)
  var missing: Size = wait.size(), rival: Id? = none
  for at, lender in lenders {
    invariant missing <= max(wait.size() - lenders[..at].sum(each => spare(tree, idle, each)), 0)
    invariant if rival is some(owner) {
      any _, held in @on_lenders { held.owner == owner }
    }

    kept = tree.ledger.kept(lender)
    if @on_lenders.get(lender) is some(held) and @covers(held, wait) {
      if kept > 0 { rival = rival else held.owner }
    } else {
      missing -= min(kept, missing)
    }
  }

  if missing > 0 { rival } else { none }
}
