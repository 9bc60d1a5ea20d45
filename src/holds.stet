// What the requests that don't fit yet hold back, among those that come after them.
part of fairness

// `owner` holds back the requests that are no deeper than `depth`.
data Reservation { owner: Id, depth: Size }

fn Reservation.covers(self, wait: Branch) -> Bool { wait.depth() <= @depth }

fn wider(current: Reservation?, other: Reservation) -> Reservation {
  if current is some(held) and held.depth >= other.depth { held } else { other }
}

// `owner` needs an ensemble to end, and so saves the free slots for that ensemble's request.
data RightOfWay { owner: Id, stalled: Id }

// The first is on each lender's own slots, and the others are on the free slots.
type Holds {
  on_lenders: Map<Id, Reservation> = Map(),
  on_jobs: Map<Id, Reservation> = Map(),
  on_all_jobs: Reservation? = none,
  right_of_way: RightOfWay? = none,
}

fn Holds.add_within_job(edit self, wait: Branch, depth: Size) {
  reservation = Reservation { owner: wait.id, depth }
  @on_jobs[wait.job()] = wider(@on_jobs.get(wait.job()), reservation)
  for lender in wait.ancestors {
    @on_lenders[lender] = wider(@on_lenders.get(lender), reservation)
  }
}

// Saves up every free slot, for a request that waits only for running solvers.
fn Holds.save_up(edit self, owner: Id, deepest: Size) {
  @on_all_jobs = wider(@on_all_jobs, Reservation { owner, depth: deepest })
}

// A request that has to wait for the ensembles at `depth` to end can't use any slots yet. So it
// holds back just new jobs, and new ensembles of the jobs whose ensembles have been in its way.
fn Holds.bar_ensembles(edit self, owner: Id, depth: Size, obstacles: Obstacles) {
  @on_all_jobs = wider(@on_all_jobs, Reservation { owner, depth: 0 })
  for job, level in obstacles {
    @on_jobs[job] = wider(@on_jobs.get(job), Reservation { owner, depth: min(level, depth) })
  }
}

// By the usual rule, an ensemble in the way might never get the free slots that it needs in order
// to end. So the first of the `overdue` requests that such an ensemble has made takes owner's
// place.
fn Holds.make_way(
  edit self,
  tree: Tree,
  owner: Id,
  depth: Size,
  obstacles: Obstacles,
  overdue: [Id],
) {
  if @right_of_way is not none or depth == 0 { return }
  stalled = overdue.first_where(id => {
    tree.branches.get(id) is some(wait) and obstacles.has(wait.job()) and wait.depth() > depth
  }) else return

  @right_of_way = RightOfWay { owner, stalled }
}

fn Holds.reservation_against(self, wait: Branch) -> Reservation? {
  if @on_jobs.get(wait.job()) is some(held) and held.covers(wait) { return held }
  if @on_all_jobs is some(held) and held.covers(wait) { held } else { none }
}

// The request, if any, that keeps `wait` from the free slots.
fn Holds.rival_for_free_slots(self, wait: Branch) -> Id? {
  way = @right_of_way else return @reservation_against(wait)?.owner
  if way.stalled != wait.id { return way.owner }
  if @on_all_jobs is some(held) and held.covers(wait) { held.owner } else { none }
}

// The request, if any, that has reserved slots which `wait` would have to borrow. Loans come from
// the nearest ancestor first, and those that aren't reserved are always the nearest.
fn Holds.rival_for_loans(self, tree: Tree, wait: Branch, idle: Set<Id>) -> Id? {
  var spare = 0, rival: Id? = none
  for lender in wait.lenders(idle) {
    kept = tree.ledger.kept(lender)
    if @on_lenders.get(lender) is some(held) and held.covers(wait) {
      if kept > 0 { rival = rival else held.owner }
    } else {
      spare += kept
    }
  }

  if spare < wait.request.size { rival } else { none }
}
