// Decides whose request is granted next.
//
// Jobs are ranked, and not requests, so more descendants don't get a job more turns. The job that
// holds the fewest slots comes first, and a tie goes to the one that was served longest ago. A job
// that does nothing but wait counts as holding none, for just the requests that it's stuck on.
// Within a job, requests go depth first, so that a branch that has begun can finish before another
// begins. A request that doesn't fit yet holds back some of those after it, as reservations.stet
// says. A parent that's short takes its job's turn, as refills.stet says.
//
// A paused branch waits like a request, ahead of its job's others. A request that others have been
// paused for comes before everything.
part reservations, impatience, obstacles, outlook, refills, rules/fairness, proofs/fairness

import ./activity { Effort, has_efforts }
import ./branches { Branch, Tree, fits, shortfall }
import ./holdings { Holdings, least_kept, left_by_others, room_left }
import ./ledger { Count, Id, has_no_repeats }
import ./workload {
  Workload, is_beside_a_wait, is_waiting_parent, makes_effort, share, will_free_slots,
}

pub type Verdict =
  | go
  | too_few(available: Int)  // It doesn't fit.
  | behind(Id)               // It fits, but the slots are being saved for this request.

pub type Review { pub readonly verdicts: List<(Id, Verdict)>, reservations: Reservations }

pub type Turns {
  count: Size = 0,
  last_by_job: Map<Id, Size> = Map(),
  // The jobs that haven't started share one turn. If each had its own, a queue of them would take
  // every slot that the running jobs need in order to finish.
  last_of_new_jobs: Size = 0,
  quiet_since: Map<Id, Size> = Map(),     // the count as of which each quiet job has been quiet
  obstacles: Map<Id, Obstacles> = Map(),  // for each wide request that's waiting
  // The parents that have launched more since a wide request began to wait. They're ensembles, even
  // while they have no request waiting.
  launching: Set<Id> = Set(),
  stalled_since: Map<Id, Size> = Map(),  // for each request without which an ensemble can't go on
  asked_at: Map<Id, MonotonicTime> = Map(),
  long_waits: Set<Id> = Set(),
  long_pauses: Set<Id> = Set(),
  saved_for: Id? = none,  // the request for which the last round left slots free
}

pub fn Turns.new() -> Turns { Turns {} }

// Grants what's due, and resumes the paused branches among that. Each may be blocked again at once,
// so this goes on until no more can resume. A search for a deadlock would count on those ending.
pub fn Turns.serve(edit self, edit tree: Tree, idle: Set<Id>, efforts: Map<Id, Effort>) {
  proved require has_efforts(tree, efforts)
  claim has_efforts(tree, efforts)

  loop {
    _ = @grant_due(edit tree, idle, efforts)
    if not tree.resume() { return }
  }
}

// Serves every request and every parent that's short whose turn it is, and returns the requests in
// order.
pub fn Turns.grant_due(
  edit self,
  edit tree: Tree,
  idle: Set<Id>,
  efforts: Map<Id, Effort>,
) -> List<Id> {
  proved require has_efforts(tree, efforts)
  claim never panics except [Turns.note_turn]
  claim terminates
  claim has_efforts(tree, efforts)
  claim before Tree.grant(now, id, _) { is_fair(now, idle, efforts, id) }
  claim before Tree.grant(now, id, _) { not now.branches[id].has_given_up }
  claim before Tree.refill(now, id, lender) {
    if lender is some(other) { idle.has(other) } else { is_fair_refill(now, idle, id) }
  }

  // No slot is left free while a parent is short, unless a wide request is waiting for more.
  claim every id: Id {
    if tree.shortage(id) > 0 and tree.ledger.free > 0 {
      any wide: Id {
        does_not_fit(tree, idle, wide) and tree.branches[wide].is_wide()
      }
    }
  }

  // A request is only left waiting if it, or some other, doesn't fit.
  claim every id: Id {
    if is_wait(tree, id) {
      any other: Id { does_not_fit(tree, idle, other) }
    }
  }

  // None is left waiting that could run on its ancestors' idle slots, apart from those that are
  // being saved for another.
  claim every id: Id {
    if is_wait(tree, id) { not fits_in_spare_loans(tree, idle, id) }
  }

  var granted = List<Id>()
  @note_obstacles(tree, idle, efforts)
  loop {
    decreases (tree.waiting_count(), tree.total_shortage())

    if @next_refill(tree, idle, efforts) is some(refill) {
      tree.refill(refill.parent, refill.lender)
      @note_turn(tree.branches[refill.parent].job())
    } else {
      id = @next_due(tree, idle, efforts) else break
      if not tree.grant(id, idle) { panic("a request that's told to go fits") }
      granted.push(id)
      @note_turn(tree.branches[id].job())
      if tree.branches[id].parent() is none { @last_of_new_jobs = @count }
      @note_unstalled(tree, id)
    }

    @note_obstacles(tree, idle, efforts)
  }

  @last_by_job.retain((job, _) => tree.branches.has(job))
  load = @workload(tree, efforts)
  @note_quiet_jobs(load)
  @note_stalled(tree, idle, load)
  @note_savings(tree, idle, efforts)
  granted
}

fn Turns.next_due(self, tree: Tree, idle: Set<Id>, efforts: Map<Id, Effort>) -> Id? {
  proved require has_efforts(tree, efforts)
  claim never panics
  claim if result is some(id) { is_wait(tree, id) and fits(tree, id, idle) }
  claim if result is some(id) { is_fair(tree, idle, efforts, id) }

  // A request is only passed over if it, or one that ranks no later, doesn't fit.
  claim every other: Id {
    if is_wait(tree, other)
        and (if result is some(id) { @rank(tree, efforts, other) < @rank(tree, efforts, id) }) {
      any first: Id {
        does_not_fit(tree, idle, first)
          and @rank(tree, efforts, first) <= @rank(tree, efforts, other)
      }
    }
  }

  claim every other: Id {
    if result is none and is_wait(tree, other) { not fits_in_spare_loans(tree, idle, other) }
  }

  // No free slot goes to a request that ranks after one that they're being saved for.
  claim every wide: Id {
    if result is some(id)
        and @is_saved_for(tree, idle, efforts, wide)
        and @rank(tree, efforts, wide) < @rank(tree, efforts, id) {
      shortfall(tree, id, idle) == 0
    }
  }

  verdicts = @review(tree, idle, efforts).verdicts
  at = verdicts.find_where(((_, verdict)) => verdict is :go)
  id = verdicts[try at].0
  proof ranks_are_fair(self, tree, idle, efforts, id)
  id
}

// The count would take centuries to overflow.
fn Turns.note_turn(edit self, job: Id) {
  @count += 1
  @last_by_job[job] = @count
}

fn Turns.workload(self, tree: Tree, efforts: Map<Id, Effort>) -> Workload {
  proved require has_efforts(tree, efforts)
  claim never panics
  claim result.is_for(tree, efforts)

  Workload.of(tree, efforts, wait => {
    turns_missed = @count - (@last_by_job.get(wait.job()) else 0)
    turns_missed >= tree.ledger.capacity or @long_waits.has(wait.id)
  })
}

// No turns pass while slots are saved up, so a wait is also long once it has lasted this long.
const long_wait = 5s

// How long a paused branch stands back for a request that has to wait for ensembles. Those may have
// deadlocked with it since, which only shows once the branch has resumed.
const long_pause = 1m

pub fn Turns.note_time(edit self, tree: Tree, now: MonotonicTime) {
  @asked_at = Map.of(waits_in(tree), id => (id, @asked_at.get(id) else now))
  @long_waits = @waits_of(long_wait, now)
  @long_pauses = @waits_of(long_pause, now).filter(id => tree.branches[id].phase is :paused)
}

fn Turns.waits_of(self, time: Duration, now: MonotonicTime) -> Set<Id> {
  Set.of(@asked_at.keys().filter(id => now - @asked_at[id] >= time))
}

// A job that has just been granted something isn't quiet, so its wait begins again.
fn Turns.note_quiet_jobs(edit self, load: Workload) {
  quiet = load.jobs.keys().filter(job => load.jobs[job].effort is :quiet)
  @quiet_since = Map.of(quiet, job => (job, @quiet_since.get(job) else @count))
}

// A quiet solver looks just like an event loop that's waiting for its request. So that the first
// gains nothing and the second isn't starved, a quiet job is taken to be at work until the others
// have had as many turns as there are slots.
fn Turns.only_waits(self, job: Id, effort: Effort, capacity: Count) -> Bool {
  match effort {
    :waiting => true
    :quiet => @quiet_since.get(job) is some(since) and @count - since >= capacity
    :computing => false
  }
}

// Sends a stopped job and the new jobs to the back, so that the freed slots go to the jobs that
// were deadlocked over them.
pub fn Turns.note_stop(edit self, job: Id) {
  @note_turn(job)
  @last_of_new_jobs = @count
}

// Lists the waiting requests in the order that they're served, each with what stops it.
pub fn Turns.review(self, tree: Tree, idle: Set<Id>, efforts: Map<Id, Effort>) -> Review {
  proved require has_efforts(tree, efforts)
  claim never panics
  claim every id: Id {
    if is_wait(tree, id) {
      any entry in result.verdicts { entry.0 == id }
    }
  }

  claim every (id, verdict) in result.verdicts { @is_justified(tree, idle, efforts, id, verdict) }
  claim every j in 0..result.verdicts.size {
    every i in 0..j {
      @rank(tree, efforts, result.verdicts[i].0) <= @rank(tree, efforts, result.verdicts[j].0)
    }
  }

  claim every j in 0..result.verdicts.size {
    every i in 0..j {
      if @is_saved_for(tree, idle, efforts, result.verdicts[i].0) and result.verdicts[j].1 is :go {
        shortfall(tree, result.verdicts[j].0, idle) == 0
      }
    }
  }

  waits = waits_in(tree)
  if waits.is_empty() {
    return Review { verdicts: [], reservations: Reservations {} }
  }

  load = @workload(tree, efforts)
  order = @in_order(tree, waits, efforts, load)
  var walk = @begin_walk(tree, order, efforts, load), verdicts = List<(Id, Verdict)>()
  spec deepest = walk.own_job.deepest
  prove load.has_plain_work == will_free_slots(tree)
  for at, id in order {
    invariant walk.is_for(tree, @launching) and walk.own_job.deepest == deepest
    invariant verdicts.size == at and every i in 0..at { verdicts[i].0 == order[i] }
    invariant every (other, verdict) in verdicts {
      @is_justified(tree, idle, efforts, other, verdict)
    }

    invariant walk.reservations.are_owned(
      tree,
      idle,
      owner => at > 0 and @rank(tree, efforts, owner) <= @rank(tree, efforts, order[at - 1]),
    )
    invariant @explains(walk.reservations, tree, idle, efforts, deepest)
    invariant every i in 0..at {
      if @is_saved_for(tree, idle, efforts, order[i]) { walk.reservations.is_saving(deepest) }
    }

    invariant every j in 0..at {
      every i in 0..j {
        if @is_saved_for(tree, idle, efforts, order[i]) and verdicts[j].1 is :go {
          shortfall(tree, order[j], idle) == 0
        }
      }
    }

    proof spare_loans_are_loans(tree, idle, id)
    prove is_wait(tree, id) and tree.branches[id].depth() <= deepest
    prove every other in order[..at] { @rank(tree, efforts, other) <= @rank(tree, efforts, id) }
    wait = tree.branches[id]
    loans = tree.loans_for(id, idle)
    size = wait.size()
    verdict: Verdict = if size > loans + tree.ledger.free {
      @hold_back(edit walk, tree, idle, efforts, id, place: at)
      :too_few(loans + tree.ledger.free)
    } else if size <= loans {
      unless_behind(walk.reservations.rival_for_loans(tree, id, idle))
    } else {
      unless_behind(walk.reservations.rival_for_free_slots(wait))
    }

    prove @is_justified(tree, idle, efforts, id, verdict)
    verdicts.push((id, verdict))
  }

  // If the reservations would stall the machine, the first request that may free some slots is let
  // through.
  if verdicts.any(((_, verdict)) => verdict is :go) {
    return Review { verdicts, reservations: walk.reservations }
  }

  first = verdicts.find_where(((id, verdict)) => {
    verdict is :behind(_) and load.may_stall_without(tree.branches[id])
  })

  if first is some(at) { verdicts[at].1 = :go }
  Review { verdicts, reservations: walk.reservations }
}

fn unless_behind(rival: Id?) -> Verdict {
  if rival is some(id) { :behind(id) } else { :go }
}

fn fits_now(tree: Tree, id: Id, idle: Set<Id>) -> Bool {
  proved require tree.branches.has(id)

  tree.branches[id].size() <= tree.loans_for(id, idle) + tree.ledger.free
}

fn waits_in(tree: Tree) -> List<Id> {
  claim never panics
  claim every id: Id { result.has(id) == is_wait(tree, id) }

  tree.branches.keys().filter(id => tree.branches[id].wants_slots())
}

fn Turns.in_order(
  self,
  tree: Tree,
  waits: [Id],
  efforts: Map<Id, Effort>,
  load: Workload,
) -> List<Id> {
  proved require load.is_for(tree, efforts) and every id in waits { tree.branches.has(id) }
  claim never panics
  claim every id: Id { result.has(id) == waits.has(id) }
  claim every j in 0..result.size {
    every i in 0..j {
      @rank(tree, efforts, result[i]) <= @rank(tree, efforts, result[j])
    }
  }

  var places = List<Place>()
  for at, id in waits {
    invariant places.size == at and every i in 0..at { places[i].id == waits[i] }
    invariant every place in places { place.share == @rank(tree, efforts, place.id) }

    wait = tree.branches[id]
    places.push(Place {
      id,
      share: @counted_share(tree, id, efforts, load),
      last_turn: @last_turn(wait),
      is_new: wait.phase is :waiting,
      path: if wait.phase is :waiting { wait.path() } else { [id] },
    })
  }

  sort_places(edit places)
  places.map(place => place.id)
}

fn Turns.last_turn(self, wait: Branch) -> Size {
  if wait.job() == wait.id { @last_of_new_jobs } else { @last_by_job.get(wait.job()) else 0 }
}

data Place { id: Id, share: i128, last_turn: Size, is_new: Bool, path: List<Id> }

fn sort_places(edit places: List<Place>) {
  claim never panics
  claim is_permutation(places, old places)
  claim every j in 0..places.size {
    every i in 0..j { places[i].share <= places[j].share }
  }

  places.sort_by(place => (place.share, place.last_turn, place.is_new, place.path[..]))
}

fn Turns.counted_share(self, tree: Tree, id: Id, efforts: Map<Id, Effort>, load: Workload) -> i128 {
  proved require load.is_for(tree, efforts) and tree.branches.has(id)
  claim never panics
  claim result == @rank(tree, efforts, id)

  wait = tree.branches[id]
  if wait.pausing.is_favored { return -1 }
  job = load.jobs[wait.job()]
  is_stuck_on = wait.phase is :paused or tree.awaited.has(id) or not load.is_additional(wait)
  goes_first = @only_waits(wait.job(), job.effort, tree.ledger.capacity) and is_stuck_on
  if goes_first { 0 } else { job.share }
}
