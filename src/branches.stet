// The tree of requests. A *branch* is one request for slots, with all the processes that its
// command starts. Its *keeper* is the client process that asked, and a branch with no parent is a
// *job*.
part pauses, saved_form, withdrawals, proofs/branches

import json { Json }
import ./deadline { Instant }
import ./identity { Identity }
import ./ledger { Account, Count, Id, Ledger, has_no_repeats, repays_in_order }
import ./stages { Stages }

pub data Request {
  keeper: Identity,
  size: Count,
  label: Text,
  caller_waits: Bool = false,  // The keeper's parent promises to do nothing until the keeper exits.
  caller_polls: Bool = false,  // It promises that whatever time it uses is spent checking on that.
  pausable: Bool = false,      // This branch, or any below it, may be paused.
  deadline: Instant? = none,   // It gives up if it hasn't been granted by then.
}

// An ended branch has given up its slots, and stays only for its keeper or its children. A
// paused one has given them up for a while, as pauses.stet says.
pub type Phase = waiting | running | paused | ended

pub data Branch {
  id: Id,
  ancestors: List<Id>,  // the parent first, and the job last
  request: Request,
  earlier_ticks: Size = 0,  // the time of the children that its keeper had before it asked
  phase: Phase = :waiting,
  // Until its command has been seen, a branch with no processes may be about to start one.
  has_started: Bool = false,
  stopped_with: Id? = none,  // the victim of a deadlock, if that's this branch or an ancestor
  pausing: Pausing = Pausing {},
  // It was still waiting at its deadline, and stays only until its keeper has exited. If it were
  // forgotten, a pause would suspend that keeper as an ordinary process.
  has_given_up: Bool = false,
}

pub fn Branch.parent(self) -> Id? { @ancestors.first() }
pub fn Branch.job(self) -> Id { @ancestors.last() else @id }
pub fn Branch.depth(self) -> Size { @ancestors.size }
pub fn Branch.size(self) -> Count { @pausing.need else @request.size }
pub fn Branch.lacks_slots(self) -> Bool { @phase is :waiting | :paused }
pub fn Branch.is_in_line(self) -> Bool { @lacks_slots() and not @pausing.is_dormant }

pub fn Branch.wants_slots(self) -> Bool {
  @is_in_line() and @stopped_with is none and not @has_given_up
}

pub fn Branch.is_wide(self) -> Bool { @size() > 1 }
pub fn Branch.is_within(self, id: Id) -> Bool { @id == id or @ancestors.has(id) }

// The ids from the job down to this branch. Sorting by this lists a tree depth first.
pub fn Branch.path(self) -> List<Id> { @ancestors.reversed() + [@id] }

// Which branches a look at the machine found to be alive.
pub data Presence {
  with_keeper: Set<Id>,
  with_processes: Set<Id>,    // not counting the keeper, or the processes of other branches
  in_doubt: Set<Id> = Set(),  // The look may have missed a process of these.
}

spec fn Presence.may_have_processes(self, id: Id) -> Bool {
  @with_processes.has(id) or @in_doubt.has(id)
}

spec fn Presence.is_dead(self, id: Id) -> Bool {
  not @with_keeper.has(id) and not @may_have_processes(id)
}

pub data Stop { victim: Id, report: Text }

// How many stops are remembered after their victims have gone.
const recent_stops = 3

pub type Tree {
  // In order of arrival, so a parent comes before its children.
  pub readonly branches: Map<Id, Branch> = Map(),
  pub readonly by_keeper: Map<Identity, Id> = Map(),
  pub readonly ledger: Ledger,
  pub readonly last_id: Size = 0,
  pub readonly stops: List<Stop> = [],
  // The rest is what the last look showed, and isn't saved.
  pub readonly computing: Set<Id> = Set(),  // the parents that have been for some time
  pub readonly stages: Stages = Stages {},
  // the requests that the blocked stages can't go on without
  pub readonly awaited: Set<Id> = Set(),
}
  claim is_forest(@branches, @last_id)
  claim is_booked(@branches, @ledger)
  claim loans_are_below(@branches, @ledger)
  claim is_indexed(@branches, @by_keeper)

// The branches are in order of arrival, and each has a whole line of ancestors that were granted.
pub spec fn is_forest(branches: Map<Id, Branch>, last_id: Int) -> Bool {
  ids = branches.keys()
  (every j in 0..ids.size {
    every i in 0..j { ids[i] < ids[j] }
  })
    and every id, branch in branches {
      branch.id == id and 1 <= id <= last_id and every at, ancestor in branch.ancestors {
        ancestor < id
          and branches.get(ancestor) is some(above)
          and above.phase is not :waiting
          and above.ancestors == branch.ancestors[at + 1..]
      }
    }
}

// Each running branch has an account of the size that it asked for, and nothing else has one. Each
// waiting request, and each paused branch, could be granted some day.
pub spec fn is_booked(branches: Map<Id, Branch>, ledger: Ledger) -> Bool {
  (every id, account in ledger.accounts {
    branches.get(id) is some(branch) and branch.phase is :running and branch.size() == account.size
  })
    and every id, branch in branches {
      (if branch.phase is :running { ledger.accounts.has(id) })
        and (if branch.lacks_slots() { branch.size() <= ledger.capacity })
    }
}

// Each keeper has just one branch, so a request that's sent again is never granted twice.
spec fn is_indexed(branches: Map<Id, Branch>, by_keeper: Map<Identity, Id>) -> Bool {
  (every keeper, id in by_keeper { branches.has(id) and branches[id].request.keeper == keeper })
    and every id, branch in branches { by_keeper.get(branch.request.keeper) == id }
}

pub spec fn is_below(branches: Map<Id, Branch>, id: Id, top: Id) -> Bool {
  branches.get(id) is some(branch) and branch.ancestors.has(top)
}

pub spec fn kept_below(branches: Map<Id, Branch>, ledger: Ledger, top: Id) -> Int {
  claim result >= 0

  branches.keys().sum(id => if is_below(branches, id, top) { ledger.kept(id) } else { 0 })
}

// Whatever a branch has lent, its own descendants have.
pub spec fn loans_are_below(branches: Map<Id, Branch>, ledger: Ledger) -> Bool {
  every id, account in ledger.accounts {
    account.size - account.kept <= kept_below(branches, ledger, id)
  }
}

fn loans_add_up(branches: Map<Id, Branch>, ledger: Ledger) -> Bool {
  claim result == loans_are_below(branches, ledger)

  ids = branches.keys()
  ledger.accounts.all((top, account) => {
    account.lent() == 0
      or account.lent()
        <= ids.sum(id => if branches[id].ancestors.has(top) { ledger.kept(id) } else { 0 })
  })
}

// A parent has all of its slots back as soon as nothing is running below it.
pub proof fn loans_come_back(tree: Tree, parent: Branch) {
  require tree.branches.get(parent.id) == parent and parent.phase is :running
  require every _, branch in tree.branches {
    branch.phase is not :running or not branch.ancestors.has(parent.id)
  }

  claim tree.ledger.kept(parent.id) == parent.size()
}

pub fn Tree.new(capacity: Count) -> Tree { Tree { ledger: Ledger.new(capacity) } }

// Only such a branch can have processes, and so children.
pub fn Tree.has_been_granted(self, id: Id) -> Bool {
  @branches.get(id) is some(branch) and branch.phase is not :waiting
}

pub fn Tree.is_pausable(self, id: Id) -> Bool {
  claim result
    == (@branches.get(id) is some(branch)
      and any top, above in @branches { above.request.pausable and branch.is_within(top) })

  @branches.get(id) is some(branch)
    and (branch.request.pausable
      or branch.ancestors.any(above => @branches[above].request.pausable))
}

// Adds a waiting request. Under a branch that's being stopped, it's stopped too, and under one
// that's paused, it's dormant.
pub fn Tree.admit(edit self, parent: Id?, take request: Request, earlier_ticks: Size = 0) -> Id {
  require request.size <= @ledger.capacity and not @by_keeper.has(request.keeper)
  require if parent is some(id) { @has_been_granted(id) }

  // A guard that failed here would end the broker, so its callers have to prove the same.
  proved require request.size <= @ledger.capacity and not @by_keeper.has(request.keeper)
  proved require if parent is some(id) { @has_been_granted(id) }
  claim @by_keeper.get((old request).keeper) == result

  stopped_with = if parent is some(id) { @branches[id].stopped_with } else { none }
  pausing = Pausing { is_dormant: parent is some(id) and @branches[id].is_in_pause() }
  ancestors = ancestors_under(@branches, parent)
  @last_id += 1
  @by_keeper[request.keeper] = @last_id
  @branches[@last_id] = Branch {
    id: @last_id,
    ancestors,
    request,
    earlier_ticks,
    stopped_with,
    pausing,
  }

  proof loans_carry_over(old @branches, @branches, @ledger)
  @last_id
}

fn ancestors_under(branches: Map<Id, Branch>, parent: Id?) -> List<Id> {
  id = parent else return []
  [id] + branches[id].ancestors
}

pub fn Tree.note_computing(edit self, take parents: Set<Id>) { @computing = parents }

pub fn Tree.note_pipelines(edit self, take stages: Stages, take awaited: Set<Id>) {
  @stages = stages
  @awaited = awaited
}

// The ancestors of `branch` that are waiting on their children, nearest first.
pub fn Branch.lenders(self, idle: Set<Id>) -> List<Id> { @ancestors.filter(id => idle.has(id)) }

// The most slots that a request could borrow.
pub fn Tree.loans_for(self, id: Id, idle: Set<Id>) -> Size {
  require @branches.has(id)
  claim never panics
  claim result + @ledger.free <= @ledger.capacity
  claim shortfall(self, id, idle) == max(@branches[id].size() - result, 0)

  lenders = @branches[id].lenders(idle)
  proof some_accounts_fit(@branches, @ledger, lenders)
  lenders.sum(lender => @ledger.kept(lender))
}

// The free slots that a request needs, after borrowing all that it can.
pub spec fn shortfall(tree: Tree, id: Id, idle: Set<Id>) -> Int {
  branch = tree.branches.get(id) else return 0
  lenders = branch.ancestors.filter(each => idle.has(each))
  max(branch.size() - lenders.sum(each => tree.ledger.kept(each)), 0)
}

pub spec fn fits(tree: Tree, id: Id, idle: Set<Id>) -> Bool {
  shortfall(tree, id, idle) <= tree.ledger.free
}

pub spec fn Tree.waiting_count(self) -> Int {
  @branches.values().count(branch => branch.lacks_slots())
}

// Gives a waiting branch its slots, or returns false if there aren't enough. `idle` has the
// branches that aren't using their own.
pub fn Tree.grant(edit self, id: Id, idle: Set<Id>) -> Bool {
  require @branches.has(id) and @branches[id].lacks_slots()
  claim never panics
  claim result == fits(old self, id, idle)
  claim if result {
    @ledger.free == old @ledger.free - shortfall(old self, id, idle)
  }

  claim if result { @waiting_count() < (old self).waiting_count() }
  claim if @branches[id].size() <= old @ledger.free { result }
  claim if result { @ledger.kept(id) == @branches[id].size() }

  // A loan only ever comes from an idle ancestor.
  claim every other: Id {
    other == id
      or @ledger.kept(other) == (old @ledger).kept(other)
      or (idle.has(other) and @branches[id].ancestors.has(other))
  }

  proof ancestors_differ(self, id)
  proof filter_has_no_repeats(@branches[id].ancestors, each => idle.has(each))
  edit branch = @branches[id]
  if not @ledger.grant(id, branch.size(), branch.lenders(idle)) { return false }
  branch.phase = :running
  proof grant_keeps_loans(old @branches, @last_id, old @ledger, @ledger, id)
  proof loans_carry_over(old @branches, @branches, @ledger)
  true
}

// A child takes free slots if its parent is busy when it asks. Once the parent is idle, this turns
// those into a loan, so that the job doesn't hold slots that it isn't using.
pub fn Tree.settle_loans(edit self, idle: Set<Id>) {
  claim never panics
  claim identical(self, Tree { ..old self, ledger: @ledger })
    and @ledger.capacity == old @ledger.capacity
  claim every id in idle { is_settled(@branches, @ledger, id) }

  // No slot is taken from a branch that's using it.
  claim every id: Id { idle.has(id) or @ledger.kept(id) >= (old @ledger).kept(id) }

  var totals = Map<Id, Int>()
  ids = @branches.keys()
  for at, id in reverse ids {
    invariant @ledger.capacity == old @ledger.capacity
    invariant is_booked(@branches, @ledger) and loans_are_below(@branches, @ledger)
    invariant has_totals(@branches, at, totals, each => @ledger.kept(each))
    invariant every top in ids[at..] { not idle.has(top) or is_settled(@branches, @ledger, top) }
    invariant every other: Id {
      idle.has(other) or @ledger.kept(other) >= (old @ledger).kept(other)
    }

    spec before = @ledger
    branch = @branches[id]
    below = totals.get(id) else 0
    proof total_is_complete(@branches, @last_id, at, totals, each => before.kept(each))
    proof slots_around(@branches, @ledger, id)
    prove below == kept_below(@branches, @ledger, id)
    if idle.has(id) and @ledger.accounts.get(id) is some(account) {
      @ledger.give_up(id, min(account.kept, below - account.lent()), branch.ancestors)
      proof repaying_keeps_loans(@branches, @last_id, before, @ledger, id)
    }

    prove every other: Id {
      other <= id or @ledger.accounts.get(other) == before.accounts.get(other)
    }

    proof later_branches_stay_settled(@branches, @last_id, at, before, @ledger)
    proof hand_up(
      @branches,
      @last_id,
      at,
      totals,
      each => before.kept(each),
      each => @ledger.kept(each),
    )
    proof accounts_add_up(@branches, @ledger)
    if branch.parent() is some(parent) {
      totals.get_or_insert(parent, 0) += below + @ledger.kept(id)
    }
  }
}

// A parent that's computing again is *short* of the slots that it has lent.
pub fn Tree.shortage(self, id: Id) -> Size {
  if @computing.has(id) and @ledger.accounts.get(id) is some(account) { account.lent() } else { 0 }
}

pub spec fn Tree.total_shortage(self) -> Int { @branches.keys().sum(id => @shortage(id)) }

pub fn Tree.can_spare(self, id: Id) -> Bool { @ledger.kept(id) > 0 and not @computing.has(id) }

pub spec fn Tree.can_refill(self, id: Id, lender: Id?) -> Bool {
  @shortage(id) > 0
    and if lender is some(other) {
      is_below(@branches, id, other) and @can_spare(other)
    } else {
      @ledger.free > 0
    }
}

// Gives a parent that's short one slot, from an ancestor or else from the free slots.
pub fn Tree.refill(edit self, id: Id, lender: Id?) {
  proved require @can_refill(id, lender)
  claim never panics
  claim identical(self, Tree { ..old self, ledger: @ledger })
  claim @shortage(id) == (old self).shortage(id) - 1
  claim @total_shortage() < (old self).total_shortage()

  @ledger.refill(id, lender)
  proof grant_keeps_loans(@branches, @last_id, old @ledger, @ledger, id)
}

// Whether a branch keeps just the slots that its descendants aren't using.
pub spec fn is_settled(branches: Map<Id, Branch>, ledger: Ledger, id: Id) -> Bool {
  if ledger.accounts.get(id) is some(account) {
    account.kept == max(account.size - kept_below(branches, ledger, id), 0)
  }
}

// Takes the slots back from the branches that have no processes left, and forgets those that
// nothing refers to any more.
pub fn Tree.recover(edit self, presence: Presence) {
  claim never panics

  // Slots are never taken from under a process, whatever has become of its keeper or its parent.
  claim every id: Id {
    if presence.may_have_processes(id) and (old @ledger).accounts.has(id) {
      @ledger.accounts.has(id)
    }
  }

  // And they always come back from a branch of which nothing is left.
  claim every id, branch in old @branches {
    if branch.phase is :running and presence.is_dead(id) { not @ledger.accounts.has(id) }
  }

  var parents = Set<Id>(), forgotten = Set<Id>()
  ids = @branches.keys()
  for at, id in reverse ids {
    invariant @branches.keys() == ids
    invariant every other, branch in @branches {
      branch.ancestors == (old @branches)[other].ancestors
        and branch.request == (old @branches)[other].request
    }

    invariant loans_are_below(old @branches, @ledger)
    invariant is_forest(@branches, @last_id) and is_booked(@branches, @ledger)
    invariant every other in forgotten {
      ids[at..].has(other) and not parents.has(other) and not @ledger.accounts.has(other)
    }

    invariant every other in ids[at..] {
      forgotten.has(other) or if @branches[other].parent() is some(parent) { parents.has(parent) }
    }

    invariant every other, branch in old @branches {
      if branch.phase is :running and presence.is_dead(other) {
        not @ledger.accounts.has(other)
          or (ids[..at].has(other) and @branches.get(other)?.phase == :running)
      }
    }

    invariant every other: Id {
      if presence.may_have_processes(other) and (old @ledger).accounts.has(other) {
        @ledger.accounts.has(other)
      }
    }

    spec earlier = @branches
    spec owing = @ledger
    prove if @branches[id].phase is :running { @ledger.accounts.has(id) }
    edit branch = @branches[id]
    has_keeper = presence.with_keeper.has(id)
    has_processes = presence.with_processes.has(id)
    may_have_processes = has_processes or presence.in_doubt.has(id)
    if branch.phase is :running {
      if has_processes or parents.has(id) { branch.has_started = true }
      if not may_have_processes and (branch.has_started or not has_keeper) {
        @ledger.close(id, branch.ancestors)
        proof repaying_keeps_loans(old @branches, @last_id, owing, @ledger, id)
        branch.phase = :ended
      }
    }

    proof ending_stays_booked(earlier, @branches, owing, @ledger, id)
    if not (has_keeper or may_have_processes or parents.has(id)) {
      forgotten.add(id)
    } else if branch.parent() is some(parent) {
      parents.add(parent)
    }
  }

  prove every id, branch in @branches {
    forgotten.has(id) or if branch.parent() is some(parent) { parents.has(parent) }
  }

  prove every id, branch in @branches {
    if not forgotten.has(id) {
      every ancestor in branch.ancestors { not forgotten.has(ancestor) }
    }
  } by {
    ancestors_stay(@branches, @last_id, forgotten, id)
  }

  prove is_indexed(@branches, @by_keeper)
  spec before = @branches
  @branches.retain((id, _) => not forgotten.has(id))
  prove every id: Id {
    @branches.get(id) == if forgotten.has(id) { none } else { before.get(id) }
  }

  prove every id, branch in @branches {
    not forgotten.has(id) and before.has(id) and before[id] == branch
  }

  prove every _, branch in @branches {
    every ancestor in branch.ancestors { not forgotten.has(ancestor) and before.has(ancestor) }
  }

  prove is_forest(@branches, @last_id)
  proof loans_carry_over(old @branches, @branches, @ledger)
  @by_keeper.retain((_, id) => not forgotten.has(id))
  prove every _, id in @by_keeper { not forgotten.has(id) and before.has(id) }
  prove every keeper, id in @by_keeper {
    @branches.has(id) and @branches[id].request.keeper == keeper
  }

  prove every id, branch in @branches { (old @by_keeper).get(branch.request.keeper) == id }
  prove is_indexed(@branches, @by_keeper)
  recent = @stops.last_items(recent_stops).map(stop => stop.victim)
  @stops.retain(stop => recent.has(stop.victim) or @branches.has(stop.victim))
}

// Marks a branch and all below it as stopped. They hold their slots until their processes are gone.
pub fn Tree.stop(edit self, victim: Id, report: Str) {
  claim never panics
  claim identical(@ledger, old @ledger)
  claim @stops == old @stops + [Stop { victim, report }]
  claim every id, branch in @branches {
    (old @branches).get(id) is some(before)
      and branch.stopped_with == if before.is_within(victim) { victim } else { before.stopped_with }
  }

  ids = @branches.keys()
  for at, id in ids {
    invariant @branches.keys() == ids
    invariant every other, branch in @branches {
      before = (old @branches)[other]
      is_marked = ids[..at].has(other) and before.is_within(victim)
      branch.stopped_with == if is_marked { victim } else { before.stopped_with }
    }

    invariant every other, branch in @branches {
      branch.ancestors == (old @branches)[other].ancestors
        and branch.request == (old @branches)[other].request
    }

    invariant is_forest(@branches, @last_id) and is_booked(@branches, @ledger)

    if @branches[id].is_within(victim) { @branches[id].stopped_with = victim }
  }

  proof loans_carry_over(old @branches, @branches, @ledger)
  @stops.push(Stop { victim, report })
}

// Changes how many slots exist, or returns false if more than that are held or being waited for.
pub fn Tree.resize(edit self, capacity: Count) -> Bool {
  @branches.all((_, branch) => not branch.lacks_slots() or branch.size() <= capacity)
    and @ledger.resize(capacity)
}
