// Which requests have deadlines, and how they are withdrawn once those have passed.
part of branches

// A deadline only counts until the request is first granted, and so not for a paused branch.
pub fn Branch.deadline(self) -> Instant? {
  if @phase is :waiting { @request.deadline } else { none }
}

// The branches that may wake when a request below them gives up. One that's below a paused branch
// wakes nobody.
pub fn Tree.above_timed_waits(self) -> Set<Id> {
  claim every id: Id { result.has(id) == @has_timed_wait_below(id) }

  waits = @branches.keys()
    .filter(id => @branches[id].wants_slots() and @branches[id].deadline() is not none)
  Set.of(waits.flat_map(id => @branches[id].ancestors))
}

pub spec fn Tree.has_timed_wait_below(self, id: Id) -> Bool {
  any _, wait in @branches {
    wait.phase is :waiting
      and wait.wants_slots()
      and wait.request.deadline is not none
      and wait.ancestors.has(id)
  }
}

// Withdraws the requests whose time is up.
pub fn Tree.withdraw_late(edit self, now: Instant) {
  claim never panics
  claim identical(@ledger, old @ledger) and @branches.keys() == (old @branches).keys()
  claim every id, branch in @branches {
    before = (old @branches)[id]
    branch == Branch { ..before, has_given_up: before.has_given_up or before.is_late(now) }
  }

  ids = @branches.keys()
  for at, id in ids {
    invariant @branches.keys() == ids
    invariant every other, branch in @branches {
      before = (old @branches)[other]
      is_marked = ids[..at].has(other) and before.is_late(now)
      branch == Branch { ..before, has_given_up: before.has_given_up or is_marked }
    }

    if @branches[id].deadline() is some(time) and time <= now { @branches[id].has_given_up = true }
  }

  proof loans_carry_over(old @branches, @branches, @ledger)
}

spec fn Branch.is_late(self, now: Instant) -> Bool {
  @phase is :waiting and @request.deadline is some(time) and time <= now
}
