// How a branch gives up its slots for a while, along with all that's below it, and gets them back.
//
// Once a pause has *begun*, the branches keep their slots while their processes are suspended. Then
// they *release* them, and the top one waits in line for them all, as if it were a request. When
// that has been granted, `resume` shares the slots out again.
part of branches

// `request` is the one that the slots are freed for.
pub data Pause { request: Id, is_for_deadlock: Bool = false }

// The branches to pause for a request.
pub data Plan { request: Id, tops: List<Id> }

// A branch's part in pauses.
pub data Pausing {
  own: Pause? = none,
  is_dormant: Bool = false,        // An ancestor has a pause of its own.
  is_favored: Bool = false,        // Others are paused for this one, and it's still waiting.
  released: Size? = none,          // the slots that it had kept, for as long as it has processes
  need: Count? = none,             // what it waits for, with those that were paused along with it
  needs_continuing: Bool = false,  // Its pause is over, but its processes may still be suspended.
}

pub fn Branch.is_in_pause(self) -> Bool { @pausing.own is not none or @pausing.is_dormant }
pub fn Branch.is_paused_for(self, request: Id) -> Bool { @pausing.own?.request == request }
pub fn Branch.is_suspending(self) -> Bool { @pausing.own is not none and @pausing.need is none }

// The branches whose pauses have begun, but that still have their slots.
pub fn Tree.suspending(self) -> List<Id> {
  @branches.filter_map((id, branch) => if branch.is_suspending() { id } else { none })
}

// The branches that have released their slots, apart from those that went along with another.
pub fn Tree.paused(self) -> List<Id> {
  @branches.filter_map((id, branch) => if branch.pausing.need is none { none } else { id })
}

pub fn Tree.dormant(self) -> Set<Id> {
  claim every id: Id {
    result.has(id) == (@branches.get(id) is some(branch) and branch.pausing.is_dormant)
  }

  Set.of(@branches.keys().filter(id => @branches[id].pausing.is_dormant))
}

pub fn Tree.can_pause(self, id: Id) -> Bool {
  @is_pausable(id)
    and @has_been_granted(id)
    and not @branches[id].is_in_pause()
    and @branches[id].stopped_with is none
}

// From now on, no request below these branches is granted.
pub fn Tree.begin_pause(edit self, tops: [Id], pause: Pause) {
  require @suspending().is_empty() and tops.all(id => @can_pause(id))
  claim identical(@ledger, old @ledger)
  claim has_same_lines(@branches, old @branches)

  for id in tops { @mark(id, Pausing { ..@branches[id].pausing, own: pause }) }

  @mark(pause.request, Pausing { ..@branches[pause.request].pausing, is_favored: true })
  @refresh_marks()
}

// Ends the pauses that have begun, but haven't released anything.
pub fn Tree.call_off_pauses(edit self) {
  for id in @suspending() { @mark(id, Pausing { needs_continuing: true }) }
  @refresh_marks()
}

// Takes the slots from the branches whose pauses have begun, and from all below them.
pub fn Tree.release(edit self) {
  // No other branch loses its grant, or a single slot.
  claim every id, branch in old @branches {
    branch.is_in_pause() or keeps_its_slots(old @ledger, @ledger, id)
  }

  tops = @suspending()
  before = copy @ledger
  for id in reverse @branches.keys() {
    invariant every other, branch in old @branches {
      @branches.get(other)?.is_in_pause() == branch.is_in_pause()
        and (branch.is_in_pause() or keeps_its_slots(before, @ledger, other))
    }

    if @branches[id].phase is not :running or not @branches[id].is_in_pause() { continue }
    @close_for_pause(id)
    @mark(id, Pausing { ..@branches[id].pausing, released: before.kept(id) })
  }

  @refresh_needs(tops)
}

spec fn keeps_its_slots(before: Ledger, after: Ledger, id: Id) -> Bool {
  after.granted(id) == before.granted(id) and after.kept(id) >= before.kept(id)
}

fn Tree.close_for_pause(edit self, id: Id) {
  require @branches.has(id) and @branches[id].phase is :running
  require @branches[id].size() <= @ledger.capacity
  claim every other: Id { other == id or keeps_its_slots(old @ledger, @ledger, other) }
  claim every other: Id {
    @branches.get(other)?.pausing == (old @branches).get(other)?.pausing
  }

  @ledger.close(id, @branches[id].ancestors)
  proof repaying_keeps_loans(@branches, @last_id, old @ledger, @ledger, id)
  @branches[id].phase = :paused
  proof loans_carry_over(old @branches, @branches, @ledger)
}

// A paused branch needs no slots once its processes have gone. This has to follow each `recover`.
pub fn Tree.recover_paused(edit self, presence: Presence) {
  for id in @branches.keys() {
    if @branches[id].phase is not :paused { continue }
    if presence.with_processes.has(id) or presence.in_doubt.has(id) { continue }
    @amend(id, :ended, Pausing { ..@branches[id].pausing, released: none })
  }

  @refresh_needs(@paused())
}

// One of `tops` that has ended still waits in line, for the sake of those below it.
fn Tree.refresh_needs(edit self, tops: [Id]) {
  claim identical(@ledger, old @ledger)

  totals = @refunds().by_top
  for id in tops {
    if Count.of(totals[id]) is some(need) {
      @amend(id, :paused, Pausing { ..@branches[id].pausing, need })
    } else {
      @amend(id, :ended, Pausing { needs_continuing: true })
    }
  }

  @refresh_marks()
}

// What each paused branch is to get back, and the totals of those that were paused together.
data Refunds { by_branch: Map<Id, Size> = Map(), by_top: Map<Id, Int> = Map() }

// A branch gets what it released, and what it had lent to any that won't resume along with it.
fn Tree.refunds(self) -> Refunds {
  var refunds = Refunds {}, below = Map<Id, Int>()
  for id in reverse @branches.keys() {
    branch = @branches[id]
    if not branch.is_in_pause() { continue }
    var total = below.get(id) else 0
    if branch.pausing.released is some(released) {
      refunds.by_branch[id] = max(released, branch.request.size - total)
      total += refunds.by_branch[id]
    }

    if branch.pausing.own is not none {
      refunds.by_top[id] = total
    } else if branch.parent() is some(parent) {
      below.get_or_insert(parent, 0) += total
    }
  }

  refunds
}

// Shares out the slots of each paused branch that has been granted them, and returns whether any
// had.
pub fn Tree.resume(edit self) -> Bool {
  claim @ledger.free == old @ledger.free
  claim has_same_lines(@branches, old @branches)

  tops = @paused().filter(id => @branches[id].phase is :running)
  for top in tops {
    refunds = @refunds().by_branch.filter((id, _) => @nearest_pause(id) == top)
    @share_out(top, refunds)
    @refresh_marks()
  }

  not tops.is_empty()
}

fn Tree.nearest_pause(self, id: Id) -> Id? {
  @branches[id].path().last_where(each => @branches[each].pausing.own is not none)
}

fn Tree.share_out(edit self, top: Id, refunds: Map<Id, Size>) {
  require @branches.has(top) and @branches[top].phase is :running
  claim @ledger.free == old @ledger.free
  claim has_same_lines(@branches, old @branches)

  var branches = copy @branches, ledger = copy @ledger
  ledger.close(top, [])
  branches[top].phase = :ended
  branches[top].pausing = Pausing { needs_continuing: true }
  for id, kept in refunds {
    invariant is_forest(branches, @last_id) and is_booked(branches, ledger)
    invariant is_indexed(branches, @by_keeper) and has_same_lines(branches, @branches)

    if not ledger.reopen(id, Account { size: branches[id].size(), kept }) {
      panic("the grant covers every refund")
    }

    branches[id].phase = :running
    branches[id].pausing.released = none
  }

  if ledger.free != @ledger.free or not loans_add_up(branches, ledger) {
    panic("the refunds add up to the grant, and cover every loan")
  }

  self = Tree { ..self, branches, ledger }
}

// Notes that the processes of these branches have been continued.
pub fn Tree.note_continued(edit self, ids: [Id]) {
  for id in ids {
    if not @branches.has(id) { continue }
    @mark(id, Pausing { ..@branches[id].pausing, needs_continuing: false })
  }
}

// Whether the marks that were read from a file could have been saved between two rounds.
pub fn Tree.has_sound_pauses(self) -> Bool {
  @branches.all((_, branch) => {
    Pausing { own, is_dormant, released, need, .. } = branch.pausing
    is_paused = branch.phase is :paused
    is_dormant == @is_below_pause(branch)
      and (released else 0) <= branch.request.size
      and is_paused == (released is not none or need is not none)
      and (need is not none) == (is_paused and own is not none)
      and (not is_paused or branch.is_in_pause())
  })
}

fn Tree.is_below_pause(self, branch: Branch) -> Bool {
  branch.parent() is some(parent) and @branches[parent].is_in_pause()
}

// Brings up to date the marks that follow from which branches have pauses.
fn Tree.refresh_marks(edit self) {
  claim identical(@ledger, old @ledger)
  claim has_same_lines(@branches, old @branches)

  served = Set.of(@branches.filter_map((_, branch) => branch.pausing.own?.request))
  for id in @branches.keys() {
    invariant identical(@ledger, old @ledger) and has_same_lines(@branches, old @branches)

    branch = @branches[id]
    was = branch.pausing
    is_dormant = @is_below_pause(branch)
    now = Pausing {
      ..was,
      is_dormant,
      is_favored: was.is_favored and served.has(id) and branch.lacks_slots(),
      needs_continuing: was.needs_continuing or (was.is_dormant and not is_dormant),
    }

    if now != was { @mark(id, now) }
  }
}

fn Tree.mark(edit self, id: Id, pausing: Pausing) { @amend(id, @branches[id].phase, pausing) }

// Makes a change that moves no slot.
fn Tree.amend(edit self, id: Id, phase: Phase, pausing: Pausing) {
  require @branches.has(id)
  require phase == @branches[id].phase
    or (phase is :paused | :ended and @branches[id].phase is :paused | :ended)
  require if phase is :running { pausing.need == @branches[id].pausing.need }
  require if phase is :waiting | :paused {
    (pausing.need else @branches[id].request.size) <= @ledger.capacity
  }

  claim identical(@ledger, old @ledger)
  claim has_same_lines(@branches, old @branches)
  claim every other: Id {
    @branches.get(other)?.pausing
      == if other == id { pausing } else { (old @branches).get(other)?.pausing }
  }

  @branches[id].phase = phase
  @branches[id].pausing = pausing
  proof loans_carry_over(old @branches, @branches, @ledger)
}
