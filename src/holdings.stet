// Looks ahead: how many slots could a request get, once all but some branches have finished?
import ./branches { Tree }
import ./ledger { Id }

// What the branches that stay would keep, if each lent all that it could to those below it.
pub type Holdings { free: Int, pub readonly kept: Map<Id, Int>, by_job: Map<Id, Int> = Map() }

pub fn Holdings.of(tree: Tree, staying: Set<Id>) -> Holdings {
  var holdings = Holdings { free: tree.ledger.capacity, kept: Map() }
  var kept_below = Map<Id, Int>()
  for id in reverse tree.branches.keys() {
    branch = tree.branches[id]
    var total = kept_below.get(id) else 0
    if branch.phase is :running and staying.has(id) {
      kept = max(branch.request.size - total, 0)
      holdings.kept[id] = kept
      holdings.by_job.get_or_insert(branch.job(), 0) += kept
      holdings.free -= kept
      total += kept
    }

    if branch.parent() is some(parent) { kept_below.get_or_insert(parent, 0) += total }
  }

  holdings
}

// The most slots that a request could get, with loans from `lenders`.
pub fn Holdings.room(self, lenders: [Id]) -> Int {
  var room = @free
  for lender in lenders {
    if @kept.get(lender) is some(kept) { room += kept }
  }

  room
}

// The slots that other jobs would leave for this one.
pub fn Holdings.left_for(self, job: Id) -> Int { @free + (@by_job.get(job) else 0) }
