// A *stage* is a branch that has only part of a pipeline. It's never stopped or paused alone, since
// the next would take cut-off input for the whole. pipelines.stet finds them.
import ./branches { Tree }
import ./ledger { Id }

pub data Stages {
  all: Set<Id> = Set(),
  // Those that are waiting on the rest of their pipelines.
  blocked: Set<Id> = Set(),
  // Those that have long been waiting only on their own descendants, and whose parents may never
  // block. If no deadlock is found otherwise, one that they're in may be ended by another's stop.
  loose: Set<Id> = Set(),
}

// A branch that's below a paused one can't be stopped alone either, so a search for a deadlock
// takes it for a stage.
pub fn Stages.with_dormant(self, tree: Tree) -> Stages {
  claim every id in @all { result.all.has(id) }

  dormant = tree.dormant()
  Stages { all: @all.union(dormant), blocked: @blocked, loose: @loose.difference(dormant) }
}
