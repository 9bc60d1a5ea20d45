// Works out which branches are blocked on the rest of a pipeline, and so mustn't be stopped alone.
import ./branches { Branch, Tree }
import ./ledger { Id }

// For each branch that waits on pipes, the other branches that have their other ends.
pub type Peers = Map<Id, List<Id>>

pub data Pipelines {
  peers: Peers = Map(),     // of the blocked branches
  stages: Set<Id> = Set(),  // the branches that have only part of a pipeline
}

// Every thread of the branches in `asleep` is waiting for a child or on a pipe. Those in `blocked`
// are already known to wait only on their own descendants.
pub fn Pipelines.of(tree: Tree, blocked: Set<Id>, take asleep: Peers) -> Pipelines {
  // A branch is never taken for blocked while one that could end its wait may still be going.
  claim every id, peers in result.peers {
    blocked.has(id) or every peer in peers {
      tree.branches[peer].lacks_slots() or blocked.has(peer) or result.peers.has(peer)
    }
  }

  loop {
    still = asleep.filter(
      (id, peers) => blocked.has(id) or peers.all(peer => {
        tree.branches[peer].lacks_slots() or blocked.has(peer) or asleep.has(peer)
      })
    )

    if still.size == asleep.size { break }
    asleep = still
  }

  var stages = Set<Id>()
  for id, peers in asleep {
    if blocked.has(id) { continue }
    for peer in peers {
      stages.extend(parts_without(tree.branches[id], tree.branches[peer]))
    }
  }

  Pipelines { peers: asleep, stages }
}

// The requests without which the blocked stages can't go on. A stage may be waiting for one through
// a plain command, such as tee, that an ancestor of both is running.
pub fn Pipelines.awaited(self, tree: Tree) -> Set<Id> {
  waiters = Set.of(@blocked_stages().keys().flat_map(id => [id] + @peers[id]))
  var ends = Set<Id>()
  for id in waiters {
    ends.extend((@peers.get(id) else []).filter(peer => not tree.branches[id].is_within(peer)))
  }

  if ends.is_empty() { return Set() }
  waits = tree.branches.values().filter(branch => branch.wants_slots())
  Set.of(waits.filter(wait => wait.path().any(id => ends.has(id))).map(wait => wait.id))
}

pub fn Pipelines.blocked_stages(self) -> Set<Id> { @stages.filter(id => @peers.has(id)) }

// The branches that have `stage` within them, and not `peer`.
pub fn parts_without(stage: Branch, peer: Branch) -> List<Id> {
  stage.path().filter(id => not peer.is_within(id))
}
