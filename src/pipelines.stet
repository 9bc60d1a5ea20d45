// Works out which branches are blocked on the rest of a pipeline, and which are stages.
//
// A pipe between two branches makes a stage of each branch that has one end and not the other.
// Every round follows the pipes that branches are blocked on. Those that nobody is waiting on are
// slow to find, and so are only added when a stop or a pause is about to depend on them.
import ./activity { Observation }
import ./branches { Tree }
import ./census { Census }
import ./ledger { Id }
import ./pipes { PipeIndex }
import ./stages { Stages }

// For each branch that waits on pipes, the other branches that have their other ends.
pub type Peers = Map<Id, List<Id>>

pub data Pipelines {
  peers: Peers = Map(),        // of the blocked branches
  stages: Stages = Stages {},  // as far as those show
}

pub fn Pipelines.find(
  tree: Tree,
  census: Census,
  seen: Observation,
  edit index: PipeIndex,
) -> Pipelines {
  if not seen.on_others.is_empty() and index.is_stale() { index.refresh() }

  var asleep: Peers = Map()
  for id, waits in seen.on_others {
    if index.peers(waits, id, tree, census) is some(peers) { asleep[id] = peers }
  }

  for id, waits in seen.on_descendants {
    if index.peers(waits, id, tree, census) is some(peers) { asleep[id] = peers }
  }

  Pipelines.of(tree, Set.of(seen.on_descendants.keys()), asleep)
}

// Every thread of the branches in `asleep` is waiting for a child or on a pipe. Those in `blocked`
// are already known to wait only on their own descendants.
pub fn Pipelines.of(tree: Tree, blocked: Set<Id>, take asleep: Peers) -> Pipelines {
  // A branch is never taken for blocked while one that could end its wait may still be going.
  claim every id, peers in result.peers {
    blocked.has(id) or every peer in peers {
      tree.branches[peer].lacks_slots() or blocked.has(peer) or result.peers.has(peer)
    }
  }

  loop {
    still = asleep.filter(
      (id, peers) => blocked.has(id) or peers.all(peer => {
        tree.branches[peer].lacks_slots() or blocked.has(peer) or asleep.has(peer)
      })
    )

    if still.size == asleep.size { break }
    asleep = still
  }

  links = asleep.keys()
    .filter(id => not blocked.has(id))
    .flat_map(id => asleep[id].map(peer => Link { near: id, far: peer }))
  all = stages_at(tree, links)
  stages = Stages { all, blocked: all.filter(id => asleep.has(id)) }
  Pipelines { peers: asleep, stages }
}

// The requests without which the blocked stages can't go on. A stage may be waiting for one through
// a plain command, such as tee, that an ancestor of both is running.
pub fn Pipelines.awaited(self, tree: Tree) -> Set<Id> {
  waiters = Set.of(@stages.blocked.keys().flat_map(id => [id] + @peers[id]))
  var ends = Set<Id>()
  for id in waiters {
    ends.extend((@peers.get(id) else []).filter(peer => not tree.branches[id].is_within(peer)))
  }

  if ends.is_empty() { return Set() }
  waits = tree.branches.values().filter(branch => branch.wants_slots())
  Set.of(waits.filter(wait => wait.path().any(id => ends.has(id))).map(wait => wait.id))
}

// How long the rest of a pipeline has to become blocked too, before a stage that's waiting only on
// its own descendants is taken to be stuck without it.
const time_to_drain = 5s

// Adds the stages among the parents, which `times_asleep` has, since no other branch could be a
// victim. The index must have just been refreshed, since a stop can't be undone.
pub fn Pipelines.stages_for_stop(
  self,
  tree: Tree,
  census: Census,
  index: PipeIndex,
  times_asleep: Map<Id, Duration>,
) -> Stages {
  links = links_of(tree, census, index, times_asleep.keys())
  draining = links.filter(link => times_asleep[link.near] < time_to_drain)
  all = @stages.all.union(stages_at(tree, links))
  tied = @stages.all.union(stages_at(tree, draining))
  Stages { all, blocked: @stages.blocked, loose: all.difference(tied) }
}

// Adds the stages among the `choices` for a pause, which may be computing. Both ends of each of
// their pipes count, since the far one's keeper may be dead, and no longer show what it was started
// with. None is loose, since nothing here is stuck.
pub fn Pipelines.stages_for_pause(
  self,
  tree: Tree,
  census: Census,
  edit index: PipeIndex,
  choices: [Id],
) -> Stages {
  index.cover(tree, choices)
  links = links_of(tree, census, index, choices)
  both_ways = links + links.map(link => Link { near: link.far, far: link.near })
  Stages { all: @stages.all.union(stages_at(tree, both_ways)), blocked: @stages.blocked }
}

// The branches at the two ends of a pipe.
data Link { near: Id, far: Id }

// The pipes that these branches were started with, whether or not anyone is waiting on them.
fn links_of(tree: Tree, census: Census, index: PipeIndex, ids: [Id]) -> List<Link> {
  ids.flat_map(near => {
    index.neighbors(tree.branches[near], tree, census).map(far => Link { near, far })
  })
}

// The branches that have the near end of a link within them, and not the far end.
fn stages_at(tree: Tree, links: [Link]) -> Set<Id> {
  Set.of(links.flat_map(link => {
    tree.branches[link.near].path().filter(id => not tree.branches[link.far].is_within(id))
  }))
}
