// Short ways to build a tree in a test.
import ./activity { Effort }
import ./branches { Pause, Presence, Request, Tree }
import ./fake_pids { keeper_of }
import ./ledger { Count, Id }

pub fn all_ids(tree: Tree) -> Set<Id> { Set.of(tree.branches.keys()) }

pub fn parents_in(tree: Tree) -> Set<Id> {
  Set.of(tree.branches.values().filter_map(branch => branch.parent()))
}

pub fn held_by(tree: Tree, job: Id) -> Int {
  tree.branches.values().filter(each => each.job() == job).sum(each => tree.ledger.kept(each.id))
}

// Has every parent make the same effort.
pub fn all_are(tree: Tree, effort: Effort) -> Map<Id, Effort> {
  Map.of(tree.branches.keys(), id => (id, effort))
}

pub fn ask(edit tree: Tree, parent: Id?, size: Count, pausable: Bool = false) -> Id {
  tree.admit(parent, Request { keeper: keeper_of(tree.last_id + 1), size, label: "sim", pausable })
}

// Adds a running branch, whose ancestors are all willing to lend.
pub fn hold(edit tree: Tree, parent: Id?, size: Count, pausable: Bool = false) -> Id {
  id = ask(edit tree, parent, size, pausable)
  if not tree.grant(id, all_ids(tree)) { panic("there's no room for branch {id}") }
  id
}

// Ends a branch's keeper and its processes, and leaves its children alive.
pub fn finish(edit tree: Tree, id: Id) {
  var presence = Presence { with_keeper: Set(), with_processes: Set() }
  for other, branch in tree.branches {
    if other == id or branch.phase is :ended { continue }
    presence.with_keeper.add(other)
    if branch.phase is :running or branch.pausing.released is not none {
      presence.with_processes.add(other)
    }
  }

  tree.recover(presence)
  tree.recover_paused(presence)
}

// Pauses some branches for a request, as if their processes were suspended at once.
pub fn pause(edit tree: Tree, tops: [Id], request: Id, is_for_deadlock: Bool = false) {
  tree.begin_pause(tops, Pause { request, is_for_deadlock })
  tree.release()
}
