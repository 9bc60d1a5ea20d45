// Works out which branch each of the machine's processes belongs to.
import ./branches { Branch, Presence, Tree }
import ./identity { Identity, Ticks }
import ./ledger { Id }
import ./procfs { ProcessStat, Snapshot }

pub type Census {
  // The branches that may have a process that was missed.
  pub readonly in_doubt: Set<Id>,
  pub readonly keepers: Map<Id, ProcessStat> = Map(),
  // A branch's own processes. They don't include its keeper, an anchor, or anything of a nested
  // branch's.
  members: Map<Id, List<ProcessStat>> = Map(),
  // The branch of each process that has been traced, or none if it's outside every job.
  owners: Map<Int, Id?> = Map(),
  requests: Map<Int, Id> = Map(),  // by their keepers, for the branches that are still waiting
  parents: Set<Int> = Set(),
  anchors: Set<Int>,  // all their processes
}

// The keeper that each process was traced to.
pub type Traces = Map<Identity, Identity>

// Reads the processes. One that has shed its marks is still known if it's among the `earlier`
// traces.
pub fn survey(tree: Tree, earlier: Traces = Map()) -> Snapshot {
  var snapshot = marked_snapshot(tree)
  for pid, process in snapshot.processes {
    if earlier.get(process.identity) is some(keeper) {
      snapshot.marks.get_or_insert(pid, []).insert(0, keeper)
    }
  }

  // A process can only go on being missed if its parents keep exiting, and its keeper then adopts
  // it. So the doubt needn't spread to a branch whose keeper has no unknown child.
  if not snapshot.is_complete {
    for keeper, id in tree.by_keeper {
      if tree.has_been_granted(id) { snapshot.check_family(keeper) }
    }
  }

  snapshot
}

// Has the marks that are needed to trace the orphans of dead keepers.
fn marked_snapshot(tree: Tree) -> Snapshot {
  var since = earliest_lost_keeper(tree)
  loop {
    snapshot = procfs.snapshot(since)

    // A keeper that died during the snapshot may be in it, with its children already gone from it.
    since_now = earliest_lost_keeper(tree)
    if since_now == since { return snapshot }
    since = since_now
  }
}

fn earliest_lost_keeper(tree: Tree) -> Ticks? {
  var earliest: Ticks? = none
  for _, branch in tree.branches {
    keeper = branch.request.keeper
    if branch.phase is :waiting or procfs.is_present(keeper) { continue }
    earliest = min(earliest else keeper.started, keeper.started)
  }

  earliest
}

pub fn Census.of(tree: Tree, snapshot: Snapshot) -> Census {
  var census = Census { in_doubt: branches_in_doubt(tree, snapshot), anchors: snapshot.anchors }
  for pid, _ in snapshot.processes {
    for link in reverse census.untraced_line(snapshot, pid) {
      marks = snapshot.marks.get(link.identity.pid) else []
      marked = marks.filter_map(mark => tree.by_keeper.get(mark))
      census.trace(tree, link, tree.by_keeper.get(link.identity), marked)
    }
  }

  census
}

fn branches_in_doubt(tree: Tree, snapshot: Snapshot) -> Set<Id> {
  if snapshot.is_complete { return Set() }
  granted = tree.branches.keys().filter(id => tree.has_been_granted(id))
  Set.of(granted.filter(id => not snapshot.whole_families.has(tree.branches[id].request.keeper)))
}

// The process and its ancestors, up to the first that has been traced.
fn Census.untraced_line(self, snapshot: Snapshot, pid: Int) -> List<ProcessStat> {
  var line = List<ProcessStat>(), next = pid
  while not @owners.has(next) and snapshot.processes.get(next) is some(process) {
    // A pid that was reused during the snapshot could make a loop.
    if line.size == snapshot.processes.size { break }
    line.push(process)
    next = process.parent
  }

  line
}

// Places a process whose parent has been placed. It may be the keeper of the branch `keeps`, and
// may carry the marks of the branches `marked`.
fn Census.trace(edit self, tree: Tree, process: ProcessStat, keeps: Id?, marked: [Id]) {
  pid = process.identity.pid
  @parents.add(process.parent)
  if keeps is some(id) {
    @keepers[id] = process
    branch = tree.branches[id]
    @owners[pid] = if branch.phase is :waiting { branch.parent() } else { id }
    if branch.phase is :waiting { @requests[pid] = id }
    return
  }

  // Ancestry decides. A mark can only narrow it, as when an outer keeper has adopted an orphan.
  // A keeper that's still waiting has started nothing, so its mark can only be forged.
  var owner = @branch_of(process.parent)
  for id in marked {
    if tree.has_been_granted(id) and tree.branches[id].is_within(owner else id) { owner = id }
  }

  @owners[pid] = owner
  if @anchors.has(process.parent) { @anchors.add(pid) }
  if owner is some(id) and not @anchors.has(pid) { @members.get_or_insert(id, []).push(process) }
}

pub fn Census.branch_of(self, pid: Int) -> Id? { try @owners.get(pid) }

// As `branch_of`, except that a keeper that's still waiting stands for its own request.
pub fn Census.branch_or_request_of(self, pid: Int) -> Id? {
  @requests.get(pid) else @branch_of(pid)
}

pub fn Census.branch_kept_by(self, pid: Int) -> Id? {
  id = try @branch_of(pid)
  if (try @keepers.get(id)).identity.pid == pid { id } else { none }
}

pub fn Census.has_children(self, pid: Int) -> Bool { @parents.has(pid) }

pub fn Census.members_of(self, id: Id) -> [ProcessStat] { @members.get(id) else [] }

// A branch's keeper, if it's alive, and then its members.
pub fn Census.processes_of(self, id: Id) -> List<ProcessStat> {
  var processes = copy @members_of(id)
  if @keepers.get(id) is some(keeper) { processes.insert(0, keeper) }
  processes
}

pub spec fn Census.has_member(self, id: Id, process: Identity) -> Bool {
  any member in @members_of(id) { member.identity == process }
}

pub fn Census.traces(self, tree: Tree) -> Traces {
  var found = Map<Identity, Identity>()
  for id, processes in @members {
    for process in processes { found[process.identity] = tree.branches[id].request.keeper }
  }

  found
}

pub fn Census.presence(self) -> Presence {
  Presence {
    with_keeper: Set.of(@keepers.keys()),
    with_processes: Set.of(@members.keys()),
    in_doubt: @in_doubt,
  }
}

// The processor time that each branch and everything below it has used, which is what stopping it
// would throw away. Finished processes count, since their time passes to whoever waited for them.
pub fn Census.work(self, tree: Tree) -> Map<Id, Duration> {
  claim every id, _ in tree.branches { result.has(id) }

  var work = Map<Id, Duration>()
  for id in reverse tree.branches.keys() {
    branch = tree.branches[id]
    var ticks = @members_of(id).sum(process => process.own_ticks + process.reaped_ticks)

    // A shell may have done a lot before it became the keeper, and that was its own branch's work.
    var outside = 0
    if @keepers.get(id) is some(keeper) {
      ticks += keeper.reaped_ticks - branch.earlier_ticks
      outside = keeper.own_ticks + branch.earlier_ticks
    }

    work.get_or_insert(id, 0s) += 10ms * ticks
    if branch.parent() is some(parent) {
      total = work[id] + 10ms * outside
      work.get_or_insert(parent, 0s) += total
    }
  }

  work
}
