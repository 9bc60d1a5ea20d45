// Tells who could end a wait on a pipe, and whose end would cut off another's input.
import ./branches { Branch, Tree }
import ./census { Census }
import ./identity { Identity }
import ./ledger { Id }
import ./procfs { Descriptor, OpenFile, ProcessStat }

// The pipe that a thread is waiting on, unless it's a named one, which anyone could open.
pub fn unnamed_pipe(pid: Int, thread: Int) -> Descriptor? {
  pipe = try procfs.descriptor(pid, try procfs.first_argument(pid, thread))
  if procfs.is_unnamed(pid, pipe.file) { pipe } else { none }
}

// Whether a pipe was made inside a branch. One that the keeper has open too was inherited.
pub fn is_inner(pipe: Descriptor, keeper: Int) -> Bool {
  kept = procfs.numbers_in("/proc/{keeper}/fdinfo") else return false
  kept.all(number => procfs.descriptor(keeper, number) is some(each) and each.file != pipe.file)
}

data Opener { pid: Int, end: Descriptor }

// Who has each file open. Finding that is slow, so what was found is used for a while.
pub type PipeIndex {
  by_file: Map<OpenFile, List<Opener>> = Map(),
  expires_at: MonotonicTime? = none,
  covered_up_to: Id = 0,  // It has the pipes that branches up to this one were started with.
}

pub fn PipeIndex.new() -> PipeIndex { PipeIndex {} }

// Reads every descriptor on the machine that the kernel will show.
pub fn PipeIndex.refresh(edit self) {
  began = Clock.monotonic()
  @by_file = Map()
  for pid in procfs.numbers_in("/proc") else [] {
    for end in procfs.descriptors_of(pid) {
      @by_file.get_or_insert(end.file, []).push(Opener { pid, end })
    }
  }

  // Doing this again mustn't take more than a twentieth of a processor.
  @expires_at = began + max(1s, (Clock.monotonic() - began) * 20)
}

pub fn PipeIndex.is_stale(self) -> Bool {
  expiry = @expires_at else return true
  Clock.monotonic() >= expiry
}

// Refreshes it if it's stale, or may not have the pipes that one of `ids` was started with.
pub fn PipeIndex.cover(edit self, tree: Tree, ids: [Id]) {
  if @is_stale() or ids.any(id => id > @covered_up_to) {
    @refresh()
    @covered_up_to = tree.last_id
  }
}

// Whether a pipe is open only in branch `id` and below it. If its other end is nowhere to be seen,
// then that's with another user's process, or on its way through a socket.
pub fn PipeIndex.is_within(self, pipe: Descriptor, id: Id, tree: Tree, census: Census) -> Bool {
  openers = @by_file.get(pipe.file) else return false
  openers.any(each => each.end.faces(pipe))
    and openers.all(
      each => census.branch_of(each.pid) is some(owner) and tree.branches[owner].is_within(id)
    )
}

// The branches, apart from `id`, that have the other ends of its pipes. Returns none if one of
// those is outside its job, or nowhere to be seen.
pub fn PipeIndex.peers(self, pipes: [Descriptor], id: Id, tree: Tree, census: Census) -> List<Id>? {
  var peers = Set<Id>()
  for pipe in pipes {
    others = (try @by_file.get(pipe.file)).filter(each => each.end.faces(pipe))
    if others.is_empty() { return none }
    for other in others {
      peer = try census.branch_or_request_of(other.pid)
      if tree.branches[peer].job() != tree.branches[id].job() { return none }
      if peer != id { peers.add(peer) }
    }
  }

  peers.keys().sorted()
}

// The branches of its job that a branch is in a pipeline with, whether or not anyone is waiting.
//
// If its caller has the pipe too, it's only a command within a stage, or the caller is reading its
// output, and either way the caller hears of a stop. A branch that it's feeding wouldn't.
pub fn PipeIndex.neighbors(self, branch: Branch, tree: Tree, census: Census) -> List<Id> {
  keeper = census.keepers.get(branch.id) else return []
  pid = keeper.identity.pid
  ends = procfs.descriptors_of(pid)
  var neighbors = List<Id>()
  for end in ends {
    // With both ends, it's a pool of tokens such as make's, or else a socket or a terminal.
    if ends.any(other => other.faces(end)) { continue }
    openers = @by_file.get(end.file) else continue
    others = openers
      .filter(each => each.end.faces(end))
      .filter_map(each => census.branch_or_request_of(each.pid))
      .filter(id => tree.branches[id].job() == branch.job())
    if others.is_empty() or not procfs.is_unnamed(pid, end.file) { continue }
    caller = keeper.caller()
    is_shared = openers.any(each => each.pid == caller)
    neighbors.append(
      others.filter(id => not is_shared or (end.can_write() and not branch.is_within(id)))
    )
  }

  neighbors
}

// The `members` and `keepers` that can write to a pipe which one of those members can read.
//
// A reader doesn't count if it can write to the pipe itself, since it would never see the end. Nor
// does a writer's own ancestor, as in `x=$(…)`, which hears how the writer ended.
pub fn feeders(members: [ProcessStat], keepers: [ProcessStat]) -> Set<Identity> {
  all = members + keepers
  ends = Map.of(all, each => (each.identity, procfs.descriptors_of(each.identity.pid)))
  var readers = Map<OpenFile, List<Int>>()
  for member in members {
    own = ends[member.identity]
    written = Set.of(own.filter(end => end.can_write()).map(end => end.file))
    for end in own {
      if not written.has(end.file) {
        readers.get_or_insert(end.file, []).push(member.identity.pid)
      }
    }
  }

  parents = Map.of(all, each => (Int(each.identity.pid), each.parent))
  Set.of(ends.keys().filter(writer => ends[writer].any(end => {
    end.can_write()
      and (readers.get(end.file) else []).any(reader => not is_above(reader, writer.pid, parents))
      and procfs.is_unnamed(writer.pid, end.file)
  })))
}

fn is_above(ancestor: Int, pid: Int, parents: Map<Int, Int>) -> Bool {
  var next = pid

  // A pid that was reused during the snapshot could make a loop.
  for _ in 0..parents.size {
    next = parents.get(next) else break
    if next == ancestor { return true }
  }

  false
}
