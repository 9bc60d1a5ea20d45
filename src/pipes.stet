// Tells who could end a wait on a pipe.
import ./branches { Branch, Tree }
import ./census { Census }
import ./ledger { Id }
import ./procfs { Descriptor, OpenFile }

// The pipe that a thread is waiting on, unless it's a named one, which anyone could open.
pub fn unnamed_pipe(pid: Int, thread: Int) -> Descriptor? {
  pipe = try procfs.descriptor(pid, try procfs.first_argument(pid, thread))
  if procfs.is_unnamed(pid, pipe.file) { pipe } else { none }
}

// Whether a pipe was made inside a branch. One that the keeper has open too was inherited.
pub fn is_inner(pipe: Descriptor, keeper: Int) -> Bool {
  kept = procfs.numbers_in("/proc/{keeper}/fdinfo") else return false
  kept.all(number => procfs.descriptor(keeper, number) is some(each) and each.file != pipe.file)
}

data Holder { pid: Int, end: Descriptor }

// Who has each file open.
pub type Holders { by_file: Map<OpenFile, List<Holder>> = Map() }

pub fn Holders.new() -> Holders { Holders {} }

// This is slow, since it reads every descriptor on the machine that the kernel will show.
pub fn Holders.find() -> Holders {
  var holders = Holders {}
  for pid in procfs.numbers_in("/proc") else [] {
    for end in descriptors_of(pid) {
      holders.by_file.get_or_insert(end.file, []).push(Holder { pid, end })
    }
  }

  holders
}

// Whether a pipe is open only in branch `id` and below it. If its other end is nowhere to be seen,
// then that's with another user's process, or on its way through a socket.
pub fn Holders.are_within(self, pipe: Descriptor, id: Id, tree: Tree, census: Census) -> Bool {
  holders = @by_file.get(pipe.file) else return false
  holders.any(each => each.end.faces(pipe))
    and holders.all(
      each => census.branch_of(each.pid) is some(owner) and tree.branches[owner].is_within(id)
    )
}

// The branches, apart from `id`, that have the other ends of its pipes. Returns none if one of
// those is outside its job, or nowhere to be seen.
pub fn Holders.peers(self, pipes: [Descriptor], id: Id, tree: Tree, census: Census) -> List<Id>? {
  var peers = Set<Id>()
  for pipe in pipes {
    others = (try @by_file.get(pipe.file)).filter(each => each.end.faces(pipe))
    if others.is_empty() { return none }
    for other in others {
      peer = try census.branch_or_request_of(other.pid)
      if tree.branches[peer].job() != tree.branches[id].job() { return none }
      if peer != id { peers.add(peer) }
    }
  }

  peers.keys().sorted()
}

// The branches of its job that a branch is in a pipeline with, whether or not anyone is waiting.
//
// If its caller has the pipe too, it's only a command within a stage, or the caller is reading its
// output, and either way the caller hears of a stop. A branch that it's feeding wouldn't.
pub fn Holders.neighbors(self, branch: Branch, tree: Tree, census: Census) -> List<Id> {
  keeper = census.keepers.get(branch.id) else return []
  pid = keeper.identity.pid
  caller = keeper.caller()
  ends = descriptors_of(pid)
  var neighbors = List<Id>()
  for end in ends {
    // With both ends, it's a pool of tokens such as make's, or else a socket or a terminal.
    if ends.any(other => other.faces(end)) { continue }
    holders = @by_file.get(end.file) else continue
    is_shared = holders.any(each => each.pid == caller)
    others = holders
      .filter(each => each.end.faces(end))
      .filter_map(each => census.branch_or_request_of(each.pid))
      .filter(id => tree.branches[id].job() == branch.job())
      .filter(id => not is_shared or (end.can_write() and not branch.is_within(id)))
    if not others.is_empty() and procfs.is_unnamed(pid, end.file) { neighbors.append(others) }
  }

  neighbors
}

fn descriptors_of(pid: Int) -> List<Descriptor> {
  numbers = procfs.numbers_in("/proc/{pid}/fdinfo") else return []
  numbers.filter_map(number => procfs.descriptor(pid, number))
}
