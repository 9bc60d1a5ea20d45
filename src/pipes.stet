// Tells whether anything outside a branch could end a wait on a pipe.
import ./branches { Tree }
import ./census { Census }
import ./ledger { Id }
import ./procfs { Descriptor, OpenFile }

// The pipe that a thread is waiting on, if that was made inside its branch. Anyone could open a
// named pipe, and one that the keeper has open too was inherited from outside.
pub fn inner_pipe(pid: Int, thread: Int, keeper: Int) -> Descriptor? {
  pipe = try procfs.descriptor(pid, try procfs.first_argument(pid, thread))
  kept = try procfs.numbers_in("/proc/{keeper}/fdinfo")
  is_inner = procfs.is_unnamed(pid, pipe.file)
    and kept.all(
      number => procfs.descriptor(keeper, number) is some(each) and each.file != pipe.file
    )
  if is_inner { pipe } else { none }
}

data Holder { pid: Int, access: Int }

// Who has each file open.
pub type Holders { by_file: Map<OpenFile, List<Holder>> = Map() }

// This is slow, since it reads every descriptor on the machine that the kernel will show.
pub fn Holders.find() -> Holders {
  var holders = Holders {}
  for pid in procfs.numbers_in("/proc") else [] {
    for number in procfs.numbers_in("/proc/{pid}/fdinfo") else [] {
      Descriptor { file, access } = procfs.descriptor(pid, number) else continue
      holders.by_file.get_or_insert(file, []).push(Holder { pid, access })
    }
  }

  holders
}

// Whether a pipe is open only in branch `id` and below it. If its other end is nowhere to be seen,
// then that's with another user's process, or on its way through a socket.
pub fn Holders.are_within(self, pipe: Descriptor, id: Id, tree: Tree, census: Census) -> Bool {
  holders = @by_file.get(pipe.file) else return false
  holders.any(each => each.access != pipe.access)
    and holders.all(
      each => census.branch_of(each.pid) is some(owner) and tree.branches[owner].is_within(id)
    )
}
