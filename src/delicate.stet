// Tells which branches are *delicate*, in that a pause would do more to them than delay them.
import ./branches { Tree }
import ./census { Census }
import ./identity { Identity }
import ./ledger { Id }
import ./procfs { Belongings, Lock, ProcessStat, Pty }

// Those of `ids` that aren't delicate, and have nothing below them that is.
pub fn sturdy_among(tree: Tree, census: Census, ids: [Id]) -> List<Id> {
  claim if succeeds {
    every id in result { ids.has(id) }
  }

  if ids.is_empty() { return [] }
  wanted = Set.of(ids)
  var survey = Survey.of(tree, census), unfit = Set<Id>()
  for id, branch in tree.branches {
    tops = branch.path().filter(top => wanted.has(top))
    if tops.is_empty() { continue }
    processes = census.processes_of(id)
    if processes.any(is_debugged)
        or census.members_of(id).any(each => survey.is_like_script(each)) {
      unfit.extend(tops)
    }

    // Whoever waits for a lock may have the slots that its holder needs to resume. A caller that
    // has one will keep it for as long as its command is paused.
    for process in processes + survey.callers_of(census.keepers.get(id)) {
      for lock in survey.belongings(process).locks {
        match survey.outer_locks(branch.job(), census).get(lock) {
          none => unfit.extend(tops)
          some(:taken_in(owner)) => unfit.extend(tree.branches[owner].path())
          some(:inherited) => {}
        }
      }
    }
  }

  ids.filter(id => not unfit.has(id))
}

// Where a lock that's around a whole job came from. It's no reason to spare anything below that.
type Origin = inherited | taken_in(Id)

// The jobs' processes. The rest is slow to find, and so is filled in as it's needed.
type Survey {
  by_pid: Map<Int, ProcessStat> = Map(),
  by_job: Map<Id, List<ProcessStat>> = Map(),
  opened: Map<Int, Belongings> = Map(),
  outer: Map<Id, Map<Lock, Origin>> = Map(),
}

fn Survey.of(tree: Tree, census: Census) -> Survey {
  var survey = Survey {}
  for id, branch in tree.branches {
    for process in census.processes_of(id) {
      survey.by_pid[process.identity.pid] = process
      survey.by_job.get_or_insert(branch.job(), []).push(process)
    }
  }

  survey
}

fn Survey.belongings(edit self, process: ProcessStat) -> Belongings {
  pid = process.identity.pid
  @opened.get_or_insert_by(pid, () => procfs.belongings(pid))
}

// A process's ancestors within its job.
fn Survey.callers_of(self, process: ProcessStat?) -> List<ProcessStat> {
  var callers = List<ProcessStat>(), next = process?.parent else return []

  // A pid that was reused during the snapshot could make a loop.
  while callers.size < @by_pid.size and @by_pid.get(next) is some(caller) {
    callers.push(caller)
    next = caller.parent
  }

  callers
}

// The locks that are around a whole job. It goes down from the job's top for as long as there's
// just one line of descent, and takes those that a whole generation has.
fn Survey.outer_locks(edit self, job: Id, census: Census) -> Map<Lock, Origin> {
  if @outer.get(job) is some(known) { return known }
  families = @by_job[job].group_by(each => if @by_pid.has(each.parent) { each.parent } else { 0 })
  var locks = Map<Lock, Origin>(), parent = 0
  while families.get(parent) is some(generation) {
    origin: Origin = census.branch_of(parent).map(id => Origin.taken_in(id)) else :inherited
    for lock in @belongings(generation[0]).locks {
      if not locks.has(lock) and generation.all(each => @belongings(each).locks.has(lock)) {
        locks[lock] = origin
      }
    }

    [only] = generation else break
    parent = only.identity.pid
  }

  @outer[job] = locks
  locks
}

// The processes within `tops` that even SIGCONT would harm.
pub fn debugged_within(tree: Tree, census: Census, tops: [Id]) -> Set<Identity> {
  ids = tree.branches.keys().filter(id => tops.any(top => tree.branches[id].is_within(top)))
  Set.of(ids.flat_map(id => census.processes_of(id)).filter(is_debugged).map(each => each.identity))
}

// Once it's continued, `script` reads that its child was stopped, and stops itself to match.
// Continuing it again wouldn't do, since that old news can hide the news of its child's exit.
fn Survey.is_like_script(edit self, process: ProcessStat) -> Bool {
  Belongings { masters, reads_sigchld, .. } = copy @belongings(process)
  reads_sigchld and masters.any(pty => @runs_terminal(process, pty))
}

// Whether a process that has a terminal's master side has put a child on that terminal. One that
// has only inherited it may have handed on both sides, but then its caller has them too.
fn Survey.runs_terminal(edit self, process: ProcessStat, pty: Pty) -> Bool {
  is_inherited = @callers_of(process).any(caller => @belongings(caller).masters.has(pty))
  children = @by_pid.values().filter(each => each.parent == process.identity.pid)
  children.map(child => child.identity.pid).any(pid => {
    // A new child has the terminal open until it's controlled by it, so this order can't miss both.
    (not is_inherited and procfs.has_slave(pid, pty))
      or (procfs.stat(pid) is some(child)
        and child.session != process.session
        and child.is_controlled_by(pty))
  })
}

// A tracer hears of every signal, and `gdb -batch` ends the run at the first. strace passes them
// on.
fn is_debugged(process: ProcessStat) -> Bool {
  tracer = procfs.tracer_of(process.identity.pid) else return false
  procfs.stat(tracer)?.name != "strace"
}
