// Asks the kernel what each parent is doing, to tell whether it can lend and whether it's stuck.
//
// Silence proves nothing. A branch is only *blocked* if every one of its threads is asleep in a
// wait that nothing but its own descendants can end.
import ./branches { Branch, Tree }
import ./census { Census }
import ./ledger { Id }
import ./procfs { ProcessStat }

pub type Activity =
  | working  // It's using its slots.
  | resting  // It can lend them, but may wake by itself.
  | blocked

// The branches that can lend.
pub fn idle(activities: Map<Id, Activity>) -> Set<Id> {
  Set.of(activities.keys().filter(id => activities[id] is not :working))
}

// Whether a parent has work of its own, which a request that's waiting below it doesn't show. A
// parent that only waits still wakes for a moment when a child ends, and so does one that polls. So
// it has to look busier for as long as `inertia` before that's believed.
pub table Effort | inertia: Duration {
  waiting        | 100ms  // It does nothing but wait on its descendants.
  quiet          | 1s     // It uses little processor time, so it may be working or waiting.
  computing      | 0s
}

// Whether every branch that has children has been looked at.
pub spec fn has_efforts(tree: Tree, efforts: Map<Id, Effort>) -> Bool {
  every _, branch in tree.branches {
    every ancestor in branch.ancestors { efforts.has(ancestor) }
  }
}

// How long a parent has to stay in the very same waits before it counts as blocked.
const patience = 500ms

// A parent that wakes now and then can lend if it used at most a fifth of a processor in this long.
const meter_period = 200ms

// A thread that has run since an earlier look has a higher count of context switches.
data Sleeper { thread: Int, switches: Int }

type Watch {
  sleepers: List<Sleeper>? = none,  // all of its threads, if all were waiting on descendants
  asleep_since: MonotonicTime,
  ticks: Int,
  metered_at: MonotonicTime,
  is_frugal: Bool = false,
  effort: Effort = :computing,
  busier_since: MonotonicTime? = none,
}

pub type Observer { watches: Map<Id, Watch> = Map() }

pub fn Observer.new() -> Observer { Observer {} }

// Returns the activity of each branch that has children.
pub fn Observer.observe(edit self, tree: Tree, census: Census) -> Map<Id, Activity> {
  claim if succeeds { @has_seen(tree) }

  parents = Set.of(tree.branches.values().filter_map(branch => branch.parent()))
  @watches.retain((id, _) => parents.has(id))

  committed = Set.of(tree.branches.values().filter_map(branch => committed_caller(census, branch)))
  var activities = Map<Id, Activity>()
  now = Clock.monotonic()
  prove every _, branch in tree.branches {
    every ancestor in branch.ancestors { parents.has(ancestor) }
  } by {
    branches.ancestors_are_parents(tree, branch.id)
  }

  for id in parents {
    members = census.members_of(id)
    ticks = members.sum(process => process.own_ticks)
    edit watch = @watches.get_or_insert(id, Watch { asleep_since: now, ticks, metered_at: now })
    watch.meter(ticks, now)
    sight = look(census, id, committed)
    is_waiting = sight is :waiting_on_descendants(sleepers) and watch.sleepers == sleepers
    activities[id] = watch.update(sight, now)
    watch.note_effort(effort_seen(activities[id], is_waiting), now)
  }

  activities
}

pub spec fn Observer.has_seen(self, tree: Tree) -> Bool {
  every _, branch in tree.branches {
    every ancestor in branch.ancestors { @watches.has(ancestor) }
  }
}

// The effort of each branch that had children at the last look.
pub fn Observer.efforts(self) -> Map<Id, Effort> {
  claim every tree: Tree {
    if @has_seen(tree) { has_efforts(tree, result) }
  }

  Map.of(@watches.keys(), id => (id, @watches[id].effort))
}

table effort_seen(activity: Activity, is_waiting: Bool) -> Effort {
  :working | _     => :computing
  _        | false => :quiet
  _        | true  => :waiting
}

fn Watch.note_effort(edit self, seen: Effort, now: MonotonicTime) {
  since = @busier_since else now
  if Int(seen) > Int(@effort) and now - since < @effort.inertia {
    @busier_since = since
  } else {
    @effort = seen
    @busier_since = none
  }
}

// The kernel doesn't show what an event loop or a thread pool is waiting for, so it has to say.
fn committed_caller(census: Census, branch: Branch) -> Int? {
  if branch.request.caller_waits { census.keepers.get(branch.id)?.parent } else { none }
}

fn Watch.meter(edit self, ticks: Int, now: MonotonicTime) {
  if now - @metered_at < meter_period { return }
  @is_frugal = 10ms * (ticks - @ticks) <= (now - @metered_at) / 5
  @ticks = ticks
  @metered_at = now
}

// What a branch's threads were doing at one look.
type Sight = running | napping | waiting_on_descendants(List<Sleeper>)

// Threads are read one after another, so one look can't show that all were asleep together. Two
// looks with the same counts of switches do.
fn Watch.update(edit self, sight: Sight, now: MonotonicTime) -> Activity {
  claim (result is :blocked)
    == (sight is :waiting_on_descendants(sleepers)
      and old @sleepers == sleepers
      and now - old @asleep_since >= patience)
  claim if sight is :running { result is :working }

  if sight is :waiting_on_descendants(sleepers) and @sleepers == sleepers {
    return if now - @asleep_since >= patience { :blocked } else { :resting }
  }

  @sleepers = if sight is :waiting_on_descendants(sleepers) { sleepers } else { none }
  @asleep_since = now
  if sight is not :running and @is_frugal { :resting } else { :working }
}

fn look(census: Census, id: Id, committed: Set<Int>) -> Sight {
  var sleepers = List<Sleeper>(), may_wake = census.in_doubt.has(id)
  for process in census.members_of(id) {
    pid = process.identity.pid
    threads = procfs.numbers_in("/proc/{pid}/task") else return :running
    for thread in threads {
      state = procfs.thread_state(pid, thread) else return :running
      if state.letter is 'R' | 'D' { return :running }
      may_wake = may_wake
        or state.letter != 'S'
        or not (committed.has(pid) or waits_on_descendants(census, id, process, thread))
      sleepers.push(Sleeper { thread, switches: state.switches })
    }
  }

  if may_wake {
    :napping
  } else {
    :waiting_on_descendants(sleepers.sorted_by(each => each.thread))
  }
}

fn waits_on_descendants(census: Census, id: Id, process: ProcessStat, thread: Int) -> Bool {
  // A handler for this one signal means that the wait may have a time limit. A shell that catches
  // every signal, to run its exit trap, catches the virtual timer's too.
  if process.catches(:alrm) and not process.catches(:vtalrm) { return false }

  pid = process.identity.pid
  function = procfs.read_entry("/proc/{pid}/task/{thread}/wchan") else return false
  if function == "do_wait" { return true }

  // This is how some shells wait for a child.
  if function.contains("sigsuspend") {
    return census.has_children(pid) and process.catches(:chld) and not process.catches(:alrm)
  }

  keeper = census.keepers.get(id) else return false
  ["pipe_read", "pipe_write", "pipe_wait"].any(name => function.contains(name))
    and is_on_inner_pipe(pid, thread, keeper.identity.pid)
}

// Whether a thread is waiting on a pipe that was made inside its branch. Anyone could open a named
// pipe, and one that the keeper has open too was inherited from outside.
fn is_on_inner_pipe(pid: Int, thread: Int, keeper: Int) -> Bool {
  descriptor = procfs.first_argument(pid, thread) else return false
  pipe = procfs.open_file(pid, descriptor) else return false
  keeper_descriptors = procfs.numbers_in("/proc/{keeper}/fdinfo") else return false
  procfs.is_unnamed(pid, pipe)
    and keeper_descriptors.all(
      each => procfs.open_file(keeper, each) is some(file) and file != pipe
    )
}
