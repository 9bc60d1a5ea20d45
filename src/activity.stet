// Asks the kernel what each parent is doing, to tell whether it can lend and whether it's stuck.
//
// Silence proves nothing. A branch is only *blocked* if every one of its threads is asleep in a
// wait that nothing but its own descendants can end, or the rest of a pipeline that can't go on.
// Whether that can go on is for pipelines.stet to say.
import ./branches { Branch, Tree }
import ./census { Census }
import ./ledger { Id }
import ./meter { Meter, Reading }
import ./pipes { PipeIndex }
import ./procfs { Descriptor, ProcessStat }

pub type Activity =
  | working  // It's using its slots.
  | resting  // It can lend them, but may wake by itself.
  | blocked

// The branches that can lend.
pub fn idle(activities: Map<Id, Activity>) -> Set<Id> {
  Set.of(activities.keys().filter(id => activities[id] is not :working))
}

pub fn blocked(activities: Map<Id, Activity>) -> Set<Id> {
  claim every id: Id { result.has(id) == (activities.get(id) == :blocked) }

  Set.of(activities.keys().filter(id => activities[id] is :blocked))
}

// Whether a parent has work of its own, which a request that's waiting below it doesn't show. A
// parent that only waits still wakes for a moment when a child ends, and so does one that polls. So
// it has to look busier for as long as `inertia` before that's believed.
pub table Effort | inertia: Duration {
  waiting        | 100ms  // It does nothing but wait on its descendants.
  quiet          | 1s     // It uses little processor time, so it may be working or waiting.
  computing      | 0s
}

// Whether every branch that has children has been looked at.
pub spec fn has_efforts(tree: Tree, efforts: Map<Id, Effort>) -> Bool {
  every _, branch in tree.branches {
    every ancestor in branch.ancestors { efforts.has(ancestor) }
  }
}

// How long a parent has to stay in the very same waits before it counts as blocked.
const patience = 500ms

// A thread that has run since an earlier look has a higher count of context switches.
data Sleeper { thread: Int, switches: Int, wait: Wait }

type Wait = child | pipe(Descriptor) | inherited_pipe(Descriptor)

fn pipes_of(sleepers: [Sleeper]) -> List<Descriptor> {
  sleepers.filter_map(each => match each.wait {
    :child => none
    :pipe(pipe) | :inherited_pipe(pipe) => pipe
  })
}

// All the threads of a branch that's waiting on an inherited pipe.
data Sleep { sleepers: List<Sleeper>, since: MonotonicTime }

// How long a parent has to go on working before it's short of the slots that it has lent.
const time_to_fall_short = 1s

// The first and the last of a run of looks.
data Stretch { first: MonotonicTime, last: MonotonicTime }

type Watch {
  sleepers: List<Sleeper>? = none,  // all of its threads, if all were waiting on descendants
  asleep_since: MonotonicTime,
  meter: Meter,
  effort: Effort = :computing,
  busier_since: MonotonicTime? = none,
  work: Stretch? = none,  // if it was working at the last look
}

pub type Observer { watches: Map<Id, Watch> = Map(), sleeps: Map<Id, Sleep> = Map() }

pub fn Observer.new() -> Observer { Observer {} }

// The pipes that each branch is asleep on.
pub type PipeWaits = Map<Id, List<Descriptor>>

pub data Observation {
  activities: Map<Id, Activity>,  // of each branch that has children
  on_descendants: PipeWaits,      // for those of them that are blocked
  on_others: PipeWaits,           // for each branch that has long been asleep on an inherited pipe
}

pub fn Observer.observe(edit self, tree: Tree, census: Census) -> Observation {
  claim if succeeds { @has_seen(tree) }

  all = tree.branches.values()
  promises = Promises {
    committed: Set.of(all.filter_map(branch => committed_caller(census, branch))),
    pollers: Set.of(all.filter_map(polling_caller)),
  }

  // A nested branch may be a stage that's waiting for one of its job's requests.
  asking = Set.of(all.filter(each => each.wants_slots()).map(each => each.job()))
  nested =
    all.filter(each => each.phase is not :waiting and each.depth() > 0 and asking.has(each.job()))
  now = Clock.monotonic()
  sights = Map.of(nested, each => (each.id, look(census, each, promises)))

  activities = @watch_parents(tree, census, promises, sights, now)
  @note_sleeps(sights, now)
  sleepers = @sleeps.keys().filter(id => now - @sleeps[id].since >= patience)
  Observation {
    activities,
    on_descendants: Map.of(blocked(activities).keys(), id => (id, @watches[id].pipes())),
    on_others: Map.of(sleepers, id => (id, pipes_of(@sleeps[id].sleepers))),
  }
}

// What callers have said of themselves, where the kernel wouldn't show it.
data Promises {
  committed: Set<Int>,  // the processes that have said that they only wait
  pollers: Set<Id>,     // the branches that have said that they poll
}

// `sights` has the branches that have just been looked at.
fn Observer.watch_parents(
  edit self,
  tree: Tree,
  census: Census,
  promises: Promises,
  sights: Map<Id, Sight>,
  now: MonotonicTime,
) -> Map<Id, Activity> {
  claim if succeeds { @has_seen(tree) }

  parents = Set.of(tree.branches.values().filter_map(branch => branch.parent()))
  @watches.retain((id, _) => parents.has(id))

  var activities = Map<Id, Activity>()
  prove every _, branch in tree.branches {
    every ancestor in branch.ancestors { parents.has(ancestor) }
  } by {
    branches.ancestors_are_parents(tree, branch.id)
  }

  children = census.keepers.keys().group_by(id => tree.branches[id].parent())
  for id in parents {
    reading = read_meter(census, id, children.get(id) else [])
    edit watch = @watches.get_or_insert_by(id, () => Watch {
      asleep_since: now,
      meter: Meter.new(reading, now),
    })

    watch.meter.update(reading, now)
    sight = sights.get(id) else look(census, tree.branches[id], promises)
    is_waiting = sight is :waiting_on_descendants(sleepers) and watch.sleepers == sleepers
    activities[id] = watch.update(sight, now)
    watch.note_effort(effort_seen(activities[id], is_waiting), now)
    if sight is :polling { watch.effort = :quiet }
    watch.note_work(activities[id], now)
    if sight is :in_pause { watch.work = none }
  }

  activities
}

fn Observer.note_sleeps(edit self, sights: Map<Id, Sight>, now: MonotonicTime) {
  claim identical(@watches, old @watches)

  var sleeps = Map<Id, Sleep>()
  for id, sight in sights {
    :waiting_on_others(sleepers) = sight else continue
    sleeps[id] = if @sleeps.get(id) is some(sleep) and sleep.sleepers == sleepers {
      sleep
    } else {
      Sleep { sleepers, since: now }
    }
  }

  @sleeps = sleeps
}

// A parent may have handed an end of its own pipe to a service outside it. Each that did begins its
// patience again.
pub fn Observer.doubt_open_pipes(edit self, tree: Tree, census: Census, index: PipeIndex) {
  for id in @watches.keys() {
    if not @watches[id].pipes().all(pipe => index.is_within(pipe, id, tree, census)) {
      @watches[id].sleepers = none
    }
  }
}

// How long each parent has been in the same waits.
pub fn Observer.times_asleep(self) -> Map<Id, Duration> {
  now = Clock.monotonic()
  Map.of(@watches.keys(), id => (id, now - @watches[id].asleep_since))
}

fn Watch.pipes(self) -> List<Descriptor> { pipes_of(@sleepers else []) }

pub spec fn Observer.has_seen(self, tree: Tree) -> Bool {
  every _, branch in tree.branches {
    every ancestor in branch.ancestors { @watches.has(ancestor) }
  }
}

// The effort of each branch that had children at the last look.
pub fn Observer.efforts(self) -> Map<Id, Effort> {
  claim every tree: Tree {
    if @has_seen(tree) { has_efforts(tree, result) }
  }

  Map.of(@watches.keys(), id => (id, @watches[id].effort))
}

// The parents that have been working at every look for some time.
pub fn Observer.computing(self) -> Set<Id> {
  Set.of(@watches.keys().filter(id => {
    @watches[id].work is some(work) and work.last - work.first >= time_to_fall_short
  }))
}

table effort_seen(activity: Activity, is_waiting: Bool) -> Effort {
  :working | _     => :computing
  _        | false => :quiet
  _        | true  => :waiting
}

fn Watch.note_effort(edit self, seen: Effort, now: MonotonicTime) {
  since = @busier_since else now
  if Int(seen) > Int(@effort) and now - since < @effort.inertia {
    @busier_since = since
  } else {
    @effort = seen
    @busier_since = none
  }
}

fn Watch.note_work(edit self, activity: Activity, now: MonotonicTime) {
  @work = if activity is :working {
    Stretch { first: @work?.first else now, last: now }
  } else {
    none
  }
}

// The kernel doesn't show what an event loop or a thread pool is waiting for, so it has to say.
fn committed_caller(census: Census, branch: Branch) -> Int? {
  if branch.request.caller_waits { census.keepers.get(branch.id)?.parent } else { none }
}

// Nothing tells a busy poller from a parent that's computing, so that has to say too.
fn polling_caller(branch: Branch) -> Id? {
  if branch.request.caller_polls and branch.phase is not :ended { branch.parent() } else { none }
}

fn read_meter(census: Census, id: Id, children: [Id]) -> Reading {
  members = census.members_of(id)
  Reading {
    living: members.sum(process => process.own_ticks),
    finished: members.sum(process => process.reaped_ticks)
      + (census.keepers.get(id)?.reaped_ticks else 0),
    children: Set.of(children),
  }
}

// What a branch's threads were doing at one look.
type Sight =
  | running  // One of them is, or has ended during the look.
  | napping
  | polling   // It has said so, and isn't looked at.
  | in_pause  // It may only look idle, so it neither lends nor counts as blocked.
  | waiting_on_descendants(List<Sleeper>)
  | waiting_on_others(List<Sleeper>)  // Some are on inherited pipes.

// Threads are read one after another, so one look can't show that all were asleep together. Two
// looks with the same counts of switches do.
fn Watch.update(edit self, sight: Sight, now: MonotonicTime) -> Activity {
  claim (result is :blocked)
    == (sight is :waiting_on_descendants(sleepers)
      and old @sleepers == sleepers
      and now - old @asleep_since >= patience)
  claim if sight is :running | :in_pause { result is :working }
  claim if sight is :polling { result is :resting }

  if sight is :waiting_on_descendants(sleepers) and @sleepers == sleepers {
    return if now - @asleep_since >= patience { :blocked } else { :resting }
  }

  @sleepers = if sight is :waiting_on_descendants(sleepers) { sleepers } else { none }
  @asleep_since = now
  if sight is :polling or (sight is not :running | :in_pause and @meter.is_frugal) {
    :resting
  } else {
    :working
  }
}

fn look(census: Census, branch: Branch, promises: Promises) -> Sight {
  id = branch.id
  if branch.is_in_pause() { return :in_pause }
  if promises.pollers.has(id) { return :polling }

  var sleepers = List<Sleeper>(), may_wake = census.in_doubt.has(id)
  for process in census.members_of(id) {
    pid = process.identity.pid
    threads = procfs.numbers_in("/proc/{pid}/task") else return :running
    for thread in threads {
      state = procfs.thread_state(pid, thread) else return :running
      if state.letter is 'R' | 'D' { return :running }
      may_wake = may_wake or state.letter != 'S'
      if may_wake { continue }
      found: Wait? = if promises.committed.has(pid) {
        :child
      } else {
        wait_of(census, id, process, thread)
      }

      if found is some(wait) {
        sleepers.push(Sleeper { thread, switches: state.switches, wait })
      } else {
        may_wake = true
      }
    }
  }

  if may_wake { return :napping }
  sleepers.sort_by(each => each.thread)
  if sleepers.any(each => each.wait is :inherited_pipe(_)) {
    :waiting_on_others(sleepers)
  } else {
    :waiting_on_descendants(sleepers)
  }
}

fn wait_of(census: Census, id: Id, process: ProcessStat, thread: Int) -> Wait? {
  // A handler for this one signal means that the wait may have a time limit. A shell that catches
  // every signal, to run its exit trap, catches the virtual timer's too.
  if process.catches(:alrm) and not process.catches(:vtalrm) { return none }

  pid = process.identity.pid
  if procfs.has_timers(pid) { return none }
  function = try procfs.read_entry("/proc/{pid}/task/{thread}/wchan")
  if function == "do_wait" { return :child }

  // This is how some shells wait for a child.
  is_shell_wait =
    function.contains("sigsuspend") and process.catches(:chld) and not process.catches(:alrm)
  if is_shell_wait and census.has_children(pid) { return :child }

  if not ["pipe_read", "pipe_write", "pipe_wait"].any(name => function.contains(name)) {
    return none
  }

  keeper = try census.keepers.get(id)
  pipe = try pipes.unnamed_pipe(pid, thread)

  // A splice names its input first, even while it's waiting for its output.
  if function.contains("pipe_wait_writable") and not pipe.can_write() { return none }
  if pipes.is_inner(pipe, keeper.identity.pid) { :pipe(pipe) } else { :inherited_pipe(pipe) }
}
