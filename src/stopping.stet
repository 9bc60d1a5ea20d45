// Ends the processes of the branches that have been stopped.
//
// A stage mustn't see the end of its input, and may outlive its SIGTERM. So a victim's pipelines
// are suspended, and then ended from the last stage back. A process that's still *feeding* another
// stays suspended, which keeps its end of the pipe open.
//
// Leaving a shell would hang that up, so the job's client is first *summoned* to start an anchor.
import ./anchor
import ./branches { Branch, Tree }
import ./census { Census }
import ./identity { Identity }
import ./ledger { Id }
import ./pipes
import ./procfs { ProcessStat }
import ./signaling { Signal, quick_look, send }

// How long a process has to clean up, between SIGTERM and SIGKILL.
const grace = 3s

// A client from an earlier release never answers a summons.
const time_to_anchor = 5s

// For this long after each step, the broker looks often for the chance to take the next.
const time_to_react = 400ms

// How far the stop of one victim has got.
data Progress {
  // the latest SIGTERM, or else the first look that had no anchor to wait for
  since: MonotonicTime,
  summoned_at: MonotonicTime? = none,
  awaited: List<Identity> = [],  // the keepers that have yet to answer that summons
  // after the first SIGTERM, the processes that have yet to get one
  unwarned: Set<Identity>? = none,
  held: List<Identity> = [],  // These are being kept suspended.
}

pub type Stopper { by_victim: Map<Id, Progress> = Map() }

pub fn Stopper.new() -> Stopper { Stopper {} }

// Keepers are never ended, since they have to stay above their processes and pass on the report.
// `anchored` has the pids of those that have just answered a summons.
pub fn Stopper.due_signals(edit self, tree: Tree, census: Census, anchored: [Int]) -> List<Signal> {
  claim if succeeds {
    every (process, signal) in result {
      is_stopped(tree, census, process)
        or (signal is :stop | :cont and is_below_victim(tree, process))
        or (signal == anchor.summons and is_keeper(tree, process))
    }
  }

  // Nothing is suspended until the summons has gone out, and nobody's answer is awaited.
  claim before Progress.advance(progress, victim, _) {
    victim.feeders.is_empty() or (progress.summoned_at is not none and progress.awaited.is_empty())
  }

  victims = Set.of(tree.branches.filter_map((_, branch) => branch.stopped_with))
  @by_victim.retain((id, _) => victims.has(id))
  var signals = List<Signal>()
  now = Clock.monotonic()
  for id in victims {
    edit progress = @by_victim.get_or_insert(id, Progress { since: now })
    victim = Victim.of(tree, census, id)
    progress.note_answers(anchored, now)
    if progress.summoned_at is none and not victim.feeders.is_empty() {
      owners = anchor_owners(tree, census, id, victim.groups)
      progress.summoned_at = now
      progress.awaited = owners
      signals.append(send(anchor.summons, owners))
    }

    if progress.awaited.is_empty() { signals.append(progress.advance(victim, now)) }
  }

  signals
}

// Whether a process was found in a branch that has been stopped.
spec fn is_stopped(tree: Tree, census: Census, process: Identity) -> Bool {
  any id, branch in tree.branches {
    branch.stopped_with is not none and census.has_member(id, process)
  }
}

// Whether it's the keeper of a branch that was stopped along with an ancestor.
spec fn is_below_victim(tree: Tree, process: Identity) -> Bool {
  any id, branch in tree.branches {
    branch.request.keeper == process and branch.stopped_with is some(victim) and victim != id
  }
}

spec fn is_keeper(tree: Tree, process: Identity) -> Bool {
  any _, branch in tree.branches { branch.request.keeper == process }
}

// The keepers that have to anchor `groups` for a victim. One that's suspended couldn't answer.
fn anchor_owners(tree: Tree, census: Census, victim: Id, groups: Set<Int>) -> List<Identity> {
  claim if succeeds {
    every process in result { is_keeper(tree, process) }
  }

  var owners = List<Identity>()
  for id, branch in tree.branches {
    if not branch.is_within(victim) and not tree.branches[victim].is_within(id) { continue }
    keeper = census.keepers.get(id) else continue
    if groups.has(keeper.group) and not keeper.is_suspended() and anchor.is_owner(keeper) {
      owners.push(branch.request.keeper)
    }
  }

  owners
}

fn Progress.note_answers(edit self, anchored: [Int], now: MonotonicTime) {
  if @awaited.is_empty() { return }
  if @unwarned is none { @since = now }
  has_time = @summoned_at is some(time) and now - time < time_to_anchor
  @awaited.retain(each => has_time and not anchored.has(each.pid) and procfs.is_present(each))
}

// Whether it's too soon for a client to hear that it was stopped, and exit. Suspending it isn't
// enough, since Linux may continue a job that has lost its terminal.
pub fn Stopper.withholds_news(self, branch: Branch) -> Bool {
  progress = @by_victim.get(branch.stopped_with else return false) else return false
  not progress.awaited.is_empty() or progress.held.has(branch.request.keeper)
}

// The longest that the broker may go without looking, if stops put a limit on that.
pub fn Stopper.look_within(self) -> Duration? {
  now = Clock.monotonic()
  is_busy =
    @by_victim.any((_, each) => not each.held.is_empty() and now - each.since < time_to_react)
  if is_busy { quick_look } else { none }
}

// What one look showed of a victim, and of all that's below it.
data Victim {
  members: List<Identity>,
  keepers: List<Identity>,  // of the branches below it
  groups: Set<Int>,         // of both of those
  feeders: Set<Identity>,
  suspended: Set<Identity>,
  paused: Set<Identity>,  // These have no slots, and so are never continued.
}

fn Victim.of(tree: Tree, census: Census, victim: Id) -> Victim {
  claim if succeeds {
    every process in result.members { is_stopped(tree, census, process) }
  }

  claim if succeeds {
    every process in result.keepers { is_below_victim(tree, process) }
  }

  var members = List<ProcessStat>(), keepers = List<ProcessStat>(), paused = Set<Identity>()
  for id, branch in tree.branches {
    invariant every process in members { is_stopped(tree, census, process.identity) }
    invariant every process in keepers { is_below_victim(tree, process.identity) }

    if branch.stopped_with != victim { continue }
    for process in census.members_of(id) {
      members.push(process)
      if branch.phase is :paused { paused.add(process.identity) }
    }

    if id != victim
        and census.keepers.get(id) is some(keeper)
        and keeper.identity == branch.request.keeper {
      keepers.push(keeper)
    }
  }

  Victim {
    members: members.map(each => each.identity),
    keepers: keepers.map(each => each.identity),
    groups: Set.of((members + keepers).map(each => each.group)),
    feeders: pipes.feeders(members, keepers),
    suspended: Set.of(
      (members + keepers).filter(each => each.is_suspended()).map(each => each.identity)
    ),
    paused,
  }
}

fn Progress.advance(edit self, victim: Victim, now: MonotonicTime) -> List<Signal> {
  claim every (process, signal) in result {
    victim.members.has(process) or (signal is :stop | :cont and victim.keepers.has(process))
  }

  // No process is asked to end while it's feeding another.
  claim every (process, signal) in result { not (signal is :term and victim.feeders.has(process)) }

  // Only a pipeline needs anything to be suspended.
  claim every (_, signal) in result { signal is not :stop or not victim.feeders.is_empty() }

  // What a process starts after its SIGTERM is part of its cleaning up, and is left to run.
  unwarned = victim.members.filter(each => @unwarned?.has(each) else true)
  @held = (unwarned + victim.keepers).filter(each => victim.feeders.has(each))
  is_overdue = now - @since >= grace

  // Everything is seen to be suspended first. Otherwise a feeder could die of SIGPIPE, or a shell
  // could go on because its child had stopped.
  if @unwarned is none and not @held.is_empty() and not is_overdue {
    stops = send(:stop, victim.going(victim.members + victim.keepers))
    if not stops.is_empty() { return stops }
  }

  kept = Set.of(@held)
  due = unwarned.filter(each => not victim.feeders.has(each))
  free = victim.members.filter(each => not kept.has(each))
  var signals = send(:stop, victim.going(@held))
  if not due.is_empty() {
    @since = now
    signals.append(send(:term, due))
  } else if is_overdue {
    if not victim.feeders.is_empty() { signals.append(send(:stop, victim.going(free))) }

    // If each is feeding another, as in a ring, none can go first.
    signals.append(send(:kill, if free.is_empty() { victim.members } else { free }))
  }

  sleepers = (victim.members + victim.keepers).filter(each => {
    victim.suspended.has(each) and not kept.has(each) and not victim.paused.has(each)
  })

  @unwarned = kept
  signals + send(:cont, sleepers)
}

fn Victim.going(self, processes: [Identity]) -> List<Identity> {
  processes.filter(each => not @suspended.has(each))
}
