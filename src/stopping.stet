// Ends the processes of the branches that have been stopped.
//
// A stage mustn't see the end of its input, and may outlive its SIGTERM. So a victim's pipelines
// are suspended, and then ended from the last stage back. A process that's still *feeding* another
// stays suspended, which keeps its end of the pipe open.
import unix
import ./anchor
import ./branches { Branch, Tree }
import ./census { Census }
import ./identity { Identity }
import ./ledger { Id }
import ./pipes
import ./procfs { ProcessStat }
import ./signaling { Signal, quick_look, send }
import ./summons { Summons, is_keeper }

// How long a process has to clean up, between SIGTERM and SIGKILL.
const grace = 3s

// For this long after each step, the broker looks often for the chance to take the next.
const time_to_react = 400ms

// A stop takes these in order, except that it goes back to warning whenever a feeder's last reader
// has gone. A step with a time gives way to the next once `grace` has passed since then.
type Step =
  | summoning                  // The job gets an anchor, if anything will have to be suspended.
  | suspending(MonotonicTime)  // All that's in the victim is suspended, if it has a pipeline.
  | warning(MonotonicTime)     // Whatever isn't feeding another has had SIGTERM, and may clean up.
  | killing

// How far the stop of one victim has got.
data Progress {
  step: Step = :summoning,
  // It's only sent once there's a pipeline, so one that's begun while cleaning up holds up a later
  // step.
  summons: Summons = :unsent,
  held: Set<Identity> = Set(),  // the feeders that are being kept suspended, with no SIGTERM yet
}

pub type Stopper { by_victim: Map<Id, Progress> = Map() }

pub fn Stopper.new() -> Stopper { Stopper {} }

// Keepers are never ended, since they have to stay above their processes and pass on the report.
// `anchored` has the pids of those that have just answered a summons.
pub fn Stopper.due_signals(edit self, tree: Tree, census: Census, anchored: [Int]) -> List<Signal> {
  claim if succeeds {
    every (process, signal) in result { may_send(tree, census, process, signal) }
  }

  // Nothing is suspended until the summons has gone out, and nobody's answer is awaited.
  claim before Progress.take_step(progress, victim, _) {
    victim.feeders.is_empty() or progress.summons is :over
  }

  victims = Set.of(tree.branches.filter_map((_, branch) => branch.stopped_with))
  @by_victim.retain((id, _) => victims.has(id))
  var signals = List<Signal>()
  now = Clock.monotonic()
  for id in victims {
    edit progress = @by_victim.get_or_insert(id, Progress {})
    signals.append(progress.advance(tree, census, id, anchored, now))
  }

  signals
}

spec fn may_send(tree: Tree, census: Census, process: Identity, signal: unix.SignalKind) -> Bool {
  is_stopped(tree, census, process)
    or (signal is :stop | :cont and is_below_victim(tree, process))
    or (signal == anchor.summons and is_keeper(tree, process))
}

// Whether a process was found in a branch that has been stopped.
spec fn is_stopped(tree: Tree, census: Census, process: Identity) -> Bool {
  any id, branch in tree.branches {
    branch.stopped_with is not none and census.has_member(id, process)
  }
}

// Whether it's the keeper of a branch that was stopped along with an ancestor.
spec fn is_below_victim(tree: Tree, process: Identity) -> Bool {
  any id, branch in tree.branches {
    branch.request.keeper == process and branch.stopped_with is some(victim) and victim != id
  }
}

// Whether it's too soon for a client to hear that it was stopped, and exit. Suspending it isn't
// enough, since Linux may continue a job that has lost its terminal.
pub fn Stopper.withholds_news(self, branch: Branch) -> Bool {
  progress = @by_victim.get(branch.stopped_with else return false) else return false
  progress.summons is :awaited(_, _) or progress.held.has(branch.request.keeper)
}

// The longest that the broker may go without looking, if stops put a limit on that.
pub fn Stopper.look_within(self) -> Duration? {
  now = Clock.monotonic()
  is_busy = @by_victim.any((_, each) => {
    not each.held.is_empty()
      and each.step is :suspending(since) | :warning(since)
      and now - since < time_to_react
  })

  if is_busy { quick_look } else { none }
}

// What one look showed of a victim, and of all that's below it.
data Victim {
  members: List<Identity>,
  keepers: List<Identity>,  // of the branches below it
  groups: Set<Int>,         // of both of those
  feeders: Set<Identity>,
  suspended: Set<Identity>,
  paused: Set<Identity>,  // These have no slots, and so are never continued.
}

fn Victim.of(tree: Tree, census: Census, victim: Id) -> Victim {
  claim if succeeds {
    every process in result.members { is_stopped(tree, census, process) }
  }

  claim if succeeds {
    every process in result.keepers { is_below_victim(tree, process) }
  }

  var members = List<ProcessStat>(), keepers = List<ProcessStat>(), paused = Set<Identity>()
  for id, branch in tree.branches {
    invariant every process in members { is_stopped(tree, census, process.identity) }
    invariant every process in keepers { is_below_victim(tree, process.identity) }

    if branch.stopped_with != victim { continue }
    for process in census.members_of(id) {
      members.push(process)
      if branch.phase is :paused { paused.add(process.identity) }
    }

    if id != victim
        and census.keepers.get(id) is some(keeper)
        and keeper.identity == branch.request.keeper {
      keepers.push(keeper)
    }
  }

  Victim {
    members: members.map(each => each.identity),
    keepers: keepers.map(each => each.identity),
    groups: Set.of((members + keepers).map(each => each.group)),
    feeders: pipes.feeders(members, keepers),
    suspended: Set.of(
      (members + keepers).filter(each => each.is_suspended()).map(each => each.identity)
    ),
    paused,
  }
}

fn Progress.advance(
  edit self,
  tree: Tree,
  census: Census,
  id: Id,
  anchored: [Int],
  now: MonotonicTime,
) -> List<Signal> {
  claim if succeeds {
    every (process, signal) in result { may_send(tree, census, process, signal) }
  }

  victim = Victim.of(tree, census, id)
  @summons.note_answers(anchored, now)
  summonses: List<Signal> = if @summons is :unsent and not victim.feeders.is_empty() {
    @summons.issue(tree, census, id, victim.groups, now)
  } else {
    []
  }

  if @summons is :awaited(_, _) { summonses } else { @take_step(victim, now) }
}

fn Progress.take_step(edit self, victim: Victim, now: MonotonicTime) -> List<Signal> {
  claim every (process, signal) in result {
    victim.members.has(process) or (signal is :stop | :cont and victim.keepers.has(process))
  }

  // No process is asked to end while it's feeding another.
  claim every (process, signal) in result { not (signal is :term and victim.feeders.has(process)) }

  // Only a pipeline needs anything to be suspended.
  claim every (_, signal) in result { signal is not :stop or not victim.feeders.is_empty() }

  // What a process starts after its SIGTERM is part of its cleaning up, and is left to run.
  unwarned = victim.members.filter(each => @step is :summoning | :suspending(_) or @held.has(each))
  @held = Set.of((unwarned + victim.keepers).filter(each => victim.feeders.has(each)))
  to_warn = unwarned.filter(each => not victim.feeders.has(each))

  // Everything is seen to be suspended first. Otherwise a feeder could die of SIGPIPE, or a shell
  // could go on because its child had stopped.
  to_suspend: List<Identity> = if @held.is_empty() { [] } else { victim.going(victim.processes()) }
  @step =
    @step.next(has_to_suspend: not to_suspend.is_empty(), has_to_warn: not to_warn.is_empty(), now)
  if @step is :suspending(_) { return send(:stop, to_suspend) }

  endings = if @step is :killing { victim.kill_all_but(@held) } else { send(:term, to_warn) }
  send(:stop, victim.going(@held.keys())) + endings + victim.continue_all_but(@held)
}

fn Step.next(self, has_to_suspend: Bool, has_to_warn: Bool, now: MonotonicTime) -> Step {
  claim if result is :suspending(_) { has_to_suspend }

  match self {
    :summoning => if has_to_suspend { :suspending(now) } else { :warning(now) }
    :suspending(since) if has_to_suspend and now - since < grace => :suspending(since)
    _ if has_to_warn => :warning(now)

    // If there was nobody to warn, as in a ring, the time spent suspending counts as grace.
    :suspending(since) | :warning(since) if now - since < grace => :warning(since)
    else => :killing
  }
}

fn Victim.processes(self) -> List<Identity> { @members + @keepers }

fn Victim.going(self, processes: [Identity]) -> List<Identity> {
  processes.filter(each => not @suspended.has(each))
}

// In a pipeline they're suspended first, so that none of them sees another's end.
fn Victim.kill_all_but(self, held: Set<Identity>) -> List<Signal> {
  claim every (process, signal) in result {
    @members.has(process) and (signal is :kill or (signal is :stop and not @feeders.is_empty()))
  }

  doomed = @members.filter(each => not held.has(each))
  stops: List<Signal> = if @feeders.is_empty() { [] } else { send(:stop, @going(doomed)) }

  // If each is feeding another, as in a ring, none can go first.
  stops + send(:kill, if doomed.is_empty() { @members } else { doomed })
}

fn Victim.continue_all_but(self, held: Set<Identity>) -> List<Signal> {
  claim every (process, signal) in result {
    signal is :cont and (@members.has(process) or @keepers.has(process))
  }

  send(:cont, @processes().filter(each => {
    @suspended.has(each) and not held.has(each) and not @paused.has(each)
  }))
}
