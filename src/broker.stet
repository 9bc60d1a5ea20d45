// The broker's state, and one round of its work. Every decision starts from a fresh look at /proc,
// so nothing depends on what a client says about itself, or on a message that might not come.
import ./activity { Activity, Observer, has_efforts }
import ./branches { Branch, Pause, Plan, Request, Tree }
import ./census { Census, Traces, survey }
import ./deadline { Instant }
import ./deadlock { Deadlock, Reprieves }
import ./delicate
import ./fairness { Turns }
import ./ledger { Id }
import ./pipelines { Pipelines }
import ./pipes { PipeIndex }
import ./preemption
import ./procfs
import ./protocol { Message, Reply }
import ./signaling { Signal }
import ./stages { Stages }
import ./stopping { Stopper }
import ./suspension { Suspender }
import ./view
import ./wording

// `caller` is a pid that came from the kernel.
pub data Call { caller: Int, message: Message }

// What a caller is waiting to hear.
pub type Ticket = ready(Reply) | grant_of(Id) | drawing

// What the daemon has to do once it has saved the round's decisions.
pub data Outcome {
  tickets: List<Ticket>,  // one for each call
  reports: List<Text>,    // one for each new stop
  signals: List<Signal>,
}

pub type Broker {
  pub readonly tree: Tree,
  pub readonly traces: Traces,  // as of the last round
  turns: Turns = Turns.new(),
  observer: Observer = Observer.new(),
  pipe_index: PipeIndex = PipeIndex.new(),
  suspender: Suspender = Suspender.new(),
  stopper: Stopper = Stopper.new(),
  reprieves: Reprieves = Reprieves.new(),
  // of each branch that has children, or is blocked on a pipe
  activities: Map<Id, Activity> = Map(),
  pipelines: Pipelines = Pipelines {},
  drawing: Text = "",  // the tree, as of the last round in which someone asked for it
}

pub fn Broker.new(take tree: Tree, take traces: Traces = Map()) -> Broker {
  Broker { tree, traces }
}

// Takes in `calls`, recovers slots, breaks deadlocks and grants what's due.
pub fn Broker.run_round(edit self, calls: [Call]) -> Outcome {
  claim never uses Tree.grant except [Turns.grant_due]
  claim never uses Tree.refill except [Turns.grant_due]
  claim never uses Tree.resume except [Turns.serve]
  claim never uses Tree.stop except [Broker.break_deadlocks]
  claim never uses Tree.release except [Suspender.advance]

  snapshot = survey(@tree, @traces)
  tickets = @take_calls(calls, snapshot)

  // This finds the new keepers. One that has just finished is now an ordinary process of its parent
  // branch, which therefore isn't taken for blocked in the moment before it wakes.
  census = Census.of(@tree, snapshot)
  @traces = census.traces(@tree)
  @suspender.advance(edit @tree, census)
  @observe(census)
  may_be_stuck = @has_deadlock_or_standoff(census)
  if may_be_stuck { @observe_closely(census) }
  idle = activity.idle(@activities)
  @tree.settle_loans(idle)
  reports: List<Text> = if may_be_stuck { @free_stuck_branches(census) } else { [] }

  // Looking may have been slow, so the deadlines are checked just before the grants.
  now = deadline.now()
  @tree.withdraw_late(now)
  @turns.note_time(@tree, Clock.monotonic())
  @tree.note_computing(@observer.computing())
  @tree.note_pipelines(@pipelines.stages, @pipelines.awaited(@tree))
  @turns.serve(edit @tree, idle, @observer.efforts())
  @pause_for_fair_share(census, idle)
  if calls.any(call => call.message is :tree) { @drawing = @draw(census, now) }
  anchored = calls.filter(call => call.message is :anchored).map(call => call.caller)
  Outcome {
    tickets,
    reports,
    signals: @stopper.due_signals(@tree, census, anchored) + @suspender.due_signals(@tree, census),
  }
}

// How soon the next round is needed, if stops or pauses put a limit on that.
pub fn Broker.look_within(self) -> Duration? {
  @stopper.look_within() else @suspender.look_within(@tree)
}

// Recovers the slots of dead branches, and then admits the new requests. Returns a ticket for each
// call.
fn Broker.take_calls(edit self, calls: [Call], snapshot: procfs.Snapshot) -> List<Ticket> {
  census = Census.of(@tree, snapshot)
  farewells = calls.map(call => @farewell(census.branch_kept_by(call.caller)))
  @recover(census, calls)

  var tickets = List<Ticket>()
  for at, call in calls {
    caller = snapshot.processes.get(call.caller)
    tickets.push(match call.message {
      :start(request) => @receive(caller, request, census, may_be_job: true)
      :run(request) => @receive(caller, request, census, may_be_job: false)
      :finish => :ready(farewells[at])
      :anchored => :ready(:noted)
      :tree => :drawing
    })
  }

  tickets
}

// Finds what each branch is doing.
fn Broker.observe(edit self, census: Census) {
  claim if succeeds { @observer.has_seen(@tree) }

  seen = @observer.observe(@tree, census)
  @pipelines = Pipelines.find(@tree, census, seen, edit @pipe_index)
  @activities = seen.activities
  for id, _ in @pipelines.peers { @activities[id] = :blocked }
}

// Following every pipe is slow, so it's only sure to be done when a stop may depend on it. Looking
// again catches a branch that was woken meanwhile.
fn Broker.observe_closely(edit self, census: Census) {
  claim if succeeds { @observer.has_seen(@tree) }

  @pipe_index.refresh()
  @observer.doubt_open_pipes(@tree, census, @pipe_index)
  @observe(census)
}

// Whether the last look showed a deadlock, or a standoff that pauses would end.
fn Broker.has_deadlock_or_standoff(self, census: Census) -> Bool {
  // The slots are about to move, and that may be to end this very deadlock.
  if not @tree.suspending().is_empty() { return false }

  stages = @pipelines.stages.with_dormant(@tree)
  work = census.work(@tree)
  deadlock.find(@tree, @blocked_for_good(), stages, work) is not none
    or @plan_for_standoff(census, stages, work) is not none
}

// Returns a report for each stop. The branches must have just been observed closely.
fn Broker.free_stuck_branches(edit self, census: Census) -> List<Text> {
  claim if (old @observer).has_seen(old @tree) { @observer.has_seen(@tree) }

  stages = @pipelines.stages_for_stop(@tree, census, @pipe_index, @observer.times_asleep())
  reports = @break_deadlocks(census, stages)
  @pause_for_standoff(census, stages)
  reports
}

fn Broker.blocked(self) -> Set<Id> { activity.blocked(@activities).union(@tree.dormant()) }

// A wait that has a time limit isn't a deadlock.
fn Broker.blocked_for_good(self) -> Set<Id> { @blocked().difference(@tree.above_timed_waits()) }

fn Broker.break_deadlocks(edit self, census: Census, stages: Stages) -> List<Text> {
  // Only a deadlock's victim is stopped, and the report that's kept with it names every cause.
  claim before Tree.stop(tree, victim, report) {
    last deadlock.find returned some(found) and victim == found.victim and every id in found.stuck {
      if deadlock.is_cause(tree, found.stuck, id) {
        report.contains(wording.title(tree.branches[id]))
      }
    }
  }

  // And only if pausing branches wouldn't do.
  claim before Tree.stop(_, _, _) { last Broker.pause_for_deadlock returned false }

  claim before deadlock.find(_, blocked, _, _) {
    every id: Id {
      blocked.has(id)
        == (((old @activities).get(id) == :blocked or (old @tree).dormant().has(id))
          and not (old @tree).has_timed_wait_below(id))
    }
  }

  // No running branch is stopped, by itself or with an ancestor, if it would wake when a request
  // gave up.
  claim before Tree.stop(tree, victim, _) {
    every id, branch in tree.branches {
      if branch.is_within(victim) and branch.phase is :running {
        not (old @tree).has_timed_wait_below(id)
      }
    }
  }

  claim if (old @observer).has_seen(old @tree) { @observer.has_seen(@tree) }

  blocked = @blocked_for_good()
  work = census.work(@tree)
  var reports = List<Text>()
  while deadlock.find(@tree, blocked, stages.with_dormant(@tree), work) is some(found) {
    if @pause_for_deadlock(census, found, stages, work) { break }
    report =
      "{Clock.now()}: {wording.stop_report(@tree, found, work, stages.all, @pipelines.peers)}"
    @tree.stop(found.victim, report)
    @turns.note_stop(@tree.branches[found.victim].job())
    reports.push(report)
  }

  reports
}

// Those of `choices` that a pause would only delay. Every pause is planned from these. It reads
// /proc, so it's left until a pause looks likely.
fn Broker.safe_to_pause(self, census: Census, choices: [Id], stages: Stages) -> List<Id> {
  claim if succeeds {
    every id in result { choices.has(id) and not stages.all.has(id) }
  }

  delicate.sturdy_among(@tree, census, choices.filter(id => not stages.all.has(id)))
}

// Whether the latest look found that a pause wouldn't harm any of these.
spec fn are_sturdy(tops: [Id]) -> Bool {
  last delicate.sturdy_among returned sturdy and every id in tops { sturdy.has(id) }
}

fn Broker.blocked_choices(self) -> List<Id> {
  claim every id in result { @tree.is_pausable(id) and @activities.get(id) == :blocked }

  @suspender.choices(@tree).filter(id => @activities.get(id) == :blocked)
}

// Returns false if no pauses would end it.
fn Broker.pause_for_deadlock(
  edit self,
  census: Census,
  found: Deadlock,
  stages: Stages,
  work: Map<Id, Duration>,
) -> Bool {
  proved require every id in found.stuck { @tree.branches.has(id) }
  claim before Tree.begin_pause(tree, tops, _) {
    every id in tops {
      tree.is_pausable(id) and (old @activities).get(id) == :blocked and not stages.all.has(id)
    }
  }

  claim before Tree.begin_pause(_, tops, _) { are_sturdy(tops) }

  choices = @safe_to_pause(census, @blocked_choices(), stages)
  plan = @reprieves.plan(@tree, found, choices, work) else return false
  @tree.begin_pause(plan.tops, Pause { request: plan.request, is_for_deadlock: true })
  true
}

// A *standoff* would be a deadlock, but that a request in it will give up. It's no reason for a
// stop. But a pause loses no work, and gets a request its slots just as if it had no limit.
fn Broker.pause_for_standoff(edit self, census: Census, stages: Stages) {
  claim if (old @observer).has_seen(old @tree) { @observer.has_seen(@tree) }
  claim before Tree.begin_pause(tree, tops, _) {
    every id in tops {
      tree.is_pausable(id) and (old @activities).get(id) == :blocked and not stages.all.has(id)
    }
  }

  claim before Tree.begin_pause(_, tops, _) { are_sturdy(tops) }

  if not @tree.suspending().is_empty() { return }
  plan = @plan_for_standoff(census, stages, census.work(@tree)) else return
  @tree.begin_pause(plan.tops, Pause { request: plan.request, is_for_deadlock: true })
}

// Branches don't take turns at being paused, as they may in a deadlock. That could leave the one
// that would have given up suspended, and so end in a stop.
fn Broker.plan_for_standoff(
  self,
  census: Census,
  stages: Stages,
  work: Map<Id, Duration>,
) -> Plan? {
  proved require every id, _ in @tree.branches { work.has(id) }

  if @tree.above_timed_waits().is_empty() { return none }
  choices = @blocked_choices()
  if choices.all(id => stages.all.has(id)) { return none }
  found = try deadlock.find(@tree, @blocked(), stages.with_dormant(@tree), work)
  deadlock.fresh_plan(@tree, found, @safe_to_pause(census, choices, stages), work)
}

// Shares are only compared while no other pause is about to change them.
fn Broker.pause_for_fair_share(edit self, census: Census, idle: Set<Id>) {
  proved require @observer.has_seen(@tree)
  claim @observer.has_seen(@tree)

  // It only pauses other jobs' pausable branches, for a request that's due, and never a stage.
  claim before Tree.begin_pause(tree, tops, pause) {
    last Turns.due_for_pauses returned requests
      and last Pipelines.stages_for_pause returned stages
      and requests.has(pause.request)
      and every id in tops {
        not stages.all.has(id)
          and tree.is_pausable(id)
          and tree.branches[id].job() != tree.branches[pause.request].job()
      }
  }

  claim before Tree.begin_pause(_, tops, _) { are_sturdy(tops) }

  choices = @suspender.choices(@tree)
  if choices.is_empty() or not @tree.suspending().is_empty() { return }
  requests = @turns.due_for_pauses(@tree, idle, @observer.efforts(), Clock.monotonic())
  if not preemption.is_uneven(@tree, idle, requests, choices) { return }

  stages = @pipelines.stages_for_pause(@tree, census, edit @pipe_index, choices)
  plan = preemption.plan(@tree, idle, requests, @safe_to_pause(census, choices, stages)) else return
  @tree.begin_pause(plan.tops, Pause { request: plan.request })
}

// A keeper that says it has finished counts as gone. Its slots still wait for its processes.
fn Broker.recover(edit self, census: Census, calls: [Call]) {
  var presence = census.presence()
  for call in calls {
    if call.message is :finish and census.branch_kept_by(call.caller) is some(id) {
      _ = presence.with_keeper.swap_remove(id)
    }
  }

  @tree.recover(presence)
  @tree.recover_paused(presence)
}

fn Broker.draw(self, census: Census, now: Instant) -> Text {
  proved require has_efforts(@tree, @observer.efforts())

  verdicts =
    Map.of_pairs(@turns.review(@tree, activity.idle(@activities), @observer.efforts()).verdicts)
  view.Scene {
    tree: @tree,
    census: census,
    activities: @activities,
    peers: @pipelines.peers,
    verdicts,
    now,
  }.text()
}

fn Broker.receive(
  edit self,
  caller: procfs.ProcessStat?,
  request: Request,
  census: Census,
  may_be_job: Bool,
) -> Ticket {
  // A request is either refused, or waits on its own keeper's branch.
  claim if succeeds {
    result is :ready(:refused(_))
      or (result is :grant_of(id) and @tree.by_keeper.get(request.keeper) == id)
  }

  process = caller else return refusal("you aren't among this machine's processes")

  // This catches a pid that was reused after the call, and a client in another namespace.
  if request.keeper != process.identity or not procfs.is_present(request.keeper) {
    return refusal("you aren't the process that you say")
  }

  if @tree.by_keeper.get(request.keeper) is some(id) { return :grant_of(id) }

  parent = census.branch_of(process.identity.pid)
  if parent is none and not may_be_job {
    return refusal("this process isn't part of a job. Begin one with `slots start`")
  }

  // The caller was traced before this round's recovery, and may have said that it has finished.
  if parent is some(id) and not @tree.has_been_granted(id) {
    return refusal("this process's branch has just ended")
  }

  capacity = @tree.ledger.capacity
  if request.size > capacity {
    return refusal("{request.size} slots were asked for, of {capacity}")
  }

  :grant_of(@tree.admit(parent, request, earlier_ticks: process.reaped_ticks))
}

fn refusal(reason: Str) -> Ticket { :ready(:refused(reason)) }

// Returns none while the caller has to go on waiting.
pub fn Broker.reply_to(self, ticket: Ticket) -> Reply? {
  // A keeper is told to go ahead just when the ledger has its slots, and it hasn't been stopped.
  claim if ticket is :grant_of(id) {
    (result == :granted)
      == (@tree.ledger.accounts.has(id) and @tree.branches[id].stopped_with is none)
  }

  // It's only told to give up if its request has been withdrawn, and has no slots.
  claim if ticket is :grant_of(id) and result == :gave_up {
    @tree.branches[id].has_given_up and not @tree.ledger.accounts.has(id)
  }

  match ticket {
    :ready(reply) => reply
    :drawing => :tree(@drawing)
    :grant_of(id) => {
      branch = @tree.branches.get(id) else return :refused("this request was withdrawn")
      if @stopper.withholds_news(branch) { return none }
      @stop_notice(branch) else match branch.phase {
        :waiting if branch.has_given_up => :gave_up
        :waiting | :paused => none
        :running => :granted
        :ended => :refused("this request has ended")
      }
    }
  }
}

fn Broker.farewell(self, kept: Id?) -> Reply {
  id = kept else return :finished
  @stop_notice(@tree.branches[id]) else :finished
}

fn Broker.stop_notice(self, branch: Branch) -> Reply? {
  :stopped(try wording.stop_notice(@tree, branch))
}
