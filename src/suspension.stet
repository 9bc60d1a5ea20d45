// Suspends the processes of the branches that are in a pause, and continues them after it.
//
// Keepers are left running, so that a caller never sees its command as stopped.
import ./branches { Branch, Tree }
import ./census { Census }
import ./delicate
import ./identity { Identity }
import ./ledger { Id }
import ./procfs { ProcessStat }
import ./signaling { Signal, quick_look, send }

// A shell with job control would give up on a child that it saw stopped. So for this long, a
// process is only signaled once its parent has stopped. A parent that's in vfork never does.
const time_for_parents = 200ms

// A pause that has taken this long is called off, and isn't tried again for a while.
const time_to_suspend = 5s
const time_to_retry = 1m

// How soon the broker has to look again while any processes have to stay stopped.
const watchful_look = 500ms

// A thread that has run since an earlier look has a higher count of context switches.
data Halted { thread: Int, switches: Int }

// The pauses that have begun, which are all for one request.
data Attempt { began_at: MonotonicTime, halted: List<Halted>? = none }

pub type Suspender {
  attempt: Attempt? = none,
  continued: List<Id> = [],  // in the last round
  failed_at: Map<Id, MonotonicTime> = Map(),
  untouched: Set<Identity> = Set(),  // These are left out of a pause that has just been called off.
}

pub fn Suspender.new() -> Suspender { Suspender {} }

// The branches that could be chosen for a pause.
pub fn Suspender.choices(self, tree: Tree) -> List<Id> {
  claim every id in result { tree.can_pause(id) }

  tree.branches.keys().filter(id => tree.can_pause(id) and not @failed_at.has(id))
}

// Releases the slots of the pauses that have begun, if their processes have all been suspended.
pub fn Suspender.advance(edit self, edit tree: Tree, census: Census) {
  // Threads are read one after another, so one that has been seen stopped may have just left a
  // child that wasn't. Two looks that show the same threads rule that out.
  claim before Tree.release(_) {
    last halted_threads returned some(halted)
      and (old @attempt) is some(earlier)
      and earlier.halted == halted
  }

  // Between those looks, none of the branches was found to be delicate.
  claim before Tree.release(paused) {
    last delicate.sturdy_among returned sturdy and sturdy == paused.suspending()
  }

  now = Clock.monotonic()
  tree.note_continued(@continued)
  @untouched = Set()
  @failed_at.retain((_, time) => now - time < time_to_retry)
  attempt = @attempt.take() else Attempt { began_at: now }
  tops = tree.suspending()
  pause = tree.branches[tops.first() else return].pausing.own else panic("it's in a pause")

  // Work goes on until it's suspended, and so may have become delicate since it was chosen.
  if delicate.sturdy_among(tree, census, tops) != tops {
    @untouched = delicate.debugged_within(tree, census, tops)
    tree.call_off_pauses()
    return
  }

  if not (tree.branches.get(pause.request) is some(request) and request.wants_slots()) {
    tree.call_off_pauses()
    return
  }

  halted = halted_threads(tree, census, tops)
  if halted is not none and halted == attempt.halted {
    tree.release()
  } else if now - attempt.began_at < time_to_suspend {
    @attempt = Attempt { ..attempt, halted }
  } else {
    for top in tops.filter(id => halted_threads(tree, census, [id]) is none) {
      for id in tree.branches[top].path() { @failed_at[id] = now }
    }

    tree.call_off_pauses()
  }
}

// All the threads within `tops`, or none if one of them may still run, or may have been missed.
fn halted_threads(tree: Tree, census: Census, tops: [Id]) -> List<Halted>? {
  var halted = List<Halted>()
  for id, branch in tree.branches {
    if not tops.any(top => branch.is_within(top)) { continue }
    if census.in_doubt.has(id) or (branch.phase is :running and not branch.has_started) {
      return none
    }

    for process in census.members_of(id) {
      pid = process.identity.pid
      for thread in try procfs.numbers_in("/proc/{pid}/task") {
        state = try procfs.thread_state(pid, thread)
        if not is_halted(pid, thread, state.letter) { return none }
        halted.push(Halted { thread, switches: state.switches })
      }
    }
  }

  halted.sorted_by(each => each.thread)
}

// A thread that's in vfork is waiting for its child, which has been stopped. It will take its own
// signal before it runs again.
fn is_halted(pid: Int, thread: Int, letter: u8) -> Bool {
  if letter != 'D' { return letter is 'T' | 't' | 'Z' | 'X' }
  function = procfs.read_entry("/proc/{pid}/task/{thread}/wchan") else return false
  ["kernel_clone", "do_fork", "vfork"].any(name => function.contains(name))
}

pub fn Suspender.due_signals(edit self, tree: Tree, census: Census) -> List<Signal> {
  claim every (process, signal) in result {
    (signal is :stop and is_in_a_pause(tree, census, process))
      or (signal is :cont and may_go_on(tree, census, process))
  }

  now = Clock.monotonic()
  if @attempt is none and not tree.suspending().is_empty() { @attempt = Attempt { began_at: now } }
  is_early = @attempt is some(attempt) and now - attempt.began_at < time_for_parents
  stops = to_suspend(tree, census, is_early)

  @continued = tree.branches.keys().filter(id => is_due_to_continue(tree.branches[id]))
  continues = to_continue(tree, census).filter(each => not @untouched.has(each))

  // Parents stop first and are continued last.
  send(:stop, stops) + send(:cont, continues).reversed()
}

spec fn is_in_a_pause(tree: Tree, census: Census, process: Identity) -> Bool {
  any id, branch in tree.branches { branch.is_in_pause() and census.has_member(id, process) }
}

spec fn may_go_on(tree: Tree, census: Census, process: Identity) -> Bool {
  any id, branch in tree.branches {
    branch.request.keeper == process
      or (not branch.is_in_pause() and census.has_member(id, process))
  }
}

// A victim of a deadlock is left to end, for as long as it has its slots.
fn to_suspend(tree: Tree, census: Census, is_early: Bool) -> List<Identity> {
  claim every process in result { is_in_a_pause(tree, census, process) }

  var found = List<Identity>()
  for id, branch in tree.branches {
    invariant every process in found { is_in_a_pause(tree, census, process) }

    if not branch.is_in_pause() { continue }
    if branch.phase is :running and branch.stopped_with is not none { continue }
    going = census.members_of(id).filter(process => process.state != 'T')
    parents = Set.of(going.map(process => Int(process.identity.pid)))
    for process in going {
      if is_early and branch.phase is :running and parents.has(process.parent) { continue }
      found.push(process.identity)
    }
  }

  found
}

// A victim's processes are continued as they're ended, in stopping.stet.
fn is_due_to_continue(branch: Branch) -> Bool {
  branch.pausing.needs_continuing and not branch.is_in_pause() and branch.stopped_with is none
}

// A nested keeper was an ordinary process until it asked, and may have been suspended as one.
fn to_continue(tree: Tree, census: Census) -> List<Identity> {
  claim every process in result { may_go_on(tree, census, process) }

  var found = List<Identity>()
  for id, branch in tree.branches {
    if branch.parent() is some(parent) and is_due_to_continue(tree.branches[parent]) {
      found.push(branch.request.keeper)
    }

    if is_due_to_continue(branch) {
      for process in census.members_of(id) { found.push(process.identity) }
    }
  }

  found
}

// The longest that the broker may go without looking, if pauses put a limit on that.
pub fn Suspender.look_within(self, tree: Tree) -> Duration? {
  if @attempt is some(attempt) and Clock.monotonic() - attempt.began_at < time_for_parents * 2 {
    return quick_look
  }

  if tree.branches.any((_, branch) => branch.is_in_pause()) { watchful_look } else { none }
}
