// Puts branches and deadlocks into words.
import printf
import ./branches { Branch, Tree }
import ./deadlock { Deadlock }
import ./holdings { Holdings }
import ./ledger { Id }
import ./pipelines { Peers }

// A job chooses its own label, so it mustn't be able to control a terminal or forge a line.
pub fn title(branch: Branch) -> Text {
  label = printf.replace_control_chars(branch.request.label.words().list().join(" "))
  "#{branch.id} {label} (pid {branch.request.keeper.pid})"
}

pub fn slots(count: Int) -> Text { count.with_noun("slot", "slots") }

pub fn seconds(time: Duration) -> Text { "{time.float_seconds().to_fixed(2)}s" }

const max_listed = 4

pub fn numbers(ids: [Id]) -> Text { first_few(ids, id => "#{id}") }

inline fn first_few(ids: [Id], name: fn(Id) -> Text) -> Text {
  listed = ids.first_items(max_listed).map(name).join(", ")
  if ids.size > max_listed { "{listed} and {ids.size - max_listed} more" } else { listed }
}

// Says which branch is being stopped, and lists the waits that justify it.
pub fn stop_report(
  tree: Tree,
  found: Deadlock,
  work: Map<Id, Duration>,
  stages: Set<Id>,
  peers: Peers,
) -> Text {
  proved require found.candidates.has(found.victim) and found.stuck.has(found.victim)
  proved require every id in found.stuck { tree.branches.has(id) and work.has(id) }
  claim never panics
  claim every id in found.stuck {
    if deadlock.is_cause(tree, found.stuck, id) { result.contains(title(tree.branches[id])) }
  }

  var report = "stopped {title(tree.branches[found.victim])} to break a deadlock. "
  spared =
    found.candidates[..found.candidates.find(found.victim) else panic("the victim is a candidate")]
  report.add("It had the least work to lose")
  if not spared.is_empty() {
    report.add(", apart from {numbers(spared)}, whose end wouldn't help")
  }

  report.add(".")
  if found.stuck.has_any(stages) { report.add(" A pipeline is only stopped as a whole.") }

  holdings = Holdings.of(tree, found.stuck)
  ids = found.stuck.keys().sorted_by(id => tree.branches[id].path())
  for at, id in ids {
    invariant every other in ids[..at] {
      if deadlock.is_cause(tree, found.stuck, other) {
        report.contains(title(tree.branches[other]))
      }
    }

    branch = tree.branches[id]
    depth = branch.ancestors.count(ancestor => found.stuck.has(ancestor))

    // It's only queued behind the deadlock.
    if branch.phase is :waiting and depth == 0 { continue }

    report.add("\n  {"  ".repeat(depth)}{title(branch)} ")
    if branch.pausing.is_dormant {
      report.add("waits for the branch above it to resume")
    } else if branch.lacks_slots() {
      if branch.phase is :paused { report.add("is paused, and ") }
      report.add(describe_wait(tree, holdings, id))
    } else {
      held = if branch.phase is :running { branch.request.size } else { 0 }
      report.add("holds {slots(held)}, has done {seconds(work[id])} of work, ")
      stuck_peers = (peers.get(id) else []).filter(peer => found.stuck.has(peer))
      report.add(describe_block(tree, id, stuck_peers))
    }
  }

  report
}

fn describe_block(tree: Tree, id: Id, peers: [Id]) -> Text {
  proved require every peer in peers { tree.branches.has(peer) }
  claim never panics

  if peers.is_empty() { return "and is blocked on:" }
  on_pipe = "waits on a pipe for {first_few(peers, peer => title(tree.branches[peer]))}"
  has_children = tree.branches.any((_, branch) => branch.parent() == id)
  if has_children { "{on_pipe}, and is blocked on:" } else { "and {on_pipe}" }
}

fn describe_wait(tree: Tree, holdings: Holdings, id: Id) -> Text {
  wait = tree.branches[id]
  blockers =
    holdings.kept.keys().filter(each => holdings.kept[each] > 0 and not wait.ancestors.has(each))
  capacity = tree.ledger.capacity
  held = capacity - holdings.room(wait.ancestors)
  "waits for {slots(wait.size())}, but {held} of the {capacity} are with {numbers(blockers.sorted())}"
}

// What a stopped branch's keeper is told. The victim's gets the whole report, and each below it
// gets one line.
pub fn stop_notice(tree: Tree, branch: Branch) -> Text? {
  claim (result is none) == (branch.stopped_with is none)

  victim = try branch.stopped_with
  if victim == branch.id and tree.stops.last_where(stop => stop.victim == victim) is some(stop) {
    return stop.report
  }

  "{title(branch)} was stopped along with #{victim}, to break a deadlock"
}
