// Chooses branches to pause, so that a deadlock ends without a stop.
//
// A victim's parent wakes when it's stopped, but a paused branch's goes on waiting, and keeps its
// slots. So pauses only count if a request would then fit beside all such parents.
part of deadlock

// For each paused branch that has had others paused for it, the requests that were stuck then.
pub type Reprieves { tried_amid: Map<Id, List<Id>> = Map() }

pub fn Reprieves.new() -> Reprieves { Reprieves {} }

// Returns none if pausing any of `choices` wouldn't end the deadlock.
pub fn Reprieves.plan(
  edit self,
  tree: Tree,
  found: Deadlock,
  choices: [Id],
  work: Map<Id, Duration>,
) -> Plan? {
  proved require every id in found.stuck { tree.branches.has(id) }
  claim if result is some(plan) {
    every id in plan.tops { choices.has(id) }
  }

  if choices.is_empty() { return none }
  if fresh_plan(tree, found, choices, work) is some(plan) { return plan }

  // One that was paused for a deadlock is still blocked when it resumes. If that has been tried and
  // has got nothing granted, two such branches would only take turns for ever.
  causes = waits_within(tree, found)
  amid = causes.filter(each => each.phase is :waiting).map(each => each.id)
  @tried_amid.retain((id, _) => tree.branches.has(id))
  blocked = causes
    .filter(each => each.wants_slots() and not is_fresh(each) and @tried_amid.get(each.id) != amid)
    .map(each => each.id)
  plan = try cheapest_pauses(tree, found, choices, blocked, work)
  @tried_amid[plan.request] = amid
  plan
}

// This makes no pauses for a branch that was itself paused for a deadlock.
pub fn fresh_plan(tree: Tree, found: Deadlock, choices: [Id], work: Map<Id, Duration>) -> Plan? {
  proved require every id in found.stuck { tree.branches.has(id) }
  claim if result is some(plan) {
    every id in plan.tops { choices.has(id) }
  }

  fresh = waits_within(tree, found).filter(each => each.wants_slots() and is_fresh(each))
  cheapest_pauses(tree, found, choices, fresh.map(each => each.id), work)
}

fn is_fresh(wait: Branch) -> Bool { wait.pausing.own?.is_for_deadlock != true }

fn waits_within(tree: Tree, found: Deadlock) -> List<Branch> {
  tree.branches.values().filter(each => {
    each.lacks_slots() and each.parent() is some(parent) and found.stuck.has(parent)
  })
}

// Starts with every choice, and spares each that isn't needed, from the dearest down.
fn cheapest_pauses(
  tree: Tree,
  found: Deadlock,
  choices: [Id],
  requests: [Id],
  work: Map<Id, Duration>,
) -> Plan? {
  proved require every id in found.stuck { tree.branches.has(id) }
  claim if result is some(plan) {
    every id in plan.tops { choices.has(id) }
  }

  staying =
    with_ancestors(tree, found.stuck.keys().filter(id => not tree.branches[id].lacks_slots()))
  var tops = choices.filter(id => staying.has(id)).sorted_by(id => (work[id], -id))
  var served = served_by(tree, found, staying, tops, requests)
  if served.is_empty() { return none }
  for at in reverse 0..tops.size {
    invariant every id in tops { choices.has(id) }

    fewer = tops[..at] + tops[at + 1..]
    still_served = served_by(tree, found, staying, fewer, served)
    if not still_served.is_empty() {
      tops = fewer
      served = still_served
    }
  }

  request = try served.min_by(id => tree.branches[id].ancestors.count(above => tops.has(above)))
  Plan { request, tops: tops.filter(id => not tree.branches[request].is_within(id)) }
}

// If the deadlock would end without `tops`, this returns the requests that would then fit. A
// request's own ancestors are never paused for it, so it leaves those out.
fn served_by(
  tree: Tree,
  found: Deadlock,
  staying: Set<Id>,
  tops: [Id],
  requests: [Id],
) -> List<Id> {
  proved require every id in found.stuck { tree.branches.has(id) }

  // What each branch would hold along with those below it, and what those would hold.
  var held = Map<Id, Int>(), below = Map<Id, Int>(), total = 0
  paused = Set.of(tops)
  for id in reverse staying.keys().sorted() {
    branch = tree.branches[id]
    own = if branch.phase is :running { branch.size() } else { 0 }
    lent = below.get_or_insert(id, 0)
    held[id] = if paused.has(id) { 0 } else { max(own, lent) }
    if branch.parent() is some(parent) {
      below.get_or_insert(parent, 0) += held[id]
    } else {
      total += held[id]
    }
  }

  fitting = requests.filter(id => {
    wait = tree.branches[id]
    in_the_way = total + wait.ancestors.sum(above => below[above] - held[above])
    in_the_way + wait.size() <= tree.ledger.capacity
  })

  if fitting.is_empty() or is_enough(tree, found.tied, found.stuck, tops) { fitting } else { [] }
}
