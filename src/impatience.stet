// Which requests may have other jobs' branches paused for them, for a fair share.
part of fairness

const time_before_pausing = 2s

// Lists them in their usual order.
pub fn Turns.due_for_pauses(
  self,
  tree: Tree,
  idle: Set<Id>,
  efforts: Map<Id, Effort>,
  now: MonotonicTime,
) -> List<Id> {
  proved require has_efforts(tree, efforts)
  claim every id in result {
    does_not_fit(tree, idle, id) and @has_waited_for_pauses(tree.branches[id], now)
  }

  waits = waits_in(tree).filter(id => not fits_now(tree, id, idle))
  prove every id in waits { does_not_fit(tree, idle, id) }
  if not waits.any(id => @has_waited_for_pauses(tree.branches[id], now)) { return [] }
  load = @workload(tree, efforts)
  order = @in_order(tree, waits, efforts, load)
  var walk = @begin_walk(tree, order, efforts, load), due = List<Id>(), just_paused = Set<Id>()
  for at, id in order {
    invariant walk.reservations.are_owned(
      tree,
      idle,
      owner => at > 0 and @rank(tree, efforts, owner) <= @rank(tree, efforts, order[at - 1]),
    )

    prove does_not_fit(tree, idle, id)
    wait = tree.branches[id]
    if not @has_waited_for_pauses(wait, now) {
      // Its job's other requests mustn't get ahead of it just by being older.
      if wait.pausing.own?.is_for_deadlock == false { just_paused.add(wait.job()) }
    } else if walk.reservations.rival_for_free_slots(wait) is none
        and not just_paused.has(wait.job()) {
      due.push(id)
    }

    // A narrow request that can't have anything paused doesn't keep that from the next.
    if wait.is_wide() { @hold_back(edit walk, tree, idle, efforts, id, place: at) }
  }

  due
}

fn Turns.has_waited_for_pauses(self, wait: Branch, now: MonotonicTime) -> Bool {
  wait.pausing.own?.is_for_deadlock != true
    and @asked_at.get(wait.id) is some(since)
    and now - since >= time_before_pausing
}
