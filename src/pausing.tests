// What pausing and resuming do to the slots.
import ./branches { Pause, Tree }
import ./helpers { all_ids, ask, finish, hold, pause }
import ./ledger { Id }

fn resume(edit tree: Tree, id: Id) -> Bool {
  is_granted = tree.grant(id, all_ids(tree))
  _ = tree.resume()
  is_granted
}

test "a pause returns the slots that were borrowed, and frees the rest, but only on release" {
  var tree = Tree.new(4)
  sweep = hold(edit tree, none, 1, pausable: true)
  ensemble = hold(edit tree, sweep, 2)
  _ = hold(edit tree, ensemble, 3)
  before = copy tree.ledger

  tree.begin_pause([ensemble], Pause { request: ask(edit tree, none, 2) })
  expect tree.ledger == before
  tree.release()
  expect tree.ledger.accounts.keys() == [sweep]
  expect (tree.ledger.kept(sweep), tree.ledger.free) == (1, 3)

  expect tree.branches[ensemble].size() == 3 and resume(edit tree, ensemble)
  expect tree.ledger == before
}

test "a parent that was computing beside its child gets both slots back, or neither" {
  var tree = Tree.new(2)
  parent = hold(edit tree, none, 1, pausable: true)
  child = ask(edit tree, parent, 1)
  expect tree.grant(child, Set())
  other = ask(edit tree, none, 1)
  pause(edit tree, [parent], other)
  expect tree.grant(other, Set()) and not resume(edit tree, parent)

  finish(edit tree, other)
  expect resume(edit tree, parent)
  expect (tree.ledger.kept(parent), tree.ledger.kept(child)) == (1, 1)
}

test "no request below a pause wants slots until it's over, whenever it was made" {
  var tree = Tree.new(2)
  job = hold(edit tree, none, 1, pausable: true)
  early = ask(edit tree, job, 1)
  tree.begin_pause([job], Pause { request: ask(edit tree, none, 2) })
  late = ask(edit tree, job, 1)
  expect not [early, late].any(id => tree.branches[id].wants_slots())

  if each(true, false) {
    tree.call_off_pauses()
  } else {
    tree.release()
    expect not [early, late].any(id => tree.branches[id].wants_slots())
    expect resume(edit tree, job)
  }

  expect [early, late].all(id => tree.branches[id].wants_slots())
  expect tree.branches[job].pausing.needs_continuing
}

test "a paused branch only waits for what's still alive" {
  var tree = Tree.new(4)
  parent = hold(edit tree, none, 3, pausable: true)
  children = List.filled_by(2, _ => hold(edit tree, parent, 2))
  pause(edit tree, [parent], ask(edit tree, none, 1))
  expect tree.branches[parent].size() == 4
  finish(edit tree, children[0])
  expect tree.branches[parent].size() == 3
  finish(edit tree, parent)
  expect tree.branches[parent].size() == 2 and resume(edit tree, parent)
  expect tree.ledger.accounts.keys() == [children[1]] and tree.ledger.free == 2
}

test "a branch that was paused by itself resumes by itself, after the one above it" {
  var tree = Tree.new(3)
  parent = hold(edit tree, none, 1, pausable: true)
  child = hold(edit tree, parent, 3)
  request = ask(edit tree, none, 3)
  if each(true, false) {
    pause(edit tree, [child, parent], request)
  } else {
    for id in [child, parent] { pause(edit tree, [id], request) }
  }

  expect tree.paused() == [parent, child] and not tree.branches[child].wants_slots()

  expect resume(edit tree, parent) and tree.ledger.free == 2
  expect tree.paused() == [child] and resume(edit tree, child) and tree.ledger.free == 0
}

type Pick = Int where 0 <= it <= 7
type Width = Int where 1 <= it <= 3

type Step =
  | request(Pick, Width, is_lent: Bool)
  | exit(Pick)
  | settle(Pick)
  | begin(Pick, Pick)
  | release
  | call_off
  | resume(Pick, is_lent: Bool)

fn take_step(edit tree: Tree, step: Step) {
  ids = tree.branches.keys()
  match step {
    :request(pick, size, is_lent) => {
      parent = ids.filter(id => tree.has_been_granted(id)).get(pick)
      serve(edit tree, ask(edit tree, parent, size, pausable: true), is_lent)
    }
    :exit(pick) => if ids.get(pick) is some(id) { finish(edit tree, id) }
    :settle(pick) => tree.settle_loans(Set.of(ids.last_items(pick)))
    :begin(first, second) => {
      tops = ids.filter(id => tree.can_pause(id))
      if tops.is_empty() or not tree.suspending().is_empty() { return }
      chosen = Set.of([tops[first % tops.size], tops[second % tops.size]]).keys()
      tree.begin_pause(chosen, Pause { request: ask(edit tree, none, 1, pausable: true) })
    }
    :release => tree.release()
    :call_off => tree.call_off_pauses()
    :resume(pick, is_lent) => if tree.paused().get(pick % 2) is some(id) {
      serve(edit tree, id, is_lent)
    }
  }
}

fn serve(edit tree: Tree, id: Id, is_lent: Bool) {
  if not tree.branches[id].wants_slots() { return }
  _ = tree.grant(id, if is_lent { all_ids(tree) } else { Set() })
  _ = tree.resume()
}

test "whatever is paused, and whatever dies meanwhile, all the rest can resume" (
  steps: List<Step>,
) {
  var tree = Tree.new(6)
  for step in [:request(0, 1, true), :request(0, 2, true), :request(1, 1, false)] + steps {
    before = copy tree.branches
    take_step(edit tree, step)
    expect Tree.restore(tree.saved()) is some(restored) and restored.has_sound_pauses()
    for id, branch in tree.branches {
      is_below_pause = branch.ancestors.any(above => tree.branches[above].pausing.own is not none)
      expect branch.pausing.is_dormant == is_below_pause
      expect branch.phase is not :paused or branch.is_in_pause()
      if before.get(id) is some(earlier) and earlier.is_in_pause() and not branch.is_in_pause() {
        expect branch.pausing.needs_continuing
      }

      if tree.ledger.accounts.get(id) is some(account) {
        expect account.size == branch.request.size
      }
    }
  }

  tree.call_off_pauses()
  while tree.paused().first() is some(top) {
    for id in tree.ledger.accounts.keys() { finish(edit tree, id) }
    expect resume(edit tree, top)
  }

  expect not tree.branches.any((_, branch) => branch.is_in_pause())
}
