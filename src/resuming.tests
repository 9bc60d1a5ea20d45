// Who gets the slots that a pause frees, and when a paused branch has its turn.
import tasks
import ./activity { Effort }
import ./branches { Pause, Tree }
import ./fairness { Turns }
import ./helpers { all_are, all_ids, ask, finish, hold, pause }
import ./ledger { Id }

// Runs a round in which every parent lends, and returns what was granted.
fn serve(edit tree: Tree, edit turns: Turns, effort: Effort = :waiting) -> List<Id> {
  idle = all_ids(tree)
  tree.settle_loans(idle)
  turns.note_time(tree, Clock.monotonic())
  granted = turns.grant_due(edit tree, idle, all_are(tree, effort))
  _ = tree.resume()
  granted
}

test "the freed slots go to the request that they were freed for, whatever its job holds" {
  var tree = Tree.new(4), turns = Turns.new()
  victim = hold(edit tree, none, 1, pausable: true)
  rich = hold(edit tree, none, 3)
  _ = hold(edit tree, rich, 3)
  _ = ask(edit tree, none, 1)
  request = ask(edit tree, rich, 1)
  pause(edit tree, [victim], request)
  expect serve(edit tree, edit turns, each(Effort.all)) == [request]
}

test "a parent that's short doesn't get them first, even from its own idle ancestor" {
  var tree = Tree.new(3), turns = Turns.new()
  sweep = hold(edit tree, none, 3, pausable: true)
  short = hold(edit tree, sweep, 1)
  _ = hold(edit tree, short, 1)
  victim = hold(edit tree, sweep, 2)
  request = ask(edit tree, sweep, 2)
  pause(edit tree, [victim], request)
  tree.note_computing(Set.of([short]))
  expect turns.grant_due(edit tree, Set.of([sweep]), all_are(tree, :waiting)) == [request]
}

test "paused branches go ahead of their job's other requests, lowest number first" {
  var tree = Tree.new(4), turns = Turns.new()
  sweep = hold(edit tree, none, 1, pausable: true)
  first = hold(edit tree, sweep, 1)
  _ = hold(edit tree, first, 1)
  plain = hold(edit tree, sweep, 1)
  deep = hold(edit tree, first, 1)
  waiting = ask(edit tree, first, 1)
  other = hold(edit tree, none, 1)
  newcomer = ask(edit tree, none, 2)
  pause(edit tree, [deep, plain], newcomer)
  expect serve(edit tree, edit turns) == [newcomer]

  finish(edit tree, other)
  expect serve(edit tree, edit turns) == [plain]
  finish(edit tree, newcomer)
  expect serve(edit tree, edit turns) == [deep, waiting]
}

test "a paused branch borrows, and has slots saved for it" {
  var tree = Tree.new(4), turns = Turns.new()
  sweep = hold(edit tree, none, 2, pausable: true)
  wide = hold(edit tree, sweep, 3)
  narrow = hold(edit tree, sweep, 1)
  newcomer = ask(edit tree, none, 2)
  pause(edit tree, [wide], newcomer)
  expect serve(edit tree, edit turns) == [newcomer]

  _ = ask(edit tree, sweep, 1)
  finish(edit tree, narrow)
  expect serve(edit tree, edit turns) == []
  finish(edit tree, newcomer)
  expect serve(edit tree, edit turns).first() == wide and tree.ledger.kept(sweep) == 0
}

test "a slot that's free when a pause begins is kept for the same request" {
  var tree = Tree.new(4), turns = Turns.new()
  sweep = hold(edit tree, none, 1, pausable: true)
  ensembles = List.filled_by(3, _ => hold(edit tree, sweep, 1))
  newcomer = ask(edit tree, none, 2)
  for id in ensembles { _ = hold(edit tree, id, 1) }
  expect serve(edit tree, edit turns) == []

  tree.begin_pause([ensembles[2]], Pause { request: newcomer })
  _ = ask(edit tree, ensembles[0], 1)
  expect serve(edit tree, edit turns) == []
  tree.release()
  expect serve(edit tree, edit turns) == [newcomer]
}

test "a branch stands back for a minute while the request that it's paused for waits for a sweep" {
  var tree = Tree.new(5), turns = Turns.new()
  parent = hold(edit tree, none, 1, pausable: true)
  victim = hold(edit tree, parent, 2)
  request = ask(edit tree, hold(edit tree, none, 1), 4)
  sweep = hold(edit tree, none, 2)
  _ = hold(edit tree, sweep, 2)
  _ = ask(edit tree, sweep, 2)
  pause(edit tree, [victim], request, is_for_deadlock: true)
  expect serve(edit tree, edit turns) == []
  _ = tasks.sleep(59s)
  expect serve(edit tree, edit turns) == []
  _ = tasks.sleep(1s)
  expect serve(edit tree, edit turns) == [victim]
}

test "a paused branch can have others paused for a fair share, unless it's paused for a deadlock" {
  var tree = Tree.new(2), turns = Turns.new()
  job = hold(edit tree, none, 1, pausable: true)
  request = ask(edit tree, none, 2)
  is_for_deadlock = each(true, false)
  pause(edit tree, [job], request, is_for_deadlock)
  expect serve(edit tree, edit turns) == [request]

  _ = tasks.sleep(2s)
  due = turns.due_for_pauses(tree, Set(), all_are(tree, :waiting), Clock.monotonic())
  expect due == if is_for_deadlock { [] } else { [job] }
}
