import ./helpers { all_ids, ask, hold, pause }
import ./stages { Stages }

test "a stop's report names each wait, and who has the slots that it needs" {
  var tree = Tree.new(5)
  sweep = hold(edit tree, none, 2)
  other = hold(edit tree, none, 2)
  small = hold(edit tree, none, 1)
  _ = ask(edit tree, hold(edit tree, sweep, 1), 4)
  _ = ask(edit tree, other, 4)
  _ = ask(edit tree, small, 3)
  _ = ask(edit tree, none, 1)
  work = Map.of(tree.branches.keys(), id => (id, 1s * (9 - id)))
  found = deadlock.find(tree, all_ids(tree), Stages {}, work) else panic("they wait for each other")
  expect stop_report(tree, found, work, Set(), Map()) == """
    stopped #2 sim (pid 102) to break a deadlock. It had the least work to lose, apart from #3, whose end wouldn't help.
      #1 sim (pid 101) holds 2 slots, has done 8.00s of work, and is blocked on:
        #4 sim (pid 104) holds 1 slot, has done 5.00s of work, and is blocked on:
          #5 sim (pid 105) waits for 4 slots, but 3 of the 5 are with #2, #3
      #2 sim (pid 102) holds 2 slots, has done 7.00s of work, and is blocked on:
        #6 sim (pid 106) waits for 4 slots, but 3 of the 5 are with #1, #3, #4
      #3 sim (pid 103) holds 1 slot, has done 6.00s of work, and is blocked on:
        #7 sim (pid 107) waits for 3 slots, but 4 of the 5 are with #1, #2, #4
    """
}

test "a stop's report names each branch that waits on a pipe, and for whom" {
  var tree = Tree.new(4)
  job = hold(edit tree, none, 1)
  stage = hold(edit tree, job, 3)
  request = ask(edit tree, job, 3)

  // The job's own tee is between the two.
  peers: pipelines.Peers = Map.of_pairs([(stage, [job]), (job, [request])])
  piped = pipelines.Pipelines.of(tree, Set.of([job]), peers)
  work = Map.of(tree.branches.keys(), id => (id, 1s * (9 - id)))
  found = deadlock.find(tree, all_ids(tree), piped.stages, work) else panic("it can never fit")
  expect stop_report(tree, found, work, piped.stages.all, piped.peers) == """
    stopped #1 sim (pid 101) to break a deadlock. It had the least work to lose. A pipeline is only stopped as a whole.
      #1 sim (pid 101) holds 1 slot, has done 8.00s of work, waits on a pipe for #3 sim (pid 103), and is blocked on:
        #2 sim (pid 102) holds 3 slots, has done 7.00s of work, and waits on a pipe for #1 sim (pid 101)
        #3 sim (pid 103) waits for 3 slots, but 3 of the 4 are with #2
    """
}

test "a stop's report names a paused branch that can't resume" {
  var tree = Tree.new(4)
  job = hold(edit tree, none, 1, pausable: true)
  ensemble = hold(edit tree, job, 1)
  _ = hold(edit tree, ensemble, 3)
  other = ask(edit tree, none, 2)
  pause(edit tree, [ensemble], other)
  expect tree.grant(other, Set())
  _ = ask(edit tree, other, 4)
  work = Map.of(tree.branches.keys(), id => (id, 1s * (9 - id)))
  found = deadlock.find(tree, all_ids(tree), Stages {}.with_dormant(tree), work)
    else panic("they wait for each other")
  expect stop_report(tree, found, work, Set(), Map()) == """
    stopped #4 sim (pid 104) to break a deadlock. It had the least work to lose.
      #1 sim (pid 101) holds 1 slot, has done 8.00s of work, and is blocked on:
        #2 sim (pid 102) is paused, and waits for 3 slots, but 2 of the 4 are with #4
          #3 sim (pid 103) waits for the branch above it to resume
      #4 sim (pid 104) holds 2 slots, has done 5.00s of work, and is blocked on:
        #5 sim (pid 105) waits for 4 slots, but 1 of the 4 are with #1
    """
}

test "a label can't forge a line or move the cursor" {
  var tree = Tree.new(1)
  id = ask(edit tree, none, 1)
  var branch = copy tree.branches[id]
  branch.request.label = "a\n  b\u{1b}[2J"
  expect not title(branch).contains("\n") and not title(branch).contains("\u{1b}")
}
