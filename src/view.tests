import ./branches { Request }
import ./fairness { Turns }
import ./fake_pids { identity_of, keeper_of, keeper_pid }
import ./helpers { all_are, ask, hold, pause }
import ./procfs { ProcessStat, Snapshot }

fn process(pid: Int, parent: Int) -> (Int, ProcessStat) {
  (
    pid,
    ProcessStat {
      identity: identity_of(pid),
      parent,
      name: "sim",
      group: 1,
      session: 1,
      terminal: 0,
      state: 'S',
      is_exiting: false,
      threads: 1,
      own_ticks: 150,
      reaped_ticks: 0,
      caught_signals: 0,
    },
  )
}

test "the tree shows who holds what, and why the others wait" {
  var tree = Tree.new(5)
  sweep = hold(edit tree, none, 2)
  ensemble = hold(edit tree, sweep, 1)
  _ = hold(edit tree, ensemble, 1)
  _ = ask(edit tree, ensemble, 4)
  for _ in 0..3 { _ = ask(edit tree, sweep, 1) }
  _ = hold(edit tree, none, 2)

  var snapshot = Snapshot {
    processes: Map.of_pairs([
      process(101, 1),
      process(102, 101),
      process(103, 102),
      process(130, 103),
      process(180, 1),
    ]),
  }

  snapshot.marks[180] = [keeper_of(8)]
  census = Census.of(tree, snapshot)
  activities = Map.of_pairs([(sweep, Activity.resting), (ensemble, Activity.blocked)])
  verdicts = Map.of_pairs(
    Turns.new().review(tree, activity.idle(activities), all_are(tree, :waiting)).verdicts
  )
  peers: Peers = Map()
  expect Scene { tree, census, activities, peers, verdicts, now: 0 }.text() == """
    5 slots: 4 held, 1 free. 4 requests waiting.

    BRANCH                         JOB  HOLDS  LENT  WORK   STATE
    #1 sim (pid 101)               2    1      1     4.50s  idle, but may wake by itself
    ├ #2 sim (pid 102)                  0      1     3.00s  blocked on its children
    │ ├ #3 sim (pid 103)                1      0     1.50s  running
    │ └ #4 sim (pid 104)                                    wants 4, can get 2; held by #3, #8
    └ #5 sim (pid 105) and 2 more                           wants 1, but #4 is first in line
    #8 sim (pid 108)               2    2      0     1.50s  running; its client died and left pid 180

    """
}

test "the tree shows what's paused, for whom, and why it's waiting" {
  var tree = Tree.new(4)
  sweep = hold(edit tree, none, 1, pausable: true)
  ensemble = hold(edit tree, sweep, 1)
  _ = hold(edit tree, ensemble, 1)
  inner = hold(edit tree, ensemble, 1)
  for _ in 0..2 { _ = ask(edit tree, ensemble, 1) }
  solvers = List.filled_by(2, _ => hold(edit tree, sweep, 1))
  newcomer = ask(edit tree, none, 3)
  pause(edit tree, [inner, ensemble, solvers[1]], newcomer)
  tree.settle_loans(Set.of([sweep]))
  expect tree.grant(newcomer, Set())

  keepers = tree.branches.keys().map(id => process(keeper_pid(id), 1))
  census = Census.of(tree, Snapshot { processes: Map.of_pairs(keepers) })
  activities = Map.of_pairs([(sweep, Activity.blocked)])
  verdicts = Map.of_pairs(
    Turns.new().review(tree, activity.idle(activities), all_are(tree, :waiting)).verdicts
  )
  peers: Peers = Map()
  expect Scene { tree, census, activities, peers, verdicts, now: 0 }.text() == """
    4 slots: 4 held, 0 free. 2 requests waiting. 3 branches paused.

    BRANCH                           JOB  HOLDS  LENT  WORK    STATE
    #1 sim (pid 101)                 1    0      1     10.50s  blocked on its children
    ├ #2 sim (pid 102)                    0      0     6.00s   paused for #9; wants 1, can get 0; held by #7, #9
    │ ├ #3 sim (pid 103)                  0      0     0.00s   paused
    │ ├ #4 sim (pid 104)                  0      0     0.00s   paused for #9; wants 1, once #2 can go on
    │ └ #5 sim (pid 105) and 1 more                            wants 1, once #2 can go on
    ├ #7 sim (pid 107)                    1      0     0.00s   running
    └ #8 sim (pid 108)                    0      0     0.00s   paused for #9; wants 1, can get 0; held by #7, #9
    #9 sim (pid 109)                 3    3      0     0.00s   running

    """
}

test "a request's state ends with its time left, and it only shares a line with those that match" {
  var tree = Tree.new(1)
  job = tree.admit(none, Request {
    keeper: keeper_of(1),
    size: 1,
    label: "sim",
    deadline: 9_000_000,
  })

  expect tree.grant(job, Set())
  _ = ask(edit tree, job, 1)
  for left in [1us, 1s, 1s + 1us, 11500ms, 24h] {
    keeper = keeper_of(tree.last_id + 1)
    _ = tree.admit(job, Request { keeper, size: 1, label: "sim", deadline: (5s + left).micros() })
  }

  census = Census.of(tree, Snapshot { processes: Map.of_pairs([process(101, 1)]) })
  activities = Map.of_pairs([(job, Activity.working)])
  verdicts = Map.of_pairs(Turns.new().review(tree, Set(), all_are(tree, :computing)).verdicts)
  peers: Peers = Map()
  expect Scene { tree, census, activities, peers, verdicts, now: 5s.micros() }.text() == """
    1 slot: 1 held, 0 free. 6 requests waiting.

    BRANCH                         JOB  HOLDS  LENT  WORK   STATE
    #1 sim (pid 101)               1    1      0     0.00s  running, so not lending
    ├ #2 sim (pid 102)                                      wants 1, can get 0; held by #1
    ├ #3 sim (pid 103) and 1 more                           wants 1, can get 0; held by #1; gives up in 1 s
    ├ #5 sim (pid 105)                                      wants 1, can get 0; held by #1; gives up in 2 s
    ├ #6 sim (pid 106)                                      wants 1, can get 0; held by #1; gives up in 12 s
    └ #7 sim (pid 107)                                      wants 1, can get 0; held by #1; gives up in 86400 s

    """
}
