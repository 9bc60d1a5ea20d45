# slots

A parameter sweep launches ensembles, each ensemble launches solvers, and every level thinks that it owns the
machine. This program makes them share a Linux machine's processors, which it counts as *slots*.

You start each top job with `slots start`, and wrap each command that the job launches in `slots run`. Each of
those is a *client*, which asks a *broker* for slots, and runs its command once it has them. The broker asks the
kernel who is calling, and traces the caller to its job through /proc. It shares the slots fairly among the jobs,
takes them back from work that has died, and breaks deadlocks.

## Try it

Run this in the project's folder. It starts a broker with four slots, a sweep of five solvers, and then a second
job. `sleep` stands in for the simulations.

    stet build -o tmp/slots
    export PATH="$PWD/tmp:$PATH" SLOTS_DIR="$(mktemp -d)"

    slots serve --slots 4 &
    sleep 1
    slots start --name sweep sh -c '
      for n in 1 2 3 4 5; do slots run --name "solver $n" sleep 5 & sleep 0.2; done; wait' &
    sleep 2
    slots start --name newcomer sleep 1 &
    sleep 1
    slots tree

The last command prints this, with other pids:

    4 slots: 4 held, 0 free. 2 requests waiting.

    BRANCH                     JOB  HOLDS  LENT  WORK   STATE
    #1 sweep (pid 21571)       4    0      1     0.00s  blocked on its children
    ├ #2 solver 1 (pid 21575)       1      0     0.00s  running
    ├ #3 solver 2 (pid 21579)       1      0     0.00s  running
    ├ #4 solver 3 (pid 21583)       1      0     0.00s  running
    ├ #5 solver 4 (pid 21587)       1      0     0.00s  running
    └ #6 solver 5 (pid 21591)                           wants 1, can get 0; held by #2, #3, #4, #5
    #7 newcomer (pid 21594)    0                        wants 1, can get 0; held by #2, #3, #4, #5

Each line is a *branch*, which is one `start` or `run` with all that its command starts. JOB is what a whole job
holds, and WORK is the processor time of a branch and everything below it. The sweep is only waiting, so it has lent
its own slot to a solver. The next slot to come free will go to the newcomer, since that job holds fewer.

Both jobs end within ten seconds, and the broker runs until you kill it. To see more, run `demo/tour`, which plays
some misbehaving jobs on a broker of its own. They are a swarm, a deserter that leaves an orphan, a quiet job that
only looks deadlocked, and two that really are.

## Commands

| Command | What it does |
|-|-|
| `slots serve [-n N]` | Runs the broker with N slots, by default one for each processor. |
| `slots start [-n N] [--name NAME] [--pausable] [--max-wait SECONDS] COMMAND…` | Runs a top job on N slots, by default 1. Inside a job, it's the same as `run`. |
| `slots run [-n N] [--name NAME] [--pausable] [--max-wait SECONDS] COMMAND…` | Runs a command inside a job. It finds N in `$SLOTS_COUNT`. |
| `slots tree [--watch]` | Shows who holds what, and why others wait. |

Each needs the broker's folder, from `--dir` or else `SLOTS_DIR`. Put it on a local disk, and keep it for as long
as jobs are running.

`start` and `run` exit with their command's code. They exit with 69 if the request gave up waiting, 75 if it was
stopped to break a deadlock, 125 if the request failed, and 126 or 127 if the command couldn't be run. "Limits"
has a rare case in which a stopped one exits with 143.

## What you can rely on

The program is written in Stet, whose compiler proves claims about code. These rules are proved, given what the
broker has found in /proc:
- The slots that are held and the slots that are free always add up to the number that exist.
- A running branch is never taken for dead while one of its processes is found, whatever has become of its parent.
- A job that's computing isn't granted a request ahead of one that holds fewer slots, however many requests it makes.
  The exceptions are for requests that don't fit yet, and for pauses.
- A branch is only stopped if it's part of a deadlock, and the report names the waits that make it one.

Reading /proc is only tested. So are sending the signals, restarting from the saved files, keeping shares even over
time, and that every request is served in the end. "What's proved, and what's only tested" has the whole list, and
"Limits" has the cases that are known to go wrong.

## How slots are shared

- **Fairness.** The job that holds the fewest slots goes first, and ties take turns. All that a job
  holds counts, however many requests it has waiting, and however wide or deep they are. Running work
  is never interrupted to even the shares out, unless it's pausable.
- **Wide requests.** A request is *wide* if it's for more than one slot. Here an *ensemble* is a branch that launches
  others, and a *solver* is one that doesn't. When a wide request's turn comes and it waits only for running
  solvers, slots are saved up for it. While it has to wait for ensembles to end, the slots go by the usual rule,
  except that new jobs are held back, and *once a job's ensembles have stood in its way, that job gets no free slot
  for another request at their level or above.* An ensemble in its way that can't go on at all without free slots
  gets them in the end, whatever its job holds.

  So once its turn has come, each job can make it wait for one batch of ensembles at each level of
  nesting: those that the job had begun when they were first in the way. That limits how many it waits
  for, and not how long they run, and a restarted broker counts afresh. Since any request may turn out
  to be an ensemble, such a job's plain solvers at that level are held back too.
- **Jobs that only wait.** If the kernel shows that a job does nothing but wait for its descendants,
  it counts as holding nothing, for just the requests that it's stuck on. A quiet job, which sleeps or
  polls, may be working or waiting. It counts as working until the others have had as many grants as
  there are slots, and then as waiting, for one grant. A job that's computing always counts as working.
- **Lending.** While a parent isn't computing, its descendants can use its slots. A request that fits
  wholly in such loans is granted at once, unless one ahead of it is waiting to borrow the same slots.
- **Parents that compute again.** After about a second of that, a parent is *short* of the slots that it
  has lent, and those count toward its job's share. It's given free slots in their place, one at a time,
  in its job's turn and ahead of its job's waiting requests. Slots that are saved for a wide request stay
  saved. Meanwhile the tree says "running, and short of 1 slot", and its numbers count only the slots
  that are really held. When the parent waits again, it lends as before.
- **Dead branches.** A branch's slots come back when its last process has gone. Orphans count, even
  if their client was killed. A dead parent's unlent slots come back while its children run on.
- **Restarts.** The broker can be killed at any time. Jobs keep running, nested requests wait for the
  next broker, and that one reads from the state file which slots are still held. It doesn't keep the order of
  the queue.

The protocol is one line of JSON each way, and is in src/protocol.stet. NOTES.md has the finer rules.

## Deadlocks

Branches can each hold some slots while they wait for more, so that none of them can ever go on. Being slow or quiet
is no sign of that. A branch only counts as *blocked* if the kernel shows all its threads waiting for a
child, or on a pipe whose other end is only with itself and its descendants, or with waiting requests and blocked
branches of its job. A named pipe never counts.

If blocked branches could never get what they wait for, and pausing wouldn't help, the one with the least work is
stopped. It's called the *victim*. The waits that justify the stop, for slots and on pipes, go to the victim's
standard error, the broker's, and stops.log in the broker's folder.

A *stage* is a branch that has only part of a pipeline. One stage is never stopped alone, since the next would take
cut-off input for the whole, so the victim is a branch that has the whole pipeline. A pipeline that can never fit,
such as `slots run -n 3 a | slots run -n 3 b` on 4 slots, is stopped even if nothing else is waiting. The stages
are suspended, and then ended from the last one back, so that none sees the end of its input. Each gets SIGTERM when
those after it have gone, and has 3 s to clean up, in which it can't write to them.

## Callers that poll or wait

`start` and `run` can also say what their caller does meanwhile, where the kernel doesn't show it. On a
top job these do nothing, and using both is a usage error, with exit code 2.

- **`--caller-polls`** is needed if the caller keeps checking for the command's end, and uses over a
  fifth of a processor to do so, as with a status script every 0.1 s. That looks just like computing, so
  the caller would never lend, and could hang. While such a request is waiting or running, its parent
  counts as quiet: it lends, is never short, and is never stopped as deadlocked.
- **`--caller-waits`** is needed if the caller is an event loop or a thread pool that does nothing but
  wait for the command, as with Python's `capture_output`. Without it such a parent is never stopped,
  and a deadlock that involves it stays in the tree as "idle, but may wake by itself". It speaks only for the
  client's own parent process, so there mustn't be a shell between them.

## Giving up

`--max-wait SECONDS` limits how long a request waits to start. SECONDS is a whole number from 1 to 86400,
and anything else is a usage error.

    slots run -n 4 --max-wait 60 solver || slots run -n 2 solver

A request that hasn't been granted by then gives up, at most a second later. It's withdrawn, its command is
never run, and slots that were being saved for it go to others. The client exits with 69, and writes
"slots: gave up waiting for 4 slots after 60 s" to standard error. `||` also catches a solver that ran and
failed, so test for 69 if that matters.

- Until then it takes its turn as usual. Its state in the tree ends with the time left, as in
  "; gives up in 12 s".
- The time counts from when the client started, and runs on through a restart or with no broker. A request
  that would fail at once still does, with 125.
- Requests below it don't inherit the limit. Once its command has started, the limit has no more effect,
  even if the branch is paused.
- **A wait with a limit isn't a deadlock,** since its caller will wake by itself. Branches that are waiting
  for each other's slots are still paused if that gets one of their requests granted. Otherwise they all
  wait until it gives up, and nothing is stopped.

## Pausing

`--pausable` says that a branch, or any below it, may be paused. Newcomers then needn't wait for its
solvers to end, and most deadlocks throw no work away. Its caller notices only the delay. This example is for a new
broker with four slots:

    slots start --pausable --name sweep sh -c '
      for n in 1 2 3 4 5; do slots run --name "solver $n" demo/solver 20 & sleep 0.1; done; wait' &
    sleep 1
    slots start sleep 2 &          # starts after 2 s, and solver 4 resumes when it ends
    sleep 3
    slots tree

It prints this, with other pids and times:

    4 slots: 4 held, 0 free. 1 request waiting. 1 branch paused.

    BRANCH                     JOB  HOLDS  LENT  WORK    STATE
    #1 sweep (pid 10421)       3    0      1     14.32s  blocked on its children
    ├ #2 solver 1 (pid 10425)       1      0     3.95s   running
    ├ #3 solver 2 (pid 10432)       1      0     3.87s   running
    ├ #4 solver 3 (pid 10439)       1      0     3.75s   running
    ├ #5 solver 4 (pid 10446)       0      0     2.75s   paused for #7; wants 1, can get 0; held by #2, #3, #4, #7
    └ #6 solver 5 (pid 10453)                            wants 1, can get 0; held by #2, #3, #4, #7
    #7 sleep 2 (pid 10456)     1    1      0     0.00s   running

A pause suspends all the processes of a branch, and of those below it. Once they've all stopped, the slots
that were borrowed go back to their lenders, and the rest go first to the request that the pause was for.
A stage of a pipeline is only paused along with a branch that has the whole pipeline. "Work that isn't paused" lists
what else is left running.

- **For a fair share.** Once a request has waited for 2 s, other jobs' branches are paused for it, unless
  it's held back for a wide one. Each pause has to lower its job's share, leave that no smaller than the
  asking job's will be, and leave its job another solver running. A share is all that a job holds or is
  short of. The highest-numbered such branch of the job with the largest share goes first, and so on
  until the request fits. If it never would, nothing is paused.
- **For a deadlock.** If pausing blocked branches would end one, those with the least work are paused,
  whatever the shares, and nothing is stopped or written to stops.log.
- **Resuming.** A paused branch waits like a request, ahead of its job's others, for the slots that it and
  the branches below it held. It can have others paused for a fair share, unless it was itself paused for
  a deadlock. No request below it is granted meanwhile. If anyone else continues its processes, they're
  suspended again within a second. All this lasts through a restart.

Pausing has these costs:
- Paused work keeps its memory and its licenses.
- Its clocks run on, so a time limit or a connection may expire while it's paused.
- Signals other than SIGKILL wait until it resumes. That includes Ctrl-C.
- A program can tell, if it handles SIGCONT or asks to hear when its children are suspended.
- It stays paused while no broker is running.
- Pauses are made for one request at a time. Each took about 0.1 s on a machine with 64 solvers, and
  0.25 s with 256.

## The broker's folder

The broker writes `socket`, `stops.log`, and the records `state-BOOT.json` and `traces-BOOT.json`, where BOOT is the
UUID that Linux gives each boot. Clients make an empty file named `anchors`, which they only lock, to show which jobs
have the anchors that "Leaving the shell" describes. If there's a file of that name already, they lock that one and
leave it as it is.

The folder can have your own files too. The broker clears away an earlier boot's record only if both the name and the
contents are a record's. If a file of yours has a name that it needs, it refuses to start, or for `stops.log` reports
stops only on standard error. An empty plain file named `stops.log` counts as the broker's, so you can empty the log,
rename it or remove it at any time.

## Limits

These are the known cases in which the program does less than the rest of this page and NOTES.md would lead you
to expect. The lists in the next two sections, about locks and about anchors, count among them.

**Slots and shares**
- If the state file is deleted, as by a cleaner of /tmp, the next broker takes every slot for free. It then
  hands out slots that running jobs still hold.
- A restart shuffles the queue, since waiting requests are served in the order in which they ask again.
- A sweep that's stopped by Ctrl-Z goes on taking slots. Its waiting requests are granted, and the tree calls
  them "running", though they can't start.
- Outside work that has a job's variables, as under `at`, can join that job once another job's client is killed.
  The job then keeps its slots until that work ends.
- Nothing is suspended or stopped because a parent is short. So a job with no turn coming can still
  overload the machine, by computing beside its descendants.
- Shares are compared at each grant, and not over time. So a job with wide solvers can average several
  times the slots of one with narrow ones.
- A job can cheat on purpose. One that kills its own client and sheds its marks frees its slots, and can
  start new top jobs. A process that poses as an anchor isn't counted or paused.

**Hangs that aren't broken**
- A pipeline of two top jobs can hang, as `slots start -n 3 a | slots start -n 3 b` does on 4 slots.
- A deadlock that involves an event loop isn't broken without `--caller-waits`. That option does nothing through
  a shell, as with Python's `shell=True`, unless the shell runs `exec slots …`.
- A pipeline's deadlock isn't broken for as long as the branch that has the whole pipeline may wake by itself. If
  that polls for the pipeline's end, the hang lasts for ever.
- Jobs that wait for each other's slots with `--max-wait` keep those idle until one gives up. If they just
  ask again in a loop, that can go on for ever.

**Stops**
- A bare `alarm` doesn't spare a job from being stopped, since the kernel doesn't show it. `timeout` does, but only
  from inside the blocked branch. One that's outside it, as in `timeout 4 slots run ensemble`, doesn't prevent a stop.
- If the broker is killed just after a stop, the victim's client can exit with 143 in place of 75, and print no
  report. That was seen in 4 of 150 tries that killed it within about 10 ms.
- A pipe to a log makes an ensemble a stage, since `tee log` can't be told from `wc -l`. So one that's
  started as `slots run ensemble | tee log &` is never paused alone, and if it deadlocks its whole sweep is
  stopped. So does `2> >(tee log)`. **Write `> log` in place of `| tee log` for ensembles.**
- **Where the caller has the pipe too, a command isn't a stage,** and may be stopped or paused alone. After a
  stop its reader takes cut-off input for the whole. That's so for `wc -l < <(slots run …)`,
  `wc -l <(slots run …)` and `x=$(slots run …)`, and for `timeout 100 slots run … | wc -l`, or the same with
  /usr/bin/time, a shell function or `{ …; }`. So it is for a named pipe, and for a pipe that leaves the job, as
  in `slots start … | wc -l`. Write such a pipeline, inside a job, in one of these ways:

      slots run /usr/bin/time ensemble | wc -l             # `slots run` comes first, right at the pipe
      timeout 100 slots run ensemble > out && wc -l < out  # the result waits for the exit code

  `set -o pipefail` lets a script hear of the stop, but only after the result is written, and not for `<(…)`.
- A stopped stage's own handler for SIGTERM can still write what it has so far. So can a script that outlives
  its SIGTERM, and goes on without checking how its commands ended.
- That handler can also die by writing to its pipe, since the stages after it have already gone.
- If a stopped pipeline is continued, as by `fg`, a stage with two readers, such as `tee`, can die because one has
  gone, and so cut off the other.

**Signals and pausable jobs**
- A client doesn't pass on SIGABRT, or the signals for faults, such as SIGSEGV. It dies of them, and its command is
  killed outright.
- An ignored SIGPIPE isn't inherited by the command.
- SIGKILL to a top client ends a paused solver that's under `timeout`.
- A warning from the loader, as for a missing `LD_PRELOAD`, fails a pausable request with 125.

## Work that isn't paused

A pause would harm some work, so a branch is left running while it, or any branch below it, has one of these.
Other work is paused in its place by the usual rules. If there's none, a newcomer waits, and a deadlock costs a
stop, as without `--pausable`.

- **A process that's being traced,** as by gdb, unless the tracer is named `strace`.
- **`script`,** or any other process that both runs a pseudo-terminal and reads SIGCHLD from a signalfd. It runs
  one if it has the master side, and a child of its has begun a session on that terminal. It also does if a child has
  the other side open, and none of its own callers in the job has the master. Just inheriting a terminal doesn't
  count, and a client never does.
- **A lock on a file,** shared or exclusive, by `flock`, `fcntl` or `lockf`, or a lease. That includes the locks
  that libraries such as HDF5 and SQLite take. It also counts if one of the branch's callers in its job has it, as
  in `flock data slots run solver`. Only waiting for a lock doesn't count.
- **A process that the broker can't suspend,** as under sudo.

If one turns up while a branch is being paused, that pause is called off.

**A lock around a whole job doesn't keep what's under it from being paused.** That's a lock that was taken
outside the job, as in `flock nightly slots start --pausable sweep`. It's also one whose holder has all the
job's other processes above it or below it, as in `slots start --pausable flock nightly sweep`.

These aren't covered. If work waits for one while it has slots that the paused work needs, both can hang:
- a lock around a whole job, or one that a caller takes after its command was paused
- a lock that's only a file's or a folder's being there, as with `mkdir`, `lockfile` or git's index.lock
- semaphores, mutexes in shared memory, and tokens in a pipe, such as make's
- a lock that a server keeps, such as a database's or a license
- a file lock that /proc doesn't show the broker, as in a process under sudo

## Leaving the shell

A job that would outlive its shell also does so with work paused, whether or not a broker is running. That
work stays paused, and resumes in its turn. Any job, pausable or not, also outlives its shell while one of its
pipelines is being stopped, and no stage sees the end of its input. Ctrl-C, Ctrl-Z, `bg`, `fg`, `kill %1` and
reading from the terminal work as for any job.

- **Closing the terminal without `disown` or `nohup` ends the whole job,** as it does any other. Paused
  work gets its SIGHUP when it resumes. A job that's left stopped, as by Ctrl-Z, is hung up as usual too.
- **SIGKILL to a top client** spares its paused work if the shell started that client directly, unless that work
  is under `timeout`. If a script started it, and the shell is left afterward with work paused, Linux may send
  SIGHUP to all that the script started.
- `bg` and `fg` continue paused work too, and so does closing the terminal on a foreground job under
  `nohup`. It's suspended again within a second, or when a broker is next running. The same goes for a stopped
  pipeline, where it can make `tee` cut off a reader.

Linux hangs up a process group that loses its shell while a member is suspended. So a job with pausable
work has an *anchor*: three idle processes that prevent that, and end with the job. `ps` shows the first as
`timeout 0 … --slots-anchor …`, and killing it only takes the protection away. It needs /bin/sh and coreutils'
`timeout`, without which a pausable request fails with 125.

Any other job only gets an anchor if a stop is about to suspend one of its pipelines, so it costs nothing until
then, and the job never fails for want of one. **Such a job goes unprotected** if:
- /bin/sh or coreutils' `timeout` is missing, or the loader's trouble keeps them from running. A mere warning
  from the loader doesn't, though it fails a pausable request with 125.
- one of its anchor's processes is killed
- its client is suspended, or doesn't answer the broker in 5 s, as one from an earlier release won't
- its top client gets SIGKILL, unless the shell started that directly and the pipeline is in its process group

Leaving its shell during the stop may then hang up the job, and let a stage take cut-off input for the whole.

An anchor takes about 10 ms to start, and reads all of /proc once when its shell has gone. So 1000 pausable
*top* jobs, started at once by a script whose shell had gone, took 21 s where others took 4 s. The solvers
of one job share an anchor, and 1000 of those take no longer than others.

## What's proved, and what's only tested

The proofs start from what the broker has *found* in /proc: which processes belong to which branch,
how much work each has done, whether it's computing, quiet, waiting, blocked or suspended, who has each
pipe, which branches are stages, and which have work that isn't paused. Finding those is only tested, and so is
the effect of `--caller-polls`. "Limits" has a case in which a finished job is taken to be running.

The broker works in *rounds*: it looks at /proc, recovers slots, checks for deadlocks and deadlines, and makes
the grants that are due. The rules below are about those steps. That each round takes them all is only tested.

Below, a paused branch counts as one waiting request, for all the slots that it needs. Requests below it don't
count as waiting, and nor does one that has given up.

**Slots and loans**
- The free slots and the held slots always add up to the number that exist. Slots that a parent is short of
  aren't in that count. Just the running branches hold any, and a client never has two branches.
- A client is told that it's granted just when its own branch has its slots and hasn't been stopped.
  Which requests are refused is only tested.
- A grant gives a branch all the slots that it asked for, and takes none from another branch, unless
  that's an ancestor that was found idle.
- Whatever a branch has lent is with its own descendants, and it has all of it back once nothing is
  running below it. When loans are settled, an idle parent keeps just the slots that they aren't using.
- No request is left waiting after a round if its idle ancestors could lend it all that it needs. The
  exception is where a request that doesn't fit yet could borrow from the same ancestors. That the loan
  is then saved just if that request is ahead of it is only tested.
- A parent that's short gets one slot at a time, which is free or is an idle ancestor's. If one is left
  short after a round, either no slot is free or a wide request doesn't fit. That the free slots are then
  really being saved for it, and that saved slots stay saved, is only tested.
- Recovery never ends the grant of a running branch in which a process was found, or may have been missed.
  It always ends that of any other whose client was found to be gone. What becomes of a paused branch that
  dies is only tested.

**Restarts**
- What the broker saves reads back with every grant, loan, pause and stop, but not the queue. Opening
  that file again, setting it against /proc, and remembering whose each process is, are only tested.
- The broker sends no signal, and no reply but a refusal, until a save has succeeded for every round so
  far. That each goes to the right process is only tested.

**Giving up**
- When the broker checks the deadlines, it withdraws just the requests that are still waiting to start and
  whose own time is up. It never grants one that's marked as withdrawn, and only tells a client to give up
  if its request is so marked and has no slots.
- A client only runs its command once it has been told that it's granted, and never both runs it and
  reports giving up.
- No running branch is stopped while a request with a limit is waiting its turn below it.
- When a client gives up, with or without a broker, is only tested. So is that the mark stays, and that
  slots come back if they were granted to a client that had stopped listening.

**Fairness,** one grant at a time
- Requests are taken in order of the slots that their jobs count as holding, as "How slots are shared" says,
  after any that others were paused for. One is only passed over if it doesn't fit, or if another that
  ranks no later doesn't.
- So whatever a computing job has running or waiting, it's never granted ahead of a job that holds fewer
  slots, unless some other job has a request that doesn't fit, or others were paused for one of its own.
- In both of those, what a job holds includes what it's short of. A parent that's short never gets a free
  slot while one in a job with a smaller share is short too. Nor does it while such a job has a request
  waiting, unless some request doesn't fit. That it goes ahead of its own job's requests, and of jobs
  with larger shares, is only tested.
- Slots are saved up for a wide request that would fit once the running solvers had ended: no request that
  ranks after it gets a free slot. A solver here is a branch that has no request waiting below it, isn't blocked
  on a pipe, and isn't still launching others. The exception is a wide request that may be held back itself,
  for one that's waiting for ensembles or that it was paused for. Noting who is launching, and whose
  ensembles have stood in the way, is only tested.
- If any request is left waiting after a round, some request doesn't fit.

**Deadlocks**
- A deadlock is only found when some blocked branches have nothing below them but each other and
  waiting requests, none of which could fit however the slots were lent. The search finds every such set
  that has the parent of each stage in it. For a stop, a branch doesn't count as blocked while a request with
  a limit is waiting its turn below it. That each deadlock is then broken is only tested.
- The victim, and every branch below it, is waiting for slots, was found blocked, or is below a paused
  branch. A parent is only found blocked on its descendants after two looks have shown the same sleeping
  threads. For a wait on another branch's pipe that's only tested, but each branch at its other end is
  waiting, paused or blocked.
- The victim is never a branch that was found to be a stage.
- The candidates for a stop are the branches whose end would leave more room for a request outside them,
  with the branch that has its whole pipeline in the place of each stage. No candidate is stopped if stopping
  those with less work would end the deadlock. If several have to go, the one with the least work goes first.
- Only such a victim is ever stopped, and that marks just it and what's below it. Each stop has a report
  that names every stuck branch and every request below one, and those are a deadlock by themselves.
  The report's numbers, what it says of pipes, and its delivery, are only tested.
- Only processes that were found in a stopped branch are picked for SIGTERM or SIGKILL. A stop suspends and
  continues only those, and the clients below its victim. That all of them end is only tested.
- A stop suspends nothing while it's still waiting for a client to start an anchor. Which clients it asks, and
  how long it waits for them, are only tested.
- No process is picked for SIGTERM while it's found to be feeding another through a pipe. That no stage then
  sees the end of its input is only tested, on drawn pipelines with the worst timing between signals.

**Pauses**
- Only pausable branches are chosen, and none that was found to be a stage. For a fair share they're other
  jobs', and the request is one that didn't fit. For a deadlock, or waits that would be one but for a
  limit, they were found blocked. Which of those are chosen, for which request and when, is only tested.
- No branch is chosen that was found to be spared by a tracer, `script` or a lock. Its slots are only released
  if the last look found none of those either.
- A pause only releases slots after two looks in a row have found the same threads suspended, and it takes
  none from a branch that isn't marked as being in a pause. That the looks cover all the paused work is
  only tested.
- A pause only suspends processes that were found in a marked branch. It only continues clients, and
  processes that were found in an unmarked branch. That just the chosen branches and those below them are
  marked, until they have slots again, is only tested. So is that every process gets its signal.
- That the slots which are shared out on resuming are just those that were granted is checked on every call.
- A branch is only stopped after a search for pauses has found none. That the search misses none is only tested.
- Nothing proves that paused work resumes in the end. With a lock that isn't covered, it may not.

**Crashes**
- Each pass over the waiting requests, and each search for a deadlock, ends. A round may repeat those, and
  that it ends is only tested.
- Neither panics while memory and a count of 2^56 grants last. Nor does recovering a running branch's slots,
  settling loans, or marking and reporting a stop.
- The rest of the broker, such as tracing processes, pausing, resuming and drawing the tree, has guards that
  are checked at run time. One that failed would end the broker, and the jobs would wait for the next.

**These are only tested too**
- Drawn names and contents test that the broker leaves your files alone, and goes on with an emptied log.
- An inherited terminal is tried at each level of a job, to see that it spares no work from a pause.
- Shares over time are tested by playing drawn jobs, with extra requests of every width, for hundreds of rounds. So
  are how ties take turns, when a quiet job's turn comes, and the order within a job.
- Drawn jobs of several depths test that slots go by the usual rule, and none stand idle, while a wide request waits
  for ensembles.
- Drawn wide requests are played against drawn streams of solvers and of ensembles, to see that each is granted in
  the end. That includes one that needs the slots of a parent with requests of its own waiting. NOTES.md has the
  cases in which it can go on waiting.
- Every tree of up to six small requests is tried, with and without pipes, to see that deadlocks are found exactly
  when the jobs would hang. The same trees test that saving slots up never hangs a pipeline, or parents that are
  quiet or that spin.
- The choice of pauses for a fair share is compared, for drawn jobs, with a slow model that uses the real ledger.
- Drawn trees without pipes test that pauses never go round in circles, and that no job is stopped if all are pausable.
- Whole rounds are played against drawn clients that call in any order, forge marks and die. That also tests that
  none of those is left suspended.
- Scripts type into a real bash on a terminal, to see that leaving a shell costs paused work nothing, and that job
  control works as usual. They try `--pausable` at each depth, and seven ways to launch the job. They also leave the
  shell during a stop, in jobs that aren't pausable, and check that those finish when an anchor is broken.
- The scripts in test/ run the whole program on real processes. One counts the slots that are really in use while the
  broker and its clients are killed at random.
- The scripts in slow/ are run by hand. churn.sh tries a machine whose processes never hold still, deadlocks.sh has 64
  pausable ensembles that each want the whole machine, and cutoffs.sh stops pipelines while every processor is busy.

`stet prove` checks the proofs, and `stet test --scripts` runs the tests.
