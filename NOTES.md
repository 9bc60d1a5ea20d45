# Notes

## Open questions
None.

## Rules that must always hold
The only exceptions are the known ones under "Limits" in README.md.

1. Never more slots are handed out than exist, even after the broker restarts, so long as its state file is kept.
2. A branch's slots stay counted while any process that it started is running, even if its parent is
   dead, and they come back once none is. A paused branch's go to nobody until all its processes have
   really been suspended, and it's only resumed once it has slots again.
3. Slots are lent only downward, by a parent that is waiting, and it gets them back.
4. No slot stays free while a parent is short, and a waiting parent's slots don't stand idle while a request
   below it could run on them, unless they're being saved for a wide request that could use them.
5. A job can't get a bigger share by spawning more descendants, whether they run or only wait, and
   also while someone's wide request waits. Nor can it take slots from one that holds fewer by computing
   beside them.
6. A wide request isn't starved by a stream of narrow ones, or of ensembles. That is, once its job
   only waits, is quiet or holds the fewest slots, it's granted when the ensembles that README.md lets
   it wait for have ended, and then the solvers that were running, however many more requests arrive.
7. A slow or quiet job is never stopped as deadlocked, nor is a pipeline that could still go on. Nor is
   a job just because it's paused, or is waiting for a branch that is. Nor is one that will wake when
   its request gives up.
8. A deadlock that the kernel shows is broken by pausing branches if that would end it and wouldn't harm them,
   and otherwise by stopping the branch with the least work to lose. Every forced stop names the waits that
   justified it.
9. One stage of a pipeline is never stopped or paused alone, and no stage of a stopped pipeline takes cut-off
   input for the whole, however busy the machine is.
10. Only pausable work is ever paused, and it's only spared for a reason that README.md lists. It finishes as it
    would have without the pause, only later. None is left suspended for good, whenever the broker, its client
    or its parent is killed.
11. Leaving a shell never ends work that would have gone on had the broker suspended nothing, nor cuts off a
    stopped stage's input. That holds in any job, at any depth, and whether or not a broker is running. A job with
    no pausable work never fails or hangs on account of the anchor that this takes.
12. A request either runs its command or gives up, never both, and one that gave up is left holding no slot. It
    only gives up if it has its own `--max-wait` and is still waiting to start. It does so no earlier than that
    long after its client started, and at most a second later, with or without a broker.
13. The broker never deletes or changes a file that it didn't write, except to add to an empty stops.log.

## Other rules

### Clients and their commands
- The client runs the command itself, so that it has its user's terminal, folder and variables, and outlives the
  broker. `start` and `run` return only when everything that their command started has ended.
- Slots are a count. Nothing pins a command to processors, or stops it from using more than it asked for.
- A request for more slots than exist is refused, and so is `run` outside a job. So is one from a
  client that says at the same moment that it has finished.
- A command has to be a program, or a script with a `#!` line. Its name in the tree is cut to 60 bytes, between
  two characters.
- A command gets `SLOTS_DIR`, as an absolute path, and `SLOTS_BRANCH`, and no variables that begin `STET_`. Unless
  it has a real limit on file size, it gets a soft one of over two exabytes, which names its branch as
  `SLOTS_BRANCH` does. An orphan is only lost if its client is killed, it has shed both of these marks, and no
  broker ever saw it.
- A client passes on to its command the signals that would end it, such as SIGTERM or SIGUSR1, apart from SIGABRT
  and those for faults. So one that's sent to their process group may arrive once more for each level of nesting.
  It ignores SIGINT and SIGQUIT while the command runs, since a terminal sends those to both. If it's killed, so is
  the command's first process, and the others hold the slots as orphans.
- If the machine's processes come and go too fast to be listed, a branch whose client is dead keeps its
  slots until they slow down. So does every branch, if the kernel has no /proc/PID/task/TID/children.
- Work that another service starts for a job, as through `at` or `ssh`, isn't part of the job, unless it has
  the job's variables and some client is killed.

### Lending
- A parent lends once it's waiting for a child, or has used under a fifth of a processor for 0.2 s,
  counting the commands that it ran without `slots`. One request with `--caller-polls` covers its whole
  branch, and all its other requests.
- Slots are never lent sideways, so ensembles of one job can deadlock each other. An ensemble avoids
  that by asking for as many slots as its widest solver.
- A parent is short once it has been too busy to lend at every look for 1 s, counted afresh after a
  restart. It first borrows its idle ancestors' slots, at once, unless a request is saving those up.
  Each slot that it's given counts as its job's turn, and a job's oldest such parent goes first.
- Once a free slot has been saved for a wide request, that goes ahead of every parent that's short, even
  its own or one with a smaller share. If none has been saved yet, the parent's turn decides.

### Turns
- Jobs that haven't started share one turn, and start in order of arrival. Within a job, requests are served depth
  first, and then in order of arrival. After a restart, a request's arrival is when it asks again.
- In a job that only waits, a request that would begin a branch beside an earlier one that's still waiting comes
  after the rest, and is ranked by all that the job holds.
- A parent that was waiting still counts as waiting for 0.1 s after it's seen awake, and a quiet one
  as quiet until it has computed for 1 s. A quiet job's count of others' grants starts again when the
  job is granted anything, when it stops being quiet, and when the broker restarts.
- A parent that spins while it waits is ranked as a solver that's computing. So its wide request can
  wait for as long as jobs that hold fewer slots keep asking. So can that of a job that keeps other
  solvers of its own running, on free slots or on loans, until it runs out of them.
- A job that runs one solver at a time only waits between them, so each goes ahead of a computing job's
  wide request, however few slots that job holds.

### Wide requests
- Slots that are saved up stand idle, however long the running solvers take. But none are saved if nothing is
  running that could free the rest. If every running branch has a request waiting, and all that fit are held
  back, one is granted, unless its parent has another branch that's computing or quiet.
- To a wide request, an ensemble is a parent with a request waiting, or one that has launched more since
  the oldest wide request began to wait. So one that runs a solver at a time is taken for a solver, and
  slots are saved up, until it launches its next. A parent that's computing counts as a solver even with a request
  waiting, unless it has children running, the request has waited for 5 s, or the other jobs have had as many
  grants as there are slots since its job's last.
- A stage that's blocked on a pipe counts as an ensemble that only waits. The requests that it's waiting
  for are among those that its job is stuck on, and aren't held back as new ensembles are.
- A wide request waits for the deepest level of ensembles whose end would leave it room. A job's
  ensembles are in its way if the job would keep fewer slots without those at that level and below.
- If an ensemble in its way has nothing running, and can't go on without free slots, its request takes
  the wide one's place in line once the others have had as many grants as there are slots. A job's
  ensembles share one such turn.
- A wide request holds back its own job's later requests at that level or above. It doesn't while other
  jobs' ensembles that asked before it leave it no room, unless its own job's are in its way too.
- Other jobs aren't held back for it while the waiting branches of its own job leave it no room,
  or while it's held back itself for an earlier one.

### Deadlocks and stops
- A parent counts as blocked after 0.5 s in the same waits. One that has a POSIX timer, or a handler just
  for SIGALRM, may have set a time limit, so it doesn't. Nor does one that waits on a pipe, if its client
  is dead or the pipe's other end can't be seen. A pipe only counts between branches if they inherited it.
- A stage that waits on a pipe is only deadlocked once the branch that has the whole pipeline is blocked,
  and all below that is blocked or waiting. Until then it's like a slow job, and nobody is stopped for it.
- A branch is also a stage if it was started with one end of an unnamed pipe whose other end is elsewhere
  in its job, as by a process substitution on `slots run` itself. If it's writing to another `slots run`, that's so
  even where its caller has the pipe too. If such a stage is deadlocked on its own requests, and the
  branch around it may wake, then after 5 s another branch is stopped if that would end the deadlock.
- Of the candidates that README.md describes, one with less work is spared if the deadlock ends without it. Of two
  with equal work, the younger is stopped. When pauses alone can't end a deadlock, a pausable branch is stopped if
  it has the least work, even where stopping another and pausing it would have done.
- Work doesn't include that of a finished process whose parent ignores SIGCHLD, since the kernel drops
  it, nor that of a finished orphan whose client was dead.
- A victim's processes get SIGTERM, and SIGKILL 3 s after the latest of those. Its slots are held until
  they're gone. A paused branch below it isn't resumed to take its SIGTERM, and so ends by SIGKILL.
- A process that can write to an unnamed pipe is kept suspended, and gets no SIGTERM, while another of the victim's
  can read that pipe. That reader doesn't count if it's the writer's ancestor, or has the writing end too.
  Stages that feed each other in a ring, and those that feed them, only get SIGKILL. If the broker is killed
  meanwhile, they stay suspended until the next one ends them. A waiting client that's kept suspended isn't
  told of the stop, so it goes on waiting if anyone else continues it.

### Pauses
- Clients aren't suspended by a pause, so a caller never sees its command as stopped. Resuming continues every
  process of the branch, even one that someone else had suspended.
- A branch that has inherited the reading end of a pipeline isn't paused alone if the writer is pausable,
  even where its caller has that pipe too.
- The branches that are paused for one request give up their slots together. Until then the tree says "being paused
  for #7". The whole pause is called off if the request is granted or withdrawn meanwhile, or if a process can't be
  suspended in 5 s, as on a hung disk. That process's branch and those above it then aren't chosen for a minute.
- The solver that a pause has to leave running is a branch with nothing running or paused below it, that
  isn't idle with a request waiting, blocked on a pipe or being stopped.
- A request counts as held back for a wide one if that would keep it from a free slot, whatever narrow
  requests are waiting ahead of both. Nor is anything paused for it in the 2 s after a branch that's ahead
  of it in its own job was paused for a fair share.
- The slots that a paused branch waits for leave out those of any branch below it that has died since, what a parent
  was short of, and the requests that were waiting below it. So one that was paused for a deadlock may resume, and
  be paused again.
- A branch that's paused below another paused one counts by itself, and resumes by itself, after that one.
  Requests below a paused branch count as waiting in the tree, and their 2 s begin again when it resumes.
- Pauses only count as ending a deadlock if one of its requests would then fit, with the parents of the
  deadlocked branches still holding their slots. Such a parent can be chosen too, if it's blocked, along
  with whatever it has running.
- A branch that was paused for a deadlock only has others paused to end another if nothing else would do,
  and just once while the same requests are stuck. So two can't take turns for ever. The same goes for one that was
  paused to end waits with `--max-wait`, and no pause at all is made for either in order to end such waits.
- While the request that it was paused for has to wait for ensembles, a branch is held back for up to a
  minute, or until nothing else is running. It may then resume, and the deadlock is looked at afresh.
- A lock spares a branch for as long as it's held, whether or not anyone is waiting for it. One that was taken
  inside a job, around all of it, still spares the branch that took it. One that all of the top processes of a
  job have inherited is around the whole job, even once its taker has gone.

### Anchors
- An anchor holds no slot, counts as nobody's work, is never paused or stopped, and isn't waited for. A
  job has one for each session in which it has pausable work, from that work's first request on. It has
  none if it leads its session, as under `setsid`.
- When a stop first finds one of its victim's processes feeding another, the broker asks the job's client for an
  anchor, by SIGWINCH. The stop is already in stops.log by then. A client doesn't pass that signal on.

### Giving up
- When its time is up, a client asks once more, and gives up if there's no answer in 0.5 s. If a stalled
  broker had just granted it, the slots come back as any dead client's do.
- A client that's suspended, as by Ctrl-Z, only exits once it's continued. Its request is withdrawn on time,
  and the tree says "gave up waiting". If it was granted in time, it runs its command however late that is.
- A request below a paused branch gives up on time. That wakes nobody, so it spares nobody from a stop.
- Work that a pause lets in, to end waits with `--max-wait`, can still run into a real deadlock, and a stop, as it
  would have without the limit.
- `--max-wait` isn't affected by setting the date, and doesn't count time for which the machine is asleep.

### The broker
- A broker serves only the user who runs it. A group shares one by sharing an account.
- With no broker, `start` fails, but a nested or already waiting request waits for one, indefinitely or
  until its `--max-wait` is up. It says so on standard error, in a line before any that says it gave up.
- When connections run short, a caller that has sent no whole line in 2 s is cut off.
- The broker won't start with fewer slots than running jobs hold, or than are needed by a paused branch, a
  request below it or the one that it was paused for. Nor will it with damaged records, or in a folder
  that another broker is using or that other users can change. It exits if it can't save.
- A file counts as the broker's by what's in it. So an exact copy of a record, under another boot's name, is
  cleared away, and any stale socket named `socket` is replaced. An old record that a power cut left
  incomplete is kept.
