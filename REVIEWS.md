# Reviews

## 2027-01-07, of 31b029a

Two bugs were found. Everything was run as root, so a /proc that hides things from the broker wasn't tried.

**Tried, with nothing wrong:**
- 400 drawn sets of real jobs, up to four levels deep on 2 to 6 slots, with pauses, pipelines, `--max-wait`,
  killed processes and restarts. None hung, leaked a slot, used more than exist or ended the broker.
- Nine ways to wait with a time limit beside a blocked job, and a swarm of retrying requests beside a modest job.
- Odd arguments, variables, folder names, limits and descriptors, records cut short, a linked folder, and a
  broker inside a job.
- 200 levels (8 s), a deadlock of 256 ensembles (6 s), and 4000 solvers of 0.02 s on 8 slots (52 s, or over
  100 s with a hard limit of 1024 open files).

### Bugs

**1. A stage whose errors go to `>(…)` is stopped alone, and the job ends with 0 and a wrong answer.** On 4 slots:

    printf '#!/bin/sh\necho part\nslots run -n 3 echo rest\n' > ens; chmod +x ens
    slots start -n 2 sh -c 'timeout 1 yes > /dev/null; sleep 1; slots run -n 3 true' &
    sleep 1.3
    slots start bash -c 'slots run -n 2 ./ens 2> >(tee err >&2) | wc -l > out'

- Right: the whole bash job is stopped, exits with 75 and leaves `out` empty, as it does with `2> err`. Rule 6
  in NOTES.md says that one stage is never stopped or paused alone. This is a plain `|`, and the script that
  calls `slots run` doesn't have the pipe.
- Seen: only `./ens` is stopped. `wc` writes 1 to `out`, where the whole output has 2 lines, and the job exits
  with 0. The stop is reported on standard error.
- `slots run -n 2 ./ens > >(wc -l > out)` also leaves 1 in `out`, though that command exits with 75.
- Such a stage is paused alone too. On 2 slots, run this, and `slots start sleep 2` a second later. The tree
  shows `stage` as paused, where with `2> err` it's `other`.

      slots start --pausable bash -c 'slots run --name other sleep 6 & sleep 0.3
        slots run --name stage sleep 6 2> >(tee err >&2) | wc -l; wait' &

**2. After SIGKILL to its anchor, a job never ends, and keeps its slots.** On 1 slot:

    slots start --pausable sleep 3 &
    sleep 1; kill -KILL $(pgrep -P $! -x timeout)
    slots start --max-wait 60 echo next

- Right: the first job exits with 0 after 3 s, and `next` is printed, as with SIGTERM. README.md says that killing
  that `timeout` only takes the protection away, and rule 2 that slots come back once the job's processes have gone.
- Seen: a minute after `sleep` had ended, its client was still there, and the tree said "1 held" and "running".
  The second job gave up with 69. The slot only came back when the first client was sent SIGTERM.

### For the owner to decide

Each of these was seen, on 4 slots unless it says otherwise. They're worst first.

- **A pause can hang two jobs for good, if the paused solver has a lock.** These both end in about 6 s without
  `--pausable`. With it, the second solver is paused for the newcomer, the first waits for the lock and is shown as
  "running", and the newcomer waits for the first. Nothing moved until the newcomer was killed at 30 s. README.md
  says that paused work keeps its licenses, but rule 9 says that none is left suspended for good.

      slots start --pausable sh -c 'slots run -n 2 sh -c "sleep 1; flock lock sleep 1" & sleep 0.3
        slots run -n 2 flock lock sleep 5; wait' &
      sleep 1; slots start -n 2 sh -c 'slots run -n 3 true; true'

- **Other readers take cut-off input for the whole,** as NOTES.md allows, though README.md says "never". Put each of
  these in the place of bug 1's pipeline, and the count is 1.
  - `wc -l < <(slots run -n 2 ./ens)` and `wc -l <(slots run -n 2 ./ens)`. The job exits with 0 even under
    `set -eo pipefail`, so the script never hears of the stop.
  - `timeout 100 slots run -n 2 ./ens | wc -l`, and the same with /usr/bin/time, a shell function or `{ …; }`.
    With `pipefail` these exit with 75.
  - A named pipe, and two top jobs, as in `slots start -n 2 ./ens | slots start wc -l`.
- **If the state file is deleted while the broker runs,** as by a cleaner of /tmp, it isn't written again until
  something changes. A broker that's started next takes every slot for free, with no warning. On 2 slots, two jobs
  of 2 then ran at once.
- **These hang, and keep their slots:**
  - `slots start -n 3 seq 1000000 | slots start -n 3 wc -l`. The tree calls the first "running", and README.md's
    limits don't name this one.
  - The same pipeline inside a job that polls for its end.
  - A deadlock in which one job uses Python's `capture_output`, or `until slots run -n 3 --max-wait 2 …; do :; done`.
    The other job, which uses neither, hangs with it.
- **A restart shuffles the queue.** Eight jobs that were waiting for 1 slot started in the order 4 7 8 1 3 6 5 2.
  NOTES.md says that they start in order of arrival, and makes no exception.
- **Work is thrown away that needn't be.** A job that a bare `alarm 6` would have woken is stopped. Two deadlocked
  ensembles with `| tee log` cost their whole sweep.
- **Parents that compute again overload the machine.** A chain of three computed at once on 1 slot.

## 2027-01-07, of 3031bc5

Six more bugs were found, by looking where the review above didn't. Its two weren't tried again, since no code has
changed. Everything was again run as root.

**Tried, with nothing wrong:**
- Pausing and resuming a solver under strace, perf, valgrind, make, xargs, flock, timeout, Node, Python's `pty` and
  a script with `set -m`. The last was also tried on a busy machine with 4000 processes.
- What a command inherits: limits, an ignored SIGCHLD, blocked signals, exported functions, a relative `PATH` and
  arguments that look like options. Also every signal that a client should pass on, apart from those in bug 6.
- A folder whose path is too long for a socket, odd folder names with `2> >(…)`, a stop with standard error on
  /dev/full, and whether an anchor keeps its caller's lock or input open.

### Bugs

**1. `slots serve` deletes the user's own files from its folder, without a word.**

    mkdir -m 700 sim; echo 1 > sim/state-0042.json; echo 1 > sim/traces-run1.json
    timeout 1 slots --dir sim serve; ls sim

- Right: both files are still there, or the broker refuses the folder. They're likely names for a simulation's
  checkpoints, and nothing says that the folder has to be the broker's alone.
- Seen: both are gone, and the broker only says "sharing 4 slots through sim". `state.json` and `notes.txt` are kept.

**2. A pause ends a solver that's run under gdb, and the job exits with 0.** On 2 slots:

    slots start --pausable sh -c 'slots run sleep 8 & sleep 0.3
      slots run gdb -q -batch -ex run --args perl -e "sleep 6; open F, q(>out)"; echo $?; wait' &
    sleep 1.5; slots start sleep 1; wait $!; ls out

- Right: `out` is written, as it is without `--pausable`. README.md says that the caller notices only the delay, and
  this isn't among the costs that it lists. `gdb -batch` is a usual way to get a backtrace from an unattended run.
- Seen: gdb prints "Program received signal SIGSTOP" and exits with 0, and the solver never finishes. There's no `out`.

**3. After a pause, a solver that's run under `script` never ends, and keeps its slot.** On 2 slots, with
util-linux 2.38.1:

    slots start --pausable sh -c 'slots run sleep 8 & sleep 0.3
      slots run script -qec "sleep 6" log; wait' < /dev/null &
    sleep 1.5; slots start sleep 1

- Right: the job ends after about 8 s, as it does without `--pausable`. Rule 9 says that no work is left suspended
  for good.
- Seen, three times in three: a minute later `script` was still suspended, in state T, and its `sleep` was a zombie.
  The tree said "1 held" and "running", with nothing paused. The job ended once `script` was sent SIGCONT by hand.

**4. SIGKILL to a top client ends its paused solver, if that has a `timeout`.** On 2 slots, typed into bash on a
terminal:

    slots start --pausable sh -c 'slots run sh -c "sleep 6; touch one" & sleep 0.3
      timeout 100 slots run sh -c "sleep 6; touch two" & wait' & job=$!
    sleep 1; slots start sleep 2 &
    sleep 2.7; kill -KILL $job; sleep 11; ls one two

- Right: both files are written, as they are without `timeout 100`, and without `--pausable`. README.md says that
  SIGKILL to a top client spares its paused work if the shell started that client directly.
- Seen: only the first is. The paused solver has gone, and nothing is reported.

**5. Killing one job's client makes outside work part of another job, which then keeps its slots.** The first line
stands in for `at`, which runs a command with its caller's variables. On 2 slots:

    mkfifo q; (read x < q; sh later; true) &
    slots start sleep 60 & other=$!
    sleep 0.2; slots start sh -c '{ export -p; echo sleep 20; } > later; echo > q; sleep 2' & job=$!
    sleep 1; kill -KILL $other; wait $job; slots start -n 2 --max-wait 10 true

- Right: the last command runs at once, as it does if the other job ends by itself. NOTES.md says that work which
  another service starts for a job, as through `at`, isn't part of the job.
- Seen: it gives up with 69. The finished job holds its slot until the outside work ends, and the tree says "its
  client died and left pid …", though that client exited normally.

**6. SIGABRT to a client isn't passed on, and its command is killed outright.**

    slots start sh -c 'trap "echo saved; exit 7" ABRT; while :; do sleep 0.1; done' &
    sleep 0.5; kill -ABRT $!; wait $!

- Right: "saved" and exit code 7, as without `slots start`. NOTES.md says that a client passes on each signal that
  would end it. This one is how a user asks a hung solver for a core file or a traceback.
- Seen: nothing is printed, and the code is 134. Handlers for SIGILL, SIGTRAP, SIGBUS, SIGFPE, SIGSEGV, SIGSTKFLT and
  SIGSYS aren't run either.

### For the owner to decide

Each of these was seen, on 4 slots. They're worst first.

- **A sweep that's stopped by Ctrl-Z goes on taking slots, until it has the whole machine.** One that held 1 slot,
  with five solvers waiting, was granted the other 3 when they came free. The tree called those solvers "running",
  though they couldn't start, and a newcomer with `--max-wait 5` gave up. With `--pausable`, one waited over 15 s.
- **`--caller-waits` does nothing through a shell.** Two jobs of 2 slots that each call Python's
  `subprocess.run("slots run --caller-waits -n 3 true", shell=True, capture_output=True)` were still deadlocked at
  30 s. With `exec` before `slots`, one is stopped in 2 s. README.md names `capture_output`, and not this.
- **`timeout` only spares anyone if it's inside the blocked branch.** With `timeout 4 slots run -n 2 ensemble` as one
  side of a deadlock, the job on the other side was stopped, though the limit would soon have freed it.
- **A warning from the loader fails a pausable request.** `LD_PRELOAD=libmissing.so slots start --pausable true` exits
  with 125 and quotes the warning. It exits with 0 without `--pausable`.
- **An ignored SIGPIPE isn't inherited.** After `trap '' PIPE`, a command that would outlive its reader dies with 141
  under `slots start`.
