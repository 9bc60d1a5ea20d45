# Reviews

## 2027-01-07, of 31b029a

Two bugs were found. Everything was run as root, so a /proc that hides things from the broker wasn't tried.

**Tried, with nothing wrong:**
- 400 drawn sets of real jobs, up to four levels deep on 2 to 6 slots, with pauses, pipelines, `--max-wait`,
  killed processes and restarts. None hung, leaked a slot, used more than exist or ended the broker.
- Nine ways to wait with a time limit beside a blocked job, and a swarm of retrying requests beside a modest job.
- Odd arguments, variables, folder names, limits and descriptors, records cut short, a linked folder, and a
  broker inside a job.
- 200 levels (8 s), a deadlock of 256 ensembles (6 s), and 4000 solvers of 0.02 s on 8 slots (52 s, or over
  100 s with a hard limit of 1024 open files).

### Bugs

**1. A stage whose errors go to `>(…)` is stopped alone, and the job ends with 0 and a wrong answer.** On 4 slots:

    printf '#!/bin/sh\necho part\nslots run -n 3 echo rest\n' > ens; chmod +x ens
    slots start -n 2 sh -c 'timeout 1 yes > /dev/null; sleep 1; slots run -n 3 true' &
    sleep 1.3
    slots start bash -c 'slots run -n 2 ./ens 2> >(tee err >&2) | wc -l > out'

- Right: the whole bash job is stopped, exits with 75 and leaves `out` empty, as it does with `2> err`. Rule 6
  in NOTES.md says that one stage is never stopped or paused alone. This is a plain `|`, and the script that
  calls `slots run` doesn't have the pipe.
- Seen: only `./ens` is stopped. `wc` writes 1 to `out`, where the whole output has 2 lines, and the job exits
  with 0. The stop is reported on standard error.
- `slots run -n 2 ./ens > >(wc -l > out)` also leaves 1 in `out`, though that command exits with 75.
- Such a stage is paused alone too. On 2 slots, run this, and `slots start sleep 2` a second later. The tree
  shows `stage` as paused, where with `2> err` it's `other`.

      slots start --pausable bash -c 'slots run --name other sleep 6 & sleep 0.3
        slots run --name stage sleep 6 2> >(tee err >&2) | wc -l; wait' &

**2. After SIGKILL to its anchor, a job never ends, and keeps its slots.** On 1 slot:

    slots start --pausable sleep 3 &
    sleep 1; kill -KILL $(pgrep -P $! -x timeout)
    slots start --max-wait 60 echo next

- Right: the first job exits with 0 after 3 s, and `next` is printed, as with SIGTERM. README.md says that killing
  that `timeout` only takes the protection away, and rule 2 that slots come back once the job's processes have gone.
- Seen: a minute after `sleep` had ended, its client was still there, and the tree said "1 held" and "running".
  The second job gave up with 69. The slot only came back when the first client was sent SIGTERM.

### For the owner to decide

Each of these was seen, on 4 slots unless it says otherwise. They're worst first.

- **A pause can hang two jobs for good, if the paused solver has a lock.** These both end in about 6 s without
  `--pausable`. With it, the second solver is paused for the newcomer, the first waits for the lock and is shown as
  "running", and the newcomer waits for the first. Nothing moved until the newcomer was killed at 30 s. README.md
  says that paused work keeps its licenses, but rule 9 says that none is left suspended for good.

      slots start --pausable sh -c 'slots run -n 2 sh -c "sleep 1; flock lock sleep 1" & sleep 0.3
        slots run -n 2 flock lock sleep 5; wait' &
      sleep 1; slots start -n 2 sh -c 'slots run -n 3 true; true'

- **Other readers take cut-off input for the whole,** as NOTES.md allows, though README.md says "never". Put each of
  these in the place of bug 1's pipeline, and the count is 1.
  - `wc -l < <(slots run -n 2 ./ens)` and `wc -l <(slots run -n 2 ./ens)`. The job exits with 0 even under
    `set -eo pipefail`, so the script never hears of the stop.
  - `timeout 100 slots run -n 2 ./ens | wc -l`, and the same with /usr/bin/time, a shell function or `{ …; }`.
    With `pipefail` these exit with 75.
  - A named pipe, and two top jobs, as in `slots start -n 2 ./ens | slots start wc -l`.
- **If the state file is deleted while the broker runs,** as by a cleaner of /tmp, it isn't written again until
  something changes. A broker that's started next takes every slot for free, with no warning. On 2 slots, two jobs
  of 2 then ran at once.
- **These hang, and keep their slots:**
  - `slots start -n 3 seq 1000000 | slots start -n 3 wc -l`. The tree calls the first "running", and README.md's
    limits don't name this one.
  - The same pipeline inside a job that polls for its end.
  - A deadlock in which one job uses Python's `capture_output`, or `until slots run -n 3 --max-wait 2 …; do :; done`.
    The other job, which uses neither, hangs with it.
- **A restart shuffles the queue.** Eight jobs that were waiting for 1 slot started in the order 4 7 8 1 3 6 5 2.
  NOTES.md says that they start in order of arrival, and makes no exception.
- **Work is thrown away that needn't be.** A job that a bare `alarm 6` would have woken is stopped. Two deadlocked
  ensembles with `| tee log` cost their whole sweep.
- **Parents that compute again overload the machine.** A chain of three computed at once on 1 slot.
