#!/bin/sh
# Work that has a file lock isn't paused, unless the lock is around its whole job.
set -eu
. "$(dirname "$0")/helpers"

# `fcntl_lock FILE COMMAND...` is like flock.
cat > bin/fcntl_lock <<'END'
#!/usr/bin/env python3
import fcntl, subprocess, sys
file = open(sys.argv[1], "w")
fcntl.lockf(file, fcntl.LOCK_EX)
sys.exit(subprocess.call(sys.argv[2:]))
END
chmod +x bin/fcntl_lock

# `spares_holder CASE LOCKER COMMAND`: the command runs the work `holder` with the lock. Its sibling
# waits for that, and a newcomer will need the slots of one of them and then of the other.
spares_holder() {
  begin_case "$1"
  start_job --pausable sh -c "
    slots run -n 2 sh -c 'work sibling; $2 lock true' &
    until [ -e sibling.pid ]; do sleep 0.05; done
    $3; wait"
  eventually has_started holder
  release sibling
  start_job -n 2 sh -c 'touch asking; slots run -n 3 true; true'
  eventually test -e asking
  expect_going holder
  release holder
  eventually tree_has '^4 slots: 0 held, 4 free\. 0 requests waiting\.$'
  end_case
}

spares_holder flock flock 'slots run -n 2 flock lock work holder'
spares_holder shared flock 'slots run -n 2 flock -s lock work holder'
spares_holder caller flock 'flock -o lock slots run -n 2 work holder'
spares_holder subshell flock '(flock 9; exec slots run -n 2 work holder) 9> lock'
if command -v python3 > /dev/null; then
  spares_holder fcntl fcntl_lock 'slots run -n 2 fcntl_lock lock work holder'
  spares_holder fcntl_caller fcntl_lock 'fcntl_lock lock slots run -n 2 work holder'
fi

# `pauses_solver CASE COMMAND...`: the command starts a job that runs the work `s1` and `s2`.
pauses_solver() {
  begin_case "$1" 2
  shift
  in_background "$@"
  jobs=$!
  eventually has_started s2
  exits_with 0 timeout 30 slots start sh -c 'cat /proc/$(cat s2.pid)/stat > seen'
  grep -q ') T ' seen || fail "no solver was paused under $*"
  end_case s1 s2
}

pauses_solver outside flock nightly slots start --pausable sweep s1,s2 work
pauses_solver inside slots start --pausable sh -c 'flock nightly sweep s1,s2 work; true'
