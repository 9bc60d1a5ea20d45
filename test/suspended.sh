#!/bin/sh
# Paused work stays suspended whatever is killed or continued, and resumes as if nothing had happened.
set -eu
. "$(dirname "$0")/helpers"

cat > bin/helped <<'END'
#!/bin/sh
echo $PPID > $1.client
sh -c 'echo $$ > $0.tmp; mv $0.tmp $0.pid; while [ -e running ] && [ ! -e $0.released ]; do :; done' \
  $1-helper &
work $1
wait
END
chmod +x bin/helped

ticks_of() { sed 's/.*) //' "/proc/$(cat "$1.pid")/stat" | cut -d ' ' -f 12,13; }

stays_paused() {
  sleep 1
  expect_suspended s4-helper
  expect_going s1-helper s2-helper s3-helper new
  tree_has '^4 slots: 4 held, 0 free.* 1 branch paused\.$'
}

begin_case kills
in_background setsid slots start --pausable sweep s1,s2,s3,s4,s5 helped 2> /dev/null
sweep=$!
eventually has_started s4-helper
eventually is_waiting 1
start_job work new
eventually has_started new
before=$(ticks_of s4-helper)
restart_broker
stays_paused
test "$(ticks_of s4-helper)" = "$before"
kill -CONT -$sweep
stays_paused
kill -KILL "$(cat s4.client)"
stays_paused
release new
eventually is_going s4-helper
stays_waiting s5
release s1 s2 s3 s4 s5 s1-helper s2-helper s3-helper s4-helper s5-helper
exits_with 137 wait $sweep
end_case

# `pause_second COMMAND...` pauses the command, which has to start the work `second`, for `new`.
pause_second() {
  start_job sh -c 'slots run work first & until [ -e first.pid ]; do sleep 0.05; done
    "$@"; echo $? > code; wait' sh "$@"
  eventually has_started second
  start_job work new
  eventually has_started new
  expect_suspended second
}

# A shell with job control would go on at once if it saw its command stop, inside the branch or out.
begin_case job_control 2
pause_second bash -c 'set -m; slots run --pausable bash -c "set -m; work second; exit"; exit'
release new
eventually is_going second
test ! -e code
end_case first second
test "$(cat code)" = 0

# This client has a child, so it hands the request to a copy of itself.
begin_case signals 2
pause_second sh -c 'work helper & echo $$ > client; exec slots run --pausable work second'
kill -TERM "$(cat client)"
sleep 0.5
expect_suspended second
expect_going helper
kill_broker
release new
sleep 0.5
expect_suspended second
start_broker 2
eventually test -s code
test "$(cat code)" = 143
end_case first helper

# The job's own client and command die, and leave the paused branch with no parent.
begin_case orphaned 2
pause_second slots run --pausable work second
set -- $jobs
kill -KILL "$1"
jobs=$2
sleep 1
expect_suspended second
release new
eventually is_going second
release first second
slots start -n 2 true
end_case

# One solver has threads that compute, and the other is in vfork for as long as its child waits.
if command -v python3 > /dev/null; then
  cat > "$SCRATCH/solver.py" <<'END'
import os, sys, threading
def spin():
    while os.path.exists("running") and not os.path.exists("second.released"): pass
if sys.argv[1] == "threads":
    for _ in range(3): threading.Thread(target=spin).start()
    os.system("work second")
else:
    os.system("work second &")
    os.posix_spawnp("true", ["true"], os.environ,
                    file_actions=[(os.POSIX_SPAWN_OPEN, 0, "fifo", os.O_RDONLY, 0)])
END
  for kind in threads vfork; do
    begin_case $kind 2
    mkfifo fifo
    pause_second slots run --pausable python3 "$SCRATCH/solver.py" $kind
    release new
    eventually is_going second
    exec 7<> fifo
    end_case first second
    test "$(cat code)" = 0
  done
fi
