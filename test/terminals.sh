#!/bin/sh
# A job that has only inherited the master side of a terminal is paused like any other.
set -eu
. "$(dirname "$0")/helpers"

# `with_terminal COMMAND...` stands in for a launcher that leaks an earlier terminal.
cat > bin/with_terminal <<'END'
#!/bin/sh
exec 7<> /dev/ptmx
"$@"
END
chmod +x bin/with_terminal

start() {
  in_background "$@"
  jobs=$!
}

# `pauses NAME`: that work is paused for a newcomer, once `s2` has started.
pauses() {
  eventually has_started s2
  exits_with 0 timeout 30 slots start sh -c "cat /proc/\$(cat $1.pid)/stat > seen"
  grep -q ') T ' seen || fail "$1 wasn't paused"
  end_case s1 s2
}

begin_case outside 2
start with_terminal slots start --pausable sweep s1,s2 work
pauses s2

begin_case inside 2
start slots start --pausable with_terminal sweep s1,s2 work
pauses s2

# A deadlock costs no work.
begin_case deadlock
echo 'work $1; slots run -n 3 true' > ensemble
start with_terminal slots start --pausable sh -c '
  slots run -n 2 sh ensemble a & first=$!
  slots run -n 2 sh ensemble b && wait $first'
eventually has_started a
eventually has_started b
end_case a b

# Such a job can still run a terminal of its own.
if command -v script > /dev/null; then
  begin_case script 2
  start with_terminal slots start --pausable sh -c '
    slots run work s1 & until [ -e s1.pid ]; do sleep 0.05; done
    slots run script -qec "work s2; touch result" log < /dev/null && wait'
  pauses s1
  test -e result
fi

# `listener own|inherited COMMAND...` reads SIGCHLD as script does, and may open a terminal for the
# command, which stays in its session as script's child does at first.
if command -v python3 > /dev/null; then
  cat > "$SCRATCH/bin/listener" <<'END'
#!/usr/bin/env python3
import ctypes, os, signal, subprocess, sys
mask = (ctypes.c_uint64 * 16)(1 << (signal.SIGCHLD - 1))
assert ctypes.CDLL(None).signalfd(-1, mask, os.O_CLOEXEC) >= 0
terminal = os.openpty()[1] if sys.argv[1] == "own" else None
sys.exit(subprocess.call(sys.argv[2:], stdin=terminal, close_fds=False))
END
  chmod +x "$SCRATCH/bin/listener"
  for kind in own inherited; do
    begin_case $kind 2
    start slots start --pausable sh -c "
      slots run work s1 & until [ -e s1.pid ]; do sleep 0.05; done
      slots run sh -c 'listener $kind work s2 7<> /dev/ptmx; exit' && wait"
    if [ $kind = own ]; then pauses s1; else pauses s2; fi
  done
fi
