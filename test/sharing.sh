#!/bin/sh
# A job with a great many requests gets the same share as a job with a few.
set -eu
. "$(dirname "$0")/helpers"

# The broker has far fewer descriptors than there are requests.
: > broker.log
(ulimit -n 128; exec slots serve --slots 6) 2>> broker.log &
broker=$!
eventually grep -q sharing broker.log

# Callers that connect and never finish a line don't keep the others out.
if command -v python3 > /dev/null; then
  exits_with 0 python3 - <<'END'
import socket, subprocess
callers = [socket.socket(socket.AF_UNIX) for _ in range(150)]
for at, caller in enumerate(callers):
    caller.connect("broker/socket")
    caller.sendall(b"{" * (at % 2))
subprocess.run(["slots", "start", "true"], timeout=30, check=True)
END
fi

# `flood NAME COUNT WORD` starts a job that asks for COUNT slots one by one, with `slots WORD`.
flood() {
  in_background slots start --name "$1" sh -c "
    work $1
    for i in \$(seq $2); do slots $3 sh -c 'work $1-\$\$' & done
    wait"
}

# `holds NAME COUNT` checks the JOB column, and the work that's really running.
holds() {
  slots tree > tree
  grep -q "^#[0-9]* $1 (pid [0-9]*)  *$2 " tree && test "$(running "$1" | wc -l)" = "$2"
}

running() {
  for file in "$1"-*.pid; do
    if [ -e "$file" ] && [ ! -e "${file%.pid}.released" ]; then echo "${file%.pid}"; fi
  done
}

flood modest 8 run
eventually has_started modest
flood greedy 150 start  # Its children try to pass for top jobs.
release greedy
eventually holds greedy 5
eventually is_waiting 145
release modest
eventually is_waiting 152

# Nothing is taken away, but the shares even out as work finishes, and stay even.
for _ in 1 2 3; do
  release $(running greedy)
  eventually holds greedy 3
  eventually holds modest 3
done

# Every request is served in the end.
rm running
for _ in $(seq 120); do if is_waiting 0; then exit 0; fi; sleep 0.5; done
fail "some requests were never served"
