#!/bin/sh
# A real deadlock costs the branch with the least work, and a quiet job is left alone.
set -eu
. "$(dirname "$0")/helpers"
start_broker 4

# `hoard NAME LOOPS COMMAND` holds two slots, computes, waits to be released, and runs the command.
hoard() {
  in_background slots start -n 2 --name "$1" sh -c "
    i=0; while [ \$i -lt $2 ]; do i=\$((i + 1)); done
    work $1
    $3" 2> "$1.err"
  eventually has_started "$1"
}

# loses COMMAND: checks that a job that waits in this way is stopped for an older or a younger one.
round=0
loses() {
  round=$((round + 1))
  if [ $((round % 2)) = 0 ]; then hoard dear$round 500000 'slots run -n 3 true; true'; dear=$!; fi
  hoard cheap$round 0 "$1; touch carried-on"
  cheap=$!
  if [ $((round % 2)) = 1 ]; then hoard dear$round 500000 'slots run -n 3 true; true'; dear=$!; fi
  release cheap$round dear$round
  eventually grep -q "stopped #[0-9]* cheap$round " broker/stops.log 2> /dev/null
  exits_with 75 wait $cheap
  exits_with 0 wait $dear
  test "$(grep -c 'waits for 3 slots, but 2 of the 4 are with #' cheap$round.err)" = 2
  expect has_stops $round
  test "$(grep -c 'stopped #' broker.log)" = $round || fail "a stop wasn't on the broker's standard error"
}

loses 'slots run -n 3 true'
loses 'slots run -n 3 true & wait'
loses 'x=$(slots run -n 3 true | cat)'
loses 'bash -c "trap true EXIT; slots run -n 3 true; true"'
loses 'sh -c "slots run -n 1 true & exec slots run -n 3 true"'
if command -v python3 > /dev/null; then
  loses 'python3 -c "import subprocess as s; s.run(\"slots run -n 3 true\".split())"'
  loses 'python3 -c "import subprocess as s
s.run(\"slots run --caller-waits -n 3 true\".split(), capture_output=True)"'
fi
test ! -e carried-on
loses 'trap "" TERM; slots run -n 3 true; work stubborn'

# What a shell did before it became a job's client isn't that job's to lose.
hoard modest 100000 'slots run -n 3 true; true'
modest=$!
in_background sh -c '(i=0; while [ $i -lt 900000 ]; do i=$((i + 1)); done)
  exec slots start -n 2 sh -c "touch modest.released; slots run -n 3 true; true"' 2> /dev/null
exits_with 75 wait $!
exits_with 0 wait $modest

# is_spared COMMAND: both jobs wait for more, but this one goes on by itself once it's woken.
is_spared() {
  round=$((round + 1))
  before=$(stop_count)
  rm -f wake.released
  hoard quiet$round 0 "slots run -n 3 true & $1; kill \$!"
  quiet=$!
  hoard other$round 0 'slots run -n 3 true; true'
  release quiet$round other$round
  sleep 2
  has_stops $before || fail "a job was stopped during: $1"
  $2
  exits_with 0 wait $quiet
  exits_with 0 wait $!
}

mkfifo fifo
write_to_fifo() { echo > fifo; }
write_to_open_fifo() { echo >&7; }
is_spared 'sleep 4' true
is_spared 'work wake' 'release wake'
is_spared 'read -r line < fifo' write_to_fifo
exec 7<> fifo
is_spared '(exec 7>&-; read -r line <> fifo)' write_to_open_fifo
is_spared 'timeout 4 slots run -n 3 true' true

# This job makes a pipe of its own, but hands the other end to a process outside it.
if command -v python3 > /dev/null; then
  cat > service.py <<'END'
import os, socket, sys
link = socket.socket(socket.AF_UNIX, socket.SOCK_DGRAM)
if sys.argv[1] == "serve":
    link.bind("service")
    _, [answer], _, _ = socket.recv_fds(link, 1, 1)
    os.system("work wake")
    os.write(answer, b"!")
else:
    link.connect("service")
    ours, theirs = os.pipe()
    socket.send_fds(link, [b"?"], [theirs])
    os.read(ours, 1)
END
  in_background python3 service.py serve
  eventually test -e service
  is_spared 'python3 service.py ask' 'release wake'
fi
