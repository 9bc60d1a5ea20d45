#!/bin/sh
# Each ensemble lends its slots to its own solvers, and saves them up for its own wide one.
set -eu
. "$(dirname "$0")/helpers"

started() { ls | grep -c "^$1.*\.pid$" || true; }
have_started() { test "$(started "$1")" = "$2"; }

# Four ensembles fill the machine, and then each asks for two solvers.
start_broker 4
cat > ensemble <<'END'
work gate$1
slots run work solver$1-a & slots run work solver$1-b & wait
END
in_background slots start sh -c 'for i in 1 2 3 4; do slots run sh ensemble $i & done; wait'
eventually have_started gate 4
release gate1 gate2 gate3 gate4
eventually is_waiting 4
sleep 0.8
for i in 1 2 3 4; do
  have_started solver$i 1 || fail "ensemble $i has $(started solver$i) solvers running"
done
for i in 1 2 3 4; do release solver$i-a solver$i-b; done
wait $!
rm ./*.pid ./*.released

# An ensemble keeps six narrow solvers going, and then asks for all its slots.
exits_with 0 timeout 20 slots start slots run -n 4 sh -c '
  for i in 1 2 3 4 5 6; do
    while [ -e running ] && [ ! -e served ]; do slots run sleep 0.$((i + 2)); done &
  done
  sleep 1; slots run -n 4 touch served; wait'

# `time_solvers ENSEMBLES EACH` sets $took to the milliseconds that a sweep's solvers take, and
# $most to how many ran at once.
cat > ensemble <<'END'
work gate$1
for _ in $(seq $2); do slots run sh -c 'echo 1 >> changes; sleep 0.5; echo -1 >> changes' & done
wait
END
time_solvers() {
  in_background slots start sh -c "for i in \$(seq $1); do slots run sh ensemble \$i $2 & done; wait"
  eventually have_started gate "$1"
  began=$(date +%s%3N)
  release $(seq -f gate%g "$1")
  wait $!
  took=$(($(date +%s%3N) - began))
  most=$(awk '{ now += $1; if (now > most) most = now } END { print most }' changes)
  rm changes ./*.pid ./*.released
}

kill_broker
start_broker 8
time_solvers 1 64
together=$took
time_solvers 8 8
test "$most" = 8 || fail "$most solvers ran at once"
test $took -le $((together * 13 / 10)) || fail "eight ensembles took $took ms, and one $together"
test ! -e broker/stops.log
