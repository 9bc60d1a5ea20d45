#!/bin/sh
# A pipeline that can't go on is stopped as a whole, and one that can is left alone.
set -eu
. "$(dirname "$0")/helpers"
start_broker 4

stops=0
expect_stops() {
  stops=$((stops + $1))
  has_stops $stops || fail "there were $(stop_count) stops, and not $stops"
}

# `ensemble NAME TICKS PIPELINE` uses that much processor time, and waits to be released.
cat > ensemble <<'END'
while read -r _ _ _ _ _ _ _ _ _ _ _ _ _ user system _ < /proc/$$/stat; do
  [ $((user + system)) -lt $2 ] || break
done
touch $1.pid
flock -s gate true
eval "$3"
END

# `race PIPELINE [COMMAND]`: four ensembles begin the pipeline together, and then the command runs.
race() {
  close_gate
  in_background timeout 60 slots start sh -c '
    for ticks in 10 50 90 130; do
      (slots run sh ensemble e$ticks $ticks "$0" > e$ticks.out 2> e$ticks.err
        echo $? >> e$ticks.out) &
    done
    wait' "$1"
  job=$!
  open_gate e10 e50 e90 e130
  ${2:-true}
  exits_with 0 wait $job
  expect_stops 1
  results=$(echo $(cat e10.out e50.out e90.out e130.out))
  test "$results" = "75 1000000 0 1000000 0 1000000 0" || fail "the ensembles gave $results"
  rm ./*.pid
}

race 'slots run seq 1000000 | slots run wc -l'
race 'slots run seq 1000000 | tee log | slots run wc -l'
race 'slots run seq 1000000 | slots run wc -l' 'after 0.2 restart_broker'

# `never_fits PIPELINE FIRST SECOND`: the first stage is granted, and the second never can be.
never_fits() {
  exits_with 75 timeout 30 slots start --name job sh -c "$1" > out 2> err
  expect_stops 1
  test ! -s out && test ! -e began || fail "the other stage of $1 began"
  grep -q "stopped #[0-9]* job " err
  grep -q "$2 (pid [0-9]*) holds 3 slots, .* waits on a pipe for .*$3 (pid" err
  grep -q "$3 (pid [0-9]*) waits for 3 slots" err
}

never_fits 'slots run -n 3 seq 1000000 | (sleep 1; slots run -n 3 touch began)' \
  'seq 1000000' 'touch began'
never_fits '(sleep 1; slots run -n 3 touch began) | slots run -n 3 wc -l' 'wc -l' 'touch began'

# This pipeline only has to wait for another job.
in_background slots start -n 2 sh -c 'touch sleeper.pid; sleep 5'
eventually has_started sleeper
test "$(slots start sh -c 'slots run -n 2 seq 1000000 | slots run -n 2 wc -l')" = 1000000
exits_with 0 wait $!
expect_stops 0

# This one's reader is slow.
test "$(slots start sh -c '
  slots run -n 3 seq 1000000 | (sleep 4; wc -l) & sleep 0.5; slots run -n 3 true; wait')" = 1000000
expect_stops 0

# Anything might open a named pipe, as this script does.
mkfifo fifo
in_background slots start sh -c '
  slots run -n 3 seq 1000000 > fifo & (sleep 0.5; exec slots run -n 3 true) < fifo; wait'
sleep 3
expect_stops 0
cat fifo > /dev/null
exits_with 0 wait $!

# The first stage is deadlocked with another job in the ordinary way, and has less work than its own.
in_background slots start -n 2 sh -c '
  i=0; while [ $i -lt 900000 ]; do i=$((i + 1)); done
  work dear; slots run -n 3 true'
eventually has_started dear
exits_with 75 timeout 30 slots start sh -c '
  slots run -n 2 sh -c "echo part; touch dear.released; slots run -n 3 echo rest" | wc -l > out' 2> err
exits_with 0 wait $!
expect_stops 1
test ! -s out || fail "the next stage took cut-off input"
