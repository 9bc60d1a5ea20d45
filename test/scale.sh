#!/bin/sh
# A wide job, a deep one and a deadlock of many branches all come to an end.
set -eu
. "$(dirname "$0")/helpers"
start_broker 64

slots start sh -c 'for i in $(seq 1000); do slots run sh -c "sleep 0.2; echo >> done" & done; wait'
test "$(wc -l < done)" = 1000

echo 'if [ $1 = 0 ]; then touch bottom; else slots run sh descend $(($1 - 1)); fi; true' > descend
slots start sh descend 100
test -e bottom

# Each of 64 ensembles holds one slot and then wants them all, so just one can survive.
close_gate
in_background slots start sh -c '
  for i in $(seq 64); do
    slots run sh -c "echo >> holding; flock -s gate true; slots run -n 64 true && echo >> survived" &
  done
  wait' 2> /dev/null
eventually has_lines holding 64
open_gate
wait $!
test "$(wc -l < survived)" = 1
expect has_stops 63
