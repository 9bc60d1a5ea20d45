#!/bin/sh
# Each of 64 pausable ensembles holds one slot and then wants them all, and every one gets them.
# It takes too long for test/. Run it as slow/churn.sh says.
set -eu
. "$(dirname "$0")/../test/helpers"
begin_case ensembles 64

exec 8> gate
flock 8
start_job --pausable sh -c '
  for i in $(seq 64); do
    slots run sh -c "echo >> holding; flock -s gate true; slots run -n 64 true && echo >> survived" &
  done
  wait'
all_hold() { test -e holding && test "$(wc -l < holding)" = 64; }
eventually all_hold
flock -u 8
end_case
test "$(wc -l < survived)" = 64
