#!/bin/sh
# Each of 64 pausable ensembles holds one slot and then wants them all, and every one gets them.
# It takes too long for test/. Run it as slow/churn.sh says.
set -eu
. "$(dirname "$0")/../test/helpers"
begin_case ensembles 64

close_gate
start_job --pausable sh -c '
  for i in $(seq 64); do
    slots run sh -c "echo >> holding; flock -s gate true; slots run -n 64 true && echo >> survived" &
  done
  wait'
eventually has_lines holding 64
open_gate
end_case
test "$(wc -l < survived)" = 64
