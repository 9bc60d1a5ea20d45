#!/bin/sh
# A job with no pausable work neither fails nor hangs, whatever goes wrong with an anchor.
set -eu
. "$(dirname "$0")/stop_helpers"

# The job's anchor, once it's running, and then that one's children.
helpers() {
  anchor=$(pgrep -s $session -f '^timeout 0 .* --slots-anchor') && echo $anchor $(pgrep -P $anchor)
}
has_helpers() { test "$(helpers | wc -w)" = 3; }

expect_clean_end() {
  expect_success job
  exit_shell
  expect_no_result
}

begin_case no_stop
open_shell
enter "LD_PRELOAD=libmissing.so slots start sh -c 'slots run echo hi | cat' > out; echo \$? > warned.code"
expect_success warned
test "$(cat out)" = hi
enter "slots start sh -c 'slots run work stage | cat'; echo \$? > job.code"
eventually has_started stage

# Resizing the terminal is no summons.
pkill -WINCH -s $session
sleep 1.5
if helpers; then fail "it has an anchor"; fi
release stage
expect_clean_end

# `survives_stop CASE PREFIX [COMMAND...]` types the prefix before the job, and runs the command
# once a pipeline has been stopped.
survives_stop() {
  begin_case $1
  open_shell
  enter "$2 start beside stuck > log 2>&1; echo \$? > job.code"
  shift 2
  eventually test -s broker/stops.log
  "$@"
  finish_other
  expect_clean_end
}

survives_stop warning 'LD_PRELOAD=libmissing.so slots'

# This copy of the program looks for `timeout` by a name that nothing has.
mkdir "$SCRATCH/crippled"
perl -pe 's/exec timeout 0/exec timeoff 0/g' "$PROGRAM" > "$SCRATCH/crippled/slots"
chmod +x "$SCRATCH/crippled/slots"
survives_stop no_timeout "PATH=$SCRATCH/crippled:\$PATH; slots start --pausable true; echo \$? > refusal; slots"
test "$(cat refusal)" = 125

kill_helper() {
  eventually has_helpers
  kill -KILL $(helpers | cut -d ' ' -f $1)
}

for which in 1 2 3; do survives_stop killed_$which slots kill_helper $which; done

# The same goes for a pausable job.
for which in 1 2 3; do
  begin_case pausable_$which
  open_shell
  enter 'slots start --pausable work solver; echo $? > job.code'
  eventually has_started solver
  kill_helper $which
  release solver
  expect_clean_end
done
