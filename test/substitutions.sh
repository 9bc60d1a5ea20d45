#!/bin/sh
# A command with a process substitution is a stage of a pipeline like any other.
set -eu
. "$(dirname "$0")/helpers"

cat > bin/ens <<'END'
#!/bin/sh
echo part
touch dear.released
slots run -n 3 echo rest
END
chmod +x bin/ens

# `is_stopped_whole NAME COMMAND`: bash's command deadlocks with a job that has done more work.
is_stopped_whole() {
  begin_case "$1"
  start_job -n 2 sh -c '
    i=0; while [ $i -lt 900000 ]; do i=$((i + 1)); done
    work dear; slots run -n 3 true'
  eventually has_started dear
  exits_with 75 timeout 30 slots start --name job bash -c "$2" 2> job.err
  exits_with 0 wait $jobs
  grep -q 'stopped #2 job ' broker/stops.log || fail "$2 wasn't stopped as a whole"
  test ! -s out || fail "$2 counted cut-off input"
  kill_broker
}

is_stopped_whole errors 'slots run -n 2 ens 2> >(tee err >&2) | wc -l > out'
is_stopped_whole output 'slots run -n 2 ens > >(wc -l > out)'
is_stopped_whole midway 'slots run -n 2 ens > >(wc -l > out); wait'

begin_case paused 2
start_job --pausable bash -c '
  slots run --name other work other & until [ -e other.pid ]; do sleep 0.05; done
  slots run --name stage work stage 2> >(tee err >&2) | wc -l > out; wait'
eventually has_started stage
start_job work new
eventually has_started new
expect_suspended other
expect_going stage
end_case new other stage
