#!/bin/sh
# However a job was started, and however its shell is left during a stop, the stopped pipeline writes
# no result, and the rest of the job goes on. None of these jobs is pausable.
set -eu
. "$(dirname "$0")/stop_helpers"

# Here the first stage has no client, and all the clients below the victim are in another session.
cat > bin/stuck_afar <<'END'
#!/bin/sh
seq 1000000 | setsid -w sh -c 'trap : TERM; (sleep 0.5; slots run -n 3 true) | slots run -n 2 cat; final'
END
chmod +x bin/stuck_afar

# The job, for each place where the pipeline can be.
job_for() {
  case $1 in
    branch) echo 'slots start beside stuck' ;;
    job) echo 'slots start stuck' ;;
    afar) echo 'slots start beside stuck_afar' ;;
    terminal) echo 'slots start beside stuck' ;;  # The shell is itself in a job.
  esac
}

# depart PLACE LAUNCH DEPARTURE BROKER
depart() {
  echo "$*"
  begin_case "$1-$2"
  if [ $1 = terminal ]; then open_shell slots start; else open_shell; fi
  enter "$(line_for $2 "$(job_for $1)") > log 2>&1 & disown"
  leave_during_stop $3 $4
  if [ $1 != job ]; then finish_other; fi
  expect_no_result
}

# Here the kernel continues the whole job, whether or not it has an anchor.
continued() {
  for state in present absent; do
    begin_case continued-$state
    open_shell
    enter 'nohup slots start beside stuck < /dev/null > log 2>&1'
    leave_during_stop close_terminal $state
    finish_other
    expect_no_result
  done
}

try_every_way branch job afar terminal
in_lane continued
finish_lanes
