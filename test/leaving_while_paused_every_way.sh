#!/bin/sh
# However a job was started, and however its shell is left, its work doesn't notice: what was running
# runs on, what was paused doesn't run for an instant, and all of it succeeds in the end.
set -eu
. "$(dirname "$0")/shell_helpers"

# The job, for each place where --pausable can be.
job_for() {
  case $1 in
    job) echo 'slots start --pausable sweep s1,s2 work' ;;
    ensembles) echo 'slots start sweep s1,s2 --pausable ensemble' ;;
    solvers) echo 'slots start sweep s1,s2 --pausable work' ;;
    terminal) echo 'slots start sweep s1,s2 work' ;;  # The shell is itself in a pausable job.
  esac
}

switches_of() { grep ctxt_switches "/proc/$(cat "$1.pid")/status"; }

# depart PLACE LAUNCH DEPARTURE BROKER
depart() {
  echo "$*"
  begin_case "$1-$2" 2
  if [ $1 = terminal ]; then open_shell slots start --pausable; else open_shell; fi
  enter "$(line_for $2 "$(job_for $1)") > log 2>&1 & disown"
  eventually has_started s2
  start_job work new
  eventually has_started new
  expect_suspended s2
  before=$(switches_of s2)

  if [ $4 = absent ]; then kill_broker; fi
  $3
  sleep 0.8
  expect_going s1
  expect_suspended s2
  test "$(switches_of s2)" = "$before" || fail "$*: s2 ran while it was paused"
  if [ $4 = absent ]; then start_broker 2; fi

  release new s1 s2
  expect_success s1 s2
  if [ $2 = scripted ]; then expect_success script; fi
  expect_nothing_left
  eventually has_headline '2 slots: 0 held, 2 free. 0 requests waiting.'
  end_case
}

try_every_way job ensembles solvers terminal
finish_lanes
