#!/bin/sh
# Paused work outlives the shell that started it, stays paused, and resumes in its turn.
set -eu
. "$(dirname "$0")/shell_helpers"

finish_sweep() {
  sleep 2
  expect_going s1 s2 s3
  expect_suspended s4
  expect has_headline '4 slots: 4 held, 0 free. 1 request waiting. 1 branch paused.'
  release new
  eventually is_going s4
  stays_waiting s5
  release s1 s2 s3 s4 s5
  expect_success s1 s2 s3 s4 s5
  expect_nothing_left
  test ! -s log || fail "the log says $(cat log)"
  end_case
}

begin_paused_job disowned 'slots start --pausable sweep s1,s2,s3,s4,s5 work > log 2>&1 & disown'
exit_shell
finish_sweep

begin_paused_job not_disowned 'slots start --pausable sweep s1,s2,s3,s4,s5 work > log 2>&1 &'
exit_shell
finish_sweep

begin_paused_job closed 'slots start --pausable sweep s1,s2,s3,s4,s5 work > log 2>&1 & disown'
close_terminal
finish_sweep

begin_paused_job immune 'nohup slots start --pausable sweep s1,s2,s3,s4,s5 work < /dev/null > log 2>&1 &'
close_terminal
finish_sweep

# Here the kernel continues the whole job, and the broker has to suspend the solver again.
begin_paused_job foreground 'nohup slots start --pausable sweep s1,s2,s3,s4,s5 work < /dev/null > log 2>&1'
close_terminal
finish_sweep

begin_paused_job each_solver 'slots start sweep s1,s2,s3,s4,s5 --pausable work > log 2>&1 & disown'
exit_shell
finish_sweep

begin_paused_job no_broker 'slots start --pausable sweep s1,s2,s3,s4,s5 work > log 2>&1 & disown'
kill_broker
exit_shell
sleep 1
expect_suspended s4
start_broker 4
eventually is_waiting 1
: > log  # The fifth request has said that it's waiting for the broker.
finish_sweep

begin_case ensembles
open_shell
enter 'slots start --pausable sweep s1,s2,s3,s4 ensemble > log 2>&1 & disown'
start_newcomer
exit_shell
sleep 2
expect_going s1 s2 s3
expect_suspended s4-ensemble s4
release new
eventually is_going s4-ensemble
eventually is_going s4
release s1 s2 s3 s4
expect_success s1 s2 s3 s4
expect_nothing_left
end_case
