#!/bin/sh
# Short of a stop, only a pausable job has an anchor, which is never in its way, and goes when it does.
set -eu
. "$(dirname "$0")/shell_helpers"

anchors() { ps -o args= -s $session | grep -c '^timeout 0 .* --slots-anchor' || true; }
has_anchors() { test "$(anchors)" = "$1"; }

leave() {
  exit_shell
  expect_nothing_left
  end_case
}

begin_case none
open_shell
enter 'slots start sweep s1,s2,s3,s4,s5 work &'
eventually has_started s4
has_anchors 0
release s1 s2 s3 s4 s5
leave

# The job's requests share one, which outlasts the request that started it, and no other job's.
begin_case shared 64
open_shell
enter 'slots start sh -c "for n in \$(seq 300); do slots run --pausable true & done; wait; work last" &'
eventually has_started last
has_anchors 1
eventually has_headline '64 slots: 1 held, 63 free. 0 requests waiting.'
release last
eventually has_anchors 0

# It has none of the job's streams.
enter 'slots start sh -c "x=\$(slots run --pausable echo 0 2>&1 5>&1); echo \$x > piped.code"'
expect_success piped
leave

# Two top jobs are still found blocked, and the one that's paused outlives the shell.
begin_case top_job
open_shell
echo 'work $1-gate; echo $$ > $1.pid; slots run -n 3 work $1-solver; echo $? > $1.code' > hoard
enter 'slots start -n 2 --pausable sh hoard dear & disown'
start_job -n 2 sh hoard cheap
eventually has_started dear-gate
eventually has_started cheap-gate
release dear-gate cheap-gate
eventually has_started cheap-solver
exit_shell
sleep 1
expect_suspended dear
release cheap-solver dear-solver
expect_success cheap dear
expect_nothing_left
end_case

# `pause_second LINE` types the line, whose sweep has two solvers, and has the second paused.
pause_second() {
  open_shell
  enter "$1 > log 2>&1 & disown"
  eventually has_started s2
  start_job work new
  eventually has_started new
}

resume_second() {
  sleep 1
  expect_suspended s2
  release new
  eventually is_going s2
  release s1 s2
  expect_nothing_left
  end_case
}

# The client that started the anchor is killed, and so is the paused solver's.
begin_case killed_clients 2
echo 'echo $PPID >> clients; work $1 & wait' > parent
pause_second 'slots start sweep s1,s2 --pausable sh parent'
kill -KILL $(cat clients)
sleep 1
exit_shell
resume_second

# The top client was the group's only other tie.
begin_case killed_top 2
pause_second 'slots start --pausable sweep s1,s2 work'
kill -KILL $(ps -o pgid= -p "$(cat s1.pid)")
exit_shell
resume_second

# It survives the signals that the job does.
begin_case signals 2
echo 'trap "" HUP INT QUIT TERM USR1 ALRM; exec sweep s1,s2 work' > stubborn
pause_second 'slots start --pausable sh stubborn'
group=$(ps -o pgid= -p "$(cat s1.pid)" | tr -d ' ')
for signal in HUP INT QUIT TERM USR1 ALRM; do kill -$signal -$group; done
kill_broker
exit_shell
sleep 0.5
expect_suspended s2
start_broker 2
resume_second
