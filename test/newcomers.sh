#!/bin/sh
# A pausable sweep makes room for other jobs, as far as is fair, and loses nothing by it.
set -eu
. "$(dirname "$0")/helpers"

start_sweep() {
  start_job "$@" sweep s1,s2,s3,s4,s5 work
  eventually has_started s4
  eventually is_waiting 1
}

now() { date +%s%3N; }

# starts_in_time NAME OPTION...: starts a job, and checks that it waits for 2 s and little more.
starts_in_time() {
  name=$1 asked=$(now)
  shift
  start_job "$@" sh -c "date +%s%3N > $name.time; work $name"
  eventually has_started "$name"
  waited=$(($(cat "$name.time") - asked))
  test $waited -ge 2000 && test $waited -le 3000 || fail "$name waited for $waited ms"
}

waits_in_vain() {
  name=$1
  shift
  start_job "$@" work "$name"
  sleep 2.2
  stays_waiting "$name"
}

begin_case newcomer
start_sweep --pausable
starts_in_time new
expect_suspended s4
expect_going s1 s2 s3
tree_has ' s4 (pid [0-9]*)  *0  *0  *[0-9.]*s  *paused for #7; wants 1, can get 0; held by '
expect has_headline '4 slots: 4 held, 0 free. 1 request waiting. 1 branch paused.'
release new
eventually is_going s4
stays_waiting s5
end_case s1 s2 s3 s4 s5

begin_case not_pausable
start_sweep
waits_in_vain new
release s1
eventually has_started new
end_case s2 s3 s4 s5 new

begin_case two_sweeps
start_sweep --pausable
asked=$(now)
start_job sweep t1,t2,t3,t4 work
eventually has_started t2
test $(($(now) - asked)) -le 8000
sleep 2.2
stays_waiting t3
expect_going s1 s2 t1 t2
starts_in_time third
expect_suspended s2 s3 s4
waits_in_vain fourth
expect_going s1 t1 t2 third
tree_has ' 3 branches paused\.$'
end_case s1 s2 s3 s4 s5 t1 t2 t3 t4 third fourth

begin_case wide
start_sweep --pausable
starts_in_time two -n 2
expect_suspended s3 s4
release two
eventually is_going s4
waits_in_vain three -n 3
expect_going s1 s2 s3 s4
end_case s1 s2 s3 s4 s5 three

begin_case one_solver
start_job --pausable sh -c 'slots run -n 4 work only; exit'
eventually has_started only
waits_in_vain new
expect_going only
end_case only new

begin_case ensembles
echo 'echo $$ > $1.pid; work $1-gate; sweep $1a,$1b work' > ensemble
start_job --pausable sweep e1,e2,e3,e4 sh ensemble
eventually has_started e4
release e1-gate e2-gate e3-gate e4-gate
for name in e1a e2a e3a e4a; do eventually has_started $name; done
eventually is_waiting 4
starts_in_time new
expect_suspended e4 e4a
expect_going e1a e2a e3a
tree_has ' e4a (pid .* paused$'
release new
eventually is_going e4a
eventually is_going e4
stays_waiting e4b
end_case e1a e2a e3a e4a e1b e2b e3b e4b

begin_case pipeline
start_job --pausable sh -c 'slots run -n 2 work first | slots run -n 2 work second'
eventually has_started first
eventually has_started second
waits_in_vain new
expect_going first second
end_case first second new
