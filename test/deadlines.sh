#!/bin/sh
# Giving up amid stalls, pauses, waits for one another, and a crowd that's granted at the last moment.
set -eu
. "$(dirname "$0")/wait_helpers"

# The broker finds the call, and room for it, only after the client has given up.
beside_long_job stalled_broker
echo $broker > broker.pid
kill -STOP $broker
timed request slots start --max-wait 1 touch ran
kill -CONT $broker
ends_with request 69 1000 2000
said request 'slots: gave up waiting for 1 slot after 1 s'
expect has_headline '4 slots: 3 held, 1 free. 0 requests waiting.'
never_ran
end_case long

# Two clients sleep through their deadlines, and only one is granted in time.
beside_long_job suspended_clients
for request in late:2 early:5; do
  name=${request%:*}
  in_background timed $name sh -c "
    echo \$\$ > $name.pid; exec slots start -n 2 --max-wait ${request#*:} touch $name.ran"
  eventually tree_has "touch $name.ran"
  kill -STOP "$(cat $name.pid)"
done
eventually tree_has 'late.ran .* gave up waiting$'
release long
sleep 5
expect has_headline '4 slots: 2 held, 2 free. 0 requests waiting.'
continue_all
ends_with late 69 5000 30000
ends_with early 0 5000 30000
test -e early.ran && test ! -e late.ran || fail "the wrong one ran"
end_case

# The time begins with the client, and not with the shell that became it. One that inherits a child
# passes the limit on to its second copy.
beside_long_job after_exec
in_background timed plain sh -c 'sleep 1; exec slots start -n 2 --max-wait 1 touch ran'
in_background timed relayed sh -c 'work helper & exec slots start -n 2 --max-wait 1 touch ran'
ends_with plain 69 2000 3000
ends_with relayed 69 1000 2000
said relayed 'slots: gave up waiting for 2 slots after 1 s'
never_ran
end_case long helper

# A request gives up on time while its caller is paused, which hears of it when it resumes.
begin_case below_pause 2
echo 'echo $$ > $1.pid; slots run -n 2 --max-wait 5 touch ran 2> $1.err; echo $? > $1.code' > asker
start_job --pausable sh -c '
  slots run work solver &
  until [ -e solver.pid ] || [ ! -e running ]; do sleep 0.05; done
  slots run sh -c "work gate; sh asker caller"
  wait'
eventually has_started gate
start_job work newcomer
release gate
eventually has_started newcomer
expect_suspended caller
expect tree_has ' can go on; gives up in [0-9] s$'
eventually test -s caller.err
said caller 'slots: gave up waiting for 2 slots after 5 s'
expect_suspended caller
end_case solver newcomer
test "$(cat caller.code)" = 69
never_ran

# Two jobs each hold half and want it all. They fall back, unless one can be paused for the other.
for pausable in '' --pausable; do
  begin_case standoff$pausable
  for name in a b; do
    start_job $pausable -n 2 sh -c "
      work $name
      solver() { slots run \"\$@\" sh -c 'echo \$SLOTS_COUNT >> counts; sleep 1'; }
      solver -n 4 --max-wait 4 2> /dev/null || solver -n 2"
    eventually has_started $name
  done
  end_case a b
  expected=${pausable:+4 4}
  test "$(echo $(cat counts))" = "${expected:-2 2}" || fail "the solvers had $(cat counts)"
done

# Slots come free just as a crowd's time runs out, while the broker is killed now and then.
begin_case crowd
start_job sh -c '
  for i in $(seq 150); do
    (slots run -n $((1 + i % 3)) --max-wait 1 sh -c "echo >> $i.ran; sleep 0.1"; echo $? > $i.code) &
    sleep 0.02
  done
  wait' 2> /dev/null
eventually test -e 1.code
for _ in 1 2 3; do
  sleep "0.$(shuf -i 4-9 -n 1)"
  restart_broker
done
for job in $jobs; do wait "$job"; done
for i in $(seq 150); do
  echo "$(cat $i.code) $(cat $i.ran 2> /dev/null | wc -l)"
done | sort -u > outcomes
test "$(echo $(cat outcomes))" = '0 1 69 0' || fail "the codes and runs were $(cat outcomes)"
expect has_headline '4 slots: 0 held, 4 free. 0 requests waiting.'
test ! -e broker/stops.log
