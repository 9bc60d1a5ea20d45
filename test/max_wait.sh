#!/bin/sh
# A request with --max-wait gives up on time, and is like any other until then and once it has begun.
set -eu
. "$(dirname "$0")/wait_helpers"

beside_long_job gives_up
timed request slots start -n 2 --max-wait 1 touch ran
ends_with request 69 1000 2000
said request 'slots: gave up waiting for 2 slots after 1 s'
expect has_headline '4 slots: 3 held, 1 free. 0 requests waiting.'
release long
slots start -n 4 true
never_ran
end_case

beside_long_job granted_in_time
in_background timed request slots start -n 2 --max-wait 3 sh -c 'sleep 4; exit 7'
sleep 1
release long
ends_with request 7 4900 6000
said request ''
end_case

beside_long_job falls_back
printf '#!/bin/sh\necho $SLOTS_COUNT >> counts\n' > ../bin/solver
chmod +x ../bin/solver
slots start sh -c 'slots run -n 4 --max-wait 1 solver || slots run solver' 2> /dev/null
test "$(cat counts)" = 1
end_case long

beside_long_job saved_slots
in_background timed wide slots start -n 4 --max-wait 3 true
sleep 0.5
in_background timed narrow slots start touch ran
sleep 1
expect tree_has ' wants 4, can get 1; held by #1; gives up in 2 s$'
test ! -e ran
ends_with wide 69 3000 4000
ends_with narrow 0 2000 $((took + 500))
end_case long

for restarts in true false; do
  beside_long_job restart_$restarts
  start_job timed request slots run -n 2 --max-wait 4 touch ran
  eventually is_waiting 1
  sleep 1
  kill_broker
  sleep 1
  if $restarts; then start_broker 4; fi
  ends_with request 69 4000 5000
  said request "slots: waiting for the broker at $(realpath broker) to come back
slots: gave up waiting for 2 slots after 4 s"
  if ! $restarts; then start_broker 4; fi
  release long
  slots start -n 4 true
  never_ran
  end_case
done

beside_long_job not_inherited
start_job --max-wait 1 slots run -n 2 touch ran
sleep 3
test ! -e ran
end_case long
test -e ran

begin_case pauses
start_job --pausable sh -c '
  for name in s1 s2 s3 s4; do
    slots run --max-wait 1 work $name &
    pids="$pids $!"
    until [ -e $name.pid ] || [ ! -e running ]; do sleep 0.05; done
  done
  for pid in $pids; do wait $pid || exit; done'
eventually has_started s4
timed hasty slots start --max-wait 1 true
ends_with hasty 69 1000 2000
said hasty 'slots: gave up waiting for 1 slot after 1 s'
expect has_headline '4 slots: 4 held, 0 free. 0 requests waiting.'
expect_going s1 s2 s3 s4
in_background timed patient slots start --max-wait 5 sh -c 'touch began; sleep 3'
eventually test -e began
expect_suspended s4
expect_going s1 s2 s3
ends_with patient 0 5000 6100
eventually is_going s4
end_case s1 s2 s3 s4

begin_case usage
for seconds in 0 1.5 x 86401 -1 '' 1s 99999999999999999999; do
  exits_with 2 slots start --max-wait "$seconds" touch ran 2> /dev/null
  exits_with 2 slots start slots run --max-wait "$seconds" touch ran 2> /dev/null
done
slots start --max-wait 86400 true
timed too_wide slots start -n 5 --max-wait 60 touch ran
ends_with too_wide 125 0 1000
timed outside slots run --max-wait 60 touch ran
ends_with outside 125 0 1000
end_case
timed no_broker slots start --max-wait 60 touch ran
ends_with no_broker 125 0 1000
never_ran
