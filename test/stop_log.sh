#!/bin/sh
# The broker goes on writing stops.log once it's emptied or renamed, but not once it has a user's text.
set -eu
. "$(dirname "$0")/helpers"
start_broker 2

# Two jobs deadlock, and one is stopped.
cause_a_stop() {
  rm -f ./*.pid ./*.released
  jobs=
  for name in a b; do
    in_background slots start sh -c "work $name; slots run -n 2 true" 2> /dev/null
    jobs="$jobs $!"
  done
  for name in a b; do eventually has_started $name; done
  release a b
  codes=0
  for job in $jobs; do wait $job || codes=$((codes + $?)); done
  test $codes = 75
}

cause_a_stop
: > broker/stops.log
: > broker.log
cause_a_stop
has_stops 1 || fail "the second stop wasn't logged"
cmp broker.log broker/stops.log

mv broker/stops.log broker/stops.1
cp broker/stops.1 renamed
: > broker.log
cause_a_stop
expect has_stops 1
cmp broker.log broker/stops.log
cmp renamed broker/stops.1

echo 'my notes' > broker/stops.log
cause_a_stop
test "$(cat broker/stops.log)" = 'my notes'
