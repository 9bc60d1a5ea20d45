#!/bin/sh
# Jobs outlive the broker, and the next broker knows what they hold.
set -eu
. "$(dirname "$0")/helpers"
start_broker 3

in_background slots start -n 2 sh -c 'work before; slots run -n 2 work nested'
job=$!
in_background slots start sh -c 'setsid env -i PATH="$PATH" work orphan & wait'
doomed=$!
eventually has_started before
eventually has_started orphan
in_background slots start work queued
stays_waiting queued

# While there's no broker, a keeper dies and a job asks for more.
kill_broker
kill -KILL $doomed
release before
stays_waiting nested

exits_with 125 slots serve --slots 2
start_broker 3
eventually has_started nested
stays_waiting queued
release orphan
eventually has_started queued

# Jobs that end while there's no broker don't hang, and their slots are found to be free.
kill_broker
release nested queued
wait $job
start_broker 3
slots start -n 3 true

# The broker and a client are killed together, and the orphan has shed both copies of its mark.
in_background slots start sh -c 'ulimit -f unlimited; setsid env -i PATH="$PATH" work naked & wait'
eventually has_started naked
slots tree > /dev/null
kill_broker
kill -KILL $!
start_broker 3
in_background slots start -n 3 work last
stays_waiting last
release naked last
wait $!

# A victim that ends while there's no broker still says that it was stopped, and why.
cat > victim <<'END'
trap 'wait; kill -KILL $1; exit 0' TERM
work gate-$2
slots run -n 3 true 2> /dev/null &
wait
END
for job in a b; do
  in_background sh -c "slots start sh victim $broker $job 2>> victim.err; echo \$? >> codes"
  eventually has_started gate-$job
done
release gate-a gate-b
eventually test -s codes
test "$(cat codes)" = 75 || fail "the victim exited with $(cat codes)"
test "$(grep -c 'waits for 3 slots' victim.err)" = 2
start_broker 3
eventually grep -qx 0 codes
