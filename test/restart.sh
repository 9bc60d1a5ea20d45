#!/bin/sh
# Jobs outlive the broker, and the next broker knows what they hold.
set -eu
. "$(dirname "$0")/helpers"
start_broker 3

in_background slots start -n 2 sh -c 'work before; slots run -n 2 work nested'
job=$!
in_background slots start sh -c 'setsid env -i PATH="$PATH" work orphan & wait'
doomed=$!
eventually has_started before
eventually has_started orphan
in_background slots start work queued
stays_waiting queued

# While there's no broker, a keeper dies and a job asks for more.
kill_broker
kill -KILL $doomed
release before
stays_waiting nested

exits_with 125 slots serve --slots 2
start_broker 3
eventually has_started nested
stays_waiting queued
release orphan
eventually has_started queued

# Jobs that end while there's no broker don't hang, and their slots are found to be free.
kill_broker
release nested queued
wait $job
start_broker 3
slots start -n 3 true

# The broker and a client are killed together, and the orphan has shed both copies of its mark.
in_background slots start sh -c 'ulimit -f unlimited; setsid env -i PATH="$PATH" work naked & wait'
eventually has_started naked
slots tree > /dev/null
kill_broker
kill -KILL $!
start_broker 3
in_background slots start -n 3 work last
stays_waiting last
release naked last
wait $!
