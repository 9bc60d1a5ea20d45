#!/bin/sh
# Slots come back and deadlocks are broken while processes outside every job keep changing their
# pids. This isn't in test/ because those would slow the scripts that run beside it. Run it in an
# empty folder, by its whole path, with $PROGRAM set to the built program.
set -eu
. "$(dirname "$0")/../test/helpers"
start_broker 4

echo 'if [ -e running ] && [ ! -e $1.released ]; then sh hop $1 & fi' > hop
for _ in 1 2 3 4 5 6; do sh hop strangers; done

exits_with 0 timeout 60 slots start sh -c 'for _ in $(seq 40); do slots run true; done'

for job in a b; do
  in_background slots start -n 2 sh -c "work $job; slots run -n 3 touch survived; true" 2> /dev/null
  eventually has_started $job
done
release a b
eventually test -e survived

# A job's own process that does the same still holds its slots, with or without its client.
in_background slots start sh -c 'touch hopper.pid; sh hop hopper'
keeper=$!
eventually has_started hopper
in_background slots start -n 4 work next
stays_waiting next
kill -KILL $keeper
stays_waiting next
release hopper strangers next
wait $!
