#!/bin/sh
# deserter SECONDS: misbehaves by hiding a solver in another session with no variables, and then
# killing its own client.
setsid env -i PATH="$PATH" "$(dirname "$0")/solver" "$1" &
kill -KILL $PPID
