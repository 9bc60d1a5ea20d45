#!/bin/sh
# solver SECONDS: keeps each of its slots busy for that long.
for _ in $(seq "${SLOTS_COUNT:-1}"); do
  timeout --foreground "$1" sh -c 'while :; do :; done' &
done
wait
