#!/bin/sh
# hoarder SECONDS: misbehaves by working for that long, and then holding its slots while it waits
# for one more. Two of these that fill the machine deadlock.
here=$(dirname "$0")
"$here/solver" "$1"
slots run --slots $((SLOTS_COUNT + 1)) --name "wide solver" "$here/solver" 0.3 || exit
