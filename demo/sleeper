#!/bin/sh
# sleeper SECONDS: looks just like a hoarder, and is silent for that long. But then it gives up its
# request, so it was never deadlocked.
slots run --slots $((SLOTS_COUNT + 1)) --name "wide solver" true &
sleep "$1"
kill $!
