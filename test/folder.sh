#!/bin/sh
# The broker shares its folder with its user's files, and leaves those alone.
set -eu
. "$(dirname "$0")/helpers"

names='state-0042.json traces-run1.json state.json notes.txt stops.log anchors'
mkdir -m 700 broker
for name in $names socket; do echo "my $name" > broker/$name; done
exits_with 125 slots serve
test "$(cat broker/socket)" = "my socket"
rm broker/socket

start_broker 4
slots start --pausable true
exits_with 75 slots start sh -c 'slots run -n 3 seq 1000000 | (sleep 0.5; slots run -n 3 wc -l)' 2> err
grep -q 'stopped #' broker.log
kill_broker

# This is what a reboot leaves.
old_record=broker/state-0b5f3a52-7c1e-4d0a-9e66-2f41c8d7a9b3.json
cp "broker/state-$(cat /proc/sys/kernel/random/boot_id).json" $old_record
start_broker 4
for name in $names; do
  test "$(cat broker/$name)" = "my $name" || fail "$name wasn't left alone"
done
test ! -e $old_record || fail "an old record was kept"
