#!/bin/sh
# Runs each demonstration job on a broker of its own, with four slots. `slots` has to be on the PATH.
set -eu
here=$(dirname "$0")
SLOTS_DIR=$(mktemp -d)
export SLOTS_DIR

start_broker() {
  slots serve --slots 4 2>> "$SLOTS_DIR/broker.log" &
  broker=$!
  until slots tree > /dev/null 2>&1; do kill -0 $broker; sleep 0.1; done
}

# job NAME SLOTS ARGUMENT...: starts one of the programs here as a top job.
job() {
  name=$1 count=$2
  shift 2
  slots start --slots "$count" --name "$name${1:+ $1}" "$here/$name" "$@" &
}

scene() { printf '\n==== %s\n' "$1"; }
show_after() { sleep "$1"; slots tree | sed '/^The latest/,$d'; }
wait_until_idle() { until slots tree | grep -q ' 0 held'; do sleep 0.1; done; }

start_broker
trap 'kill $broker; rm -r "$SLOTS_DIR"' EXIT

scene "A swarm gets no more than an orderly sweep"
job sweep 1
job greedy 1
show_after 1.6
wait_until_idle

scene "A deserter's orphan keeps its slots, even through a restart of the broker"
job deserter 3 2
sleep 0.3
kill -KILL $broker
wait $broker 2> /dev/null || true
start_broker
job solver 2 0.2
show_after 0.4
wait $!

scene "A quiet job isn't mistaken for a deadlocked one"
job hoarder 2 0.5
patient=$!
job sleeper 2 3
show_after 2
wait $patient

scene "Of two hoarders, the one with less work to lose is stopped"
job hoarder 2 1.5
survivor=$!
job hoarder 2 0.5
show_after 1.2
wait $! || echo "It exited with $?."
wait $survivor
echo "The other finished."
