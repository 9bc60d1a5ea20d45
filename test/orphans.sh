#!/bin/sh
# Slots stay taken while anything that a branch started is running, and come back when nothing is.
set -eu
. "$(dirname "$0")/helpers"
start_broker 2

# is_held_by NAME: checks that both slots can be had once the work has ended, and no sooner.
is_held_by() {
  in_background slots start -n 2 work "after-$1"
  stays_waiting "after-$1"
  release "$1"
  eventually has_started "after-$1"
  release "after-$1"
  wait $!
}

# A command exits and leaves a daemon behind. Its keeper waits, and still has the command's code.
in_background slots start sh -c 'setsid work daemon & exit 3'
keeper=$!
eventually has_started daemon
is_held_by daemon
exits_with 3 wait $keeper

# A keeper is killed, and its orphan has shed its session and one or the other copy of its mark.
in_background slots start sh -c 'setsid env -i PATH="$PATH" work bare & wait'
eventually has_started bare
kill -KILL $!
is_held_by bare

in_background slots start sh -c 'ulimit -f unlimited; setsid work unlimited & wait'
eventually has_started unlimited
kill -KILL $!
is_held_by unlimited

# A shell rounds a limit that it restores, which leaves a mark that names nobody.
in_background slots start sh -c 'ulimit -Sf $(ulimit -Sf); setsid work rounded & wait'
eventually has_started rounded
kill -KILL $!
is_held_by rounded

# It has shed both, but the broker saw it while its keeper was alive.
in_background slots start sh -c 'ulimit -f unlimited; setsid env -i PATH="$PATH" work naked & wait'
eventually has_started naked
slots tree > /dev/null
kill -KILL $!
is_held_by naked

# The search for marks passes a zombie, whose variables can't be read.
in_background slots start sh -c 'work haunted & wait'
eventually has_started haunted
keeper=$!
in_background sh -c 'true & exec sleep 3'
kill -KILL $keeper
is_held_by haunted

# The orphan keeps changing its pid.
cat > hop <<'END'
touch hopper.pid
if [ -e running ] && [ ! -e hopper.released ]; then sh hop & fi
END
in_background slots start sh hop
eventually has_started hopper
kill -KILL $!
is_held_by hopper

# A dead parent's spare slot comes back while its child runs on.
in_background slots start -n 2 sh -c 'slots run work child & wait'
eventually has_started child
kill -KILL $!
slots start true
is_held_by child

# An orphan of a nested branch keeps that branch's slots, and can still ask for more.
in_background slots start sh -c '
  slots run -n 2 sh -c "(work nested; slots run touch asked) & wait" &
  echo $! > inner
  work outer'
outer=$!
eventually has_started nested
eventually test -s inner
kill -KILL "$(cat inner)"
in_background slots start work other
stays_waiting other
release nested other outer
eventually has_started other
wait $outer
test -e asked

# A helper that was started before `exec slots run` stays on its own branch's slot.
in_background slots start sh -c 'work helper & exec slots run touch solved'
eventually test -e solved
is_held_by helper

# A request that's killed while it waits is withdrawn.
in_background slots start work first
eventually has_started first
in_background slots start -n 2 work withdrawn
stays_waiting withdrawn
kill $!
slots start true
release first
