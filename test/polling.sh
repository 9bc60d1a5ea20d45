#!/bin/sh
# A parent that says it polls lends its slots however busy it is, and is never stopped.
set -eu
. "$(dirname "$0")/helpers"

# `poll FILE` checks for the file with no pause.
printf '#!/bin/sh\nwhile [ -e running ] && [ ! -e "$1" ]; do :; done\n' > bin/poll
cat > bin/ensemble <<'END'
#!/bin/sh
work gate$1
(slots run --caller-polls sleep 0.5 && touch done$1) &
until [ -e done$1 ] || [ ! -e running ]; do
  nice timeout 0.07 poll never
  sleep 0.1
done
END
chmod +x bin/poll bin/ensemble

start_broker 4
in_background timeout 30 slots start sh -c 'for i in 1 2 3 4; do slots run ensemble $i & done; wait'
for i in 1 2 3 4; do eventually has_started gate$i; done
release gate1 gate2 gate3 gate4
exits_with 0 wait $!
test "$(ls done? | wc -l)" = 4

# These would be deadlocked, if they didn't give up by themselves.
jobs=
for name in a b; do
  in_background slots start -n 2 sh -c "
    work $name
    slots run --caller-polls -n 3 true &
    nice timeout 4 poll never
    kill \$! 2> /dev/null || true"
  jobs="$jobs $!"
  eventually has_started $name
done
release a b
for job in $jobs; do exits_with 0 wait $job; done

kill_broker
start_broker 1
exits_with 0 timeout 30 slots start sh -c '(slots run --caller-polls true && touch plain) & poll plain'

# A client that has a child already hands its request on to a copy of itself.
exits_with 0 timeout 30 slots start sh -c '
  poll relayed & exec slots run --caller-polls touch relayed'

# It goes on lending through a restart, and is never short.
in_background slots start sh -c 'slots run --caller-polls work solver & nice poll solver.released'
job=$!
eventually has_started solver
kill_broker
start_broker 2
sleep 2
slots tree > tree
grep -q '1 held, 1 free' tree && ! grep -q 'short of' tree || fail "$(cat tree)"
release solver
exits_with 0 wait $job

exits_with 0 slots start --caller-polls true
exits_with 2 slots start --caller-polls --caller-waits touch ran 2> /dev/null
exits_with 2 slots start slots run --caller-polls --caller-waits touch ran 2> /dev/null
test ! -e ran
test ! -e broker/stops.log
