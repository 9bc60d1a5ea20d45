#!/bin/sh
# While the broker and the clients are killed at random, the solvers count the slots that they're
# really using. There must never be more than exist, and all must come back.
set -eu
. "$(dirname "$0")/helpers"
start_broker 6

# The counting process outlives its keeper, in another session and with no variables.
cat > bin/solver <<'END'
#!/bin/sh
setsid env -i /bin/sh -c "echo $SLOTS_COUNT >> usage; sleep 0.$1; echo -$SLOTS_COUNT >> usage" &
wait
END
cat > bin/endless <<'END'
#!/bin/sh
while [ -e running ] && [ ! -e enough ]; do
  for width in 1 2 1 3; do slots run -n $width --name solver solver $width & done
  wait
done
END
chmod +x bin/solver bin/endless

jobs=
for _ in 1 2 3; do
  in_background slots start endless 2> /dev/null
  jobs="$jobs $!"
done

kill_a_client() {
  slots tree | sed -n 's/.* solver (pid \([0-9]*\)) .*running$/\1/p' | shuf -n 1 > target
  if [ -s target ]; then kill -KILL "$(cat target)" 2> /dev/null || true; fi
}

for round in $(seq 40); do
  sleep 0.2
  kill_a_client
  if [ $((round % 4)) = 0 ]; then
    restart_broker
  fi
done

touch enough
for job in $jobs; do wait "$job"; done
slots start -n 6 true
test ! -e broker/stops.log

peak=$(awk '{ used += $1; if (used > peak) peak = used } END { print peak }' usage)
test "$peak" = 6 || fail "$peak slots of 6 were in use at once"
