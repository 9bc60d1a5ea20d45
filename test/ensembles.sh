#!/bin/sh
# While a wide request waits for ensembles to end, the other jobs share the slots as usual.
set -eu
. "$(dirname "$0")/helpers"

# `keep COUNT NAME COMMAND...` keeps COUNT of the command going, until NAME is released. Each solver
# takes about half a second, and the times vary so that they don't all end together.
cat > bin/keep <<'END'
#!/bin/sh
count=$1 name=$2
shift 2
for _ in $(seq $count); do
  while [ -e running ] && [ ! -e $name.released ]; do slots run "$@"; done &
done
wait
END
printf '#!/bin/sh\nsleep 0.$((300 + $$ * 37 %% 200))\n' > bin/solve
chmod +x bin/keep bin/solve

wide_waits() { tree_has 'wide (pid .* wants 6'; }

# `both_hold TENTHS` checks what A and B hold on average, while the wide request waits.
both_hold() {
  eventually wide_waits
  sleep 1.5
  for _ in $(seq 20); do slots tree; sleep 0.1; done > samples
  for job in A B; do
    held=$(awk "/^#[0-9]+ $job / { sum += \$5 } END { print int(sum / 2) }" samples)
    test $held -ge $1 || fail "$job averaged $held tenths of a slot"
  done
  wide_waits || fail "the wide request didn't wait"
}

# `contest COMMAND...` starts B with three long ensembles, and then the command.
contest() {
  rm -f ./*.released ./*.pid
  in_background slots start --name B sh -c '
    for i in 1 2 3; do slots run sh -c "work gate$i; keep 5 B solve" & done
    wait'
  b=$!
  for i in 1 2 3; do eventually has_started gate$i; done
  release gate1 gate2 gate3
  sleep 1
  in_background timeout 60 "$@"
  wide=$!
}

wide_follows_b() {
  release B
  exits_with 0 wait $wide
  wait $b
  kill -0 $a || fail "A has ended"
}

start_broker 8
in_background slots start --name A keep 10 A solve
a=$!

contest slots start slots run --name wide -n 6 true
both_hold 28
restart_broker
both_hold 28
wide_follows_b

contest slots start --name wide -n 6 true
both_hold 35
wide_follows_b
release A
wait $a

# Two sweeps never run out of ensembles.
for _ in 1 2; do
  in_background slots start keep 5 sweeps sh -c 'for _ in 1 2 3 4; do slots run solve & done; wait'
done
sleep 2
exits_with 0 timeout 60 slots start slots run -n 6 true
release sweeps
eventually is_waiting 0
test ! -e broker/stops.log
