#!/bin/sh
# A parent that computes again is counted, and gets slots in place of those that it has lent.
set -eu
. "$(dirname "$0")/helpers"

# `parent NAME` starts a solver and idles. Once released, it computes, and then only waits.
cat > bin/parent <<'END'
#!/bin/sh
slots run work $1-solver &
work $1-idle
nice spin $1-busy
wait
END
chmod +x bin/parent

shorts() { test "$(slots tree | grep -c 'running, and short of 1 slot$')" = "$1"; }
holds() { tree_has "^#[0-9]* $1 (pid [0-9]*)  *$2 "; }

start_broker 4
in_background slots start parent a
job=$!
eventually has_started a-solver
eventually tree_has '1 held, 3 free'
release a-idle
eventually tree_has '2 held, 2 free'
in_background slots start -n 3 work wide
stays_waiting wide
release a-busy wide
exits_with 0 wait $!
release a-solver
exits_with 0 wait $job

# There's no slot for it until another job ends.
kill_broker
start_broker 2
in_background slots start nice spin other
eventually has_started other
in_background slots start parent b
job=$!
eventually has_started b-solver
release b-idle
eventually shorts 1
tree_has '2 held, 0 free'
restart_broker
eventually shorts 1
release other
eventually shorts 0
tree_has '2 held, 0 free'
release b-busy b-solver
exits_with 0 wait $job

# `contest ENSEMBLES SHORT`: A always has solvers waiting, and B's ensembles begin to compute.
contest() {
  rm -f ./*.pid ./*.released
  in_background slots start --name B sh -c "
    for i in \$(seq $1); do slots run parent e\$i & done; wait"
  b=$!
  for i in $(seq $1); do eventually has_started e$i-solver; done
  in_background slots start --name A sh -c '
    for i in $(seq 12); do
      while [ -e running ] && [ ! -e A.released ]; do slots run sleep 0.$((40 + i)); done &
    done
    wait'
  eventually holds A $((8 - $1))
  eventually holds B $1
  release $(seq -f e%g-idle $1)
  eventually shorts $2
  eventually holds B 4
  for _ in $(seq 10); do
    holds B 4 && shorts $2 || fail "B didn't stay at 4 slots: $(slots tree)"
    sleep 0.2
  done
  eventually holds A 4
  release A $(seq -f e%g-busy $1) $(seq -f e%g-solver $1)
  wait $b $!
}

kill_broker
start_broker 8
contest 2 0
contest 4 4
test ! -e broker/stops.log
