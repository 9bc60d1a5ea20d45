# Helpers for the scripts here, which run the built program, $PROGRAM, in an empty folder.
#
# A script loads just one file of helpers. That's this one, or another that adds to it and loads it.
mkdir bin
ln -s "$PROGRAM" bin/slots
export PATH="$PWD/bin:$PATH" SLOTS_DIR="$PWD/broker" SCRATCH="$PWD"
touch running

# ---- Checks

fail() {
  echo "FAILED: $*"
  cat broker.log
  timeout 5 slots tree || true
  exit 1
}

# expect TEST...
expect() { "$@" || fail "not true: $*"; }

# eventually TEST...: waits up to thirty seconds for the test to pass.
eventually() {
  for _ in $(seq 600); do
    if "$@"; then return; fi
    sleep 0.05
  done
  fail "still not true: $*"
}

# exits_with CODE COMMAND...
exits_with() {
  expected=$1 status=0
  shift
  "$@" || status=$?
  test $status = "$expected" || fail "$* exited with $status, and not $expected"
}

has_lines() { test "$(cat "$1" 2> /dev/null | wc -l)" = "$2"; }

# ---- Work

# `work NAME` stands in for a quiet simulation. It writes its pid to NAME.pid, and runs until
# `release NAME`. In case a script fails, it also ends when the script does.
cat > bin/work <<'END'
#!/bin/sh
echo $$ > "$1.tmp"; mv "$1.tmp" "$1.pid"
while [ -e running ] && [ ! -e "$1.released" ]; do sleep 0.05; done
END

# `spin NAME` is the same, but it computes.
sed 's/sleep 0.05/:/' bin/work > bin/spin

# `sweep NAME,NAME... [OPTION...] COMMAND...` asks for `COMMAND NAME` with those options, for each name
# in turn. It writes each exit code to NAME.code, and waits for them all unless one fails.
cat > bin/sweep <<'END'
#!/bin/sh
names=$(echo $1 | tr , ' ')
shift
for name in $names; do
  (slots run --name $name "$@" $name; code=$?; echo $code > $name.code; exit $code) &
  pids="$pids $!"
  until [ ! -e running ] || [ -e $name.pid ] || slots tree | grep -q " $name (pid\| more  *wants"; do
    sleep 0.05
  done
done
for pid in $pids; do wait $pid || exit; done
END
chmod +x bin/work bin/spin bin/sweep

release() { for name; do touch "$name.released"; done; }
has_started() { test -e "$1.pid"; }

# stays_waiting NAME: checks that the work isn't started in several of the broker's rounds.
stays_waiting() {
  sleep 0.8
  if has_started "$1"; then fail "$1 was started too soon"; fi
}

# These go by what the kernel shows for the process in NAME.pid.
is_suspended() { sed 's/.*) //' "/proc/$(cat "$1.pid")/stat" | grep -q '^T'; }
is_going() { has_started "$1" && ! is_suspended "$1"; }
expect_going() { for name; do expect is_going "$name"; done; }
expect_suspended() { for name; do expect is_suspended "$name"; done; }

continue_all() {
  for file in ./*.pid; do
    if [ -e "$file" ]; then kill -CONT "$(cat "$file")" 2> /dev/null || true; fi
  done
}

# While the gate is closed, `flock -s gate true` waits.
close_gate() {
  exec 8> gate
  flock 8
}

# open_gate [NAME...]: opens it once that work has started.
open_gate() {
  for name; do eventually has_started "$name"; done
  flock -u 8
}

# ---- The broker

start_broker() {
  capacity=$1
  : > broker.log
  slots serve --slots "$capacity" 2>> broker.log &
  broker=$!
  eventually grep -q sharing broker.log
}

kill_broker() {
  kill -KILL $broker
  wait $broker 2> /dev/null || true
}

# restart_broker [SECONDS]: kills it, and that much later starts another with as many slots.
restart_broker() {
  kill_broker
  sleep "${1:-0}"
  start_broker $capacity
}

tree_has() { slots tree | grep -q "$1"; }
has_headline() { test "$(slots tree | head -n 1)" = "$1"; }
is_waiting() { tree_has " $1 requests* waiting"; }
stop_count() { cat broker/stops.log 2> /dev/null | grep -c 'stopped #' || true; }
has_stops() { test "$(stop_count)" = "$1"; }

# ---- Running things

# after SECONDS COMMAND...
after() {
  sleep "$1"
  shift
  "$@"
}

# in_background COMMAND...: sets $! as `&` does, and has the command stopped if the script fails.
in_background() {
  "$@" &
  echo $! >> leftovers
}

# Suspended work can't notice that a script has failed, so it's continued.
clean_up() {
  ending=$?
  rm -f running
  kill $broker $(cat leftovers 2> /dev/null) 2> /dev/null || true
  if [ $ending != 0 ]; then continue_all; fi
}
trap clean_up EXIT

# ---- Cases

# `begin_case NAME [SLOTS]` gives a case a broker and a folder of its own, so its numbers begin at 1.
begin_case() {
  mkdir "$SCRATCH/$1"
  cd "$SCRATCH/$1"
  export SLOTS_DIR="$PWD/broker"
  touch running
  jobs=
  start_broker "${2:-4}"
}

start_job() {
  in_background slots start "$@"
  jobs="$jobs $!"
}

# end_case NAME...: releases that work, and checks that every job succeeds and none was stopped.
end_case() {
  release "$@"
  for job in $jobs; do exits_with 0 wait "$job"; done
  test ! -e broker/stops.log || fail "something was stopped"
  kill_broker
}
