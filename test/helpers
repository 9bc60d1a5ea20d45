# Helpers for the scripts here, which run the built program, $PROGRAM, in an empty folder.
#
# A script loads just one file of helpers. That's this one, or another that adds to it and loads it.
mkdir bin
ln -s "$PROGRAM" bin/slots
export PATH="$PWD/bin:$PATH" SLOTS_DIR="$PWD/broker" SCRATCH="$PWD"

# `work NAME` stands in for a quiet simulation. It writes its pid to NAME.pid, and runs until
# `release NAME`. In case a script fails, it also ends when the script does.
cat > bin/work <<'END'
#!/bin/sh
echo $$ > "$1.tmp"; mv "$1.tmp" "$1.pid"
while [ -e running ] && [ ! -e "$1.released" ]; do sleep 0.05; done
END
chmod +x bin/work
touch running
release() { for name; do touch "$name.released"; done; }
has_started() { test -e "$1.pid"; }

# `launch COMMAND NAME...` asks for `COMMAND NAME` for each name in turn, and waits for them all.
cat > bin/launch <<'END'
#!/bin/sh
command=$1
shift
for name; do
  slots run --name $name $command $name &
  pids="$pids $!"
  until [ ! -e running ] || [ -e $name.pid ] || slots tree | grep -q " $name (pid\| more  *wants"; do
    sleep 0.05
  done
done
for pid in $pids; do wait $pid || exit; done
END
chmod +x bin/launch

# These go by what the kernel shows for the process in NAME.pid.
is_suspended() { sed 's/.*) //' "/proc/$(cat "$1.pid")/stat" | grep -q '^T'; }
is_going() { has_started "$1" && ! is_suspended "$1"; }
expect_going() { for name; do is_going "$name" || fail "$name isn't running: $(slots tree)"; done; }
expect_suspended() { for name; do is_suspended "$name" || fail "$name isn't suspended"; done; }

tree_has() { slots tree | grep -q "$1"; }
is_waiting() { tree_has " $1 requests* waiting"; }

fail() {
  echo "FAILED: $*"
  cat broker.log
  exit 1
}

# eventually TEST...: waits up to thirty seconds for the test to pass.
eventually() {
  for _ in $(seq 600); do
    if "$@"; then return; fi
    sleep 0.05
  done
  fail "still not true: $*"
}

# stays_waiting NAME: checks that the work isn't started in several of the broker's rounds.
stays_waiting() {
  sleep 0.8
  if has_started "$1"; then fail "$1 was started too soon"; fi
}

# exits_with CODE COMMAND...
exits_with() {
  expected=$1 status=0
  shift
  "$@" || status=$?
  test $status = "$expected" || fail "$* exited with $status, and not $expected"
}

start_broker() {
  : > broker.log
  slots serve --slots "$1" 2>> broker.log &
  broker=$!
  eventually grep -q sharing broker.log
}

kill_broker() {
  kill -KILL $broker
  wait $broker 2> /dev/null || true
}

continue_all() {
  for file in ./*.pid; do
    if [ -e "$file" ]; then kill -CONT "$(cat "$file")" 2> /dev/null || true; fi
  done
}

# Suspended work can't notice that a script has failed, so it's continued.
clean_up() {
  ending=$?
  rm -f running
  kill $broker $(cat leftovers 2> /dev/null) 2> /dev/null || true
  if [ $ending != 0 ]; then continue_all; fi
}
trap clean_up EXIT

# in_background COMMAND...: sets $! as `&` does, and has the command stopped if the script fails.
in_background() {
  "$@" &
  echo $! >> leftovers
}

# `begin_case NAME [SLOTS]` gives a case a broker and a folder of its own, so its numbers begin at 1.
begin_case() {
  mkdir "$SCRATCH/$1"
  cd "$SCRATCH/$1"
  export SLOTS_DIR="$PWD/broker"
  touch running
  jobs=
  start_broker "${2:-4}"
}

start_job() {
  in_background slots start "$@"
  jobs="$jobs $!"
}

# end_case NAME...: releases that work, and checks that every job succeeds and none was stopped.
end_case() {
  release "$@"
  for job in $jobs; do exits_with 0 wait "$job"; done
  test ! -e broker/stops.log || fail "something was stopped"
  kill_broker
}
