# Helpers for the scripts here, which run the built program, $PROGRAM, in an empty folder.
mkdir bin
ln -s "$PROGRAM" bin/slots
export PATH="$PWD/bin:$PATH" SLOTS_DIR="$PWD/broker" SCRATCH="$PWD"

# `work NAME` stands in for a quiet simulation. It writes its pid to NAME.pid, and runs until
# `release NAME`. In case a script fails, it also ends when the script does.
cat > bin/work <<'END'
#!/bin/sh
echo $$ > "$1.tmp"; mv "$1.tmp" "$1.pid"
while [ -e running ] && [ ! -e "$1.released" ]; do sleep 0.05; done
END
chmod +x bin/work
touch running
release() { for name; do touch "$name.released"; done; }
has_started() { test -e "$1.pid"; }
is_waiting() { slots tree | grep -q " $1 requests* waiting"; }

fail() {
  echo "FAILED: $*"
  cat broker.log
  exit 1
}

# eventually TEST...: waits up to thirty seconds for the test to pass.
eventually() {
  for _ in $(seq 600); do
    if "$@"; then return; fi
    sleep 0.05
  done
  fail "still not true: $*"
}

# stays_waiting NAME: checks that the work isn't started in several of the broker's rounds.
stays_waiting() {
  sleep 0.8
  if has_started "$1"; then fail "$1 was started too soon"; fi
}

# exits_with CODE COMMAND...
exits_with() {
  expected=$1 status=0
  shift
  "$@" || status=$?
  test $status = "$expected" || fail "$* exited with $status, and not $expected"
}

start_broker() {
  : > broker.log
  slots serve --slots "$1" 2>> broker.log &
  broker=$!
  eventually grep -q sharing broker.log
}

kill_broker() {
  kill -KILL $broker
  wait $broker 2> /dev/null || true
}

clean_up() {
  rm -f running
  kill $broker $(cat leftovers 2> /dev/null) 2> /dev/null || true
}
trap clean_up EXIT

# in_background COMMAND...: sets $! as `&` does, and has the command stopped if the script fails.
in_background() {
  "$@" &
  echo $! >> leftovers
}
