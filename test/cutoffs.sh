#!/bin/sh
# No stage of a stopped pipeline sees the end of its input, and each still gets to clean up.
set -eu
. "$(dirname "$0")/helpers"
start_broker 3

# `cuts_nothing_off FIRST_LINE PIPELINE [COMMAND]`: `last` begins with that line. The pipeline can
# never fit, and the command runs once it has been stopped.
cuts_nothing_off() {
  rm -f count done ./*.cleaned broker/stops.log
  printf '#!/bin/sh\n%s\nwc -l > count && touch done\n' "$1" > last
  chmod +x last
  in_background timeout 60 slots start bash -c "$2" 2> err
  job=$!
  eventually test -s broker/stops.log
  ${3:-true}
  exits_with 75 wait $job
  test ! -s count && test ! -e done || fail "after $1, the last stage of $2 wrote a result"
}

first='(sleep 0.5; slots run -n 2 seq 1000000)'
for _ in 1 2 3; do cuts_nothing_off : "$first | cat | slots run -n 3 ./last"; done

# A stage that outlives its SIGTERM is in the place of one that's slow to get it.
cuts_nothing_off 'trap "" TERM' "$first | cat | slots run -n 3 ./last"
cuts_nothing_off 'trap "" TERM' "$first | slots run -n 3 ./last" 'after 0.5 restart_broker 0.5'
cuts_nothing_off 'trap "" TERM' "trap 'kill \$(jobs -p)' EXIT
  (sleep 0.5; exec slots run -n 2 seq 1000000) | slots run -n 3 ./last & wait"

# Here `tee` is waiting to write, and would die with the stage after it.
cuts_nothing_off 'trap "" TERM' "slots run -n 3 seq 1000000 | tee >(./last) |
  (sleep 0.5; slots run -n 2 cat > /dev/null)"

cat > tidy <<'END'
name=$1
shift
trap 'touch $name.cleaned; exit 1' TERM
"$@"
touch done
END
cuts_nothing_off : "(sleep 0.5; sh tidy a slots run -n 2 seq 1000000) | sh tidy b cat |
  slots run -n 3 sh tidy c ./last"
test "$(echo ./*.cleaned)" = "./a.cleaned ./b.cleaned ./c.cleaned" || fail "a stage didn't clean up"

# A shell only runs its trap once `$(…)` has ended. This one then cleans up with a pipeline.
cat > caller <<'END'
trap '(sleep 0.5; echo 1) | cat > caller.cleaned; exit 1' TERM
x=$( (sleep 0.5; slots run -n 2 seq 1000000) | slots run -n 3 ./last; true)
touch done
END
cuts_nothing_off : 'bash caller'
test "$(cat caller.cleaned)" = 1 || fail "the caller didn't clean up"
