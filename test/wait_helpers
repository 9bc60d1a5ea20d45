# More helpers, for the scripts about --max-wait.
. "$(dirname "$0")/helpers"

# `timed NAME COMMAND...` leaves the command's standard error in NAME.err, and then its exit code
# and the milliseconds that it took in NAME.end.
cat > bin/timed <<'END'
#!/bin/sh
name=$1 began=$(date +%s%3N)
shift
"$@" 2> $name.err
echo $? $(($(date +%s%3N) - began)) > $name.ending
mv $name.ending $name.end
END
chmod +x bin/timed

# ends_with NAME CODE EARLIEST LATEST: waits for a timed command, and checks how and when it ended.
ends_with() {
  eventually test -e "$1.end"
  read -r code took < "$1.end"
  test "$code" = "$2" || fail "$1 exited with $code, and not $2: $(cat "$1.err")"
  test "$took" -ge "$3" && test "$took" -le "$4" || fail "$1 took $took ms"
}

said() { test "$(cat "$1.err")" = "$2" || fail "$1 said: $(cat "$1.err")"; }
never_ran() { test ! -e ran || fail "a request gave up, and yet its command was run"; }

# Begins a case in which a top job holds 3 of the 4 slots, until `release long`.
beside_long_job() {
  begin_case "$1"
  start_job -n 3 work long
  eventually has_started long
}
