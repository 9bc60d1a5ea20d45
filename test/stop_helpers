# More helpers, for the scripts that leave a shell during a stop.
. "$(dirname "$0")/shell_helpers"

# `stuck` is a pipeline that can never fit on 4 slots, and whose last stage outlives its SIGTERM.
cat > bin/stuck <<'END'
#!/bin/sh
(sleep 0.5; slots run -n 3 seq 1000000) | slots run -n 2 final
END

cat > bin/final <<'END'
#!/bin/sh
trap '' TERM
wc -l > count && touch done
END

# `beside COMMAND...` runs the command as a branch, next to the work `other`.
cat > bin/beside <<'END'
#!/bin/sh
(slots run work other; echo $? > other.code) &
until [ ! -e running ] || [ -e other.pid ]; do sleep 0.05; done
slots run "$@"
echo $? > victim.code
wait
END
chmod +x bin/stuck bin/final bin/beside

# leave_during_stop DEPARTURE BROKER: the broker is `present` or `absent` when the shell goes.
leave_during_stop() {
  eventually test -s broker/stops.log
  sleep 0.5
  if [ $2 = absent ]; then kill_broker; fi
  $1
  if [ $2 = absent ]; then
    sleep 1
    start_broker 4
  fi
}

# Checks that `beside` heard of the stop, and that its other work went on.
finish_other() {
  eventually test -s victim.code
  test "$(cat victim.code)" = 75 || fail "the victim exited with $(cat victim.code)"
  expect_going other
  release other
  expect_success other
}

expect_no_result() {
  expect_nothing_left
  test ! -s count && test ! -e done || fail "the last stage wrote a result in $PWD"
  eventually has_headline '4 slots: 0 held, 4 free. 0 requests waiting.'
  kill_broker
}
