#!/bin/sh
# Endless streams of solvers share the machine evenly, and make way for a wide request.
set -eu
. "$(dirname "$0")/helpers"

# `solve NAME` computes for about half a second, and meanwhile has a file in NAME/. The times
# vary, so that solvers don't all end together.
cat > bin/solve <<'END'
#!/bin/sh
touch "$1/$$"
nice timeout "0.$((350 + $$ * 37 % 300))" sh -c 'while :; do :; done'
rm "$1/$$"
END
chmod +x bin/solve

# `stream NAME COUNT COMMAND` is a job that keeps COUNT solvers going until it's released.
stream() {
  mkdir "$1"
  in_background slots start --name "$1" sh -c "
    for _ in \$(seq $2); do
      while [ -e running ] && [ ! -e $1.released ]; do slots run sh -c '$3'; done &
    done
    wait"
}

has_solvers() { test -n "$(ls "$1")"; }

start_broker 8
stream plain 10 'solve plain'
plain=$!
stream padded 10 'slots run -n 8 true & solve padded; kill $!'
padded=$!
eventually has_solvers plain
eventually has_solvers padded
sleep 3
for _ in $(seq 50); do slots tree; sleep 0.1; done > samples
release plain padded
wait $plain
wait $padded

# What a job held on average, in tenths of a slot.
average() { awk "/^#[0-9]+ $1 / { sum += \$5 } END { print int(sum / 5) }" samples; }
test "$(average padded)" -le 44 && test "$(average plain)" -ge 36 \
  || fail "the padded job averaged $(average padded) tenths, and the plain one $(average plain)"

kill_broker
start_broker 4
stream narrow 6 'solve narrow'
eventually has_solvers narrow
exits_with 0 timeout 20 slots start slots run -n 3 true
exits_with 0 timeout 20 slots start sh -c 'slots run -n 3 true; exit $?'

# The kernel doesn't show that this one only waits, and it holds more than the stream is left with.
exits_with 0 timeout 20 slots start -n 2 sh -c '
  (slots run -n 3 true; touch served) &
  until [ -e served ]; do sleep 0.05; done'
eventually has_solvers narrow
release narrow
wait $!
test ! -e broker/stops.log
