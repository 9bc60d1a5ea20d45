#!/bin/sh
# A job gets no further ahead by keeping extra requests waiting.
set -eu
. "$(dirname "$0")/helpers"

printf '#!/bin/sh\nexec nice spin "$@"\n' > bin/compute

# `padded KIND SIZE NAME` is a solver that keeps a request waiting, once the machine is full.
cat > bin/padded <<'END'
#!/bin/sh
work "$3-gate"
slots run -n "$2" true &
$1 "$3"
kill $!
END
chmod +x bin/compute bin/padded

# `contest KIND SIZE [COMMAND]`: A holds 1 of 6 slots and B holds 5, and both want another. After
# the command, one of B's solvers ends.
contest() {
  in_background slots start sh -c "slots run $1 a1 & work a-gate; slots run work a2; wait"
  a=$!
  eventually has_started a1
  in_background slots start sh -c "
    for i in 1 2 3 4 5; do slots run padded $1 $2 b\$i & done
    work b-gate; slots run work b6; wait"
  b=$!
  for i in 1 2 3 4 5; do eventually has_started b$i-gate; done
  release a-gate b-gate b1-gate b2-gate b3-gate b4-gate b5-gate
  eventually is_waiting 7
  sleep 0.8
  ${3:-true}
  eventually is_waiting 7

  release b3
  eventually has_started a2
  stays_waiting b6
  release a1 a2 b1 b2 b4 b5 b6
  wait $a
  wait $b
  rm ./*.pid ./*.released
}

start_broker 6
for size in 6 2 3 4 5; do contest compute $size; done
contest work 6
contest compute 6 restart_broker
test ! -e broker/stops.log
