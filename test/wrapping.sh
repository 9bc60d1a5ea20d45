#!/bin/sh
# A wrapped command behaves like the bare one, and only runs when it has its slots.
set -eu
. "$(dirname "$0")/helpers"

exits_with 125 slots start true 2> complaint
grep -q 'no broker answers' complaint
start_broker 2
exits_with 125 slots serve

test "$(echo in | slots start -n 2 sh -c 'cat; echo $SLOTS_COUNT "$@"' - -n 'a b')" = "in
2 -n a b"
test "$(slots start sh -c 'echo extra >&5' 5>&1)" = extra
exits_with 7 slots start slots run sh -c 'exit 7'
exits_with 137 slots start sh -c 'kill -KILL $$'
exits_with 127 slots start no-such-program
exits_with 125 slots start -n 3 true
exits_with 125 slots run true

# Nonsense on the socket is refused, and the broker carries on.
if command -v python3 > /dev/null; then
  python3 - <<'END'
import socket
impostor = b'{"start":{"keeper":{"pid":1,"started":0},"size":1,"label":""}}\n'
for message in [b"junk\n", b"\xff\n", b"x" * 100_000, impostor]:
    with socket.socket(socket.AF_UNIX) as connection:
        connection.connect("broker/socket")
        connection.sendall(message)
        assert connection.recv(1000).startswith(b'{"refused"'), message[:20]
END
fi

# SIGTERM is passed on.
in_background slots start sh -c 'trap "exit 9" TERM; touch trapped; while :; do sleep 0.05; done'
eventually test -e trapped
kill $!
exits_with 9 wait $!

# So is any other signal that would end the client, and a command that handles it carries on.
for signal in USR1 USR2 ALRM XCPU VTALRM PROF IO PWR RTMIN RTMAX; do
  in_background slots start sh -c "
    trap 'touch $signal.released' $signal
    work $signal & wait; wait; exit 9"
  eventually has_started $signal
  kill -s $signal $!
  exits_with 9 wait $!
done

# A third job waits for one of the two slots.
in_background slots start work a
in_background slots start work b
eventually has_started a
eventually has_started b
in_background slots start work c
stays_waiting c
in_background slots tree --watch > frames
eventually grep -q 'work c .* wants 1, can get 0; held by #[0-9]*, #' frames
release a
eventually has_started c
release b c
eventually grep -q '2 slots: 0 held, 2 free' frames
kill $!

# A parent that holds every slot lends them down through two levels, whichever way it waits.
slots start -n 2 sh -c 'slots run sh -c "slots run -n 2 true; true"; true'
slots start -n 2 sh -c 'slots run true & slots run true & wait'
slots start -n 2 sh -c 'x=$(slots run -n 2 echo hi | cat)'
slots start -n 2 sh -c 'slots run -n 2 touch polled & until [ -e polled ]; do sleep 0.1; done'

# A parent that's computing doesn't lend.
in_background slots start -n 2 sh -c '
  slots run work child &
  touch computing
  while [ -e computing ] && [ -e running ]; do :; done
  wait'
eventually test -e computing
stays_waiting child
rm computing
eventually has_started child
release child
wait $!
