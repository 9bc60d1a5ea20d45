# More helpers, for the scripts that type into an interactive shell.
. "$(dirname "$0")/helpers"

if ! { script --version && ps --version && env --default-signal true; } > /dev/null 2>&1; then
  echo "this needs script, ps and env --default-signal" > "$SKIP_FILE"
  exit 0
fi

# An ensemble that waits for one solver.
cat > bin/ensemble <<'END_OF_ENSEMBLE'
#!/bin/sh
echo $$ > $1-ensemble.pid
slots run work $1
exit
END_OF_ENSEMBLE
chmod +x bin/ensemble

# `open_shell [WRAPPER...]` starts bash on a terminal of its own. `&` has SIGINT ignored, which the
# shell's jobs mustn't inherit.
open_shell() {
  mkfifo keys
  exec 9<> keys
  HISTFILE= SHELL=/bin/sh TERM=dumb "$@" env --default-signal \
    script -qf -c 'exec bash --norc -i' screen < keys > /dev/null 2>&1 9>&- &
  note_shell
  session=$(cat shell)
}

# If a script fails, this ends the shell and all that it started.
abandon() {
  clean_up
  if [ -n "${session:-}" ]; then kill -KILL $(ps -o pid= -s $session) 2> /dev/null || true; fi
}
trap abandon EXIT

enter() { printf '%s\n' "$1" >&9; }
ctrl_c() { printf '\003' >&9; }
ctrl_z() { printf '\032' >&9; }

# Waits for a prompt, and takes the shell that gave it for the one that's to be left.
note_shell() {
  rm -f shell
  enter 'echo $$ > shell'
  eventually test -s shell
}

is_gone() { ! grep -qs '^State:.[^Z]' "/proc/$1/status"; }

exit_shell() {
  enter exit
  eventually is_gone "$(cat shell)"
}

close_terminal() {
  kill -KILL $(ps -o ppid= -p $session)
  eventually is_gone $session
}

kill_shell() {
  kill -KILL $session
  eventually is_gone $session
}

# `line_for LAUNCH JOB` is what's typed. Each launch gives the job's process group another shape.
launches='alone immune piped scripted timed abandoned second'
line_for() {
  case $1 in
    alone) echo "$2" ;;
    immune) echo "nohup $2" ;;
    piped) echo "true | $2 | cat" ;;
    scripted) echo "($2; echo \$? > script.code)" ;;
    timed) echo "timeout 100 sh -c 'timeout 100 $2; exit'" ;;
    abandoned) echo "($2 &) | cat" ;;
    second) echo "(slots start --pausable true; $2 & slots start --pausable true; wait)" ;;
  esac
}

# `in_lane COMMAND...` runs a command beside the others, and `finish_lanes` ends the script with them.
lanes=
in_lane() {
  (trap abandon EXIT; "$@") &
  lanes="$lanes $!"
}

finish_lanes() {
  broker= status=0
  for lane in $lanes; do wait $lane || status=1; done
  exit $status
}

# `try_every_way PLACE...` calls the script's `depart PLACE LAUNCH DEPARTURE BROKER`, in a lane for each
# place. Each place meets each launch, each departure and each state of the broker.
try_every_way() {
  turn=0
  for place; do
    turn=$((turn + 1))
    in_lane try_each_launch $place
  done
}

try_each_launch() {
  for launch in $launches; do
    turn=$((turn + 1))
    departure=$(echo exit_shell close_terminal kill_shell | cut -d ' ' -f $((turn % 3 + 1)))
    depart $1 $launch $departure "$(echo present absent | cut -d ' ' -f $((turn % 2 + 1)))"
  done
}

# Starts a job outside the shell, once the sweep has filled the machine.
start_newcomer() {
  for name in s1 s2 s3 s4; do eventually has_started $name; done
  start_job work new
  eventually has_started new
}

# `begin_paused_job CASE LINE` types the line, whose job has five solvers, and has the fourth paused.
begin_paused_job() {
  begin_case "$1"
  open_shell
  enter "$2"
  eventually has_started s4
  eventually is_waiting 1
  start_newcomer
  expect_suspended s4
}

expect_success() {
  for name; do
    eventually test -s "$name.code"
    test "$(cat "$name.code")" = 0 || fail "$name exited with $(cat "$name.code")"
  done
}

# Nothing that the shell started may outlast its jobs.
is_session_empty() { ! ps -o stat= -s $session | grep -qv '^Z'; }
expect_nothing_left() {
  eventually is_session_empty
  session=
}
