# More helpers, for the scripts about pauses.

# `begin_case NAME [SLOTS]` gives a case a broker and a folder of its own, so its numbers begin at 1.
begin_case() {
  mkdir "$SCRATCH/$1"
  cd "$SCRATCH/$1"
  export SLOTS_DIR="$PWD/broker"
  touch running
  jobs=
  start_broker "${2:-4}"
}

start_job() {
  in_background slots start "$@"
  jobs="$jobs $!"
}

# end_case NAME...: releases that work, and checks that every job succeeds and none was stopped.
end_case() {
  release "$@"
  for job in $jobs; do exits_with 0 wait "$job"; done
  test ! -e broker/stops.log || fail "something was stopped"
  kill_broker
}

# Suspended work can't notice that a script has failed.
continue_all() {
  for file in ./*.pid; do
    if [ -e "$file" ]; then kill -CONT "$(cat "$file")" 2> /dev/null || true; fi
  done
}
trap 'clean_up; continue_all' EXIT

# `launch COMMAND NAME...` asks for `COMMAND NAME` for each name in turn, and waits for them all.
cat > bin/launch <<'END'
#!/bin/sh
command=$1
shift
for name; do
  slots run --name $name $command $name &
  pids="$pids $!"
  until [ ! -e running ] || [ -e $name.pid ] || slots tree | grep -q " $name (pid\| more  *wants"; do
    sleep 0.05
  done
done
for pid in $pids; do wait $pid || exit; done
END
chmod +x bin/launch

# These go by what the kernel shows for the process in NAME.pid.
is_suspended() { sed 's/.*) //' "/proc/$(cat "$1.pid")/stat" | grep -q '^T'; }
is_going() { has_started "$1" && ! is_suspended "$1"; }
expect_going() { for name; do is_going "$name" || fail "$name isn't running: $(slots tree)"; done; }
expect_suspended() { for name; do is_suspended "$name" || fail "$name isn't suspended"; done; }

tree_has() { slots tree | grep -q "$1"; }
