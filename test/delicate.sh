#!/bin/sh
# Work that a pause would harm is left running, and other work is paused in its place.
set -eu
. "$(dirname "$0")/helpers"

# `pauses NAME CASE COMMAND...`: a job runs the work `first`, and then the command, which has to run
# `solve` as the branch `second`. The named one is paused for a newcomer, and then all three finish.
pauses() {
  paused=$1
  begin_case "$2" 2
  shift 2
  start_job --pausable sh -c 'slots run --name first work first & until [ -e first.pid ]; do sleep 0.05; done
    "$@" < /dev/null > output 2>&1 || exit; wait' sh "$@"
  eventually has_started second
  start_job work new
  eventually has_started new
  tree_has " $paused (pid.* paused for " || fail "$paused wasn't paused beside $*"
  tree_has ' 1 branch paused'
  release new first second
  eventually tree_has '^2 slots: 0 held, 2 free\. 0 requests waiting\.$'
  test -e result || fail "$* didn't finish"
  end_case
}

# This is `work second`, in one process, and it leaves a result.
cat > bin/solve <<'END'
#!/bin/sh
exec perl -e 'open F, ">second.tmp"; print F $$; close F; rename "second.tmp", "second.pid";
  select undef, undef, undef, 0.05 while -e "running" && !-e "second.released"; open F, ">result"'
END
chmod +x bin/solve
second='slots run --name second'
has() { command -v "$1" > /dev/null; }

if has gdb; then pauses first gdb $second gdb -q -batch -ex run --args sh "$SCRATCH/bin/solve"; fi
if has strace; then pauses second strace $second strace -f -o /dev/null solve; fi
if has script; then pauses first script $second script -qec solve log; fi
