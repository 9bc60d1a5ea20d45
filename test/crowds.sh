#!/bin/sh
# Many branches are paused at once, and no more slots are used than exist while the broker is killed.
set -eu
. "$(dirname "$0")/helpers"

# A sweep of a thousand solvers gives up half of 64 slots, one at a time, and then finishes.
begin_case halves 64
close_gate
echo 'for i in $(seq $2); do slots run sh -c "echo >> $1; flock -s gate true" & done; wait' > many
start_job --pausable sh many first 1000
eventually has_lines first 64
start_job sh many second 40
eventually has_lines second 32
sleep 1
tree_has '^64 slots: 64 held, 0 free.* 32 branches paused\.$'
open_gate
end_case
has_lines first 1000 && has_lines second 40

# Each ensemble holds one slot and wants them all, while newcomers keep coming.
begin_case chaos 6

# A solver counts the slots of those that aren't suspended. It looks twice, since /proc can change.
cat > ../bin/solver <<'END'
#!/bin/sh
going() {
  for file in solvers/*; do
    if grep -qs '^State:.[RS]' "/proc/${file#*/}/status"; then cat $file 2> /dev/null; fi
  done
}
echo $$ $SLOTS_COUNT > solvers/$$
{ going; going; } | sort | uniq -d | awk '{ used += $2 } END { print used }' >> usage
sleep $1
rm solvers/$$
END
chmod +x ../bin/solver
mkdir solvers
start_job --pausable sh -c '
  for _ in 1 2 3 4 5 6; do slots run sh -c "sleep 0.3; slots run -n 6 solver 0.1; exit" & done
  wait
  for _ in 1 2 3 4 5 6; do slots run sh -c "for _ in 1 2 3 4; do solver 3; done" & done
  wait' 2> /dev/null
for round in 1 2 3 4 5 6; do
  for _ in 1 2 3; do
    sleep "0.$(shuf -i 1-9 -n 1)"
    restart_broker
  done
  slots start -n $((1 + round % 2)) solver 0.1
done
end_case
peak=$(sort -n usage | tail -n 1)
test "$peak" = 6 || fail "$peak slots of 6 were in use at once"
