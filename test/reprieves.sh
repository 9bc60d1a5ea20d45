#!/bin/sh
# A deadlock costs nothing if pausing would end it, and otherwise costs a stop as usual.
set -eu
. "$(dirname "$0")/helpers"

# `hoard TICKS WIDTH NAME` uses that much processor time, waits at the gate, and then runs a solver.
cat > bin/hoard <<'END'
#!/bin/sh
while read -r _ _ _ _ _ _ _ _ _ _ _ _ _ user system _ < /proc/$$/stat; do
  [ $((user + system)) -lt $1 ] || break
done
echo $$ > $3.tmp; mv $3.tmp $3.pid
flock -s gate true
slots run -n $2 sh -c "echo $3 >> order; work $3-solver; echo $3 >> order"
exit
END
chmod +x bin/hoard

begin_case ensembles
close_gate
release e1-solver e2-solver e3-solver e4-solver
start_job --pausable sweep e1,e2,e3,e4 hoard 0 4
open_gate e1 e2 e3 e4
end_case
test "$(uniq order | sort | xargs)" = 'e1 e2 e3 e4' || fail "the solvers ran as $(xargs < order)"

begin_case two_jobs
close_gate
start_job -n 2 --pausable hoard 30 3 dear
start_job -n 2 hoard 0 3 cheap
open_gate dear cheap
eventually has_started cheap-solver
expect_suspended dear
tree_has 'paused for #[0-9]*; wants 2, can get 1'
end_case cheap-solver dear-solver

begin_case three_jobs 6
close_gate
release dear-solver middling-solver
start_job -n 2 --pausable hoard 60 5 dear
start_job -n 2 hoard 30 5 middling
in_background slots start -n 2 hoard 0 5 cheap 2> cheap.err
open_gate dear middling cheap
exits_with 75 wait $!
expect has_stops 1
rm broker/stops.log
end_case
test "$(uniq order | xargs)" = 'middling dear'

begin_case pipeline
exits_with 75 timeout 30 slots start --pausable \
  sh -c 'slots run -n 3 seq 1000000 | slots run -n 3 wc -l' > out 2> err
test ! -s out
kill_broker

# Each of these ensembles' pipelines would fit alone.
begin_case pipelines
close_gate
echo 'touch $1.pid; flock -s gate true; slots run seq 1000000 | slots run wc -l >> counts' > ensemble
start_job --pausable sweep e1,e2,e3,e4 sh ensemble
open_gate e1 e2 e3 e4
end_case
test "$(grep -cx 1000000 counts)" = 4
