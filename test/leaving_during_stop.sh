#!/bin/sh
# A job that isn't pausable can be left by its shell while one of its pipelines is being stopped.
set -eu
. "$(dirname "$0")/stop_helpers"

for state in present absent; do
  begin_case $state
  open_shell
  enter 'slots start beside stuck > log 2>&1 & disown'
  leave_during_stop exit_shell $state
  finish_other
  expect_no_result
done

# Here the anchor starts amid the loader's warnings, and below the victim.
begin_case warned
open_shell
enter 'LD_PRELOAD=libmissing.so slots start stuck > log 2>&1 & disown'
leave_during_stop exit_shell present
expect_no_result

# Two jobs of one shell are stopped in turn. The second may get its anchor after the shell has gone.
begin_case two_jobs
printf '#!/bin/sh\ntrap "" TERM; wc -l > $1.count && touch $1.done\n' > last
printf '#!/bin/sh\n(sleep .5; slots run -n 4 seq 1000000) | slots run ./last $1\n' > ens
printf '#!/bin/sh\nslots start ./ens $1; echo $? > $1.code\n' > job
chmod +x last ens job
open_shell
enter './job a > a.log 2>&1 & disown; ./job b > b.log 2>&1 & disown'
leave_during_stop exit_shell present
expect_nothing_left
expect has_stops 2
for name in a b; do
  expect test "$(cat $name.code)" = 75
  expect test ! -s $name.count
  expect test ! -e $name.done
done
expect has_headline '4 slots: 0 held, 4 free. 0 requests waiting.'
kill_broker
