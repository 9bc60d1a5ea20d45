#!/bin/sh
# A stopped pipeline writes no result while every processor is busy. Run it as churn.sh says.
set -eu
. "$(dirname "$0")/../test/helpers"
start_broker 3

for _ in $(seq "$(nproc)"); do
  in_background sh -c 'while [ -e running ]; do :; done'
done

printf '#!/bin/sh\nwc -l > count && touch done\n' > last
chmod +x last
for run in $(seq 100); do
  exits_with 75 slots start sh -c '
    (sleep .3; slots run -n 2 seq 1000000) | cat | slots run -n 3 ./last' 2> err
  test ! -s count && test ! -e done || fail "run $run wrote a result"
done
