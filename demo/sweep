#!/bin/sh
# Well behaved. It launches two ensembles, which each launch three solvers.
here=$(dirname "$0")
for number in 1 2; do
  slots run --name "ensemble $number" sh -c '
    for _ in 1 2 3; do slots run --name solver "$0" 0.7 & done
    wait' "$here/solver" &
done
wait
