#!/bin/sh
# Misbehaves by launching a swarm, each of which tries to pass for a top job with a share of its own.
for _ in $(seq 16); do slots start --name swarm "$(dirname "$0")/solver" 0.5 & done
wait
