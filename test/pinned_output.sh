#!/bin/sh
# All that these runs print is pinned, seed for seed.
set -eu

for seed in $(seq 1 20); do "$PROGRAM" random --steps 300 --seed "$seed"; done > random_runs
test "$(cksum < random_runs)" = "301506033 744405"

# These scripts are the lines of random runs that retire a host.
for seed in $(seq 1 20); do
  echo "hosts ann bo cy dee" > script
  "$PROGRAM" random --steps 300 --retire 1 --seed "$seed" | sed -n 's/^> //p' >> script
  "$PROGRAM" run script --seed "$seed"
done > scripted_runs
test "$(cksum < scripted_runs)" = "3170385532 624841"
