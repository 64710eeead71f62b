#!/bin/sh
# Compiles hard lists of each shape, in the built program, which checks its own time and memory.
set -e
stet build bench/stress/main.stet -o tmp/stress-test

status=0
for seed in 0 1 2 3; do
  for shape in pigeonholes alarms choices flags tiers few_kinds many_kinds hosts blobs keys; do
    timeout 30 tmp/stress-test $shape $seed || { echo "$shape $seed: too slow or large"; status=1; }
  done
done

exit $status
