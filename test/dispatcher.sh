#!/bin/sh
# Runs the whole dispatcher as it's built, with and without AVX-512, since other tests run vector
# code a lane at a time. The first three sums are those that the package gave before it was tuned.
set -e
expected='messages: 1 dead cases, and a sum of 7072623012
frames: 162 dead cases, and a sum of 6218132071
orders: 75 dead cases, and a sum of 4627691592
packets: 162 dead cases, and a sum of 6229851003'

for flag in '' --no-avx512; do
  stet build bench/dispatcher/main.stet $flag -o tmp/dispatcher-test
  found=$(tmp/dispatcher-test)
  echo "$found"
  [ "$found" = "$expected" ]
done
