#!/bin/sh
# Shops a whole day at the default effort, in optimized code with real vector instructions. The
# expected line is what bench/day.stet prints with the planner in tests/reference.
set -e
stet build bench/day.stet -o tmp/test-day
expected='Tally { items: 144351, totes: 15452, left_out: 2147, refused: 1603, digest: 14357289811885941879 }'
printed=$(tmp/test-day)
if [ "$printed" != "$expected" ]; then
  echo "The day's plans have changed: $printed"
  exit 1
fi
