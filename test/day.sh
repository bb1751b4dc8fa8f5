#!/bin/sh
# Shops a whole day at the default effort, in optimized code with real vector instructions. The
# expected line is what bench/day.stet prints with the planner in tests/reference.
set -e
stet build bench/day.stet -o tmp/test-day
expected='Tally { items: 144351, totes: 15452, left_out: 2146, refused: 1604, digest: 8339786603057126891 }'
printed=$(tmp/test-day)
if [ "$printed" != "$expected" ]; then
  echo "The day's plans have changed: $printed"
  exit 1
fi
