#!/bin/sh
# Shops a whole day at the default effort, in optimized code with real vector instructions. The
# expected line is what bench/day.stet prints with the planner in tests/reference.
set -e
stet build bench/day.stet -o tmp/test-day
expected='Tally { items: 146345, totes: 15452, left_out: 426, refused: 1188, digest: 14699202699142945599 }'
printed=$(tmp/test-day)
if [ "$printed" != "$expected" ]; then
  echo "The day's plans have changed: $printed"
  exit 1
fi
