#!/bin/sh
# Shops a whole day at the default effort, in optimized code with real vector instructions. The
# expected line is what bench/day.stet prints with the planner in tests/reference.
set -e
stet build bench/day.stet -o tmp/test-day
expected='Tally { items: 146346, totes: 15452, left_out: 399, refused: 1211, digest: 16355229806877356727 }'
printed=$(tmp/test-day)
if [ "$printed" != "$expected" ]; then
  echo "The day's plans have changed: $printed"
  exit 1
fi
