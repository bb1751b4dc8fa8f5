#!/bin/sh
# Shops a whole day at the default effort, in optimized code with real vector instructions. The
# expected line is what the planner printed before it was tuned.
set -e
stet build bench/day.stet -o tmp/test-day
expected='Tally { items: 144350, totes: 15452, left_out: 2149, refused: 1601, digest: 1747519609621830809 }'
printed=$(tmp/test-day)
if [ "$printed" != "$expected" ]; then
  echo "The day's plans have changed: $printed"
  exit 1
fi
