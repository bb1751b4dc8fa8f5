#!/bin/sh
# Gives real weights for a store's day and for a huge order, in optimized code.
set -e
stet build bench/weighing.stet -o tmp/test-weighing
tmp/test-weighing
