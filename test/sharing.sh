#!/bin/sh
# Loads 2,000 orders onto one cart and shops it, in optimized code.
set -e
stet build bench/sharing.stet -o tmp/test-sharing
tmp/test-sharing
