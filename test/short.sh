#!/bin/sh
# Packs store orders and huge ones for carts that are too small, in optimized code.
set -e
stet build bench/short.stet -o tmp/test-short
tmp/test-short
