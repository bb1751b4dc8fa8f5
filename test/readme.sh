#!/bin/sh
# Runs README.md's example of a shared cart, and compares what it prints with what's shown there.
set -e
block() {
  sed -n '/^## Several orders/,/^## How/p' README.md | sed -n '/^```'"$1"'$/,/^```$/p' | grep -v '^```'
}

# Inside the package, its name has no scope.
mkdir -p tmp/readme
block stet | sed 's|grocery/totes|totes|' > tmp/readme/main.stet
stet build tmp/readme/main.stet --dev -o tmp/readme/main
tmp/readme/main > tmp/readme/printed
block text | diff - tmp/readme/printed
