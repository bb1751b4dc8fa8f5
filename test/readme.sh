#!/bin/sh
# Runs README.md's examples, and compares what they print with what it shows.
set -e
block() {
  sed -n "/^## $1/,/^## /p" README.md | sed -n '/^```'"$2"'$/,/^```$/p' | grep -v '^```'
}

mkdir -p tmp/readme
for section in 'Planning and shopping' 'Real weights' 'Several orders'; do
  # Inside the package, its name has no scope.
  block "$section" stet | sed 's|grocery/totes|totes|' > tmp/readme/main.stet
  stet build tmp/readme/main.stet --dev -o tmp/readme/main
  tmp/readme/main > tmp/readme/printed
  block "$section" text | diff - tmp/readme/printed
done
