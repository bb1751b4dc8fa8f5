#!/bin/sh
# Reads the optimized machine code, to see that the fit test has no branches: by itself, and in each
# processor's copy of the search's vector loops.
set -e
if [ "$(uname -m)" != x86_64 ]; then
  echo "It only reads x86-64 machine code." > "$SKIP_FILE"
  exit 0
fi

alone=$(stet asm fit_alone test/probe/fit_alone.stet -v)
if ! echo "$alone" | grep -Eq '^ +ret\b' || echo "$alone" | grep -Eq '^ +(L[0-9]+: )?(j[a-z]+|call) '; then
  echo "Room.fits isn't straight-line code:"
  echo "$alone"
  exit 1
fi

stet build bench/day.stet -o tmp/test-branches

# Prints the most branches in any of the function's loops that start with the text, counting the
# loops inside it. `stet asm` doesn't count a loop's own jump back, or a guard. Prints "no loop" if
# some copy of the function has none.
most_branches() {
  stet asm "$1" tmp/test-branches -v | awk -v start="$2" '
    BEGIN { depth = -1 }
    NF == 0 { next }
    { indent = match($0, /[^ ]/) - 1 }
    indent <= depth { depth = -1 }
    indent == 0 && / copy$/ { copies++ }
    depth < 0 && $1 ~ /\.stet:[0-9]+$/ && index($0, $1 "  " start) {
      depth = indent
      count = 0
      if (!(copies in has_loop)) { has_loop[copies] = 1; found++ }
    }
    depth >= 0 && $1 == "-" && $3 ~ /^branch/ { count += $2; if (count > most) most = count }
    END { print (copies > 0 && found == copies) ? most + 0 : "no loop" }'
}

expect_branches() {
  most=$(most_branches "$1" "$2")
  if [ "$most" != "$3" ]; then
    echo "Expected $3 branches in $1's loop \`$2\`, but found: $most"
    exit 1
  fi
}

# The one branch skips the rows of a rack that has none. Finding it also shows that the listing is
# still being read correctly.
expect_branches Racks.survey 'for edit rack in' 1
expect_branches Racks.survey 'for height, row in' 0
expect_branches Puzzle.can_fill 'for row in' 0
