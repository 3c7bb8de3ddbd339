#!/bin/sh
# Checks that the time that $PROGRAM takes grows no faster than its input. Each command here needs
# about a second at most, but would need minutes if its time grew with the square.
set -eu
ulimit -t 30

repeat() { awk -v count="$1" -v words="$2" 'BEGIN { while (count-- > 0) printf "%s", words }'; }

# One very long sequence.
{
  printf 'layout long\nkey D01 dead:^\nkey D02 a\nkey D03 b\nrequire x\n'
  echo "sequence dead:^$(repeat 500000 ' a') -> x"
} > long.layout
"$PROGRAM" compile long.layout -o long.klay
test "$("$PROGRAM" ways long.klay | cut -f 2 | "$PROGRAM" replay long.klay)" = x
