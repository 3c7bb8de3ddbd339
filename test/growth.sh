#!/bin/sh
# Checks that the time that $PROGRAM takes grows no faster than its input. Each command here needs
# about a second at most, but would need minutes if its time grew with the square.
set -eu
ulimit -t 30

repeat() { awk -v count="$1" -v words="$2" 'BEGIN { while (count-- > 0) printf "%s", words }'; }

# One very long sequence.
{
  printf 'layout long\nkey D01 dead:^\nkey D02 a\nkey D03 b\nrequire x\n'
  echo "sequence dead:^$(repeat 500000 ' a') -> x"
} > long.layout
"$PROGRAM" compile long.layout -o long.klay
test "$("$PROGRAM" ways long.klay | cut -f 2 | "$PROGRAM" replay long.klay)" = x

# It's given up just before its end, so all that was waiting is typed as it looks.
echo "D01$(repeat 499999 ' D02') D03" | "$PROGRAM" replay long.klay > typed
echo "^$(repeat 499999 a)b" | cmp - typed

# Several sequences that differ only at the end.
{
  printf 'layout alike extends long\nrequire y z\n'
  echo "sequence dead:^$(repeat 499999 ' a') b -> y"
  echo "sequence dead:^$(repeat 499999 ' a') dead:^ -> z"
} > alike.layout
"$PROGRAM" compile long.layout alike.layout -o alike.klay
test "$("$PROGRAM" ways alike.klay | cut -f 2 | "$PROGRAM" replay alike.klay | tr -d '\n')" = xyz

# A sequence that needs caps lock at every key.
{
  printf 'layout caps\nkey D01 dead:^\nkey D02 i\npair i İ\nrequire x\n'
  echo "sequence dead:^$(repeat 250000 ' i İ') -> x"
} > caps.layout
"$PROGRAM" compile caps.layout -o caps.klay
"$PROGRAM" decompile caps.klay > flat.layout
"$PROGRAM" compile flat.layout -o again.klay
cmp caps.klay again.klay

# A long name, a long comment and a long line of letters.
{
  echo "layout $(repeat 500000 ü) // $(repeat 500000 '// ')"
  printf 'key D01 dead:^\nkey D02 a\nsequence dead:^ a -> â\n'
  echo "require$(repeat 500000 ' â')"
} > wide.layout
"$PROGRAM" compile wide.layout -o wide.klay

# A long line of accents that fit, and that don't.
repeat 500000 'D01 D01 D02 ' | "$PROGRAM" replay wide.klay > typed
echo "$(repeat 500000 '^â')" | cmp - typed
