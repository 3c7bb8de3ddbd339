#!/bin/sh
# Checks that the time that $PROGRAM takes grows no faster than its input. Each command here needs
# about a second at most, but would need minutes if its time grew with the square.
set -eu
ulimit -t 30

repeat() { awk -v count="$1" -v words="$2" 'BEGIN { while (count-- > 0) printf "%s", words }'; }

# One very long sequence.
{
  printf 'layout long\nkey D01 dead:^\nkey D02 a\nkey D03 b\nrequire x\n'
  echo "sequence dead:^$(repeat 500000 ' a') -> x"
} > long.layout
"$PROGRAM" compile long.layout -o long.klay
test "$("$PROGRAM" ways long.klay | cut -f 2 | "$PROGRAM" replay long.klay)" = x

# It's given up just before its end, so all that was waiting is typed as it looks.
echo "D01$(repeat 499999 ' D02') D03" | "$PROGRAM" replay long.klay > typed
echo "^$(repeat 499999 a)b" | cmp - typed

# Several sequences that differ only at the end.
{
  printf 'layout alike extends long\nrequire y z\n'
  echo "sequence dead:^$(repeat 499999 ' a') b -> y"
  echo "sequence dead:^$(repeat 499999 ' a') dead:^ -> z"
} > alike.layout
"$PROGRAM" compile long.layout alike.layout -o alike.klay
test "$("$PROGRAM" ways alike.klay | cut -f 2 | "$PROGRAM" replay alike.klay | tr -d '\n')" = xyz

# A sequence that needs caps lock at every key.
{
  printf 'layout caps\nkey D01 dead:^\nkey D02 i\npair i İ\nrequire x\n'
  echo "sequence dead:^$(repeat 250000 ' i İ') -> x"
} > caps.layout
"$PROGRAM" compile caps.layout -o caps.klay
"$PROGRAM" decompile caps.klay > flat.layout
"$PROGRAM" compile flat.layout -o again.klay
cmp caps.klay again.klay

# A long name, a long comment and a long line of letters.
{
  echo "layout $(repeat 500000 ü) // $(repeat 500000 '// ')"
  printf 'key D01 dead:^\nkey D02 a\nsequence dead:^ a -> â\n'
  echo "require$(repeat 500000 ' â')"
} > wide.layout
"$PROGRAM" compile wide.layout -o wide.klay

# A long line of accents that fit, and that don't.
repeat 500000 'D01 D01 D02 ' | "$PROGRAM" replay wide.klay > typed
echo "$(repeat 500000 '^â')" | cmp - typed

# A lesson on one line, in which shift and caps lock tie to the very end.
"$PROGRAM" compile "$(dirname "$0")"/../layouts/*.layout --layout turkish-q -o q.klay
echo "$(repeat 250000 'AB cd KÂR, ')" > book
"$PROGRAM" lesson q.klay book | "$PROGRAM" replay q.klay | cmp - book
test "$("$PROGRAM" lesson q.klay book --steps | wc -l)" -eq 2750001

# A quick lesson on one line, in which half of the accents need their space bar.
echo "$(repeat 250000 'x^2 2^a ^^ ')" > drill
"$PROGRAM" lesson q.klay drill --quick | "$PROGRAM" replay q.klay | cmp - drill
test "$("$PROGRAM" lesson q.klay drill --quick --steps | grep -c 'E03 space')" -eq 500000

# Only the end of a very long sequence shows whether an accent needs its space bar.
printf 'layout lone extends long\nkey space U+0020\nsequence dead:^ U+0020 -> ^\n' > lone.layout
"$PROGRAM" compile long.layout lone.layout -o lone.klay
echo "^$(repeat 499999 a)b^$(repeat 500000 a)" | "$PROGRAM" lesson lone.klay --quick > keystrokes
echo "D01$(repeat 499999 ' D02') D03 D01 space$(repeat 500000 ' D02')" | cmp - keystrokes

# A lesson with very long sequences, and one in which very many sequences give the same letter.
test "$(echo xyz | "$PROGRAM" lesson alike.klay | "$PROGRAM" replay alike.klay)" = xyz
test "$(echo xİx | "$PROGRAM" lesson caps.klay | "$PROGRAM" replay caps.klay)" = xİx
awk 'BEGIN {
  print "layout many\nkey D01 dead:^\nkey D02 0 1"
  for (n = 0; n < 32768; n++) {
    printf "sequence dead:^"
    for (place = 1; place < 32768; place *= 2) printf " %d", int(n / place) % 2
    print " -> x"
  }
}' > many.layout
"$PROGRAM" compile many.layout -o many.klay
test "$(repeat 100000 'x\n' | "$PROGRAM" lesson many.klay | uniq)" = "D01$(repeat 15 ' D02')"

# Each of very many sequences lacks its twin, and so does a very long one, which is named in full.
{
  printf 'layout twinless\nkey D01 i İ ı I\npair i İ\npair ı I\nrequire ı\n'
  awk 'BEGIN { for (n = 0; n < 200000; n++) printf "sequence dead:^ i U+%X -> x\n", 65536 + n }'
  echo "sequence dead:^$(repeat 250000 ' I') -> x"
} > twinless.layout
"$PROGRAM" compile twinless.layout -o twinless.klay 2> err
test "$(grep -c 'but none for' err)" -eq 200001
test "$(tail -n 1 err | cut -d '`' -f 4)" = "dead:^$(repeat 250000 ' ı')"

# A letter under a very tall pile of accents.
code=0
echo "a$(repeat 500000 "$(printf '\314\202\314\261')")" | "$PROGRAM" lesson q.klay 2> err || code=$?
test "$code" = 1
test "$(cat err)" = "line 1, column 2: can't type U+0331, 500000 in all
line 1, column 3: can't type U+0302, 499999 in all"
