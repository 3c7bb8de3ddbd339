#!/bin/sh
# Runs each command of the built program, $PROGRAM, on far more than any real layout has.
set -eu

# This many characters, from U+10000 up, are each required, paired and typed by a sequence.
count=${1:-100000}
awk -v count="$count" 'BEGIN {
  print "layout large"
  print "key space dead:^"
  for (key = 0; key < 8; key++) {
    printf "key D%02d U+%X U+%X U+%X U+%X\n", key + 1, 64 + 4 * key, 65 + 4 * key, 66 + 4 * key, 67 + 4 * key
  }
  for (n = 0; n < count; n++) {
    printf "require U+%X\nsequence dead:^", 65536 + n
    for (place = 1; place <= 32768; place *= 32) printf " U+%X", 64 + int(n / place) % 32
    printf " -> U+%X\n", 65536 + n
    if (n % 2 == 1) printf "pair U+%X U+%X\n", 65535 + n, 65536 + n
  }
}' > large.layout
"$PROGRAM" compile large.layout -o large.klay

"$PROGRAM" ways large.klay | cut -f 2 > keystrokes
"$PROGRAM" replay large.klay < keystrokes > typed
test "$(LC_ALL=C sort -u typed | wc -l)" -eq "$count"
test "$(wc -c < typed)" -eq $((count * 5))

# As a lesson, each has the same keystrokes. With no keys but the accent, each is named.
"$PROGRAM" lesson large.klay typed | cmp - keystrokes
"$PROGRAM" lesson large.klay typed --quick | cmp - keystrokes
code=0
"$PROGRAM" lesson large.klay typed --only space 2> err || code=$?
test "$code" = 1
test "$(grep -c "can't yet type" err)" -eq "$count"

"$PROGRAM" decompile large.klay > flat.layout
"$PROGRAM" compile flat.layout -o again.klay
cmp large.klay again.klay

# A key is inherited through 200,000 generations.
awk 'BEGIN {
  print "layout l0\nkey D01 ı"
  for (n = 1; n <= 200000; n++) printf "layout l%d extends l%d\n", n, n - 1
}' > deep.layout
"$PROGRAM" compile deep.layout -o deep.klay
test "$("$PROGRAM" replay deep.klay D01)" = "ı"
