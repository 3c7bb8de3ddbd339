#!/bin/sh
# Runs the built program, $PROGRAM, on real files. It starts in an empty folder.
set -eu

layouts=$(dirname "$0")/../layouts

"$PROGRAM" compile "$layouts"/*.layout --layout turkish-q -o q.klay
test -s q.klay

printf 'layout broken extends turkish-q\nkey D08 i İ\n' > broken.layout
code=0
"$PROGRAM" compile "$layouts"/*.layout broken.layout --layout broken -o broken.klay 2> err || code=$?
test "$code" = 1
test "$(cat err)" = "keylay: layout broken can't type ı I"
test ! -e broken.klay

test "$("$PROGRAM" replay q.klay caps C11 C02 D05 C01 B06 B05 D07 C09 space D08)" = "İSTANBUL I"
test "$("$PROGRAM" ways q.klay | cut -f 2 | "$PROGRAM" replay q.klay | tail -n 6 | tr -d '\n')" = "âîûÂÎÛ"

"$PROGRAM" decompile q.klay > flat.layout
"$PROGRAM" compile flat.layout -o again.klay
cmp q.klay again.klay
