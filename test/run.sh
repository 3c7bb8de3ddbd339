#!/bin/sh
# Runs the built program, $PROGRAM, on real files. It starts in an empty folder.
set -eu

layouts=$(dirname "$0")/../layouts

"$PROGRAM" compile "$layouts"/*.layout --layout turkish-q -o q.klay
test -s q.klay

printf 'layout broken extends turkish-q\nkey D08 i İ\n' > broken.layout
code=0
"$PROGRAM" compile "$layouts"/*.layout broken.layout --layout broken -o broken.klay 2> err || code=$?
test "$code" = 1
test "$(cat err)" = "keylay: layout broken can't type ı I"
test ! -e broken.klay
