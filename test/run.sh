#!/bin/sh
# Runs the built program, $PROGRAM, on real files. It starts in an empty folder.
set -eu

layouts=$(dirname "$0")/../layouts

"$PROGRAM" compile "$layouts"/*.layout --layout turkish-q -o q.klay
test -s q.klay

printf 'layout broken extends turkish-q\nkey D08 i İ\n' > broken.layout
code=0
"$PROGRAM" compile "$layouts"/*.layout broken.layout --layout broken -o broken.klay 2> err || code=$?
test "$code" = 1
test "$(cat err)" = "keylay: layout broken can't type ı I"
test ! -e broken.klay

test "$("$PROGRAM" replay q.klay caps C11 C02 D05 C01 B06 B05 D07 C09 space D08)" = "İSTANBUL I"
test "$("$PROGRAM" ways q.klay | cut -f 2 | "$PROGRAM" replay q.klay | tail -n 6 | tr -d '\n')" = "âîûÂÎÛ"

"$PROGRAM" decompile q.klay > flat.layout
"$PROGRAM" compile flat.layout -o again.klay
cmp q.klay again.klay

compile_to() {
  code=0
  "$PROGRAM" compile flat.layout -o "$1" 2> err || code=$?
  echo "$code $(cat err)"
}

# A link is judged by the file that it leads to.
ln -s linked link
test "$(compile_to link)" = "0 "
test "$(compile_to link)" = "0 "
cmp q.klay linked
cp broken.layout linked
test "$(compile_to link)" = "2 keylay: link isn't a compiled table"
cmp broken.layout linked

# A folder, a pipe or a device isn't read.
mkdir folder
mkfifo pipe
test "$(compile_to folder)" = "3 keylay: folder: it's a folder"
test "$(compile_to pipe)" = "3 keylay: pipe: it's a pipe, a socket or a device that can't be used here"
test "$(compile_to /dev/null)" = "0 "
"$PROGRAM" compile flat.layout -o /dev/stdout | cmp - q.klay
"$PROGRAM" compile flat.layout -o /dev/stdout > redirected
cmp q.klay redirected
