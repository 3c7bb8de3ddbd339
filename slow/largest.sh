#!/bin/sh
# Runs test/large.sh on every character from U+10000 up, which takes about a minute.
# Run it in an empty folder, with the built program's path in PROGRAM.
set -eu

sh "$(dirname "$0")/../test/large.sh" 1048576
