#!/bin/sh
# Runs the built program, $PROGRAM, in an empty folder.
set -eu

printf '%s\n' '0-1.2 Ann: Hello' > typing
"$PROGRAM" encode typing > call
test "$(wc -l < call)" = 8
test "$(grep -c '"key":"H"' call)" = 3
