#!/bin/sh
# Runs the built program, $PROGRAM, in an empty folder.
set -eu

printf '%s\n' '0-1.2 Ann: Hello' > typing
"$PROGRAM" encode typing > call
test "$(wc -l < call)" = 8
test "$(grep -c '"key":"H"' call)" = 3

test "$("$PROGRAM" decode call | sed -n 2p)" = '  Hello'
test "$(sed 3,4d call | "$PROGRAM" decode | sed -n 2p)" = '  Hello'
test "$(sed 3,5d call | "$PROGRAM" decode - | sed -n 2p)" = '  H[text lost]llo'

# README.md's way to join two recordings, of which the first is cut short in the middle of a line.
sed 3,5d call > first.call
sed 5,8d call > second.call
printf '{"speaker' >> first.call
code=0
awk 'NR == 1 || FNR > 1' first.call second.call | "$PROGRAM" decode > joined 2> err || code=$?
test "$code" = 1
"$PROGRAM" decode call | cmp - joined

# README.md's way to retype a damaged header.
sed '1s/speakers/spea/' call > damaged.call
code=0
"$PROGRAM" decode damaged.call 2> err || code=$?
test "$code" = 2
{ echo '{"speakers":["Ann"]}'; sed 1d damaged.call; } | "$PROGRAM" decode > retyped
"$PROGRAM" decode call | cmp - retyped

# A transcript that couldn't be saved mustn't look like a success.
code=0
"$PROGRAM" decode call > /dev/full 2> err || code=$?
test "$code" = 3
grep -q 'the output is incomplete' err

# Nor must a call that couldn't be saved.
code=0
"$PROGRAM" encode typing > /dev/full 2> err || code=$?
test "$code" = 3
grep -q 'the output is incomplete' err
