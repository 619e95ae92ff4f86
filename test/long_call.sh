#!/bin/sh
# A call of about a million keystrokes and 70 hours, far longer than any real one.
set -eu

awk 'BEGIN {
  for (i = 0; i < 25000; i++)
    printf "%d-%d P%d: Line %d of a very long calk\\bl, ok.\\n\n", i * 10, i * 10 + 9, i % 3, i
}' > typing
awk 'BEGIN { for (i = 0; i < 25000; i++) printf "  Line %d of a very long call, ok.\n", i }' > expected

"$PROGRAM" encode typing | "$PROGRAM" decode > whole
grep '^  ' whole | cmp - expected

# Two of every three of each speaker's packets are lost, which the copies just cover.
"$PROGRAM" encode typing | awk -F '"' 'NR == 1 || sent[$4]++ % 3 == 0' | "$PROGRAM" decode > repaired
cmp whole repaired

# The first 18,000 lines take 50 hours.
"$PROGRAM" encode typing | "$PROGRAM" decode --until 49:59:59 > part
{ printf 'The call until 49:59:59\n\n'; sed '/^  Line 17999 /q' whole; } | cmp - part

# A million keystrokes in turns of two, among so many people that each pause spans 100,000 keys.
awk 'BEGIN { for (i = 0; i < 500000; i++) printf "%d P%d: ok\n", i, i % 50000 }' > typing
awk 'BEGIN { for (i = 0; i < 500000; i++) printf "P%d\n", i % 50000 }' > expected
"$PROGRAM" encode typing | "$PROGRAM" decode | awk '/^P/ { print $1 }' | cmp - expected

# A million keystrokes, in which the start of each turn is lost, and so is marked in the last one too.
awk 'BEGIN {
  for (i = 0; i < 250000; i++) printf "%d P%d: x\n%d P%d: ok\\n\n", i * 3, i % 2, i * 3 + 1, i % 2
}' > typing
awk 'BEGIN {
  for (i = 0; i < 250000; i++) print (i < 249998 ? "  [text lost]ok\n  [text lost]" : "  [text lost]ok")
}' > expected
"$PROGRAM" encode --copies 0 typing | grep -v '"x"' | "$PROGRAM" decode | grep '^  \[' | cmp - expected

# A million keystrokes with no Enter, in which every other turn changes the one before it.
awk 'BEGIN {
  for (i = 0; i < 250000; i++) printf "%d P%d: %s\n", i * 3, i % 2, i % 4 < 2 ? "At 3 " : "\\b\\b4"
}' > typing
awk 'BEGIN { for (i = 0; i < 125000; i++) print "  Was: At 3\n  Now: At 4" }' > expected
"$PROGRAM" encode typing | "$PROGRAM" decode --changes | grep -E '^  (Was|Now): ' | cmp - expected

# Two very long lines, whose last letters are retyped after each of 250,000 replies.
awk 'BEGIN {
  for (i = 0; i < 50000; i++) printf "%d P%d: abcdefghij\n", i / 100, i % 2
  for (i = 0; i < 250000; i++) printf "%d P%d: \\bj\n", 1000 + i * 3, i % 2
}' | "$PROGRAM" encode > call
"$PROGRAM" decode call > expected
"$PROGRAM" decode --changes call | cmp - expected
