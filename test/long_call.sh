#!/bin/sh
# A call of about a million keystrokes and 70 hours, far longer than any real one.
set -eu

awk 'BEGIN {
  for (i = 0; i < 25000; i++)
    printf "%d-%d P%d: Line %d of a very long calk\\bl, ok.\\n\n", i * 10, i * 10 + 9, i % 3, i
}' > typing
awk 'BEGIN { for (i = 0; i < 25000; i++) printf "  Line %d of a very long call, ok.\n", i }' > expected

"$PROGRAM" encode typing | "$PROGRAM" decode > whole
grep '^  ' whole | cmp - expected

# Two of every three of each speaker's packets are lost, which the copies just cover.
"$PROGRAM" encode typing | awk -F '"' 'NR == 1 || sent[$4]++ % 3 == 0' | "$PROGRAM" decode > repaired
cmp whole repaired

# A million keystrokes in turns of two, among so many people that each pause spans 100,000 keys.
awk 'BEGIN { for (i = 0; i < 500000; i++) printf "%d P%d: ok\n", i, i % 50000 }' > typing
awk 'BEGIN { for (i = 0; i < 500000; i++) printf "P%d\n", i % 50000 }' > expected
"$PROGRAM" encode typing | "$PROGRAM" decode | awk '/^P/ { print $1 }' | cmp - expected
