#!/bin/sh
# A call of about a million keystrokes and 70 hours, far longer than any real one.
set -eu

awk 'BEGIN {
  for (i = 0; i < 25000; i++)
    printf "%d-%d P%d: Line %d of a very long calk\\bl, ok.\\n\n", i * 10, i * 10 + 9, i % 3, i
}' > typing
awk 'BEGIN { for (i = 0; i < 25000; i++) printf "  Line %d of a very long call, ok.\n", i }' > expected

"$PROGRAM" encode typing | "$PROGRAM" decode > whole
grep '^  ' whole | cmp - expected

# Two of every three of each speaker's packets are lost, which the copies just cover.
"$PROGRAM" encode typing | awk -F '"' 'NR == 1 || sent[$4]++ % 3 == 0' | "$PROGRAM" decode > repaired
cmp whole repaired
