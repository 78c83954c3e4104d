#!/bin/sh
# Runs a large map with every kind of line through the built program, $PROGRAM, which has the real
# vector instructions and cores. The map is read from a file, on one core, and from a pipe.
set -eu

# Multiplying by an odd number visits each of the 65,536 groups of four labels once.
awk 'BEGIN {
  for (i = 0; i < 65536; i++) {
    label = i * 40503 % 65536 * 4
    kind = i % 7
    action = kind == 0 ? "pop" : kind == 1 ? "drop" : kind == 2 ? "swap " (i * 16) : "forward " (i % 300)
    if (kind == 3) action = "forward " (i * 16001)
    is_range = i % 11 == 0
    gap = i % 13 == 0 ? " \t" : " "
    end = i % 5 == 0 ? "\r" : i % 17 == 0 ? " # a comment" : ""
    print (is_range ? label "-" (label + 1) : label) gap action end > "mixed.map"
    print label, action
    print label + 1, (is_range ? action : "drop")
  }
}' | sort -n > expected

cut -d ' ' -f 1 expected | xargs -n 32768 "$PROGRAM" lookup mixed.map | cmp expected -

"$PROGRAM" size mixed.map > out
grep -q '^map  *65,536 rules for 71,494 labels$' out
STET_CORES=1 "$PROGRAM" size mixed.map | cmp out -

mkfifo pipe.map
cat mixed.map > pipe.map &
"$PROGRAM" size pipe.map | cmp out -
