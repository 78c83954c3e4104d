#!/bin/sh
# Benchmarks a map of 50,000 rules with the built program, $PROGRAM, on the real clock.
set -eu

awk 'BEGIN { for (i = 0; i < 50000; i++) print i * 20, "forward", i % 4 }' > sparse.map
"$PROGRAM" bench sparse.map > out
cat out

# The table is usually 20 times as fast or more, so even a busy machine won't reverse the order.
for stream in uniform clustered mostly-unmapped; do
  awk -v stream="$stream" '$1 == stream && 0 < $3 && $3 < $5 { ok = 1 } END { exit !ok }' out
done
