#!/bin/sh
# Runs the largest map through the built program, $PROGRAM. It has a rule for every label, out of
# order, and no two of its pages are alike.
set -eu
. "$(dirname "$0")/helpers.sh"

labels=1048576

# Multiplying by an odd number visits each label once.
awk -v n=$labels 'BEGIN {
  for (i = 0; i < n; i++) { label = i * 40503 % n; print label, "swap", n - 1 - label }
}' > full.map

"$PROGRAM" size full.map > out
diff - out <<END
map           1,048,576 rules for 1,048,576 labels
top array     4,096 entries, 8,192 bytes
stored pages  4,096, of 256 actions each, 4,194,304 bytes
shared pages  0, used by 0 top entries
table size    4,202,496 bytes, 100.2% of a flat table
END

# Every label is looked up, in batches that fit on a command line.
batch=32768
for first in $(seq 0 $batch $((labels - 1))); do
  "$PROGRAM" lookup full.map $(seq "$first" $((first + batch - 1)))
done > answers
sort -n full.map | cmp - answers

expect_exit 1 lookup full.map $labels
echo "$labels rejected: not a 20-bit label" | diff - out

# The same goes for its table file, whose checksum is the one that gzip works out.
"$PROGRAM" compile full.map full.table > out
[ "$(wc -c < full.table)" = 4202516 ]
head -c -4 full.table | gzip -1 | tail -c 8 | head -c 4 > checksum
tail -c 4 full.table | cmp checksum -
seq 0 $((labels - 1)) | xargs -n $batch "$PROGRAM" lookup --table full.table | cmp answers -

# Its map changes nothing, and an empty map changes each label in a way of its own.
"$PROGRAM" diff full.table full.map > out
[ ! -s out ]
echo > empty.map
expect_exit 1 diff full.table empty.map
sed 's/$/ -> drop/' answers | cmp out -

# A file that's any longer is refused, without being read to its end.
echo >> full.table
for table in full.table /dev/zero; do
  expect_refusal lookup --table $table 0
  grep -q "$table: its length is wrong" errors
done

# Each page forwards one label to port 2, and the rest to port 1. There are 4,096 different ones,
# since the first label of each is swapped instead.
awk -v n=$labels 'BEGIN {
  for (i = 0; i < n; i++) print i, i % 256 == 0 ? "swap " i : i % 256 == 9 ? "forward 2" : "forward 1"
}' > ports.map
"$PROGRAM" compile ports.map ports.table > out
sed 's/forward 1$/forward 1073741823/' ports.map > moved.map
echo 'rerouted      1,040,384 labels from port 1 to port 1073741823' > wanted
"$PROGRAM" compile moved.map moved.table | tail -n 1 >> wanted
"$PROGRAM" reroute ports.table 1 1073741823 > out
diff wanted out
cmp ports.table moved.table
[ "$(wc -c < ports.table)" = 4202516 ]
