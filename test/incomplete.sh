#!/bin/sh
# Gives the built program, $PROGRAM, maps that were cut short, from pipes and from a large file.
set -eu
. "$(dirname "$0")/helpers.sh"

seq -f '%g forward 12' 100000 499999 > whole.map
cat whole.map | "$PROGRAM" compile /dev/stdin live.table > out
"$PROGRAM" diff live.table whole.map
cp live.table whole.table

expect_incomplete() {
  expect_refusal compile "$1" live.table
  grep -q "$1: .*incomplete" errors
  cmp live.table whole.table
}

# Each line has 18 bytes, so all but the first of these stop after `forward 1`.
for size in 0 16 3600016; do
  head -c $size whole.map > cut_$size.map
  expect_incomplete cut_$size.map
  cat cut_$size.map | expect_incomplete /dev/stdin
done
