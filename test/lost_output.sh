#!/bin/sh
# Runs the built program, $PROGRAM, with an output that can't be written, and with a slow reader.
set -eu
. "$(dirname "$0")/helpers.sh"

echo '16 pop' > one.map
echo > empty.map

expect_lost() {
  expect_exit_printing 101 "$@" > /dev/full
  [ "$(wc -l < errors)" = 1 ]
}

expect_lost size one.map
expect_lost compile one.map one.table
expect_lost lookup --table one.table 16 1048576
expect_lost diff one.table empty.map
expect_lost lookup one.map 16
expect_lost lookup one.map 16 1048576
expect_lost lookup one.map 1048576 $(seq 30000)

# The reroute is made all the same, so the second has nothing to change.
echo '16 forward 1' > port.map
"$PROGRAM" compile port.map port.table > out
expect_lost reroute port.table 1 2
[ "$("$PROGRAM" lookup --table port.table 16)" = '16 forward 2' ]
expect_lost reroute port.table 1 2

# These answers are more than a pipe holds. Waiting for the reader loses none of them.
{
  expect_exit_printing 1 lookup one.map 1048576 $(seq 30000)
  echo passed  # A failure inside a pipeline wouldn't end the script.
} | { sleep 3; cat; } > out
[ "$(wc -l < out)" = 30002 ]
[ "$(tail -n 1 out)" = passed ]
