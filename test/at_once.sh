#!/bin/sh
# Runs many copies of the built program, $PROGRAM, on one table file at once.
set -eu

# Each of the ports 1 to 16 has a label, whose number is the same.
seq 16 | awk '{ print $1, "forward", $1 }' > old.map
seq 16 | awk '{ print $1, "forward", $1 + 100 }' > rerouted.map
echo '17 pop' > other.map

start_reroutes() {
  for port in $(seq 16); do
    "$PROGRAM" reroute live.table "$port" $((port + 100)) > "out.$port" 2>> errors &
  done
}

for round in $(seq 10); do
  # No reroute is lost.
  "$PROGRAM" compile old.map live.table > out
  start_reroutes
  wait
  "$PROGRAM" diff live.table rerouted.map
  [ "$(cat out.* | grep -c '^rerouted      1 label ')" = 16 ]

  # None brings back the table that a compile has replaced.
  "$PROGRAM" compile old.map live.table > out
  start_reroutes
  "$PROGRAM" compile other.map live.table > out
  wait
  "$PROGRAM" diff live.table other.map
  [ ! -s errors ]
done
