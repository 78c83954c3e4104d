#!/bin/sh
# Overwrites a map while the built program, $PROGRAM, compiles it. The program is stopped during
# each copy, so it never sees a map that's half-written.
set -eu

# Sends the labels from 100000 to $2 to port $1, with a comment of $3 bytes near the 128 KB mark.
map() {
  seq -f "%g forward $1" 100000 107699
  printf "#%$3s\n" x
  seq -f "%g forward $1" 107700 "$2"
}

# Runs a command while the compile is stopped, $delay seconds from now. It may have ended by then.
meanwhile() {
  sleep "$delay"
  kill -STOP $compile 2> /dev/null || true
  "$@"
  kill -CONT $compile 2> /dev/null || true
}

map 1 499999 5000 > old.map
map 2 500000 5000 > longer.map
for name in old longer; do "$PROGRAM" compile $name.map $name.table > out; done

for delay in $(seq 0 0.0005 0.012); do
  cp -p old.map live.map
  "$PROGRAM" compile live.map live.table > out &
  compile=$!
  meanwhile cp longer.map live.map
  wait $compile
  cmp -s live.table old.table || cmp -s live.table longer.table || {
    echo "a map that was overwritten after $delay s gave a mix"
    exit 1
  }
done
