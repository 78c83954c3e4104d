#!/bin/sh
# Overwrites a map while the built program, $PROGRAM, compiles it. The program is stopped during
# each copy, so it never sees a map that's half-written.
set -eu

# Sends the labels from 100000 to $2 to port $1, with a comment of $3 bytes near the 128 KB mark.
map() {
  seq -f "%g forward $1" 100000 107699
  printf "#%$3s\n" x
  seq -f "%g forward $1" 107700 "$2"
}

# After $1 seconds, stops the compile and copies $2 over its map, with the time that $2 has.
overwrite() {
  sleep "$1"
  kill -STOP $compile 2> /dev/null || true  # It may have ended.
  cp -p "$2.map" live.map
  kill -CONT $compile 2> /dev/null || true
}

is_table_of_one() {
  for name in "$@"; do
    if cmp -s live.table "$name.table"; then return 0; fi
  done
  return 1
}

# With the short comment the map is read in pieces, and with the long one it's read whole.
code=0
for comment in 10 5000; do
  map 1 499999 $comment > old.map
  map 2 500000 $comment > longer.map
  map 3 499999 $comment > as_long.map
  map 4 499998 $comment > shorter.map
  for name in old longer as_long shorter; do "$PROGRAM" compile $name.map $name.table > out; done

  for copies in longer as_long shorter 'as_long longer' 'as_long old'; do
    for delay in $(seq 0 0.0005 0.006); do
      cp -p old.map live.map
      sleep 0.02  # Within a tick of the disk's clock, a change might not show (see NOTES.md).
      "$PROGRAM" compile live.map live.table > out &
      compile=$!
      for copy in $copies; do overwrite "$delay" "$copy"; done
      wait $compile
      is_table_of_one old $copies || {
        echo "with a comment of $comment bytes, copying $copies gave a mix"
        code=1
        break
      }
    done
  done
done

exit $code
