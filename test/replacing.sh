#!/bin/sh
# Has the built program, $PROGRAM, compile to places that aren't plain files of its own.
set -eu

echo '16 pop' > one.map
echo '17 pop' > other.map
"$PROGRAM" compile one.map one.table > out
"$PROGRAM" compile other.map other.table > out
cp one.table live.table

expect_refused() {
  code=0
  "$PROGRAM" compile other.map "$1" > out 2> errors || code=$?
  [ $code = 2 ] || { echo "compiling to $1 exited with $code"; exit 1; }
  [ ! -s out ]
  grep -qF "$1" errors
}

mkdir folder
mkfifo pipe
ln -s one.map map.link
ln -s nothing dangling.link
for path in folder pipe map.link dangling.link /dev/null missing/new.table; do
  expect_refused $path
done

[ -d folder ]
[ -p pipe ]
[ ! -e nothing ]
[ "$(cat map.link)" = '16 pop' ]

# This name could only be written in place.
expect_refused /dev/fd/3 3<> live.table
cmp live.table one.table

# A link stays a link, and a router that has the old table open still reads all of that one.
ln -s live.table table.link
exec 3< live.table
"$PROGRAM" compile other.map table.link > out
[ -L table.link ]
cmp live.table other.table
cmp one.table - <&3
