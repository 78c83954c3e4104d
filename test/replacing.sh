#!/bin/sh
# Has the built program, $PROGRAM, compile to and reroute what isn't a plain file of its own.
set -eu
. "$(dirname "$0")/helpers.sh"

echo '16 pop' > one.map
echo '17 pop' > other.map
"$PROGRAM" compile one.map one.table > out
"$PROGRAM" compile other.map other.table > out
cp one.table live.table

mkdir folder
mkfifo pipe
ln -s one.map map.link
ln -s nothing dangling.link
for path in folder pipe map.link dangling.link /dev/null missing/new.table missing/ missing/.; do
  expect_refusal compile other.map $path
  grep -qF $path errors
done

[ -d folder ]
[ -p pipe ]
[ ! -e nothing ]
[ ! -e missing ]
[ "$(cat map.link)" = '16 pop' ]

# A new table has the mode of any new file, and one that's replaced keeps its own.
(umask 002; "$PROGRAM" compile one.map modes.table > out)
[ "$(stat -c %a modes.table)" = 664 ]
chmod 640 modes.table
"$PROGRAM" compile other.map modes.table > out
[ "$(stat -c %a modes.table)" = 640 ]

# This name could only be written in place.
expect_refusal compile other.map /dev/fd/3 3<> live.table
grep -qF /dev/fd/3 errors
cmp live.table one.table

# A link stays a link, and a router that has the old table open still reads all of that one.
ln -s live.table table.link
exec 3< live.table
"$PROGRAM" compile other.map table.link > out
[ -L table.link ]
cmp live.table other.table
cmp one.table - <&3

# The same goes for a reroute.
echo '16 forward 1' > port.map
echo '16 forward 2' > moved.map
"$PROGRAM" compile port.map port.table > out
"$PROGRAM" compile moved.map moved.table > out
cp port.table live.table

for path in folder map.link dangling.link /dev/null /dev/zero /dev/fd/3; do
  expect_refusal reroute $path 1 2 3<> live.table
done

cat port.table | expect_refusal reroute /dev/stdin 1 2
[ ! -e nothing ]
cmp live.table port.table

# With no label to change, it isn't even replaced by the same bytes.
before=$(stat -c '%i %y' live.table)
expect_exit 1 reroute live.table 1 1
expect_exit 1 reroute live.table 3 1
[ "$(stat -c '%i %y' live.table)" = "$before" ]

exec 3< live.table
expect_exit 0 reroute table.link 1 2
[ -L table.link ]
cmp live.table moved.table
cmp port.table - <&3

# A port isn't taken for the folder of that name, which a link then couldn't lead out of.
mkdir 2
ln -s ../live.table 2/table.link
expect_exit 0 reroute 2/table.link 2 1
cmp live.table port.table
