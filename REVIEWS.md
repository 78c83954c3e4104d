# Reviews

## 2027-01-07, of dac15ec
One bug, which needs three commands on one table at once.

### What I tried
- About 940 random maps against a separate model in Python, with up to 150,000 rules, odd spacing, comments and CR LF, from files and pipes, on 1, 2 and 4 cores. Every table file, page count, `lookup`, `diff` and `reroute` matched. Bad lines, and table files that were cut short or had a bit flipped, were refused.
- The largest maps and tables, half a million overlapping ranges, and a 10 MB comment. Nothing took over 0.2 s but `bench`, at 4 s.
- Odd ports, labels and file names, links, pipes, devices, closed output, and `lookup` piped into `compile`.
- A kill, an I/O error and a full disk at each file call of `compile` and `reroute`, and a pause at each while a second command ran. With two commands, no change was lost. Nor was one in 5,400 rounds of eight reroutes and up to three compiles that all succeeded.
- Not tried: a real power cut, files of another user, and load/.

### Bug: a reroute can undo a compile that has succeeded
**Input.** Two compiles and a reroute of one table. The first compile fails on a full disk. `strace` supplies that failure and fixes the timing.

    L=tmp/main
    echo '1 forward 1' > old.map
    printf '1 forward 1\n2 pop\n' > a.map
    printf '1 forward 1\n3 pop\n' > b.map
    $L compile old.map t
    slow() { how=$1; shift; strace -o /dev/null -e inject=$how:when=1 $L "$@"; echo "$*: exit $?"; }
    slow fsync:delay_enter=1s:error=ENOSPC compile a.map t & sleep 0.5
    slow fsync:delay_enter=2s compile b.map t & sleep 1
    slow renameat:delay_enter=2s reroute t 1 7 &
    wait
    $L lookup --table t 3

**The right answer** is `3 pop`. The compile of a.map exits with 2, and the other two commands with 0. README.md says that they "act as if they ran one after another", and in any order label 3 ends with b.map's action. NOTES.md says that neither change is lost.

**The program** prints `3 drop`, every time. TABLE is old.map's table, rerouted. b.map's table was in place for a second, and nothing says that it's gone.

Without `:error=ENOSPC` all three exit with 0. Both compiles have finished and TABLE is b.map's, and then the reroute brings back a.map's.

It also happens with no `strace`. I started four reroutes, one good compile and four compiles under `ulimit -f 4` at once, on a busy machine. The good compile exited with 0 and was lost in 35 of about 30,000 rounds.

### For the owner to decide
I saw each of these, and none counts as a bug. NOTES.md names the first five.
- **A map that's still being written is compiled as far as it goes,** with exit code 0. `2 forward 12`, cut short, sent label 2 to port 1, and the later lines' labels were dropped. A pipe whose writer fails does the same: `false | labeltable compile /dev/stdin TABLE` installs a table that drops everything.
- **Exit code 2 from `compile` doesn't always mean that TABLE is as it was.** If the folder's sync fails while a reroute comes in, the new map's labels are live. README.md says "After a refusal it's as it was."
- **In that same case `reroute` can say `0 labels`, and exit with 1, though it moved them.** It can also move labels twice over: with `reroute TABLE 2 1` as the other command, `reroute TABLE 1 7` moved two labels and reported one.
- **A table that another program renames into place just before `reroute`'s own rename is lost,** with exit code 0. That matters if tables are shipped to the router by `mv` or rsync.
- **A rule after U+2028 in a comment is ignored,** though an editor may show it on a line of its own.
- **Running `reroute` again after exit code 3 doesn't make the change safe from a power cut.** It finds `0 labels`, exits with 1 and writes nothing.
- **`reroute` waits with no limit for a `compile` that's stuck in its write.** It says so after 10 s.

## 2027-01-07, of 866ceed
Three bugs. The second is another way to the bug above, which is still open.

### What I tried
I looked where the review above didn't.
- A map that's overwritten or renamed over at each file call of `compile`, with old maps of 2 to 400,000 lines, and new ones that were shorter, as long and longer. A rename always gave one whole map.
- About 130,000 rounds of two to four commands on one table, stepped through their system calls in a random order, and compared with every serial order. Some had a kill, a leftover hidden file, a link, a reader or no table yet. Two rounds lost a change (bug 2). None hit the bug above, so this search can miss things.
- A link that's pointed elsewhere, and a table that's removed or has its mode changed, at each file call.
- A table that another user owns (run as root), extended attributes, a hard link, names of 255 bytes or that aren't UTF-8, and `..` after a link.
- load/, `bench` on empty and full maps, signals, a pipe that pauses for 70 s, and low limits on memory, stack and open files.
- Not tried: a real power cut, a network disk, and running as a user other than root.

### Bug 1: a map that's overwritten with a longer one is compiled as a mix of the two
**Input.** A map of 400,000 lines, with a comment of 5,000 bytes that crosses the 128 KB mark. While `compile` reads it, `cp` overwrites it with a map that has one more line. `strace` only slows the reads.

    L=tmp/main
    map() { seq -f "%g forward $1" 100000 107699; printf '#%5000s\n' x; seq -f "%g forward $1" 107700 $2; }
    map 1 499999 > live.map
    map 2 500000 > new.map
    strace -o /dev/null -e inject=preadv2:delay_exit=100ms $L compile live.map t1 > /dev/null &
    sleep 1.5; cp new.map live.map
    wait $!; echo "exit $?"
    $L diff t1 new.map

**The right answer** is the table of one whole map, or a refusal. README.md advises a rename, but NOTES.md says that a file that's overwritten in place "is read again if its size or time changes". Both change here. Neither of its exceptions applies, since the write begins after the read does, and doesn't keep the size.

**The program** exits with 0, and `diff` prints `100000-315588 forward 1 -> forward 2`, in five runs of five. Those labels have the old map's port, and the rest have the new map's.

The long comment isn't needed if the map is overwritten twice during one `compile`, the second time with a longer one. A new map that was shorter, or as long, was never mixed in.

With no `strace`, I overwrote the map by one `pwrite` within 5 ms of starting `compile`. In 390 of 1,500 rounds the table began as the old map and ended as the new. With `cp` I saw no mix in 1,500 rounds, but 465 gave a table that drops the map's labels, which is the gap above about half-written maps.

### Bug 2: after one reroute is killed, another can undo a compile that has succeeded
Unlike the bug above, this has only one compile, so a fix for that one should be tried on this too.

**Input.** A reroute is killed just as a compile comes to write, and then a second reroute runs. `strace` supplies the kill and fixes the timing.

    L=tmp/main
    echo '1 forward 1' > old.map
    printf '1 forward 1\n3 pop\n' > b.map
    $L compile old.map t2 > /dev/null
    slow() { strace -o /dev/null "$@" > /dev/null; echo "exit $?"; }
    slow -e inject=fsync:delay_enter=1s -e inject=statx:signal=KILL $L reroute t2 1 9 & sleep 0.5
    slow -e inject=fcntl:delay_exit=1s:when=5 -e inject=renameat:delay_enter=2s $L compile b.map t2 & sleep 2
    slow -e inject=renameat:delay_enter=2s $L reroute t2 1 7 &
    wait
    $L lookup --table t2 3

**The right answer** is `3 pop`. The compile and the second reroute both exit with 0. README.md says that they "act as if they ran one after another", and in either order label 3 has b.map's action.

**The program** prints `3 drop`, in five runs of five. TABLE is old.map's table, rerouted. The timing is narrow, and I only saw it under tracing.

### Bug 3, minor: a killed compile's hidden file can outlast the next commands
**Input.** A compile is killed while another is writing the same table. Then a compile and a reroute each run alone.

    L=tmp/main
    echo '1 forward 1' > old.map
    strace -o /dev/null -e inject=fsync:delay_enter=1s:when=1 $L compile old.map t3 > /dev/null & sleep 0.5
    strace -o /dev/null -e inject=fsync:signal=KILL $L compile old.map t3; wait
    $L compile old.map t3 > /dev/null; $L reroute t3 1 7 > /dev/null
    ls -A | grep '^\.t3'

**The right answer** is no such file. NOTES.md says "The next one removes it."

**The program** leaves a file whose name ends in `-2.saving~`, and which is as large as the table. TABLE itself is right.

### For the owner to decide
- **A `chmod` of TABLE while `compile` or `reroute` is writing is undone.** A table that was made private with `chmod 600` ended as 644, with exit code 0.
