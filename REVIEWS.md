# Reviews

## 2027-01-07, of dac15ec
One bug, which needs three commands on one table at once.

### What I tried
- About 940 random maps against a separate model in Python, with up to 150,000 rules, odd spacing, comments and CR LF, from files and pipes, on 1, 2 and 4 cores. Every table file, page count, `lookup`, `diff` and `reroute` matched. Bad lines, and table files that were cut short or had a bit flipped, were refused.
- The largest maps and tables, half a million overlapping ranges, and a 10 MB comment. Nothing took over 0.2 s but `bench`, at 4 s.
- Odd ports, labels and file names, links, pipes, devices, closed output, and `lookup` piped into `compile`.
- A kill, an I/O error and a full disk at each file call of `compile` and `reroute`, and a pause at each while a second command ran. With two commands, no change was lost. Nor was one in 5,400 rounds of eight reroutes and up to three compiles that all succeeded.
- Not tried: a real power cut, files of another user, and load/.

### Bug: a reroute can undo a compile that has succeeded
**Input.** Two compiles and a reroute of one table. The first compile fails on a full disk. `strace` supplies that failure and fixes the timing.

    L=tmp/main
    echo '1 forward 1' > old.map
    printf '1 forward 1\n2 pop\n' > a.map
    printf '1 forward 1\n3 pop\n' > b.map
    $L compile old.map t
    slow() { how=$1; shift; strace -o /dev/null -e inject=$how:when=1 $L "$@"; echo "$*: exit $?"; }
    slow fsync:delay_enter=1s:error=ENOSPC compile a.map t & sleep 0.5
    slow fsync:delay_enter=2s compile b.map t & sleep 1
    slow renameat:delay_enter=2s reroute t 1 7 &
    wait
    $L lookup --table t 3

**The right answer** is `3 pop`. The compile of a.map exits with 2, and the other two commands with 0. README.md says that they "act as if they ran one after another", and in any order label 3 ends with b.map's action. NOTES.md says that neither change is lost.

**The program** prints `3 drop`, every time. TABLE is old.map's table, rerouted. b.map's table was in place for a second, and nothing says that it's gone.

Without `:error=ENOSPC` all three exit with 0. Both compiles have finished and TABLE is b.map's, and then the reroute brings back a.map's.

It also happens with no `strace`. I started four reroutes, one good compile and four compiles under `ulimit -f 4` at once, on a busy machine. The good compile exited with 0 and was lost in 35 of about 30,000 rounds.

### For the owner to decide
I saw each of these, and none counts as a bug. NOTES.md names the first five.
- **A map that's still being written is compiled as far as it goes,** with exit code 0. `2 forward 12`, cut short, sent label 2 to port 1, and the later lines' labels were dropped. A pipe whose writer fails does the same: `false | labeltable compile /dev/stdin TABLE` installs a table that drops everything.
- **Exit code 2 from `compile` doesn't always mean that TABLE is as it was.** If the folder's sync fails while a reroute comes in, the new map's labels are live. README.md says "After a refusal it's as it was."
- **In that same case `reroute` can say `0 labels`, and exit with 1, though it moved them.** It can also move labels twice over: with `reroute TABLE 2 1` as the other command, `reroute TABLE 1 7` moved two labels and reported one.
- **A table that another program renames into place just before `reroute`'s own rename is lost,** with exit code 0. That matters if tables are shipped to the router by `mv` or rsync.
- **A rule after U+2028 in a comment is ignored,** though an editor may show it on a line of its own.
- **Running `reroute` again after exit code 3 doesn't make the change safe from a power cut.** It finds `0 labels`, exits with 1 and writes nothing.
- **`reroute` waits with no limit for a `compile` that's stuck in its write.** It says so after 10 s.
