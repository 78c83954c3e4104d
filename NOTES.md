# Notes

## Open questions about the spec
None.

## Rules that must always hold
Rules 1 to 5 hold for every table, whether it was compiled, read from a file or rerouted.

1. For every label from 0 to 2^20 - 1, the table gives the same action as the sorted map.
2. A label that isn't in my map is always dropped.
3. No two stored pages have the same contents.
4. A lookup never allocates.
5. A value outside 20 bits is rejected before anything is indexed. It's never cut down to some other label.
6. My map is used as I wrote it, or refused. No line is skipped, none overrides another, and a map that doesn't end with a line end is never used.
7. A table file that I compile gives every label just the action that my map gives it.
8. A table file is used exactly as it was written, or refused. No file, however damaged, crashes the program.
9. After a reroute, each label that forwarded to FROM forwards to TO, and every other label has the action that it had.
10. TABLE is always the whole old file or the whole new one, and a compile or a reroute that's refused changes nothing.
11. Compiles and reroutes of one table act and report as if they ran one after another, even if some fail or are killed. None loses another's change.

## Other rules

### Maps
- A label that's mapped twice is refused even if both lines give the same action.
- Labels 0 to 15, which MPLS reserves, get no special treatment.
- A map that's incomplete is refused as that, whatever other faults it has.
- A map that begins with a byte-order mark is refused, as having a bad label on line 1. Unicode's own line separators, such as U+2028, don't end a line or a comment.
- A map that's overwritten in place while it's read is read again, even if its time was put back, and is refused if that happens four times running. If a program has the map open to write, each read first waits up to 100 ms for it, where the system can tell: on Linux, for root or the file's owner. A write that was already under way and isn't waited out, or that keeps the size and comes within a tick of the disk's clock, can still give a mix of the two maps.

### Replacing TABLE, by `compile` or `reroute`
- **Links.** A symbolic link is what it leads to. So a linked table is replaced and its link is kept, and a link to nothing, or to a file that mustn't be replaced, is refused.
- **Waiting.** A command waits with no limit for another that's writing the same table, and says so after 10 s. A `reroute` then starts again from the new table. Commands that only read, or that write another table, don't wait.
- **Nothing to change.** A `reroute` that changes no label only reads. So it exits with 1 even if TABLE couldn't have been replaced, as with a pipe or a read-only file.
- **Other programs** don't wait. A file that one puts at TABLE is lost if it comes after the command's last look, which `compile` takes just before it writes, and `reroute` just before it renames. A `chmod` of TABLE during a write is undone.
- **A kill** may leave a hidden, unfinished file beside TABLE. The next command that writes TABLE removes it, or is refused if it may not, as when the file is another user's.
- **A failing disk.** If the disk fails just after TABLE was replaced, the command writes it once more, with any change that another command has made since, and reports its own work. If that fails too, it exits with 3. Running the same `reroute` again then syncs nothing, since it finds no label to change. If the rename itself reports a disk error, the command looks at TABLE to see whether it was replaced, and if even that fails, it exits with 2.
- **Lost output.** A command prints after it has replaced TABLE, so after exit code 101 or 141 for lost output, TABLE is the new one.

### Arguments
- An operand of `lookup` that isn't a signed 64-bit integer is a bad argument (exit code 2), and no label is answered.
- If both of `diff`'s files are bad, it names the table file.

### The size report and the benchmark
- The shared pages are the stored pages that two or more top entries point to.
- The page of drops is stored and counted like any other, and only if some top entry points to it.
- A label with an explicit `drop` counts as mapped, in the report and in the streams.
- If a map has no mapped labels, or no unmapped ones, the streams use the kind that it has, and the `mapped` column shows that.
- A speedup is shown as `unclear` if the gap between the two times may be noise.
