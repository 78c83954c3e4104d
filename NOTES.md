# Notes

## Open questions about the spec
None.

## Rules that must always hold
1. For every label from 0 to 2^20 - 1, the table gives the same action as the sorted map.
2. A label that isn't in my map is always dropped.
3. No two stored pages have the same contents.
4. A lookup never allocates.
5. A value outside 20 bits is rejected before anything is indexed. It's never cut down to some other label.
6. My map is used as I wrote it, or refused. No line is skipped, and none overrides another.
7. A table file that I compile gives every label just the action that my map gives it.
8. A table file is used exactly as it was written, or refused. No file, however damaged, crashes the program.
9. TABLE is always the whole old file or the whole new one.
10. After a reroute, each label that forwarded to FROM forwards to TO, and every other label has the action that it had.
11. A compile or a reroute that's refused changes nothing.
12. A map that doesn't end with a line end is never used.
13. Compiles and reroutes of one table act and report as if they ran one after another, even if some fail or are killed. None loses another's change.

Rules 1 to 5 also hold for a table that's read from a file. So a reroute that makes two pages the same stores them once, and the file shrinks.

## Other rules
- The uniform stream is uniform over the labels that are in the map, and not over all 2^20.
- The shared pages are the stored pages that two or more top entries point to. The report also says how many top entries point to them.
- A map file is as README.md defines it. A swap has only a new label, and a forward has only a port.
- A new map is renamed over the old one. A file that's overwritten in place while it's read is read again, even if its time was put back, and is refused if that happens four times running. If a program has the map open to write, each read first waits up to 100 ms for it, where the system can tell: on Linux, for root or the file's owner. A write that was already under way and isn't waited out, or that keeps the size and comes within a tick of the disk's clock, can still give a mix of the two maps.
- Labels 0 to 15, which MPLS reserves, get no special treatment. They drop unless the map has them.
- A label that's mapped twice is refused even if both lines give the same action.
- A label with an explicit `drop` counts as mapped, in the report and in the streams.
- The page of drops is stored and counted like any other, and only if some top entry points to it.
- A map that begins with a byte-order mark is refused, as having a bad label on line 1.
- Unicode's own line separators, such as U+2028, don't end a line or a comment.
- A map that's incomplete is refused as that, whatever other faults it has.
- If a map has no mapped labels, or no unmapped ones, the streams use the kind that it has, and the `mapped` column shows that.
- A speedup is shown as `unclear` if the gap between the two times may be noise.
- An operand of `lookup` that isn't a signed 64-bit integer is a bad argument (exit code 2), and no label is answered.
- A symbolic link is what it leads to. So `compile` and `reroute` replace a linked table and keep the link, and refuse a link to anything else, or to nothing.
- A `compile` or a `reroute` waits with no limit for another that's writing the same table, and says so after 10 s. A `reroute` then starts again from the new table. Commands that only read, or that write another table, don't wait.
- Other programs don't wait, so a file that one puts at TABLE in the instant before `reroute`'s rename is lost.
- If the disk fails just after TABLE was replaced, `compile` or `reroute` writes it once more, with any change that another command has made since, and reports its own work. If that fails too, it exits with 3: its change was made, but a power cut may undo it. If the rename itself reports a disk error, it looks at TABLE to see whether it was replaced, and if even that fails, it exits with 2.
- `compile` and `reroute` print after they've replaced TABLE. So if the output is lost (exit code 101 or 141), TABLE is the new one.
- A `reroute` that changes no label only reads TABLE. So it exits with 1 even if TABLE couldn't have been replaced, as with a pipe or a read-only file.
- `compile` replaces a damaged table file too, so long as it begins with `LBLTABLE`. It looks just before it writes, so it misses a file that another program puts there in between.
- A `compile` or a `reroute` that's killed may leave a hidden, unfinished file beside TABLE. The next one that writes TABLE removes it. That one is refused if it may not, as when the file is another user's.
- If both of `diff`'s files are bad, it names the table file.
