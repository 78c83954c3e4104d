# Notes

## Open questions about the spec
- **What is a uniform stream uniform over?** Over all 2^20 labels, a sparse map would make it a second mostly-unmapped stream. So it's uniform over the labels that are in the map.
- **What is "the number of shared pages"?** It's taken to be the stored pages that two or more top entries point to. The report also says how many top entries point to them.
- **What does a map file look like?** The spec gives no format, so README.md defines one. A swap has only a new label, and a forward has only a port.
- **May a map be overwritten while it's being read?** It's taken that a new map is renamed over the old one, which is safe. A file that's overwritten in place is read again if its size or time changes. But a write that's already under way, or that keeps the size and comes within a tick of the disk's clock, can give a mix of the two maps. To rule that out, the format would need a checksum, or writers a lock.

## Rules that must always hold
1. For every label from 0 to 2^20 - 1, the table gives the same action as the sorted map.
2. A label that isn't in my map is always dropped.
3. No two stored pages have the same contents.
4. A lookup never allocates.
5. A value outside 20 bits is rejected before anything is indexed. It's never cut down to some other label.
6. My map is used as I wrote it, or refused. No line is skipped, and none overrides another.

## Other rules
- Labels 0 to 15, which MPLS reserves, get no special treatment. They drop unless the map has them.
- A label that's mapped twice is refused even if both lines give the same action.
- A label with an explicit `drop` counts as mapped, in the report and in the streams.
- The page of drops is stored and counted like any other, and only if some top entry points to it.
- A map that begins with a byte-order mark is refused, as having a bad label on line 1.
- Unicode's own line separators, such as U+2028, don't end a line or a comment.
- An empty map is valid. If a map has no mapped labels, or no unmapped ones, the streams use the kind that it has, and the `mapped` column shows that.
- A speedup is shown as `unclear` if the gap between the two times may be noise.
- An operand of `lookup` that isn't a signed 64-bit integer is a bad argument (exit code 2), and no label is answered.
