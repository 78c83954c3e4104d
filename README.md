# labeltable

A router has to turn each packet's 20-bit label into an action, such as swapping the label or forwarding the packet to a port, in constant time. labeltable compiles an operator's map of labels and actions into a small table that does that, and saves it in a file for the router to load. It can also look labels up in that file, move one port's labels to another port, compare the file with a map, and time the table against binary search.

The table has two levels. A label's high 12 bits choose an entry of the top array, which points to a page, and its low 8 bits choose the action in that page. Identical pages are stored once, and a label that isn't in the map is dropped.

## An example
Build the program at the top of the checkout.

    $ stet build -o tmp/labeltable

examples/edge.map is a small router's map. Compile it into a table file.

    $ tmp/labeltable compile examples/edge.map tmp/edge.table
    map           9 rules for 49,512 labels
    top array     4,096 entries, 8,192 bytes
    stored pages  8, of 256 actions each, 8,192 bytes
    shared pages  4, used by 4,092 top entries
    table size    16,384 bytes, 0.4% of a flat table
    table file    16,404 bytes, checksum 30653312

Look up some labels in that file. The third isn't in the map, and the fourth is too large to be a label.

    $ tmp/labeltable lookup --table tmp/edge.table 16001 70000 12345 1048576
    16001 swap 17001
    70000 forward 1
    12345 drop
    1048576 rejected: not a 20-bit label

Suppose that port 1 goes down. Send its labels to port 7.

    $ tmp/labeltable reroute tmp/edge.table 1 7
    rerouted      16,384 labels from port 1 to port 7
    table file    16,404 bytes, checksum 81169cd6

The map hasn't changed, so compiling it again would undo the reroute. `diff` shows that beforehand.

    $ tmp/labeltable diff tmp/edge.table examples/edge.map
    65536-81919 forward 7 -> forward 1

## The commands
- `compile MAP TABLE` writes the map's table to a file, and reports its size and checksum.
- `lookup MAP LABEL...` prints each label's action. `lookup --table TABLE LABEL...` answers from a table file alone.
- `reroute TABLE FROM TO` changes the table file so that every label that forwards to port FROM forwards to port TO. If no label would change, it leaves TABLE untouched.
- `diff TABLE MAP` lists the labels whose action the map would change, in ascending order. Each line is a longest run of labels with the same old action and the same new one.
- `size MAP` prints the first five lines of `compile`'s report, and writes no file.
- `bench MAP` prints those lines too, and then times the table against binary search over the sorted map.

`compile` and `reroute` replace TABLE all at once, even if they're killed, and only if it's an ordinary file that's empty or begins with `LBLTABLE`. So `compile` can replace a damaged table. After a refusal, TABLE is as it was. Several of them can run on one table at once, and they act and report as if they ran one after another, even if some fail or are killed.

`lookup --table`, `diff` and `reroute` refuse a table file unless it's exactly what `compile` would write for some map, and they say what's wrong.

| Exit code | What it means |
|-|-|
| 0 | The command succeeded. |
| 1 | `lookup` rejected a value, `diff` listed a label or `reroute` changed none. |
| 2 | The arguments or a file can't be used. |
| 3 | TABLE was replaced and the disk then kept failing, so a power cut may undo the change. |
| 101 | Output was lost, as on a full disk. |
| 141 | Output was lost because a pipe was closed. |

## The map file
Each line has a label, or a range that includes both its ends, and then an action. Lines may come in any order, and `#` begins a comment. They end with LF or CR LF, and a CR in the middle of one makes it a bad line.

    16001        swap 17001
    0            pop
    65536-81919  forward 1
    600000       drop

Numbers are decimal. A label is from 0 to 1,048,575, and a port from 0 to 1,073,741,823. A bad line, or a label that's mapped twice, refuses the whole file, and the message gives the line.

A map must end with a line end. Every command refuses one that doesn't as `incomplete`, from a file or a pipe, even if it stops in a comment or has no bytes at all. A map of just a blank line or a comment line is valid, and drops every label. A cut just after a line end can't be noticed, and the labels after it are dropped.

To change a map that may be in use, write a new file and rename it over the old one.

A file of over 128 KB is read in pieces on all cores, or on as many as `STET_CORES` says. A line is read fastest if it pops, swaps or forwards one label, with single spaces and no comment.

## The table file
Every number is unsigned and little-endian.

| Offset | Bytes | What it holds |
|-|-|-|
| 0 | 8 | The ASCII letters `LBLTABLE` |
| 8 | 4 | The version, 1 |
| 12 | 4 | The number of stored pages, N |
| 16 | 8,192 | The 4,096 top entries, two bytes each. Each is a page's number |
| 8,208 | 1,024 × N | The pages, each of 256 four-byte actions |
| 8,208 + 1,024 × N | 4 | The checksum: gzip's CRC-32 of everything before it |

Pages are numbered from 0, in the order that the top entries first use them. Each is used, and no two are the same. An action's low two bits are 0 for drop, 1 for pop, 2 for swap and 3 for forward. The other 30 are the new label or the port, or else zero. So maps that give every label the same action give the same bytes.

The largest file has 4,202,516 bytes. Compiling it took about 25 ms, loading it 15 ms, and a `diff` of all its labels 80 ms and 25 MB. Rerouting nearly all of them took 30 ms and 23 MB.

## The benchmark
`bench` times three streams of labels. Its times and speedups vary from run to run and from machine to machine, as do the other times on this page.

    $ tmp/labeltable bench examples/edge.map
    map           9 rules for 49,512 labels
    top array     4,096 entries, 8,192 bytes
    stored pages  8, of 256 actions each, 8,192 bytes
    shared pages  4, used by 4,092 top entries
    table size    16,384 bytes, 0.4% of a flat table

    Median time per lookup, over 262,144 labels:
    stream           mapped    table  binary search  speedup
    uniform          100.0%  0.71 ns        5.80 ns     8.2x
    clustered        100.0%  0.79 ns        6.11 ns     7.7x
    mostly-unmapped    5.0%  0.77 ns       13.67 ns    17.8x

- **uniform** draws evenly from the labels in the map.
- **clustered** comes in bursts of 256, each drawn from 32 neighboring mapped labels.
- **mostly-unmapped** draws 95% of its labels from those that aren't in the map.

`--seed N` chooses other streams. The search has one item for each line of the map, so a range counts once. Lookups don't wait for each other, so the times measure throughput and not latency. With a line for each of the 2^20 labels, reading and compiling took 27 ms and 14 MB, and a uniform lookup took about 3 ns, against 750 ns for the search.

## The load that it's tuned for
load/ reads and compiles a busy router's map of 400,000 lines 100 times, half of them in order and half shuffled. Then it makes two billion lookups on one core, split evenly among the three streams.

    $ python3 load/make_maps.py tmp
    $ stet build load/main.stet -o tmp/load
    $ tmp/load tmp/ordered.map tmp/shuffled.map

On four cores it took about 2.6 s and 9 MB. Reading and compiling the map took 3 to 4 ms each time, and the lookups took 2.2 s.

## What's proved
`stet prove` checks the proofs. They cover each command's work, from its files' bytes to its answers.

**Maps.** src/map_format.stet says what a map file means. For every file:
- **It's used as it's written, or refused.** Its text is accepted exactly if it ends with a line end, every line is good and no label is mapped twice. No line is skipped, and no rule is made up.
- **The table follows the rules.** Each label of each rule gets that rule's action, and every other label from 0 to 2^20 - 1 is dropped.
- The binary search gives the same answer as the table, for every value.
- No two stored pages have the same contents.
- A lookup, in the table or by the search, rejects exactly the values outside 20 bits. It never indexes out of range, panics, or allocates or frees memory.
- Parsing a map, and building its table and its sorted map, never panic unless memory runs out.
- `lookup` prints the map's answer for each value, in order. It exits with 1 if it rejected one, and otherwise with 0.
- Each pass that `bench` times adds up the actions that the map gives the stream's labels.
- The counts of rules and of mapped labels are right.

A map is proved to be used as it's written only if nothing changes it while it's read. For one of over 128 KB, the proof trusts Stet to give the same result on several cores as on one.

**Table files.** src/table_format.stet says what a router makes of a table file. For every map and every file:
- **The bytes that `compile` saves give every label just the action that the map gives it.**
- **A table file is used exactly as it was written, or refused.** The bytes that `compile` makes read back as the same table, and a file is accepted only if it's byte for byte what `compile` makes for its answers.
- Decoding a file always ends, and never panics unless memory runs out.
- Maps that give every label the same action give the same bytes.
- A table that's read from a file has no two pages the same, and its lookups are as safe as those above. `lookup --table` prints its answers just as `lookup` does.
- `diff` prints a line for each longest run of labels that change, in ascending order, and nothing else. It exits with 0 if no label would change, and otherwise with 1.
- **In the bytes that `reroute` saves, each label that forwarded to FROM in the table that it read forwards to TO, and every other label has the action that it had.** They're a valid table file.
- `reroute` tries to save only if the table is valid and a label would change. It exits with 1 only if the table that it last read had no label to change.
- The count of labels that `reroute` changes is worked out correctly.

**Saving and printing.**
- Only `compile` and `reroute` change a file. They write a hidden one, and rename it only after it's written and synced. `reroute` renames its new table only if it has just read back the one that it started from. The only other bytes that either writes are those that it has just found in TABLE, as it does after a failed sync.
- They exit with 0 only after a save that reported success.
- If either refuses, it prints nothing on standard output. Neither refuses after a rename that reported success.
- A command exits with 0 or 1 only if no failure was reported in writing its output.

## What's checked as it runs
Each pass that `bench` times has to come to the same checksum as the map's own actions for that stream, or the program panics. The checksum is a sum, so it doesn't check each answer, or the order of the labels.

## What's only tested
`stet test --scripts` runs the tests. Those in src/ try each module, and run whole commands on a simulated machine. The scripts in test/ run the built program on the largest map and table, on links, pipes and devices, and with 16 reroutes and a compile at once.

Every proved rule relies on these steps around it, which are only tested:
- A command is given the right arguments and files, such as FROM and TO in that order, and the program exits with the command's code.
- src/map_format.stet and src/table_format.stet are the formats that this page describes.
- The last step of a save puts the new bytes in TABLE, and reports a failure if it can't.
- A command doesn't refuse a good file that it could have read or replaced.

These rules are only tested too:
- TABLE is the whole old file or the whole new one after a kill, a power cut, a failed write or two commands at once. It's the old one after exit code 2, so long as the disk can still be read.
- Compiles and reroutes of one table take turns, lose no change, report what they did and leave no hidden file that the next doesn't remove. Up to three run at once, with kills and disk errors, and are compared with every order of a plain model.
- `compile` and `reroute` replace only the kinds of file that are given above.
- A map that's overwritten while it's read is read again, so that it isn't mixed with the new one. NOTES.md gives the exceptions.
- Cutting a large map into pieces and sharing them among the cores doesn't panic.
- A refusal gives the right line and reason.
- Actions and `diff`'s lines are spelled as shown. `size`, `bench`, `compile` and `reroute` print the right reports, including the counts of pages and of rerouted labels.
- The benchmark's streams and timing are as described.
- Vector instructions read the common lines, and the search has one item for each rule. Only the times depend on these.
