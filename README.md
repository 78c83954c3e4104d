# labeltable

Compiles a router's incoming-label map into a two-level table over the 20-bit label space, and times it against binary search over the sorted map. A label's high 12 bits choose an entry of the top array, which points to a page, and its low 8 bits choose the action in that page. Identical pages are stored once.

## Running it
Build it with `stet build -o tmp/labeltable`.

    $ tmp/labeltable bench examples/edge.map
    map           9 rules for 49,512 labels
    top array     4,096 entries, 8,192 bytes
    stored pages  8, of 256 actions each, 8,192 bytes
    shared pages  4, used by 4,092 top entries
    table size    16,384 bytes, 0.4% of a flat table

    Median time per lookup, over 262,144 labels:
    stream           mapped    table  binary search  speedup
    uniform          100.0%  1.05 ns        5.79 ns     5.5x
    clustered        100.0%  1.09 ns        5.97 ns     5.5x
    mostly-unmapped    5.0%  1.06 ns       17.05 ns    16.1x

    $ tmp/labeltable lookup examples/edge.map 16001 70000 12345 1048576
    16001 swap 17001
    70000 forward 1
    12345 drop
    1048576 rejected: not a 20-bit label

`size MAP` prints just the first five lines of `bench`. The exit code is 1 if `lookup` rejected a value, and 2 if the arguments or the map can't be used.

## The map file
Each line has a label, or a range that includes both its ends, and then an action. Lines may come in any order, and `#` begins a comment.

    16001        swap 17001
    0            pop
    65536-81919  forward 1
    600000       drop

Numbers are decimal. A label is from 0 to 1,048,575, and a port from 0 to 1,073,741,823. A bad line, or a label that's mapped twice, refuses the whole file, and the message gives the line.

## The benchmark
- **uniform** draws evenly from the labels in the map.
- **clustered** comes in bursts of 256, each drawn from 32 neighboring mapped labels.
- **mostly-unmapped** draws 95% of its labels from those that aren't in the map.

`--seed N` chooses other streams. The search has one item for each line of the map, so a range counts once. Lookups don't wait for each other, so the times measure throughput and not latency. With a line for each of the 2^20 labels, reading and compiling took 0.2 s and 70 MB, and a uniform lookup took about 5 ns, against 600 ns for the search.

## The load that it's tuned for
load/ reads and compiles a busy router's map of 400,000 lines 100 times, half of them in order and half shuffled. Then it makes two billion lookups on one core, split evenly among the three streams.

    $ python3 load/make_maps.py tmp
    $ stet build load/main.stet -o tmp/load
    $ tmp/load tmp/ordered.map tmp/shuffled.map

## What's proved
For every map, once it has been read:
- Compiling doesn't panic, and the table gives the same action as the binary search for every label from 0 to 2^20 - 1. That's the action of the rule that covers the label.
- A label that no rule covers is dropped.
- No two stored pages have the same contents.
- Both lookups reject exactly the values outside 20 bits, and never index out of range or panic.
- Neither lookup allocates or frees memory.

## What's only tested
Reading the map file, the figures in the size report, the streams, the timing and all that's printed. One script looks up every label of the largest map with the built program.
