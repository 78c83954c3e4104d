// What each command answers when it runs alone on a good disk. The other tests of whole commands
// are in disk_failures.tests, races.tests and serial_order.tests.
import server/scenarios { CommandResult, read_file, read_file_bytes, run_command, write_file }
import ./machine { compile_to, old_map, r2_map, with_tool }

// The pages are the first one, one of drops, and one that forwards, which four entries point to.
const edge_size = """
  map           3 rules for 1,125 labels
  top array     4,096 entries, 8,192 bytes
  stored pages  3, of 256 actions each, 3,072 bytes
  shared pages  2, used by 4,095 top entries
  table size    11,264 bytes, 0.3% of a flat table
  """

fn refusal(message: Str) -> CommandResult {
  CommandResult { exit_code: 2, stderr: "labeltable: {message}\n" }
}

fn incomplete(map: Str, line: Int) -> CommandResult {
  refusal("{map}: line {line}: incomplete: a map must end with a line end, LF or CR LF")
}

fn rerouted(exit_code: Int, moved: Str, checksum: Str) -> CommandResult {
  stdout = "rerouted      {moved}\ntable file    14,356 bytes, checksum {checksum}\n"
  CommandResult { exit_code, stdout }
}

// Any command.

test "a bad command line exits with 2" with scenarios {
  with_tool(() => {
    outcome = run_command(each("", "lookup edge.map", "lookup edge.map x", "find edge.map"))
    expect outcome.exit_code == 2 and outcome.stdout == ""
  })
}

test "a map that can't be used gives no answers" with scenarios {
  with_tool(() => {
    expect run_command("lookup twice.map 1")
      == refusal("twice.map: line 2: label 5 is already mapped on line 1")
    expect run_command("lookup no.map 1") == refusal("no.map: no such file or folder")
  })
}

test "a label that's mapped twice is refused, even with the same action" with scenarios {
  with_tool(() => {
    write_file("twice.map", "5 pop\n# The same again\n5 pop\n")
    expect run_command("size twice.map")
      == refusal("twice.map: line 3: label 5 is already mapped on line 1")
  })
}

test "a map whose lines end with CR alone isn't taken for one long comment" with scenarios {
  with_tool(() => {
    write_file("cr.map", each("# Tunnels\r16 pop\r17 swap 18\r\n", "# Tunnels\r16 pop\n"))
    expect run_command("lookup cr.map 16")
      == refusal("cr.map: line 1: a line has to end with LF or CR LF, and not CR alone")
  })
}

test "a map that stops short of a line end is refused, and the table stays" with scenarios {
  report = """
    map           3 rules for 3 labels
    top array     4,096 entries, 8,192 bytes
    stored pages  2, of 256 actions each, 2,048 bytes
    shared pages  1, used by 4,095 top entries
    table size    10,240 bytes, 0.2% of a flat table
    table file    10,260 bytes, checksum 84282c4c
    """
  with_tool(() => {
    write_file("whole.map", "1 pop\n2 forward 12\n3 pop\n")
    expect run_command("compile whole.map r3.table") == CommandResult { stdout: "{report}\n" }
    before = read_file_bytes("r3.table")

    (text, line) = each(
      ("1 pop\n2 forward 1", 2),
      ("1 pop\n2 forw", 2),
      ("", 1),
      ("1 pop\n# Core li", 2),
      ("1 pop\r\n2 forward 12\r", 2),
    )
    write_file("cut.map", text)
    commands = [
      "compile cut.map r3.table",
      "diff r3.table cut.map",
      "lookup cut.map 2",
      "size cut.map",
      "bench cut.map",
    ]
    for command in commands { expect run_command(command) == incomplete("cut.map", line) }
    expect read_file_bytes("r3.table") == before
  })
}

test "a map may end with CR LF, or be just a blank line or a comment" with scenarios {
  with_tool(() => {
    write_file("whole.map", "1 pop\n2 forward 12\n3 pop\n")
    _ = compile_to("whole.map", "r3.table")

    write_file("crlf.map", "1 pop\r\n2 forward 12\r\n")
    expect run_command("diff r3.table crlf.map")
      == CommandResult { exit_code: 1, stdout: "3 pop -> drop\n" }

    write_file("blank.map", each("\n", "\r\n", "# Nothing yet\n"))
    runs = "1 pop -> drop\n2 forward 12 -> drop\n3 pop -> drop\n"
    expect run_command("diff r3.table blank.map") == CommandResult { exit_code: 1, stdout: runs }
  })
}

// `size` and `bench`.

test "size reports the table's size and its shared pages" with scenarios {
  with_tool(() => {
    expect run_command("size edge.map") == CommandResult { stdout: "{edge_size}\n" }
  })
}

test "a map that gives every label one action needs one page, and none of drops" with scenarios {
  report = """
    map           1 rule for 1,048,576 labels
    top array     4,096 entries, 8,192 bytes
    stored pages  1, of 256 actions each, 1,024 bytes
    shared pages  1, used by 4,096 top entries
    table size    9,216 bytes, 0.2% of a flat table
    """
  with_tool(() => {
    write_file("all.map", "0-1048575 forward 3\n")
    expect run_command("size all.map") == CommandResult { stdout: "{report}\n" }
  })
}

// The simulated clock stands still, so the times are 0. test/bench.sh looks at real ones.
test "bench reports the size, and then each stream" with scenarios {
  speeds = """
    Median time per lookup, over 262,144 labels:
    stream           mapped    table  binary search  speedup
    uniform          100.0%  0.00 ns        0.00 ns  unclear
    clustered        100.0%  0.00 ns        0.00 ns  unclear
    mostly-unmapped    5.0%  0.00 ns        0.00 ns  unclear
    """
  with_tool(() => {
    expect run_command("bench edge.map --seed 2")
      == CommandResult { stdout: "{edge_size}\n\n{speeds}\n" }
  })
}

// `lookup`.

test "lookup prints each label's action, and drops one that isn't mapped" with scenarios {
  with_tool(() => {
    expect run_command("lookup edge.map 0 199 200 1024")
      == CommandResult { stdout: "0 pop\n199 swap 2000\n200 drop\n1024 forward 7\n" }
    expect run_command("lookup empty.map 1048575") == CommandResult { stdout: "1048575 drop\n" }
  })
}

test "lookup answers in the order that it's asked, and as often" with scenarios {
  answers = """
    1025 forward 253
    1024 forward 252
    3 drop
    767 swap 1
    768 forward 2
    2048 drop
    1048575 drop
    1025 forward 253
    """
  with_tool(() => {
    expect run_command("lookup ports.map 1025 1024 3 767 768 2048 1048575 1025")
      == CommandResult { stdout: "{answers}\n" }
  })
}

test "lookup rejects a value outside 20 bits, and answers the rest" with scenarios {
  with_tool(() => {
    value = each("-1", "1048576", "4294967296")
    expect run_command("lookup edge.map {value} 0")
      == CommandResult { exit_code: 1, stdout: "{value} rejected: not a 20-bit label\n0 pop\n" }
  })
}

test "lookup answers nothing if a value doesn't fit in 64 bits" with scenarios {
  with_tool(() => {
    outcome = run_command("lookup ports.map 0 9223372036854775808")
    expect outcome.exit_code == 2 and outcome.stdout == ""
  })
}

test "lookup --table answers from the table file alone, as lookup does" with scenarios {
  values = "0 1 16001 65535 65536 66559 66560 600000 1048575 1048576 -1"
  answers = """
    0 pop
    1 drop
    16001 swap 17001
    65535 drop
    65536 forward 1
    66559 forward 1
    66560 forward 2
    600000 drop
    1048575 forward 1073741823
    1048576 rejected: not a 20-bit label
    -1 rejected: not a 20-bit label
    """
  with_tool(() => {
    _ = compile_to("old.map", "r.table")
    scenarios.remove_file("old.map")
    expect run_command("lookup --table r.table {values}")
      == CommandResult { exit_code: 1, stdout: "{answers}\n" }
    expect run_command("lookup --table r.table 0") == CommandResult { stdout: "0 pop\n" }
  })
}

test "a table file that can't be used gives no answers" with scenarios {
  with_tool(() => {
    write_file("cut.table", "LBLTABLE")
    expect run_command("lookup --table cut.table 5")
      == refusal("cut.table: its length is wrong: it ends inside its header")
    expect run_command("lookup --table old.map 5")
      == refusal("old.map: it isn't a table file, since it doesn't begin with LBLTABLE")
    expect run_command("lookup --table no.table 5") == refusal("no.table: no such file or folder")

    var damaged = compile_to("old.map", "r.table")
    damaged[8208] = 0
    write_file("r.table", damaged)
    expect run_command("lookup --table r.table 5")
      == refusal("r.table: its checksum doesn't match its contents")
  })
}

// `compile`.

test "compile writes the table, and reports its size and its checksum" with scenarios {
  report = """
    map           7 rules for 1,540 labels
    top array     4,096 entries, 8,192 bytes
    stored pages  6, of 256 actions each, 6,144 bytes
    shared pages  2, used by 4,092 top entries
    table size    14,336 bytes, 0.3% of a flat table
    table file    14,356 bytes, checksum a28a9bc9
    """
  with_tool(() => {
    expect run_command("compile old.map r.table") == CommandResult { stdout: "{report}\n" }
    expect read_file_bytes("r.table")
      == table_file.encode(page_table.compile(map_file.parse(old_map)))
  })
}

test "compile replaces a file that's empty or begins as a table does" with scenarios {
  report = """
    map           0 rules for 0 labels
    top array     4,096 entries, 8,192 bytes
    stored pages  1, of 256 actions each, 1,024 bytes
    shared pages  1, used by 4,096 top entries
    table size    9,216 bytes, 0.2% of a flat table
    table file    9,236 bytes, checksum 0209c27f
    """
  with_tool(() => {
    write_file("r.table", each("", "LBLTABLE", "LBLTABLE{"x".repeat(20_000)}"))
    expect run_command("compile empty.map r.table") == CommandResult { stdout: "{report}\n" }
    expect read_file_bytes("r.table") == compile_to("empty.map", "fresh.table")
  })
}

test "compile replaces no other file" with scenarios {
  with_tool(() => {
    contents = each("5 pop\n", "\n", "LBLTABL", "lbltable", "# LBLTABLE")
    write_file("new.map", contents)
    expect run_command("compile old.map new.map")
      == refusal("new.map: not replaced: it isn't a table file")
    expect read_file("new.map") == contents
    expect run_command("compile old.map old.map").exit_code == 2
    expect read_file("old.map") == old_map
  })
}

test "a map that's refused leaves the table as it was, or absent" with scenarios {
  with_tool(() => {
    write_file("bad.map", "5 pop\n4-6 forward 1\n")
    refused = refusal("bad.map: line 2: label 5 is already mapped on line 1")
    expect run_command("compile bad.map r.table") == refused
    expect read_file_bytes("r.table") is none

    before = compile_to("old.map", "r.table")
    expect run_command("compile bad.map r.table") == refused
    expect read_file_bytes("r.table") == before
  })
}

// `diff`.

test "diff lists each run of labels that the map would change" with scenarios {
  new_map = """
    0 pop
    16001 pop
    16002 pop
    65700-66000 forward 3
    66001-66100 forward 3
    66101-66815 forward 1
    700000 drop
    1048574-1048575 swap 1048575

    """
  runs = """
    16001 swap 17001 -> pop
    16002 swap 17002 -> pop
    65536-65699 forward 1 -> drop
    65700-66100 forward 1 -> forward 3
    66560-66815 forward 2 -> forward 1
    1048574 drop -> swap 1048575
    1048575 forward 1073741823 -> swap 1048575
    """
  with_tool(() => {
    _ = compile_to("old.map", "r.table")
    write_file("new.map", new_map)
    expect run_command("diff r.table new.map") == CommandResult { exit_code: 1, stdout: "{runs}\n" }
  })
}

test "diff prints nothing for another map with the same answers" with scenarios {
  same_map = """
    # The same answers
    1048575 forward 1073741823
    66000-66559 forward 1
    65536-65999 forward 1
    66560-66815 forward 2
    16002 swap 17002
    16001 swap 17001
    1-15 drop
    0 pop

    """
  with_tool(() => {
    write_file("same.map", same_map)
    expect compile_to("old.map", "r.table") == compile_to("same.map", "same.table")
    expect run_command("diff r.table same.map") == CommandResult {}
  })
}

test "diff refuses a bad table or a bad map, and names the table if both are" with scenarios {
  with_tool(() => {
    _ = compile_to("old.map", "r.table")
    expect run_command("diff r.table twice.map")
      == refusal("twice.map: line 2: label 5 is already mapped on line 1")
    expect run_command("diff old.map {each("edge.map", "r.table")}")
      == refusal("old.map: it isn't a table file, since it doesn't begin with LBLTABLE")

    write_file("r4.table", "LBLTABLE, but damaged")
    expect run_command("diff r4.table twice.map")
      == refusal("r4.table: its version is 1969365036, and only version 1 can be read")
  })
}

// `reroute`.

test "reroute moves a port's labels, and reports how many and the file as it now is"
    with scenarios {
  report = """
    map           7 rules for 1,385 labels
    top array     4,096 entries, 8,192 bytes
    stored pages  6, of 256 actions each, 6,144 bytes
    shared pages  2, used by 4,092 top entries
    table size    14,336 bytes, 0.3% of a flat table
    table file    14,356 bytes, checksum 2d5fe5d6
    """
  runs = """
    16002 forward 7 -> forward 1
    65536-66815 forward 7 -> forward 1
    1048575 forward 0 -> forward 1073741823
    """
  with_tool(() => {
    expect run_command("compile r2.map r2.table") == CommandResult { stdout: "{report}\n" }
    expect run_command("reroute r2.table 1 7")
      == rerouted(0, "1,281 labels from port 1 to port 7", "e152b3cf")
    expect run_command("reroute r2.table 1 7")
      == rerouted(1, "0 labels from port 1 to port 7", "e152b3cf")
    expect run_command("reroute r2.table 2 2")
      == rerouted(1, "0 labels from port 2 to port 2", "e152b3cf")
    expect run_command("reroute r2.table 1073741823 0")
      == rerouted(0, "1 label from port 1073741823 to port 0", "2d5c3cc2")
    expect run_command("diff r2.table r2.map") == CommandResult { exit_code: 1, stdout: "{runs}\n" }
  })
}

test "a reroute that makes two pages equal writes what compile would" with scenarios {
  with_tool(() => {
    before = compile_to("old.map", "r.table")
    write_file("new.map", old_map.replace("forward 2", "forward 1"))
    wanted = compile_to("new.map", "wanted.table")
    expect run_command("reroute r.table 2 1") == CommandResult {
      stdout: "rerouted      256 labels from port 2 to port 1\n{report.file_text(wanted)}\n",
    }

    expect read_file_bytes("r.table") == wanted and wanted.size == before.size - 1024
  })
}

test "a damaged table can be compiled over, and a reroute reports the smaller file" with scenarios {
  compiled = """
    map           7 rules for 1,027 labels
    top array     4,096 entries, 8,192 bytes
    stored pages  6, of 256 actions each, 6,144 bytes
    shared pages  1, used by 4,091 top entries
    table size    14,336 bytes, 0.3% of a flat table
    table file    14,356 bytes, checksum f873420d
    """
  moved = """
    rerouted      256 labels from port 2 to port 1
    table file    13,332 bytes, checksum 57b4f87d
    """
  with_tool(() => {
    write_file("r4.table", "LBLTABLE, but damaged")
    expect run_command("compile ports.map r4.table") == CommandResult { stdout: "{compiled}\n" }
    expect run_command("reroute r4.table 2 1") == CommandResult { stdout: "{moved}\n" }
  })
}

test "a reroute that changes no label writes nothing" with scenarios {
  with_tool(() => {
    before = compile_to("r2.map", "r.table")
    scenarios.main_host().edit_disk(disk => { disk.failing_changes = [0] })
    (from, to) = each((2, 2), (3, 2), (0, 2))
    expect run_command("reroute r.table {from} {to}")
      == rerouted(1, "0 labels from port {from} to port {to}", "2d5fe5d6")
    expect read_file_bytes("r.table") == before
  })
}

test "reroute refuses a bad port, and changes nothing" with scenarios {
  with_tool(() => {
    before = compile_to("r2.map", "r.table")
    port =
      each("1073741824", "4294967297", "18446744073709551617", "-1", "1.0", "0x1", "x", "", "1 1")
    outcome = run_command("reroute r.table {each("2 {port}", "{port} 2")}")
    expect outcome.exit_code == 2 and outcome.stdout == ""
    expect read_file_bytes("r.table") == before
  })
}

test "a bad port's message gives the range of ports" with scenarios {
  with_tool(() => {
    expect run_command("reroute r.table {each("-1", "1073741824")} 7")
      == refusal("FROM must be 0 to 1073741823 (see --help)")
  })
}

test "reroute refuses what lookup --table does, and changes nothing" with scenarios {
  with_tool(() => {
    var damaged = compile_to("r2.map", "damaged.table")
    damaged[8208] = 0
    write_file("damaged.table", damaged)
    write_file("cut.table", "LBLTABLE")
    write_file("empty.table", "")
    path = each("r2.map", "empty.table", "cut.table", "damaged.table", "no.table")
    before = read_file_bytes(path)

    outcome = run_command("reroute {path} 1 {each(1, 7)}")
    expect outcome.exit_code == 2 and outcome.stdout == "" and outcome.stderr.contains(path)
    expect outcome == run_command("lookup --table {path} 0")
    expect read_file_bytes(path) == before
  })
}
