// These tests run the real main on a simulated machine.
import sim
import server/scenarios { CommandResult, run_command, wait, write_file }

fn with_tool(scene: fn()) {
  scenarios.run(
    main,
    autostart: false,
    files: [
      ("edge.map", "0 pop\n100-199 swap 2000\n1024-2047 forward 7\n"),
      ("twice.map", "1-9 pop\n5 drop\n"),
      ("empty.map", ""),
      ("cr.map", "# Tunnels\r16 pop\r17 swap 18\r"),
    ],
    scene,
  )
}

// The pages are the first one, one of drops, and one that forwards, which four entries point to.
const edge_size = """
  map           3 rules for 1,125 labels
  top array     4,096 entries, 8,192 bytes
  stored pages  3, of 256 actions each, 3,072 bytes
  shared pages  2, used by 4,095 top entries
  table size    11,264 bytes, 0.3% of a flat table
  """

test "size reports the table's size and its shared pages" with scenarios {
  with_tool(() => {
    expect run_command("size edge.map") == CommandResult { stdout: "{edge_size}\n" }
  })
}

// The simulated clock stands still, so the times are 0. test/bench.sh looks at real ones.
test "bench reports the size, and then each stream" with scenarios {
  speeds = """
    Median time per lookup, over 262,144 labels:
    stream           mapped    table  binary search  speedup
    uniform          100.0%  0.00 ns        0.00 ns  unclear
    clustered        100.0%  0.00 ns        0.00 ns  unclear
    mostly-unmapped    5.0%  0.00 ns        0.00 ns  unclear
    """
  with_tool(() => {
    expect run_command("bench edge.map --seed 2")
      == CommandResult { stdout: "{edge_size}\n\n{speeds}\n" }
  })
}

test "lookup prints each label's action, and drops one that isn't mapped" with scenarios {
  with_tool(() => {
    expect run_command("lookup edge.map 0 199 200 1024")
      == CommandResult { stdout: "0 pop\n199 swap 2000\n200 drop\n1024 forward 7\n" }
    expect run_command("lookup empty.map 1048575") == CommandResult { stdout: "1048575 drop\n" }
  })
}

test "lookup rejects a value outside 20 bits, and answers the rest" with scenarios {
  with_tool(() => {
    value = each("-1", "1048576", "4294967296")
    expect run_command("lookup edge.map {value} 0")
      == CommandResult { exit_code: 1, stdout: "{value} rejected: not a 20-bit label\n0 pop\n" }
  })
}

test "a map that can't be used gives no answers" with scenarios {
  with_tool(() => {
    expect run_command("lookup twice.map 1") == CommandResult {
      exit_code: 2,
      stderr: "labeltable: twice.map: line 2: label 5 is already mapped on line 1\n",
    }

    expect run_command("lookup no.map 1")
      == CommandResult { exit_code: 2, stderr: "labeltable: no.map: no such file or folder\n" }
  })
}

test "a map whose lines end with CR alone isn't taken for one long comment" with scenarios {
  with_tool(() => {
    expect run_command("lookup cr.map 16") == CommandResult {
      exit_code: 2,
      stderr: "labeltable: cr.map: line 1: a line has to end with LF or CR LF, and not CR alone\n",
    }
  })
}

// Its two rules are in the first and the last of seven pieces, which are read at different times.
fn large_map(action: Str) -> Text {
  "1 {action}\n" + "{"#".repeat(3000)}\n".repeat(300) + "2 {action}\n"
}

// The proofs are only for a large file that stays as it is.
test "a map that's rewritten while it's read is the old one or the new, never a mix"
    with scenarios {
  with_tool(() => {
    write_file("large.map", large_map("swap 5"))
    wait(1s)  // Within a tick of the disk's clock, a change wouldn't show (see NOTES.md).
    operation = each(1..=20)
    (outcome, rewrite) = sim.pause_at_file_operation(
      operation,
      1m,
      () => run_command("lookup large.map 1 2"),
      _ => io.open_to_write("large.map").write_at(0, large_map("swap 6")),
    )

    if operation == 20 { expect rewrite is none }  // So no operation was left out.
    expect outcome.exit_code == 0
    expect outcome.stdout is "1 swap 5\n2 swap 5\n" | "1 swap 6\n2 swap 6\n"
  })
}

test "a bad command line exits with 2" with scenarios {
  with_tool(() => {
    outcome = run_command(each("", "lookup edge.map", "lookup edge.map x", "find edge.map"))
    expect outcome.exit_code == 2 and outcome.stdout == ""
  })
}
