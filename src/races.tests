// A command runs while another command or program changes its files. serial_order.tests compares
// many more such runs with a model.
import file_details
import io
import sim
import server/scenarios { CommandResult, read_file_bytes, run_command, wait, write_file }
import ./machine {
  compile_to, ended_ms, hidden_files, outcome_of, resume, start_for, start_writing, with_tool,
}

// Its two rules are in the first and the last of seven pieces, which are read at different times.
fn large_map(action: Str) -> Text {
  "1 {action}\n" + "{"#".repeat(3000)}\n".repeat(300) + "2 {action}\n"
}

// The second command runs just after the first has replaced the table, and has failed to sync.
fn run_beside_failed_sync(first: Str, second: Str) -> (CommandResult, CommandResult) {
  write_file("a.map", "1 forward 1\n2 forward 2\n")
  before = compile_to("a.map", "r.table")
  scenarios.main_host().edit_disk(disk => { disk.syncs_before_failure = 1 })
  process = scenarios.start_command(first)
  while not scenarios.main_host().edit_disk(disk => disk.has_met_fault) { wait(1ms) }
  process.signal(:stop)
  expect read_file_bytes("r.table") != before
  scenarios.main_host().edit_disk(disk => { disk.syncs_before_failure = none })

  other = scenarios.start_command(second)
  resume(other)
  resume(process)
  (outcome_of(process), outcome_of(other))
}

// A file changes while it's read.

// The proofs are only for a large file that stays as it is.
test "a map that's rewritten while it's read is the old one or the new, never a mix"
    with scenarios {
  with_tool(() => {
    write_file("large.map", large_map("swap 5"))
    wait(1s)  // Within a tick of the disk's clock, a change wouldn't show (see NOTES.md).
    written = io.stat("large.map")?.modified else panic("it was just written")
    (added, keeps_time) = each(("", false), ("", true), ("3 pop\n", true))
    operation = each(1..=20)
    (outcome, rewrite) = sim.pause_at_file_operation(
      operation,
      1m,
      () => run_command("lookup large.map 1 2"),
      _ => {
        io.open_to_write("large.map").write_at(0, large_map("swap 6") + added)
        if keeps_time { file_details.set_times("large.map", written, written) }  // As `cp -p` may.
      },
    )

    if operation == 20 { expect rewrite is none }  // So no operation was left out.
    expect outcome.exit_code == 0
    expect outcome.stdout is "1 swap 5\n2 swap 5\n" | "1 swap 6\n2 swap 6\n"
  })
}

// A long write sets the file's times as it begins, so a read that falls within it sees no change.
test "a map isn't read in the middle of a write that began first" with scenarios {
  with_tool(() => {
    write_file("live.map", "1 swap 5\n2 swap 5\n")
    file_details.make_symlink("live.map", "map.link")
    writer = io.open_to_write("live.map")
    writer.write_at(0, "1 swap 6\n")
    process = scenarios.start_command("lookup {each("live.map", "map.link")} 1 2")
    wait(50ms)
    writer.write_at(9, "2 swap 6\n")

    if each(true, false) {
      writer.close()
      expect process.wait_for_exit(50ms) == 0
    } else {
      expect process.wait_for_exit(1s) == 0
      writer.close()
    }

    expect process.stdout() == "1 swap 6\n2 swap 6\n"
  })
}

test "a table that's replaced while it's read is the old one or the new" with scenarios {
  with_tool(() => {
    _ = compile_to("old.map", "r.table")
    (writer, reader) = ("compile edge.map r.table", "lookup --table r.table 100 16001")
    if each(false, true) {
      scenarios.check_concurrent(writer, reader)
    } else {
      scenarios.check_concurrent(reader, writer)
    }
  })
}

// Several write one table.

test "two compiles at once leave the whole table of one of them" with scenarios {
  with_tool(() => {
    if each(false, true) { _ = compile_to("empty.map", "r.table") }
    scenarios.check_concurrent("compile edge.map r.table", "compile old.map r.table")
  })
}

test "a reroute and another command at once act as if one came first" with scenarios {
  with_tool(() => {
    _ = compile_to("r2.map", "r.table")
    other = each(
      "reroute r.table 2 8",
      "reroute r.table 1 7",
      "reroute r.table 7 9",
      "compile old.map r.table",
    )
    if each(false, true) {
      scenarios.check_concurrent("reroute r.table 1 7", other)
    } else {
      scenarios.check_concurrent(other, "reroute r.table 1 7")
    }
  })
}

test "a command waits for one that's writing its table, and says so, but others don't wait"
    with scenarios {
  with_tool(() => {
    _ = compile_to("r2.map", "r.table")
    file_details.make_symlink("r.table", "table.link")
    writer = start_writing("reroute r.table 2 8")
    waiter = scenarios.start_command(each("compile old.map table.link", "reroute r.table 1 7"))
    expect waiter.wait_for_exit(9s) is none and waiter.stderr() == ""
    expect waiter.wait_for_exit(2s) is none and waiter.stderr().starts_with("waiting for the lock")

    expect run_command("compile old.map other.table").exit_code == 0
    expect run_command("lookup --table r.table 70000").stdout == "70000 forward 2\n"
    expect run_command("reroute r.table 3 4").exit_code == 1

    writer.signal(:kill)
    expect outcome_of(waiter).exit_code == 0 and hidden_files().is_empty()
  })
}

test "a reroute doesn't undo a compile that began beside another" with scenarios {
  with_tool(() => {
    write_file("a.map", "1 forward 1\n")
    write_file("b.map", "1 forward 1\n3 pop\n")
    _ = compile_to("a.map", "r.table")

    earlier = start_writing("compile a.map r.table")
    compile = start_writing("compile b.map r.table")
    resume(earlier)
    rerouting = start_for("reroute r.table 1 7", each(0..=ended_ms))
    resume(compile)
    resume(rerouting)

    expect outcome_of(compile).exit_code == 0 and outcome_of(rerouting).exit_code == 0
    expect run_command("lookup --table r.table 3").stdout == "3 pop\n"
  })
}

test "a reroute starts again if another program replaces the table while it writes" with scenarios {
  with_tool(() => {
    write_file("b.map", "1 forward 1\n3 pop\n")
    other = compile_to("b.map", "other.table")
    _ = compile_to("r2.map", "r.table")
    process = start_writing("reroute r.table 1 7")
    write_file("r.table", other)
    resume(process)

    expect outcome_of(process).stdout.starts_with("rerouted      1 label ")
    expect run_command("lookup --table r.table 1 3").stdout == "1 forward 7\n3 pop\n"
  })
}

// Several write one table, and one is killed or its disk fails.

test "the hidden file of a compile that's killed beside another doesn't stay" with scenarios {
  with_tool(() => {
    earlier = start_writing("compile r2.map r.table")
    start_writing("compile r2.map r.table").signal(:kill)
    resume(earlier)

    expect run_command(each("compile r2.map r.table", "reroute r.table 1 7")).exit_code == 0
    expect hidden_files().is_empty()
  })
}

// The first may have to write again, or find that its table has already been replaced.
test "of two reroutes at once on a failing disk, only one that's refused is left out"
    with scenarios {
  set_time_limit(120s)
  with_tool(() => {
    _ = compile_to("r2.map", "r.table")
    (passing, operation) = (each(0..=6), each(1..=50))
    scenarios.main_host().edit_disk(disk => { disk.failing_changes = [passing] })
    (first, other) = sim.pause_at_file_operation(
      operation,
      1s,
      () => run_command("reroute r.table 1 7"),
      _ => run_command("reroute r.table 2 8"),
    )

    if operation == 50 { expect other is none }  // So no operation was left out.
    second = other else return
    first_port = if first.exit_code == 2 { 1 } else { 7 }
    second_port = if second.exit_code == 2 { 2 } else { 8 }
    expect first.exit_code != 2 or second.exit_code != 2
    expect run_command("lookup --table r.table 16002 70000").stdout
      == "16002 forward {first_port}\n70000 forward {second_port}\n"
  })
}

test "a compile whose table a reroute has built on isn't refused" with scenarios {
  with_tool(() => {
    write_file("b.map", "1 forward 1\n3 pop\n")
    (first, second) = run_beside_failed_sync("compile b.map r.table", "reroute r.table 1 7")
    expect first.exit_code == 0 and second.exit_code == 0
    expect run_command("lookup --table r.table 1 3").stdout == "1 forward 7\n3 pop\n"
  })
}

test "a reroute whose table another has built on reports its one label" with scenarios {
  with_tool(() => {
    to = each(5, 1)
    (first, second) = run_beside_failed_sync("reroute r.table 1 7", "reroute r.table 2 {to}")
    for outcome in [first, second] {
      expect outcome.exit_code == 0 and outcome.stdout.starts_with("rerouted      1 label ")
    }

    expect run_command("lookup --table r.table 1 2").stdout == "1 forward 7\n2 forward {to}\n"
  })
}
