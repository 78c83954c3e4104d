// A compile or a reroute runs alone, and is killed or its disk fails.
import server/scenarios { CommandResult, read_file_bytes, run_command, write_file }
import ./machine { compile_to, hidden_files, r2_map, with_tool }

// The ways that r.table gets written, and how each one's report begins.
table Save      | command: Str               | report: Str {
  first_compile | "compile edge.map r.table" | "map           3 rules"
  compile       | "compile edge.map r.table" | "map           3 rules"
  reroute       | "reroute r.table 2 7"      | "rerouted      100 labels"
}

// Makes any table that the command starts from, and returns the one that it should leave.
fn Save.prepare(self) -> List<u8> {
  if self is :reroute {
    _ = compile_to("r2.map", "r.table")
    write_file("new.map", r2_map.replace("forward 2", "forward 7"))
    return compile_to("new.map", "wanted.table")
  }

  if self is :compile { _ = compile_to("old.map", "r.table") }
  compile_to("edge.map", "wanted.table")
}

test "the exit code says which table is there, whichever write fails" with scenarios {
  with_tool(() => {
    save = each(Save.all)
    wanted = save.prepare()
    before = read_file_bytes("r.table")
    passing = each(0..=12)
    scenarios.main_host().edit_disk(disk => { disk.failing_changes = [passing] })

    outcome = run_command(save.command)
    if passing == 0 { expect outcome.exit_code == 2 }
    if passing == 12 { expect outcome.exit_code == 0 }
    expect hidden_files().is_empty()
    if outcome.exit_code == 0 {
      expect read_file_bytes("r.table") == wanted and outcome.stderr == ""
      expect outcome.stdout.starts_with(save.report)
    } else {
      expect outcome.exit_code == 2 and outcome.stdout == "" and outcome.stderr.contains("r.table")
      expect read_file_bytes("r.table") == before
    }
  })
}

test "a command exits with 3 if the new table is in place, and can't be synced" with scenarios {
  with_tool(() => {
    save = each(Save.all)
    wanted = save.prepare()
    scenarios.main_host().edit_disk(disk => { disk.syncs_before_failure = 1 })
    expect run_command(save.command) == CommandResult {
      exit_code: 3,
      stderr: "labeltable: r.table: replaced, but a power cut may undo that\n",
    }

    expect read_file_bytes("r.table") == wanted
  })
}

test "a kill or a power cut leaves the whole old table or the whole new one" with scenarios {
  with_tool(() => {
    if each(false, true) { _ = compile_to("old.map", "r.table") }
    scenarios.check_all_or_nothing("compile edge.map r.table")
  })
}

test "a kill or a power cut during a reroute leaves the whole old table or the new" with scenarios {
  with_tool(() => {
    _ = compile_to("r2.map", "r.table")
    scenarios.check_all_or_nothing("reroute r.table 1 7")
  })
}

// The simulated disk refuses to write a new file in /dev. The program has no such rule, and on a
// real machine it makes this file if root asks.
test "compile is refused if the disk won't write a new file in that folder" with scenarios {
  with_tool(() => {
    expect run_command("compile old.map /dev/r.table").exit_code == 2
  })
}
