// The command line.
import cli
import io
import system
import ./actions { Action, Label, Port, port_count }
import ./benchmark
import ./changes
import ./exit_codes
import ./label_map { LabelMap }
import ./map_file { BadLine }
import ./map_loader
import ./page_table { PageTable }
import ./report
import ./sorted_map { Rule, action_in }
import ./table_file { BadTable }
import ./table_format { is_rerouted, operation_in }
import ./table_store { InTheWay }
import ./turns { Overtaken }

// Compiles a map of 20-bit labels into a two-level lookup table.
type Command =
  | bench(map: cli.File, Bench)  // report the table's size, and time it against binary search
  | size(map: cli.File)  // report the table's size and its shared pages
  | lookup(map: cli.File, labels: Values, Lookup)  // print the table's action for each label
  | compile(map: cli.File, table: cli.File)  // write the table to a file
  | diff(table: cli.File, map: cli.File)  // list the labels whose action the map would change
  // move a port's labels to another port
  | reroute(table: cli.File, from: PortOperand, to: PortOperand)

data Bench {
  seed: u64 = 1,  // chooses the streams' labels
}

data Lookup {
  table: Bool,  // read a table file from `compile`, in place of MAP
}

// These may be out of range, since it's for the table to reject them.
type Values = List<Int> where it.size > 0

// As a Port, a negative one would be refused with the range of a u32.
type PortOperand = Int where 0 <= it < port_count

Command is cli.Cli
Bench is cli.Cli { seed as "--seed N" }
Lookup is cli.Cli

// A refusal for what a file holds, or what kind of file it is. An io.Error names its file itself.
type UnusableFile { message: Text }

fn unusable(file: cli.File, reason: Str) -> UnusableFile {
  UnusableFile { message: "{file.text()}: {reason}" }
}

fn load_map(file: cli.File) -> LabelMap {
  map_loader.read(file.path()) catch BadLine(bad) { fail unusable(file, "{bad}") }
}

fn load_table(file: cli.File) -> PageTable {
  table_store.read(file.path()) catch BadTable(bad) { fail unusable(file, "{bad}") }
}

fn report_unsynced(file: cli.File) -> u8 {
  io.report(
    exit_codes.unsynced,
    "labeltable: {file.text()}: replaced, but a power cut may undo that",
  )
}

fn bench(map: LabelMap, seed: u64) -> u8 {
  compiled = page_table.compile(map)
  Console.print("{report.size_text(map, compiled)}\n")
  Console.print(report.speed_text(benchmark.run(map, compiled, seed)))
  exit_codes.success
}

fn print_size(map: LabelMap) -> u8 {
  Console.print(report.size_text(map, page_table.compile(map)))
  exit_codes.success
}

fn write_table(map: LabelMap, to: cli.File) -> u8 {
  claim never uses files except [table_store.save]

  // The file gives every label just the action that the map gives it.
  claim before table_store.save(path, bytes) {
    path == to.path() and every label: Label {
      operation_in(bytes, label) == action_in(map.rules, label).operation()
    }
  }

  claim if succeeds and result == 0 { table_store.save returned :synced }

  // A refusal prints nothing, and never follows a save that was made.
  claim if fails {
    Console.print never called and table_store.save never returned _
  }

  compiled = page_table.compile(map)
  file = table_file.encode(compiled)

  // A router gets from the file what a lookup gets from the table.
  prove every label: Label {
    operation_in(file, label) == action_in(map.rules, label).operation()
  } by {
    table_format.router_agrees(file, compiled, label)
  }

  saved = table_store.save(to.path(), file) catch InTheWay(other) {
    fail unusable(to, other.message)
  }

  if saved is :unsynced { return report_unsynced(to) }
  Console.print("{report.size_text(map, compiled)}\n{report.file_text(file)}")
  exit_codes.success
}

fn reroute(target: cli.File, from: Port, to: Port) -> u8 {
  claim never uses files except [files.read, table_store.save_if_unchanged]

  // What's saved is a valid table file, and the reroute of the one that it's to replace.
  claim before table_store.save_if_unchanged(path, expected, bytes) {
    path == target.path()
      and table_file.decode(bytes) succeeds
      and is_rerouted(expected, bytes, from, to)
  }

  // Nothing is saved unless the table that was just read is accepted, and has a label to move.
  claim before table_store.save_if_unchanged(_, _, _) {
    last load_table(_) returned loaded and has_label_to_move(loaded, from, to)
  }

  claim if succeeds and result == 0 { table_store.save_if_unchanged returned :synced }
  claim if succeeds and result == 1 {
    last load_table(_) returned loaded and not has_label_to_move(loaded, from, to)
  }

  // A refusal prints nothing, and never follows a save that was made.
  claim if fails {
    Console.print never called and table_store.save_if_unchanged never returned _
  }

  loop {
    loaded = load_table(target)
    rerouted = loaded.replacing(Action(:forward(from)), Action(:forward(to)))
    count = changes.count(loaded, rerouted)
    file = table_file.encode(rerouted)
    if count > 0 {
      before = table_file.encode(loaded)

      // A router gets from each file what a lookup gets from its table.
      prove every label: Label {
        loaded.lookup(label) is some(was)
          and rerouted.lookup(label) is some(now)
          and operation_in(before, label) == was.operation()
          and operation_in(file, label) == now.operation()
      } by {
        table_format.router_agrees(before, loaded, label)
        table_format.router_agrees(file, rerouted, label)
      }

      saved = table_store.save_if_unchanged(target.path(), before, file) catch e {
        match e {
          Overtaken(_) => continue  // Another command has replaced the table, so reroute that one.
          InTheWay(other) => fail unusable(target, other.message)
          io.Error(error) => fail error
        }
      }

      if saved is :unsynced { return report_unsynced(target) }
    }

    Console.print("{report.reroute_text(count, from, to)}\n{report.file_text(file)}")
    return if count > 0 { exit_codes.success } else { exit_codes.nothing_rerouted }
  }
}

spec fn has_label_to_move(compiled: PageTable, from: Port, to: Port) -> Bool {
  from != to and any label: Label { compiled.action(label).operation() == :forward(from) }
}

fn look_up(map: LabelMap, values: [Int]) -> u8 {
  // Each value gets its answer from the map's rules, in order, and nothing else is printed.
  claim io.printed() == values.flat_map(value => expected_line(map.rules, value))
  claim result == if every value in values { 0 <= value < 1 << 20 } { 0 } else { 1 }

  print_answers(page_table.compile(map), values)
}

fn print_answers(compiled: PageTable, values: [Int]) -> u8 {
  // Each value gets the table's answer, in order, and nothing else is printed.
  claim io.printed() == values.flat_map(value => answer_line(compiled, value))
  claim result == if every value in values { 0 <= value < 1 << 20 } { 0 } else { 1 }

  var exit_code = exit_codes.success
  for at, value in values {
    invariant io.printed() == values[..at].flat_map(done => answer_line(compiled, done))

    if compiled.lookup(value) is some(action) {
      Console.print("{value} {action}")
    } else {
      Console.print("{value} rejected: not a 20-bit label")
      exit_code = exit_codes.value_rejected
    }
  }

  exit_code
}

spec fn expected_line(rules: [Rule], value: Int) -> [u8] {
  if not (0 <= value < 1 << 20) { return "{value} rejected: not a 20-bit label\n".bytes }
  "{value} {action_in(rules, value)}\n".bytes
}

spec fn answer_line(compiled: PageTable, value: Int) -> [u8] {
  action = compiled.lookup(value) else return "{value} rejected: not a 20-bit label\n".bytes
  "{value} {action}\n".bytes
}

fn print_changes(saved: PageTable, map: LabelMap) -> u8 {
  // It prints a line for each run, and nothing else. It exits with 0 only if no label would change.
  claim io.printed()
    == changes.between(saved, page_table.compile(map)).flat_map(run => "{run}\n".bytes)
  claim result
    == if every label in 0..1 << 20 { saved.lookup(label) == action_in(map.rules, label) } {
      0
    } else {
      1
    }

  runs = changes.between(saved, page_table.compile(map))
  for at, run in runs {
    invariant io.printed() == runs[..at].flat_map(done => "{done}\n".bytes)

    Console.print("{run}")
  }

  if runs.is_empty() { exit_codes.success } else { exit_codes.labels_differ }
}

fn run(command: Command) -> u8 {
  // Only `compile` and `reroute` change a file.
  claim never uses files except [files.read, table_store.save, table_store.save_if_unchanged]
  claim if command is not :compile(_, _) { table_store.save never called }
  claim if command is not :reroute(_, _, _) { table_store.save_if_unchanged never called }

  match command {
    :bench(file, options) => bench(load_map(file), options.seed)
    :size(file) => print_size(load_map(file))
    :lookup(file, values, options) if options.table => print_answers(load_table(file), values)
    :lookup(file, values, _) => look_up(load_map(file), values)
    :compile(file, to) => write_table(load_map(file), to)
    :diff(saved, file) => print_changes(load_table(saved), load_map(file))
    :reroute(file, from, to) => reroute(file, u32(from), u32(to))
  }
}

fn main() -> u8 {
  // A command exits with 0 or 1 only if all that it printed was written.
  claim if result <= 1 {
    after Console.print(_) returned _ { Stdout.flush returned :done }
  }

  command = cli.read<Command>("labeltable") catch e { return cli.report(e) }
  exit_code = run(command) catch e {
    message = match e {
      io.Error(error) => error.unquoted()
      UnusableFile(file) => file.message
    }

    return io.report(exit_codes.refused, "labeltable: {system.unquoted_line(message)}")
  }

  // Left to the runtime, lost output would only change an exit code of 0.
  if Stdout.flush() is not :done {
    return io.report(exit_codes.output_lost, "labeltable: output was lost")
  }

  exit_code
}
