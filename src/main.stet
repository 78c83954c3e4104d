// The command line. It exits with 1 if a value was rejected, and with 2 if the arguments or the map
// can't be used.
import cli
import io
import system
import ./benchmark
import ./label_map { LabelMap }
import ./map_file { BadLine }
import ./map_loader
import ./page_table
import ./report

// Compiles a map of 20-bit labels into a two-level lookup table.
type Command =
  | bench(map: cli.File, Bench)  // report the table's size, and time it against binary search
  | size(map: cli.File)  // report the table's size and its shared pages
  | lookup(map: cli.File, labels: Values)  // print the table's action for each label

data Bench {
  seed: u64 = 1,  // chooses the streams' labels
}

// These may be out of range, since it's for the table to reject them.
type Values = List<Int> where it.size > 0

Command is cli.Cli
Bench is cli.Cli { seed as "--seed N" }

type UnusableMap { message: Text }

fn load(file: cli.File) -> LabelMap fails UnusableMap {
  map_loader.read(file.path()) catch e {
    match e {
      io.Error(error) => fail UnusableMap { message: error.unquoted() }
      BadLine(bad) => fail UnusableMap { message: "{file.text()}: {bad}" }
    }
  }
}

fn bench(map: LabelMap, seed: u64) -> u8 {
  compiled = page_table.compile(map)
  Console.print("{report.size_text(map, compiled)}\n")
  Console.print(report.speed_text(benchmark.run(map, compiled, seed)))
  0
}

fn print_size(map: LabelMap) -> u8 {
  Console.print(report.size_text(map, page_table.compile(map)))
  0
}

fn look_up(map: LabelMap, values: [Int]) -> u8 {
  compiled = page_table.compile(map)
  var exit_code: u8 = 0
  for value in values {
    if compiled.lookup(value) is some(action) {
      Console.print("{value} {action}")
    } else {
      Console.print("{value} rejected: not a 20-bit label")
      exit_code = 1
    }
  }

  exit_code
}

fn run(command: Command) -> u8 {
  match command {
    :bench(file, options) => bench(load(file), options.seed)
    :size(file) => print_size(load(file))
    :lookup(file, values) => look_up(load(file), values)
  }
}

fn main() -> u8 {
  command = cli.read<Command>("labeltable") catch e { return cli.report(e) }
  run(command) catch e {
    io.report(2, "labeltable: {system.unquoted_line(e.message)}")
  }
}
