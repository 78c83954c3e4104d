// The load that the program is tuned for. It reads and compiles each of two maps 50 times, and then
// makes two billion lookups on one core. Answers go to standard output, and times to standard
// error.
import cli
import random
import /src/benchmark { checksum, stream_size }
import /src/label_map { LabelMap }
import /src/map_loader
import /src/page_table { PageTable }
import /src/report
import /src/streams { Pattern, Source }

const compiles_per_map = 50
const lookups = 2_000_000_000

data Maps { ordered: cli.File, shuffled: cli.File }

Maps is cli.Cli { ordered as "ORDERED", shuffled as "SHUFFLED" }

fn time_compiles(file: cli.File) {
  start = Clock.monotonic()
  var size = ""
  for _ in 0..compiles_per_map {
    map = map_loader.read(file.path())
    size = report.size_text(map, page_table.compile(map))
  }

  Log.line("{file.text()}: {(Clock.monotonic() - start) / compiles_per_map} to read and compile")
  Console.print(size)
}

fn table_and_source(map: LabelMap) -> (PageTable, Source) { (page_table.compile(map), Source(map)) }

fn time_lookups(file: cli.File) {
  (compiled, source) = table_and_source(map_loader.read(file.path()))
  passes = lookups.ceil_div(Pattern.all.size * stream_size)
  var rng = random.new(1)
  for pattern in Pattern.all {
    stream = source.stream(pattern, stream_size + passes, edit rng)
    start = Clock.monotonic()
    var sum = 0
    for pass in 0..passes {
      // Each pass begins one label later, or the compiler would make only one of them.
      sum += checksum(stream.labels[pass..pass + stream_size], label => compiled.lookup(label))
    }

    Log.line("{pattern.title}: {Clock.monotonic() - start}")
    Console.print("{pattern.title} {sum}")
  }
}

fn main() -> u8 {
  maps = cli.read<Maps>("load") catch e { return cli.report(e) }
  time_compiles(maps.ordered)
  time_compiles(maps.shuffled)
  time_lookups(maps.ordered)
  0
}
