// Times the table against binary search over the sorted map.
import random
import extra/timing
import ./actions { Action }
import ./label_map { LabelMap }
import ./page_table { PageTable }
import ./sorted_map { SortedMap }
import ./streams { Pattern, Source, Stream }

// A stream is far too long for the branch predictor to learn it.
pub const stream_size = 1 << 18

// A round makes whole passes over a stream, and a pass of the search can take tens of milliseconds.
const options = timing.Options { rounds: 10 }

// A pass takes this many labels in each turn of its loop, so that little of the time is the loop's.
const batch_size = 16

// The times are medians, for one lookup.
pub data Measurement {
  pattern: Pattern,
  mapped_count: Int,
  table_ns: F64,
  search_ns: F64,
  is_difference_clear: Bool,  // Whether the gap between the times is more than noise.
}

pub fn run(map: LabelMap, compiled: PageTable, seed: u64) -> List<Measurement> {
  sorted = map.sorted()
  source = Source(map)
  var rng = random.new(seed)
  Pattern.all.map(
    pattern => measure(sorted, compiled, source.stream(pattern, stream_size, edit rng))
  )
}

fn measure(sorted: SortedMap, compiled: PageTable, stream: Stream) -> Measurement {
  inputs = timing.inputs([stream.labels[..]])
  report = timing.run(options, (edit bench) => {
    bench.time("table", inputs, labels => checksum(labels, label => compiled.lookup(label)))
    bench.time("search", inputs, labels => checksum(labels, label => sorted.lookup(label)))
  })

  [paged, search] = report.cases else panic("two cases were timed")
  Measurement {
    pattern: stream.pattern,
    mapped_count: stream.mapped_count,
    table_ns: paged.median() / F64(stream.labels.size),
    search_ns: search.median() / F64(stream.labels.size),
    is_difference_clear: paged.compare(search) is :faster(_) | :slower(_),
  }
}

// The result depends on every action, so the compiler can't leave a lookup out.
pub inline fn checksum(labels: [u32], lookup: fn(u32) -> Action?) -> u32 {
  claim never allocates
  claim never frees

  var sum = u32(0), at: Size = 0
  while at + batch_size <= labels.size {
    for k in 0..batch_size { sum = sum +% action_bits(lookup(labels[at + k])) }
    at += batch_size
  }

  for label in labels[at..] { sum = sum +% action_bits(lookup(label)) }
  sum
}

inline fn action_bits(found: Action?) -> u32 {
  (found else panic("a stream has only 20-bit labels")).bits
}
