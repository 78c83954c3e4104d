// Times the table against binary search over the sorted map.
import random
import extra/timing
import ./actions { Action, Label, drop, label_count }
import ./label_map { LabelMap }
import ./page_table { PageTable }
import ./sorted_map { Rule, SortedMap, action_in }
import ./streams { Pattern, Source, Stream }

// A stream is far too long for the branch predictor to learn it.
pub const stream_size = 1 << 18

// A round makes whole passes over a stream, and a pass of the search can take tens of milliseconds.
const options = timing.Options { rounds: 10 }

// A pass takes this many labels in each turn of its loop, so that little of the time is the loop's.
const batch_size = 16

// The times are medians, for one lookup.
pub data Measurement {
  pattern: Pattern,
  mapped_count: Int,
  table_ns: F64,
  search_ns: F64,
  is_difference_clear: Bool,  // Whether the gap between the times is more than noise.
}

type Method = paged | search

// The two ways to look up a label in one map.
type Lookups { compiled: PageTable, sorted: SortedMap, rules: ProofOnly<List<Rule>> }
  claim every label in 0..label_count { @compiled.lookup(label) == action_in(@rules, label) }
  claim every label in 0..label_count { @sorted.lookup(label) == action_in(@rules, label) }

pub fn run(map: LabelMap, take compiled: PageTable, seed: u64) -> List<Measurement> {
  // The table that's timed is the map's.
  proved require every label in 0..label_count {
    compiled.lookup(label) == action_in(map.rules, label)
  }

  lookups = Lookups { compiled, sorted: map.sorted(), rules: map.rules }
  source = Source(map)
  var rng = random.new(seed)
  Pattern.all.map(pattern => {
    stream = source.stream(pattern, stream_size, edit rng)
    measure(lookups, stream, checksum(stream.labels, label => map.action(try Label.of(label))))
  })
}

// This is what's timed.
fn Lookups.pass(self, method: Method, labels: [u32]) -> u32 {
  // Either method adds up the actions that the map's rules give these labels.
  claim result == total(labels, label => action_in(@rules, label))

  match method {
    :paged => checksum(labels, label => @compiled.lookup(label))
    :search => checksum(labels, label => @sorted.lookup(label))
  }
}

// `expected` is the stream's checksum. A time only counts if its pass came to the same.
fn measure(lookups: Lookups, stream: Stream, expected: u32) -> Measurement {
  inputs = timing.inputs([stream.labels[..]])
  report = timing.run(options, (edit bench) => {
    for method in Method.all {
      bench.time(method.name, inputs, labels => {
        sum = lookups.pass(method, labels)
        if sum != expected { panic("a timed pass gives the map's actions for the stream") }
        sum
      })
    }
  })

  [paged, search] = report.cases else panic("two cases were timed")
  Measurement {
    pattern: stream.pattern,
    mapped_count: stream.mapped_count,
    table_ns: paged.median() / F64(stream.labels.size),
    search_ns: search.median() / F64(stream.labels.size),
    is_difference_clear: paged.compare(search) is :faster(_) | :slower(_),
  }
}

spec fn total(labels: [u32], lookup: fn(u32) -> Action?) -> Int {
  labels.sum(label => Int((lookup(label) else drop).bits)) % (1 << 32)
}

// The result depends on every action, so the compiler can't leave a lookup out.
pub inline fn checksum(labels: [u32], lookup: fn(u32) -> Action?) -> u32 {
  claim result == total(labels, lookup)
  claim never allocates
  claim never frees

  var sum = u32(0), at: Size = 0
  while at + batch_size <= labels.size {
    invariant sum == total(labels[..at], lookup)

    for k in 0..batch_size {
      invariant sum == total(labels[..at + k], lookup)

      sum = sum +% action_bits(lookup(labels[at + k]))
    }

    at += batch_size
  }

  for rest in at..labels.size {
    invariant sum == total(labels[..rest], lookup)

    sum = sum +% action_bits(lookup(labels[rest]))
  }

  sum
}

inline fn action_bits(found: Action?) -> u32 {
  (found else panic("a stream has only 20-bit labels")).bits
}
