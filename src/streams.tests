import ./map_file { parse, plain_parse }

const two_ranges = "1000-1999 pop\n500000-500999 drop"

fn is_in_two_ranges(label: u32) -> Bool { label is 1000..=1999 | 500_000..=500_999 }

fn stream_of(file: Str, pattern: Pattern, seed: Int = 1) -> Stream {
  var rng = random.new(seed)
  Source(parse("{file}\n")).stream(pattern, 10_000, edit rng)
}

test "a uniform stream is spread over the mapped labels" {
  stream = stream_of(two_ranges, :uniform)
  expect stream.labels.all(is_in_two_ranges) and stream.mapped_count == 10_000
  expect 4800 < stream.labels.count(label => label < 2000) < 5200
  expect Set.of(stream.labels).size > 1950
}

test "a clustered stream stays among a few labels for each burst, and then moves" {
  stream = stream_of("1000-99999 pop", :clustered)
  expect stream.mapped_count == 10_000
  for burst in stream.labels.chunks(256) {
    ordered = burst.sorted()
    expect ordered[ordered.size - 1] - ordered[0] < 32
  }

  expect Set.of(stream.labels).size > 1000
}

test "about one label in twenty is mapped in a mostly-unmapped stream" {
  stream = stream_of(two_ranges, :mostly_unmapped)
  expect stream.mapped_count == stream.labels.count(is_in_two_ranges)
  expect 400 < stream.mapped_count < 600
  expect stream.labels.any(label => label < 1000) and stream.labels.any(label => label > 1_040_000)
}

test "an empty map, a full one and one with a single label have every stream" {
  pattern = each(Pattern.all)
  expect stream_of("", pattern).mapped_count == 0
  expect stream_of("0-1048575 pop", pattern).mapped_count == 10_000
  expect stream_of("1048575 pop", pattern).labels.has(1_048_575)
}

test "the seed decides the stream" {
  pattern = each(Pattern.all)
  expect stream_of(two_ranges, pattern, 7) == stream_of(two_ranges, pattern, 7)
  expect stream_of(two_ranges, pattern, 7) != stream_of(two_ranges, pattern, 8)
}

// The plain version: draws from a list of the mapped labels and a list of the others.
fn plain_stream(file: Str, pattern: Pattern, seed: Int) -> Stream {
  var mapped = List<u32>(), unmapped = List<u32>(), next = 0
  for rule in plain_parse("{file}\n").rules {
    for label in next..rule.first { unmapped.push(u32(label)) }
    for label in rule.first..=rule.last { mapped.push(u32(label)) }
    next = Int(rule.last) + 1
  }

  for label in next..label_count { unmapped.push(u32(label)) }
  hits = if mapped.is_empty() { unmapped[..] } else { mapped[..] }
  misses = if unmapped.is_empty() { mapped[..] } else { unmapped[..] }

  var rng = random.new(seed), labels = List<u32>(), cluster = hits
  for at in 0..10_000 {
    if pattern is :clustered and at % 256 == 0 {
      size = min(32, hits.size)
      start = rng.below(hits.size - size + 1)
      cluster = hits[start..start + size]
    }

    choices = match pattern {
      :uniform => hits
      :clustered => cluster
      :mostly_unmapped => if rng.below(20) == 0 { hits } else { misses }
    }

    labels.push(choices[rng.below(choices.size)])
  }

  mapped_count = labels.count(label => {
    mapped.get(mapped.partition_point(other => other < label)) == label
  })

  Stream { pattern, labels, mapped_count }
}

test "a stream has the labels that the plain version draws" {
  scattered = List.filled_by(700, at => "{at * at + at % 3} pop").join("\n")
  file = each("", "0-1048575 pop", "0 pop\n1048575 drop", "1-62 pop\n65-1048574 drop", scattered)
  pattern = each(Pattern.all)
  expect stream_of(file, pattern, 3) == plain_stream(file, pattern, 3)
}
