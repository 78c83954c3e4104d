import ./map_file { parse }

const two_ranges = "1000-1999 pop\n500000-500999 drop"

fn is_in_two_ranges(label: u32) -> Bool { label is 1000..=1999 | 500_000..=500_999 }

fn stream_of(file: Str, pattern: Pattern, seed: Int = 1) -> Stream {
  var rng = random.new(seed)
  Source(parse(file).sorted()).stream(pattern, 10_000, edit rng)
}

test "a uniform stream is spread over the mapped labels" {
  stream = stream_of(two_ranges, :uniform)
  expect stream.labels.all(is_in_two_ranges) and stream.mapped_count == 10_000
  expect 4800 < stream.labels.count(label => label < 2000) < 5200
  expect Set.of(stream.labels).size > 1950
}

test "a clustered stream stays among a few labels for each burst, and then moves" {
  stream = stream_of("1000-99999 pop", :clustered)
  expect stream.mapped_count == 10_000
  for burst in stream.labels.chunks(256) {
    ordered = burst.sorted()
    expect ordered[ordered.size - 1] - ordered[0] < 32
  }

  expect Set.of(stream.labels).size > 1000
}

test "about one label in twenty is mapped in a mostly-unmapped stream" {
  stream = stream_of(two_ranges, :mostly_unmapped)
  expect stream.mapped_count == stream.labels.count(is_in_two_ranges)
  expect 400 < stream.mapped_count < 600
  expect stream.labels.any(label => label < 1000) and stream.labels.any(label => label > 1_040_000)
}

test "an empty map, a full one and one with a single label have every stream" {
  pattern = each(Pattern.all)
  expect stream_of("", pattern).mapped_count == 0
  expect stream_of("0-1048575 pop", pattern).mapped_count == 10_000
  expect stream_of("1048575 pop", pattern).labels.has(1_048_575)
}

test "the seed decides the stream" {
  pattern = each(Pattern.all)
  expect stream_of(two_ranges, pattern, 7) == stream_of(two_ranges, pattern, 7)
  expect stream_of(two_ranges, pattern, 7) != stream_of(two_ranges, pattern, 8)
}
