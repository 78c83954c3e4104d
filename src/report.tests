test "a speedup is the ratio of the two times, and is left out if it may be noise" {
  clear = Measurement {
    pattern: :clustered,
    mapped_count: stream_size / 4,
    table_ns: 1.25,
    search_ns: 30.0,
    is_difference_clear: true,
  }

  lines = speed_text([clear, Measurement { ..clear, is_difference_clear: false }]).lines()
  expect lines[2] == "clustered   25.0%  1.25 ns       30.00 ns    24.0x"
  expect lines[3] == "clustered   25.0%  1.25 ns       30.00 ns  unclear"
}
