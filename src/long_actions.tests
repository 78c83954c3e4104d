test "a range that ends on a page's edge leaves the labels before it alone" {
  first: Label = each(0, 1, 255, 256)
  var longs = LongActions()
  longs.fill(Rule { first, last: 1023, action: Action(:swap(1)) })
  if first > 0 { longs.set(first - 1, Action(:swap(2))) }
  for label in 0..=1024 {
    expected = match label {
      _ if label == Int(first) - 1 => Action(:swap(2))
      _ if first <= label <= 1023 => Action(:swap(1))
      else => drop
    }

    expect longs.get(u32(label)) == expected
  }
}

test "the pages that a range covers whole are stored once" {
  var longs = LongActions()
  longs.fill(Rule { first: 1, last: 1_048_574, action: Action(:swap(1)) })
  expect longs.pages.size == 4  // The drops, the two ends, and all that's between them.
}
