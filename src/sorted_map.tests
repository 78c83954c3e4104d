import ./sample_maps { Stretch, map_of }

const pop = Action(:pop)

test "a rule covers both of its ends, and nothing beside them" {
  var map = SortedMap()
  expect map.append(Rule { first: 10, last: 12, action: pop })
  expect [9, 10, 12, 13].map(value => map.lookup(value)) == [drop, pop, pop, drop]
  expect map.rules[0].size() == 3
}

test "an empty map drops every label" (label: Label) { expect SortedMap().lookup(label) == drop }

test "a value outside 20 bits is rejected, even if its low bits are mapped" {
  var map = SortedMap()
  expect map.append(Rule { first: 0, last: 1_048_575, action: pop })
  expect map.lookup(each(-1, 1 << 20, 1 << 32, Int.min_value(), Int.max_value())) is none
}

test "a rule has to begin after the one before it ends" {
  var map = SortedMap()
  expect map.append(Rule { first: 10, last: 12, action: pop })
  expect not map.append(Rule { first: each(0, 10, 12), last: 20, action: pop })
  expect map.append(Rule { first: 13, last: 13, action: pop })
}

test "the search agrees with a scan, around the ends of each rule" (stretches: List<Stretch>) {
  map = map_of(stretches)
  for rule in map.rules {
    for value in [Int(rule.first) - 1, rule.first, rule.last, Int(rule.last) + 1] {
      if not (0 <= value < label_count) { continue }
      found = map.rules.first_where(other => other.first <= value <= other.last)
      expect map.lookup(value) == (found?.action else drop)
    }
  }
}
