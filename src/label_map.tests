import random
import ./sample_maps { Stretch, label_map_of, map_of }

test "a map gives back its rules, in whatever order they came" (
  stretches: List<Stretch>,
  seed: u8,
) {
  rules = map_of(stretches).rules
  var shuffled = copy rules, rng = random.new(seed)
  rng.shuffle(edit shuffled)
  map = label_map_of(shuffled)
  expect map.sorted().rules == rules
  expect map.rule_count == rules.size and map.mapped_count == rules.sum(rule => rule.size())
}

test "rules that overlap are refused, even if they claim more labels than there are" {
  rule = Rule { first: 0, last: each(0, 1000, 1_048_575), action: Action(:swap(1)) }
  var builder = Builder()
  for _ in 0..each(2, 1000) { builder.add(rule) }
  expect builder.finish() is none
}

test "a label beside a long action is still unmapped, and an explicit drop is mapped" {
  map = label_map_of([
    Rule { first: 4, last: 4, action: Action(:swap(9)) },
    Rule { first: 6, last: 6, action: drop },
  ])
  expect [map.action(4), map.action(5), map.action(6)] == [Action(:swap(9)), drop, drop]
  expect [map.has(4), map.has(5), map.has(6)] == [true, false, true]
}
