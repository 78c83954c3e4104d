import ./map_file { parse }
import ./page_table { compile }

test "a checksum takes in every label, however the batches fall" (labels: List<Label>, more: u8) {
  stream = labels.map(label => u32(label)) + List.filled_by(more, at => u32(at))
  sum = checksum(stream, label => Action(:forward(label)))
  expect sum == u32.wrap(stream.sum(label => Int(Action(:forward(label)).bits)))
}

test "both timed passes add up the actions of the labels that they're given" {
  map = parse("1 pop\n257 forward 2\n65537-65600 swap 3\n")
  lookups = Lookups { compiled: compile(map), sorted: map.sorted(), rules: map.rules }
  labels: List<u32> = [257, 1, 513, 65_537, 257]
  expected = Action(:pop).bits + 2 * Action(:forward(2)).bits + Action(:swap(3)).bits
  expect lookups.pass(each(Method.all), labels) == expected
}
