import ./actions { Label }

test "a checksum takes in every label, however the batches fall" (labels: List<Label>, more: u8) {
  stream = labels.map(label => u32(label)) + List.filled_by(more, at => u32(at))
  sum = checksum(stream, label => Action(:forward(label)))
  expect sum == u32.wrap(stream.sum(label => Int(Action(:forward(label)).bits)))
}
