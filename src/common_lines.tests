// Returns the batch, and the lines that were handed over.
fn split(text: Str) -> (Batch, List<Text>) {
  var batch = Batch(), others = List<Text>(), window = Window()
  window.read_lines(text, edit batch, (line, edit _) => others.push(line.utf8_lossy()))
  (batch, others)
}

test "each common kind of line is read here, with either ending" {
  end = each("\n", "\r\n")
  lines = ["0 pop", "1048575 swap 1048575", "7 forward 252", "8 forward 253", "9 forward 9999999"]
  (batch, others) = split(lines.join(end) + end)
  expect others.is_empty()
  expect batch.entries == [0x002, 0xfffff01, 0x7ff, 0x801, 0x901]
  expect batch.longs == [
    Single { label: 1_048_575, action: Action(:swap(1_048_575)) },
    Single { label: 8, action: Action(:forward(253)) },
    Single { label: 9, action: Action(:forward(9_999_999)) },
  ]
}

test "any other line is handed over whole" {
  line = each("", "1 drop", "1-2 pop", "1  pop", "1 pop #", "1048576 pop", "1 swap 1048576", "pop")
  (batch, others) = split("5 pop\n{line}\n6 pop\n7 pop")
  expect others == [line, "7 pop"]
  expect batch.entries == [0x502, 0, 0x602] and batch.longs.is_empty()
}

test "no line is lost where a window ends, or fills up with short lines" {
  filler = "#".repeat(each(0, 4088, 4089, 4090, 4095, 4096, 9000))
  (batch, others) = split("{filler}\n" + "1 pop\n\n\n".repeat(1000))
  expect others == [filler] + List<Text>.filled(2000, "")
  expect batch.entries.filter(entry => entry != 0) == List.filled(1000, 0x102)
}
