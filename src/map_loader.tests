import sim
import system { FakeDisk }
import ./map_file { plain_parse }
import ./map_pieces { LineTooLong, large_file }

with Fs, Disk, FileInfo, FileControl = FakeDisk.new()

test "a failing disk gives an error or the whole map, and never part of it" {
  file = "1 pop\n" + "{"#".repeat(3000)}\n".repeat(50) + "2 pop\n"
  io.save("large.map", file)
  simulate(() => {
    map = read("large.map") catch io.Error(_) { return }
    expect map.rule_count == 2
  })
}

test "a line that's too long for the pieces is still read" {
  file = "1{" ".repeat(300_000)}pop\n2 pop\n"
  io.save("long.map", file)
  expect map_pieces.read(io.open("long.map")) fails LineTooLong {}
  expect read("long.map").sorted().rules == plain_parse(file).rules
}

test "a mistake in a large file is reported with its line" {
  io.save("bad.map", large_file() + "7 push\n")
  expect read("bad.map") fails BadLine { line: 3001, problem: :bad_action }

  io.save("twice.map", large_file() + "0 drop\n")
  expect read("twice.map") fails BadLine { line: 3001, problem: :mapped_twice(0, 1) }
}

test "a map that's cut short is read only if the cut is just after a line end" {
  (start, end) = (each("", large_file()), "1048574 forward 12\r\n\n1048575 pop # x\n")
  for size in 0..=end.size {
    file = start + end[..size]
    io.save("cut.map", file)
    if file.ends_with("\n") {
      expect read("cut.map").sorted().rules == plain_parse(file).rules
    } else {
      expect read("cut.map") fails BadLine { problem: :incomplete, .. }
    }
  }
}
