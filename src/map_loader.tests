import sim
import system { FakeDisk }
import ./map_file { plain_parse }

with Fs, Disk, FileInfo, FileControl = FakeDisk.new()

type PieceSize = Int where 1 <= it <= 6

test "the pieces have each line once, however they fall" (ends: List<Bool>, size: PieceSize) {
  file = ends.map(is_end => if is_end { u8('\n') } else { u8('x') })
  var joined = List<u8>()
  for number in 0..file.size.ceil_div(size) {
    text = file[number * size..].first_items(size + 4)
    lines = own_lines(text, size, is_first: number == 0, is_last: text.size < size + 4) else {
      expect text.ends_with("xxxx")
      return
    }

    expect lines.is_empty() or joined.is_empty() or joined.ends_with("\n")
    joined.extend(lines)
  }

  expect joined == file
}

// These lines fill three pieces. Most of them are comments, which are quick to test.
fn large_file() -> Text {
  lines = List.filled_by(1500, at => {
    label = at * 40_503 % 65_536 * 4
    rule = ["{label} pop", "{label} swap {at}", "{label} forward {at}", "{label}-{label + 3} drop"]
    "{rule[at % 4]}\n{"#".repeat(170)}\n"
  })

  lines.join("")
}

test "a file of several pieces has the plain reader's rules, whichever core gets there first" {
  file = large_file() + "1048575 pop\n"
  io.save("large.map", file)
  simulate(only: [], () => {
    expect read_pieces(io.open("large.map"))?.sorted().rules == plain_parse(file).rules
  })
}

// Both pieces have a rule at each end, so a line that was lost or read twice would show.
test "a line at the edge of a piece is read once, wherever the edge and the file's end fall" {
  first = "1 pop\n{"#".repeat(piece_size - each(7, 8, 10, 15, 16))}\n2 swap 3\n4 pop\n"
  size = each(piece_size + overlap, 2 * piece_size, 2 * piece_size + 1)
  io.save("edge.map", first + "{"#".repeat(size - first.size - 7)}\n5 pop\n")
  expect read_pieces(io.open("edge.map"))?.sorted().rules
    == plain_parse("1 pop\n2 swap 3\n4 pop\n5 pop\n").rules
}

test "a failing disk gives an error or the whole map, and never part of it" {
  file = "1 pop\n" + "{"#".repeat(3000)}\n".repeat(50) + "2 pop\n"
  io.save("large.map", file)
  simulate(() => {
    map = read("large.map") catch io.Error(_) { return }
    expect map.rule_count == 2
  })
}

test "a line that's too long for the pieces is still read" {
  file = "1{" ".repeat(300_000)}pop\n2 pop\n"
  io.save("long.map", file)
  expect read_pieces(io.open("long.map")) fails LineTooLong {}
  expect read("long.map").sorted().rules == plain_parse(file).rules
}

test "a mistake in a large file is reported with its line" {
  io.save("bad.map", large_file() + "7 push\n")
  expect read("bad.map") fails BadLine { line: 3001, problem: :bad_action }

  io.save("twice.map", large_file() + "0 drop\n")
  expect read("twice.map") fails BadLine { line: 3001, problem: :mapped_twice(0, 1) }
}

test "a map that's cut short is read only if the cut is just after a line end" {
  (start, end) = (each("", large_file()), "1048574 forward 12\r\n\n1048575 pop # x\n")
  for size in 0..=end.size {
    file = start + end[..size]
    io.save("cut.map", file)
    if file.ends_with("\n") {
      expect read("cut.map").sorted().rules == plain_parse(file).rules
    } else {
      expect read("cut.map") fails BadLine { problem: :incomplete, .. }
    }
  }
}
