import sim
import system { FakeDisk }
import ./map_file { plain_parse }

with Fs, Disk, FileInfo, FileControl = FakeDisk.new()

type PieceSize = Int where 1 <= it <= 6

// These lines fill three pieces. Most of them are comments, which are quick to test.
pub fn large_file() -> Text {
  lines = List.filled_by(1500, at => {
    label = at * 40_503 % 65_536 * 4
    rule = ["{label} pop", "{label} swap {at}", "{label} forward {at}", "{label}-{label + 3} drop"]
    "{rule[at % 4]}\n{"#".repeat(170)}\n"
  })

  lines.join("")
}

test "the pieces have each line once, however they fall" (ends: List<Bool>, size: PieceSize) {
  file = ends.map(is_end => if is_end { u8('\n') } else { u8('x') })
  var joined = List<u8>()
  for number in 0..file.size.ceil_div(size) {
    text = file[number * size..].first_items(size + 4)
    lines = own_lines(text, size, is_first: number == 0, is_last: text.size < size + 4) else {
      expect text.ends_with("xxxx")
      return
    }

    expect lines.is_empty() or joined.is_empty() or joined.ends_with("\n")
    joined.extend(lines)
  }

  expect joined == file
}

test "a file of several pieces has the plain reader's rules, whichever core gets there first" {
  file = large_file() + "1048575 pop\n"
  io.save("large.map", file)
  simulate(only: [], () => {
    expect read(io.open("large.map")).sorted().rules == plain_parse(file).rules
  })
}

// Both pieces have a rule at each end, so a line that was lost or read twice would show.
test "a line at the edge of a piece is read once, wherever the edge and the file's end fall" {
  first = "1 pop\n{"#".repeat(piece_size - each(7, 8, 10, 15, 16))}\n2 swap 3\n4 pop\n"
  size = each(piece_size + overlap, 2 * piece_size, 2 * piece_size + 1)
  io.save("edge.map", first + "{"#".repeat(size - first.size - 7)}\n5 pop\n")
  expect read(io.open("edge.map")).sorted().rules
    == plain_parse("1 pop\n2 swap 3\n4 pop\n5 pop\n").rules
}
