// Proves that a file's pieces have each of its lines once.
part of map_pieces

// Where the first line that follows an LF at or after `at` begins. The first line follows none.
spec fn line_after(file: [u8], at: Int) -> Int {
  claim 0 <= result <= file.size

  if at <= 0 { return 0 }
  if at >= file.size { return file.size }
  min(at + file[at..].find_or_end('\n') + 1, file.size)
}

spec fn piece_at(file: [u8], start: Int) -> [u8] {
  to = line_after(file, start + piece_size)
  file[min(line_after(file, start), to)..to]
}

spec fn starts_up_to(count: Int) -> [Int] {
  range_list(0, count).map(number => number * piece_size)
}

proof fn own_lines_are_piece(file: [u8], start: Int, text: [u8]) {
  require 0 <= start < file.size, text == file[start..min(start + piece_size + overlap, file.size)]
  require text.size <= piece_size + overlap
  claim if own_lines(text, piece_size, start == 0, text.size < piece_size + overlap)
      is some(lines) {
    lines == piece_at(file, start)
  }
}

// No line is left out of the pieces, cut in two or read twice.
pub proof fn pieces_have_every_line(file: [u8]) {
  spec starts = starts_up_to(file.size.ceil_div(piece_size))
  claim every start in starts { start < file.size }
  claim starts.flat_map(start => rules_in(piece_at(file, start))) == rules_in(file)
  claim (every start in starts { has_good_lines(piece_at(file, start)) }) == has_good_lines(file)

  pieces_add_up(file, file.size.ceil_div(piece_size))
}

proof fn pieces_add_up(file: [u8], count: Int) {
  require count >= 0

  spec done = file[..line_after(file, count * piece_size)]
  claim starts_up_to(count).flat_map(start => rules_in(piece_at(file, start))) == rules_in(done)
  claim (every start in starts_up_to(count) { has_good_lines(piece_at(file, start)) })
    == has_good_lines(done)

  texts_join([], [])
  if count == 0 { return }
  start = (count - 1) * piece_size
  pieces_add_up(file, count - 1)
  before = file[..line_after(file, start)]
  prove starts_up_to(count) == starts_up_to(count - 1) + [start]
  prove line_after(file, start) <= line_after(file, start + piece_size)
  texts_join(before, piece_at(file, start))
}

proof fn texts_join(first: [u8], second: [u8]) {
  require first.is_empty() or second.is_empty() or first[first.size - 1] == '\n'
  claim rules_in(first + second) == rules_in(first) + rules_in(second)
  claim has_good_lines(first + second) == (has_good_lines(first) and has_good_lines(second))

  prove rules_in([]).is_empty() and has_good_lines([])

  if not first.is_empty() and not second.is_empty() {
    lines = first[..first.size - 1]
    prove first + second == lines + ['\n'] + second and first == lines + ['\n'] + []
    parts_join(lines, '\n', second)
    parts_join(lines, '\n', [])
  }
}
