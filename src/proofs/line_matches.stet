// Proves that if `match_line` gives a line a kind, then the line means what the match says.
part of common_lines

// The line has this kind and these numbers. It's a bad line if one of them is out of range.
spec fn is_match(line: [u8], kind: Int, label: Int, operand: Int) -> Bool {
  pop_line <= kind <= forward_line
    and 0 <= label
    and 0 <= operand < port_count
    and if label < label_count and (kind != swap_line or operand < label_count) {
      meaning_of(line) is :rule(rule)
        and rule.first == label
        and rule.last == label
        and rule.action == action_for(kind, operand)
    }
}

spec fn action_for(kind: Int, operand: Int) -> Action {
  if kind == swap_line and 0 <= operand < label_count { return Action(:swap(u32(operand))) }
  if kind == forward_line and 0 <= operand < port_count { return Action(:forward(u32(operand))) }
  Action(:pop)
}

spec fn word_for(kind: Int) -> [u8] {
  if kind == pop_line {
    "pop".bytes
  } else if kind == swap_line {
    "swap ".bytes
  } else {
    "forward ".bytes
  }
}

spec fn are_digits(text: [u8]) -> Bool {
  every byte in text { '0' <= byte <= '9' }
}

spec fn is_decimal(values: u64) -> Bool {
  every k in 0..8 { byte_of(values, k) <= 9 }
}

spec fn number_in(values: u64) -> Int {
  10_000_000 * byte_of(values, 0)
    + 1_000_000 * byte_of(values, 1)
    + 100_000 * byte_of(values, 2)
    + 10_000 * byte_of(values, 3)
    + 1000 * byte_of(values, 4)
    + 100 * byte_of(values, 5)
    + 10 * byte_of(values, 6)
    + byte_of(values, 7)
}

// `values` has the digits, with zeros before them.
spec fn has_digits(values: u64, digits: [u8]) -> Bool {
  digits.size < 8 and are_digits(digits) and every k in 0..8 {
    byte_of(values, k) == if k < 8 - digits.size { 0 } else { digits[k - 8 + digits.size] - '0' }
  }
}

proof fn digits_give_number(values: u64, digits: [u8]) {
  require has_digits(values, digits)
  claim is_decimal(values) and number_in(values) == value_of_digits(digits, 10)
  claim number_in(values) < 10_000_000
}

// One multiplication joins two digits.
proof fn pairs_join(digits: [u8], at: Int) {
  require 0 <= at and at + 8 <= digits.size

  spec values = digits.load_le64(at)

  require is_decimal(values)

  claim every k in 0..4 {
    (digits.load_le16(at + 2 * k) *% (10 * 256 + 1)) >> 8
      == 10 * byte_of(values, 2 * k) + byte_of(values, 2 * k + 1)
  }
}

proof fn first_digits_are_right(text: [u8], at: Int) {
  require 0 <= at and at + 8 <= text.size

  spec head = text.load_le64(at)
  spec found = first_digits(head)
  spec size = found.bits / 8
  claim found.bits == 8 * size and size < 8
  claim size == 0 or has_digits(found.values, text[at..at + size])
  claim (head >> Int(found.bits)) & 0xff == text[at + size]

  loaded_word_has_bytes(text, at)
  prove found.bits == 8 * size and size < 8
  prove every n in 1..8 {
    if found.bits == 8 * n {
      every k in 0..8 {
        if k < 8 - n {
          byte_of(found.values, k) == 0
        } else {
          '0' <= byte_of(head, k - 8 + n) <= '9'
            and byte_of(found.values, k) == byte_of(head, k - 8 + n) - '0'
        }
      }
    }
  } by bits

  prove every k in 0..8 {
    if 8 * k < found.bits { '0' <= byte_of(head, k) <= '9' }
  } by bits
}

// `middle` and `tail` have the 15 bytes before `end`.
spec fn are_ends(middle: u64, tail: u64, text: [u8], end: Int) -> Bool {
  15 <= end <= text.size
    and (every k in 1..8 { byte_of(middle, k) == text[end - 16 + k] })
    and every k in 0..8 { byte_of(tail, k) == text[end - 8 + k] }
}

proof fn cr_is_skipped(text: [u8], to: Int) {
  require 16 <= to <= text.size

  spec raw_middle = text.load_le64(to - 16)
  spec raw_tail = text.load_le64(to - 8)
  spec ends = without_cr(raw_middle, raw_tail)
  claim (raw_tail >> 56 == '\r') == (text[to - 1] == '\r')
  claim are_ends(ends.0, ends.1, text, to - Int(text[to - 1] == '\r'))

  loaded_word_has_bytes(text, to - 16)
  loaded_word_has_bytes(text, to - 8)
  prove if raw_tail >> 56 == '\r' {
    byte_of(ends.1, 0) == byte_of(raw_middle, 7) and every k in 1..8 {
      byte_of(ends.0, k) == byte_of(raw_middle, k - 1)
        and byte_of(ends.1, k) == byte_of(raw_tail, k - 1)
    }
  } by bits
}

proof fn last_digits_are_right(middle: u64, tail: u64, text: [u8], end: Int) {
  require are_ends(middle, tail, text, end)

  spec found = last_digits(tail)
  spec size = found.bits / 8
  claim found.bits == 8 * size and size < 8
  claim has_digits(found.values, text[end - size..end])

  prove every k in 0..8 {
    if 8 * k < 64 - found.bits {
      byte_of(found.values, k) == 0
    } else {
      '0' <= byte_of(tail, k) <= '9' and byte_of(found.values, k) == byte_of(tail, k) - '0'
    }
  } by bits
}

proof fn word_is_right(middle: u64, tail: u64, text: [u8], end: Int, size: Int) {
  require are_ends(middle, tail, text, end), 0 <= size < 8

  spec word = word_before(middle, tail, u64(8 * size))
  spec word_end = end - size
  claim if word == forward_word { text[word_end - 8..word_end] == word_for(forward_line) }
  claim if word >> 24 == swap_word { text[word_end - 5..word_end] == word_for(swap_line) }
  claim if word >> 40 == pop_word { text[word_end - 3..word_end] == word_for(pop_line) }

  prove every k in 0..8 { byte_of(word, k) == text[word_end - 8 + k] }
}

proof fn word_comes_first(word: [u8], rest: [u8]) {
  require word.size > 0, every byte in word { byte > ' ' }
  require rest.is_empty() or rest[0] is ' ' | '\r'
  claim (word + rest).word_list() == [word] + rest[min(1, rest.size)..].word_list()
}

proof fn spelling_is_match(label: [u8], kind: Int, operand: [u8], ending: [u8]) {
  require pop_line <= kind <= forward_line, ending.is_empty() or ending == "\r"
  require label.size > 0, are_digits(label), value_of_digits(label, 10) < 10_000_000
  require operand.is_empty() == (kind == pop_line),
    are_digits(operand),
    value_of_digits(operand, 10) < 10_000_000

  spec line = label + " ".bytes + word_for(kind) + operand + ending
  claim is_match(line, kind, value_of_digits(label, 10), value_of_digits(operand, 10))

  prove line.cut('#').0 == line
  prove label.cut('-').0 == label and label.cut('-').1 is none
  prove label.parse_digits(10) == value_of_digits(label, 10)
  prove line.word_list() == [label] + (word_for(kind) + operand + ending).word_list()
  if kind != pop_line {
    name = word_for(kind)[..word_for(kind).size - 1]
    word_comes_first(name, " ".bytes + operand + ending)
    word_comes_first(operand, ending)
    prove line.word_list() == [label, name, operand]
    prove operand.parse_digits(10) == value_of_digits(operand, 10)
  }
}

spec fn is_right_match(line: [u8], kind: Int, label: u64, operand: u64) -> Bool {
  opaque

  kind == other_line
    or is_decimal(label)
      and is_decimal(operand)
      and is_match(line, kind, number_in(label), number_in(operand))
}

// The line is `text[from..to]`, without its LF.
proof fn match_is_right(text: [u8], from: Int, to: Int) {
  require 16 <= from <= to, to + 8 <= text.size, to - from <= window_size

  spec found = match_line(
    text.load_le64(from),
    text.load_le64(to - 16),
    text.load_le64(to - 8),
    u32(to - from + 1),
  )
  claim is_right_match(text[from..to], found.kind, found.label.values, found.operand.values)

  if found.kind == other_line { return }
  (middle, tail) = without_cr(text.load_le64(to - 16), text.load_le64(to - 8))
  end = to - Int(text[to - 1] == '\r')
  first_digits_are_right(text, from)
  cr_is_skipped(text, to)
  last_digits_are_right(middle, tail, text, end)
  word_is_right(middle, tail, text, end, found.operand.bits / 8)

  (space, word_end) = (from + found.label.bits / 8, end - found.operand.bits / 8)
  prove space + 1 + word_for(found.kind).size == word_end
  prove text[space + 1..word_end] == word_for(found.kind)
  (label, operand) = (text[from..space], text[word_end..end])
  digits_give_number(found.label.values, label)
  digits_give_number(found.operand.values, operand)
  spelling_is_match(label, found.kind, operand, text[end..to])
}
