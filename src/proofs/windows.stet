// What each stage of reading a window has done, and lemmas that join the stages up.
part of common_lines

// The text's first `count` lines begin at `starts`, and each of them ends with an LF.
spec fn are_starts(starts: [Offset], count: Int, text: [u8]) -> Bool {
  0 <= count < starts.size
    and starts[0] == 0
    and starts[count] <= text.size
    and every line in 0..count {
      starts[line] < starts[line + 1] <= starts[count]
        and text[starts[line + 1] - 1] == '\n'
        and every at in starts[line]..starts[line + 1] - 1 { text[at] != '\n' }
    }
}

// No other line ends before `to`.
spec fn has_scanned(starts: [Offset], count: Int, text: [u8], to: Int) -> Bool {
  are_starts(starts, count, text)
    and starts[count] <= to <= text.size
    and every at in starts[count]..to { text[at] != '\n' }
}

// `ends` has the LFs that are left in the block at `base`, and there are none left before it.
spec fn is_scanning(starts: [Offset], count: Int, text: [u8], base: Int, ends: u64) -> Bool {
  are_starts(starts, count, text)
    and 0 <= base
    and starts[count] <= base + 64 <= text.size
    and (every at in starts[count]..base { text[at] != '\n' })
    and (every k in 0..64 {
      has_bit(ends, k) == (base + k >= starts[count] and text[base + k] == '\n')
    })
    and (ends != 0 or every at in starts[count]..base + 64 { text[at] != '\n' })
}

// Once `ends` is empty, what's stored at `at` is past the lines that count.
proof fn scan_one(starts: [Offset], count: Int, text: [u8], base: Int, ends: u64, at: Int) {
  require is_scanning(starts, count, text, base, ends), base + 64 <= window_size
  require count < at < starts.size, ends == 0 or at == count + 1

  spec next = starts.with_item_at(at, u32(base + ends.trailing_zeros() + 1))
  claim is_scanning(next, count + Int(ends != 0), text, base, ends & (ends -% 1))
  claim (ends & (ends -% 1)).count_ones() == max(ends.count_ones() - 1, 0)
  claim (ends == 0) == (ends.count_ones() == 0)

  if ends != 0 {
    first = ends.trailing_zeros()
    prove first < 64 and has_bit(ends, first)
    prove every k in 0..64 {
      has_bit(ends & (ends -% 1), k) == (k > first and has_bit(ends, k))
    }

    prove every k in 0..first { not has_bit(ends, k) }
    prove every byte in starts[count]..base + first { text[byte] != '\n' } by {
      prove byte < base or not has_bit(ends, byte - base)
    }

    prove are_starts(next, count + 1, text)
    prove every byte in base + first + 1..base + 64 {
      (text[byte] == '\n') == has_bit(ends & (ends -% 1), byte - base)
    }
  }
}

spec fn line_at(starts: [Offset], text: [u8], line: Int) -> [u8] {
  if 0 <= line < starts.size - 1 and starts[line] < starts[line + 1] <= text.size {
    text[starts[line]..starts[line + 1] - 1]
  } else {
    []
  }
}

spec fn Window.has_ends(self, padded: [u8], line: Int) -> Bool {
  0 <= line < max_lines
    and padded.size == padded_size
    and @heads[line] == padded.load_le64(margin + @starts[line])
    and @middles[line] == padded.load_le64(margin + @starts[line + 1] - 17)
    and @tails[line] == padded.load_le64(margin + @starts[line + 1] - 9)
}

spec fn Window.has_match(self, line: Int, kind: Int) -> Bool {
  if not (0 <= line < max_lines) { return false }
  found = match_line(@heads[line], @middles[line], @tails[line], @starts[line + 1] -% @starts[line])
  kind == found.kind
    and kind <= forward_line
    and @label_digits.load_le64(line * 8) == found.label.values
    and @operand_digits.load_le64(line * 8) == found.operand.values
}

spec fn Window.has_entry(self, line: Int) -> Bool {
  if not (0 <= line < max_lines) { return false }
  (label, operand) = (@label_digits.load_le64(line * 8), @operand_digits.load_le64(line * 8))
  if @kinds[line] == other_line { return @entries[line] == unmapped }
  if is_decimal(label) and is_decimal(operand) {
    @operands[line] == number_in(operand)
      and is_entry_for(@entries[line], @kinds[line], number_in(label), number_in(operand))
  }
}

spec fn is_entry_for(entry: Entry, kind: Int, label: Int, operand: Int) -> Bool {
  if label >= label_count or (kind == swap_line and operand >= label_count) {
    return entry == unmapped
  }

  code = if kind == pop_line {
    pop
  } else if kind == forward_line and operand < coded_ports {
    operand + first_port
  } else {
    long
  }

  entry_label(entry) == label and entry_code(entry) == code
}

// The entry leaves the line to the caller, or else it stands for just what the line means.
spec fn Window.is_right_entry(self, line: Int, text: [u8]) -> Bool {
  if not (0 <= line < max_lines) { return false }
  entry = @entries[line]
  if entry_code(entry) == unmapped { return true }
  :rule(rule) = meaning_of(text) else return false
  if entry_code(entry) != long { return rule == batches.entry_rule(entry) }
  rule.first == entry_label(entry)
    and rule.last == rule.first
    and rule.action == action_for(@kinds[line], @operands[line])
    and (@kinds[line] == swap_line and @operands[line] < label_count
      or @kinds[line] == forward_line and @operands[line] < port_count)
}

proof fn entry_is_right(window: Window, padded: [u8], line: Int) {
  require window.has_ends(padded, line),
    window.has_match(line, window.kinds[line]),
    window.has_entry(line)

  spec from = margin + window.starts[line]
  spec to = margin + window.starts[line + 1] - 1

  require from <= to

  claim window.is_right_entry(line, padded[from..to])

  match_is_right(padded, from, to)
}

spec fn Window.has_read(self, text: [u8], count: Int) -> Bool {
  are_starts(@starts, count, text)
    and every line in 0..count { @is_right_entry(line, line_at(@starts, text, line)) }
}
