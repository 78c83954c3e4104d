// What each stage of reading a window has done, and lemmas that join the stages up.
part of common_lines

// The text's first `count` lines begin at `starts`, and each of them ends with an LF.
spec fn are_starts(starts: [Offset], count: Int, text: [u8]) -> Bool {
  0 <= count < starts.size
    and starts[0] == 0
    and starts[count] <= text.size
    and every line in 0..count {
      starts[line] < starts[line + 1] <= starts[count]
        and text[starts[line + 1] - 1] == '\n'
        and every at in starts[line]..starts[line + 1] - 1 { text[at] != '\n' }
    }
}

// No other line ends before `to`.
spec fn has_scanned(starts: [Offset], count: Int, text: [u8], to: Int) -> Bool {
  are_starts(starts, count, text)
    and starts[count] <= to <= text.size
    and every at in starts[count]..to { text[at] != '\n' }
}

// `ends` has the LFs that are left in the block at `base`, and there are none left before it.
spec fn is_scanning(starts: [Offset], count: Int, text: [u8], base: Int, ends: u64) -> Bool {
  are_starts(starts, count, text)
    and 0 <= base
    and starts[count] <= base + 64 <= text.size
    and (every at in starts[count]..base { text[at] != '\n' })
    and (every k in 0..64 {
      has_bit(ends, k) == (base + k >= starts[count] and text[base + k] == '\n')
    })
    and (ends != 0 or every at in starts[count]..base + 64 { text[at] != '\n' })
}

// Once `ends` is empty, what's stored at `at` is past the lines that count.
proof fn scan_one(starts: [Offset], count: Int, text: [u8], base: Int, ends: u64, at: Int) {
  require is_scanning(starts, count, text, base, ends), base + 64 <= window_size
  require count < at < starts.size, ends == 0 or at == count + 1

  spec next = starts.with_item_at(at, u32(base + ends.trailing_zeros() + 1))
  claim is_scanning(next, count + Int(ends != 0), text, base, ends & (ends -% 1))
  claim (ends & (ends -% 1)).count_ones() == max(ends.count_ones() - 1, 0)
  claim (ends == 0) == (ends.count_ones() == 0)

  if ends != 0 {
    first = ends.trailing_zeros()
    prove every k in 0..64 {
      has_bit(ends & (ends -% 1), k) == (k > first and has_bit(ends, k))
    }

    prove every byte in starts[count]..base + first { text[byte] != '\n' }
  }
}

spec fn line_at(starts: [Offset], text: [u8], line: Int) -> [u8] {
  if 0 <= line < starts.size - 1 and starts[line] < starts[line + 1] <= text.size {
    text[starts[line]..starts[line + 1] - 1]
  } else {
    []
  }
}

spec fn Window.has_ends(self, padded: [u8], line: Int) -> Bool {
  0 <= line < max_lines
    and padded.size == padded_size
    and @heads[line] == padded.load_le64(margin + @starts[line])
    and @middles[line] == padded.load_le64(margin + @starts[line + 1] - 17)
    and @tails[line] == padded.load_le64(margin + @starts[line + 1] - 9)
}

spec fn Window.has_match(self, line: Int, kind: Int) -> Bool {
  if not (0 <= line < max_lines) { return false }
  found = match_line(@heads[line], @middles[line], @tails[line], @starts[line + 1] -% @starts[line])
  kind == found.kind
    and kind <= forward_line
    and @label_digits.load_le64(line * 8) == found.label.values
    and @operand_digits.load_le64(line * 8) == found.operand.values
}

spec fn Window.has_entry(self, line: Int) -> Bool {
  if not (0 <= line < max_lines) { return false }
  (label, operand) = (@label_digits.load_le64(line * 8), @operand_digits.load_le64(line * 8))
  if @kinds[line] == other_line { return @entries[line] == unmapped }
  if is_decimal(label) and is_decimal(operand) {
    @operands[line] == number_in(operand)
      and is_entry_for(@entries[line], @kinds[line], number_in(label), number_in(operand))
  }
}

spec fn is_entry_for(entry: Entry, kind: Int, label: Int, operand: Int) -> Bool {
  if label >= label_count or (kind == swap_line and operand >= label_count) {
    return entry == unmapped
  }

  code = if kind == pop_line {
    pop
  } else if kind == forward_line and operand < coded_ports {
    operand + first_port
  } else {
    long
  }

  entry_label(entry) == label and entry_code(entry) == code
}

// The entry leaves the line to the caller, or else it stands for just what the line means.
spec fn Window.is_right_entry(self, line: Int, text: [u8]) -> Bool {
  if not (0 <= line < max_lines) { return false }
  entry = @entries[line]
  if entry_code(entry) == unmapped { return true }
  :rule(rule) = meaning_of(text) else return false
  if entry_code(entry) != long { return rule == batches.entry_rule(entry) }
  rule.first == entry_label(entry)
    and rule.last == rule.first
    and rule.action == action_for(@kinds[line], @operands[line])
    and @has_long_action(line)
}

spec fn Window.has_long_action(self, line: Int) -> Bool {
  0 <= line < max_lines
    and if entry_code(@entries[line]) == long {
      (@kinds[line] == swap_line and @operands[line] < label_count)
        or (@kinds[line] == forward_line and @operands[line] < port_count)
    }
}

proof fn entry_is_right(window: Window, padded: [u8], line: Int) {
  require window.has_ends(padded, line),
    window.has_match(line, window.kinds[line]),
    window.has_entry(line)

  spec from = margin + window.starts[line]
  spec to = margin + window.starts[line + 1] - 1

  require from <= to

  claim window.is_right_entry(line, padded[from..to])

  match_is_right(padded, from, to)
}

spec fn Window.has_read(self, text: [u8], count: Int) -> Bool {
  are_starts(@starts, count, text)
    and every line in 0..count { @is_right_entry(line, line_at(@starts, text, line)) }
}

// `lines` has a bit for each of the group's lines that has this code, from `from` on.
spec fn are_left(
  entries: [Entry],
  code: Code,
  group: Int,
  from: Int,
  count: Int,
  lines: u64,
) -> Bool {
  0 <= group
    and group * 64 <= from <= min(group * 64 + 64, count)
    and count <= entries.size
    and every k in 0..64 {
      has_bit(lines, k)
        == (from <= group * 64 + k < count and entry_code(entries[group * 64 + k]) == code)
    }
}

proof fn next_left(entries: [Entry], code: Code, group: Int, from: Int, count: Int, lines: u64) {
  require are_left(entries, code, group, from, count, lines)

  spec line = min(group * 64 + masks.first_set_bit(lines), count)
  claim from <= line and every at in from..line { entry_code(entries[at]) != code }
  claim if lines != 0 {
    line < count
      and entry_code(entries[line]) == code
      and are_left(entries, code, group, line + 1, count, masks.clear_first_set_bit(lines))
  }
}

// The singles of the `long` lines that come before line `to`.
spec fn longs_before(entries: [Entry], kinds: [u32], operands: [u32], to: Int) -> [Single] {
  if not (0 < to <= min(entries.size, min(kinds.size, operands.size))) { return [] }
  line = to - 1
  single = Single {
    label: entry_label(entries[line]),
    action: action_for(kinds[line], operands[line]),
  }

  longs_before(entries, kinds, operands, line)
    + if entry_code(entries[line]) == long { [single] } else { [] }
}

proof fn no_longs_between(entries: [Entry], kinds: [u32], operands: [u32], from: Int, to: Int) {
  require 0 <= from <= to <= entries.size, kinds.size == entries.size, operands.size == entries.size
  require every at in from..to { entry_code(entries[at]) != long }
  claim longs_before(entries, kinds, operands, to) == longs_before(entries, kinds, operands, from)
}

// The rules on the lines before line `to` that have no entry.
spec fn Window.other_rules(self, text: [u8], to: Int) -> [Rule] {
  if not (0 < to <= max_lines) { return [] }
  line = to - 1
  @other_rules(text, line)
    + if entry_code(@entries[line]) == unmapped {
      rules_on(line_at(@starts, text, line))
    } else {
      []
    }
}

spec fn Window.are_others_good(self, text: [u8], to: Int) -> Bool {
  to <= max_lines and every line in 0..to {
    entry_code(@entries[line]) != unmapped or meaning_of(line_at(@starts, text, line)) is not :bad
  }
}

proof fn no_others_between(window: Window, text: [u8], from: Int, to: Int) {
  require 0 <= from <= to <= max_lines
  require every at in from..to { entry_code(window.entries[at]) != unmapped }
  claim window.other_rules(text, to) == window.other_rules(text, from)
}

// Each of the lines before line `to` is counted once, as an entry or as some other line.
proof fn window_adds_up(window: Window, text: [u8], count: Int, to: Int) {
  require window.has_read(text, count), 0 <= to <= count

  spec entries = window.entries[..to]
  spec longs = longs_before(window.entries, window.kinds, window.operands, to)
  spec rest = text[window.starts[to]..]
  claim long_labels(entries) == longs.map(single => single.label)
  claim has_good_lines(text) == (window.are_others_good(text, to) and has_good_lines(rest))
  claim every rule: Rule {
    rules_in(text).count_of(rule)
      == coded_rules(entries).count_of(rule)
        + long_rules(longs).count_of(rule)
        + window.other_rules(text, to).count_of(rule)
        + rules_in(rest).count_of(rule)
  }

  if to == 0 { return }
  line = to - 1
  window_adds_up(window, text, count, line)
  entry = window.entries[line]
  words = line_at(window.starts, text, line)
  here = text[window.starts[line]..]
  prove here.find_or_end('\n') == words.size
  first_line(here)
  prove here[..words.size] == words and here[words.size + 1..] == rest
  prove window.is_right_entry(line, words)
  prove entries == window.entries[..line] + [entry]
  prove coded_rules(entries)
    == coded_rules(window.entries[..line])
      + if entry_code(entry) > long { rules_on(words) } else { [] }
  prove long_rules(longs)
    == long_rules(longs_before(window.entries, window.kinds, window.operands, line))
      + if entry_code(entry) == long { rules_on(words) } else { [] }
}

proof fn first_line(text: [u8]) {
  spec end = text.find_or_end('\n')
  spec rest = text[min(end + 1, text.size)..]
  claim rules_in(text) == rules_on(text[..end]) + rules_in(rest)
  claim has_good_lines(text) == (meaning_of(text[..end]) is not :bad and has_good_lines(rest))
  claim if text.is_empty() { has_good_lines(text) and rules_in(text).is_empty() }
}
