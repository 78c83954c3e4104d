// Reads the commonest kinds of line with vectors, a line in each lane:
//
//     LABEL pop
//     LABEL swap LABEL
//     LABEL forward PORT
//
// They have single spaces and numbers of up to seven digits, and end with LF or CR LF. Every other
// line is handed to the caller, so nothing here decides that a line is bad.
//
// Such a line is known by its length, its first 8 bytes and its last 16. Those are held in u64s,
// with the earliest byte lowest.
part proofs/line_matches, proofs/windows

import masks
import ./actions { Action, label_count, port_count }
import ./batches {
  Batch, Entry, Single, coded_rules, entry_code, entry_label, long_labels, long_rules,
}
import ./codes { Code, coded_ports, first_port, long, pop, unmapped }
import ./map_format { has_good_lines, meaning_of, rules_in, rules_on }
import ./sorted_map { Rule }

// The text is taken a window at a time, so that each step finds the last one's results in the
// first-level cache. A margin on each side lets a short line's 8 or 16 bytes run over its ends.
const window_size = 4096
const margin = 32
const padded_size = window_size + 2 * margin
const max_lines = 512

type Offset = u32 where it <= window_size + 1
type LineCount = Int where 0 <= it <= max_lines

// A line's kind, in a form that a lane can hold.
const other_line = 0
const pop_line = 1
const swap_line = 2
const forward_line = 3

// Line i begins at `starts[i]`, and has item i of each of the other arrays. `longs` has an item
// only for each line whose entry is `long`.
pub type Window {
  starts: [Offset; max_lines + 1] = [0; max_lines + 1],
  heads: [u64; max_lines + 1] = [0; max_lines + 1],
  middles: [u64; max_lines] = [0; max_lines],
  tails: [u64; max_lines] = [0; max_lines],
  label_digits: [u8; max_lines * 8] = [0; max_lines * 8],
  operand_digits: [u8; max_lines * 8] = [0; max_lines * 8],
  kinds: [u32; max_lines] = [0; max_lines],
  operands: [u32; max_lines] = [0; max_lines],
  entries: [Entry; max_lines] = [0; max_lines],
  longs: List<Single> = [],
}
  claim @starts[0] == 0

pub fn Window.new() -> Window { Window {} }

// Adds the rules of the common lines to `batch`, and calls `other` with each of the rest. The
// claims are for an `other` that adds its line's rule, and fails for a bad line.
pub inline fn Window.read_lines<E>(
  edit self,
  text: [u8],
  edit batch: Batch,
  other: fn([u8], edit Batch) fails E,
) {
  claim succeeds == has_good_lines(text)
  claim if succeeds {
    is_permutation(batch.all_rules(), (old batch).all_rules() + rules_in(text))
  }

  var at: Size = 0
  while at < text.size {
    invariant at <= text.size and has_good_lines(text) == has_good_lines(text[at..])
    invariant every rule: Rule {
      batch.all_rules().count_of(rule) + rules_in(text[at..]).count_of(rule)
        == (old batch).all_rules().count_of(rule) + rules_in(text).count_of(rule)
    }

    rest = text[at..]
    count = @read(text, at)
    if count == 0 {
      // This line is longer than a window, or it's the last and has no LF.
      end = rest.find_or_end('\n')
      proof first_line(rest)
      other(rest[..end], edit batch)
      prove rest[min(end + 1, rest.size)..] == text[min(at + end + 1, text.size)..]
      at = min(at + end + 1, text.size)
      continue
    }

    @gather_longs(count)
    proof window_adds_up(self, rest, count, count)
    batch.add_entries(@entries[..count], @longs)
    @hand_over(rest, count, edit batch, other)
    prove rest[@starts[count]..] == text[at + @starts[count]..]
    at += @starts[count]
  }

  proof first_line(text[at..])
}

// Calls `other` with each of the window's lines that has no entry.
inline fn Window.hand_over<E>(
  self,
  text: [u8],
  count: LineCount,
  edit batch: Batch,
  other: fn([u8], edit Batch) fails E,
) {
  proved require are_starts(@starts, count, text)
  claim succeeds == @are_others_good(text, count)
  claim if succeeds {
    batch.all_rules() == (old batch).all_rules() + @other_rules(text, count)
  }

  for group in 0..count.ceil_div(64) {
    invariant @are_others_good(text, min(group * 64, count))
    invariant batch.all_rules()
      == (old batch).all_rules() + @other_rules(text, min(group * 64, count))

    var lines = @lines_with(unmapped, group, count)
    spec var from = group * 64
    while lines != 0 {
      invariant are_left(@entries, unmapped, group, from, count, lines)
      invariant @are_others_good(text, from)
      invariant batch.all_rules() == (old batch).all_rules() + @other_rules(text, from)

      line = group * 64 + masks.first_set_bit(lines)
      proof next_left(@entries, unmapped, group, from, count, lines)
      lines = masks.clear_first_set_bit(lines)
      proof no_others_between(self, text, from, line)
      other(text[@starts[line]..@starts[line + 1] - 1], edit batch)
      spec from = line + 1
    }

    proof next_left(@entries, unmapped, group, from, count, lines)
    proof no_others_between(self, text, from, min(group * 64 + 64, count))
  }
}

// Works out the entries of the whole lines in the window that begins at `at`, and returns their
// number.
fn Window.read(edit self, text: [u8], at: Size) -> LineCount {
  require at < text.size
  claim @has_read(text[at..], result)

  if margin <= at and at + window_size + margin <= text.size {
    return @read_padded(text[at - margin..at + window_size + margin], window_size)
  }

  shown = text[at..].first_items(window_size)
  var padded = [u8(0); padded_size]
  padded[margin..margin + shown.size].copy_from(shown)
  @read_padded(padded, shown.size)
}

fn Window.read_padded(edit self, padded: [u8], size: Size) -> LineCount {
  require padded.size == padded_size, size <= window_size
  proved require every at in margin + size..padded_size {
    size == window_size or padded[at] != '\n'
  }

  claim @has_read(padded[margin..margin + size], result)

  count = @find_lines(padded, size)
  @fetch_ends(padded, count)
  @match_lines(count)
  @make_entries(count)
  prove every line in 0..count {
    @is_right_entry(line, line_at(@starts, padded[margin..margin + size], line))
  } by {
    entry_is_right(self, padded, line)
  }

  count
}

// Most blocks of 64 bytes have up to five lines. Five starts are always stored, which is quicker
// than a branch on how many there are, and the next block overwrites those that were too many.
simd fn Window.find_lines(edit self, padded: [u8], size: Size) -> LineCount {
  require padded.size == padded_size, size <= window_size
  claim are_starts(@starts, result, padded[margin..])
  claim @starts[result] <= size.round_up(64)

  spec text = padded[margin..]
  var count: LineCount = 0
  for block in 0..(size + 63) / 64 {
    invariant has_scanned(@starts, count, text, block * 64)

    if count > max_lines - 64 { break }
    base = block * 64
    var ends = masks.bitmask_x64(k => padded[margin + base + k] == '\n')
    found = ends.count_ones()
    for k in 0..5 {
      invariant is_scanning(@starts, count + min(k, found), text, base, ends)
      invariant ends.count_ones() == max(found - k, 0)

      proof scan_one(@starts, count + min(k, found), text, base, ends, count + k + 1)
      @starts[count + k + 1] = u32(base + ends.trailing_zeros() + 1)
      ends &= ends -% 1
    }

    for k in 5..found {
      invariant is_scanning(@starts, count + min(k, found), text, base, ends)
      invariant ends.count_ones() == max(found - k, 0)

      proof scan_one(@starts, count + k, text, base, ends, count + k + 1)
      @starts[count + k + 1] = u32(base + ends.trailing_zeros() + 1)
      ends &= ends -% 1
    }

    prove ends == 0
    count += found
  }

  count
}

fn Window.fetch_ends(edit self, padded: [u8], count: LineCount) {
  require padded.size == padded_size
  claim every line in 0..count { @has_ends(padded, line) }

  @heads[0] = padded.load_le64(margin)
  for line in 0..count {
    next = margin + Int(@starts[line + 1])
    @middles[line] = padded.load_le64(next - 17)
    @tails[line] = padded.load_le64(next - 9)
    @heads[line + 1] = padded.load_le64(next)
  }
}

const each_byte: u64 = 0x0101_0101_0101_0101
const zeros = each_byte * '0'

// Each word is in the highest bytes of its u64.
const forward_word = "forward ".load_le64(0)
const swap_word = "swap ".load_le64_padded()
const pop_word = "pop".load_le64_padded()

// Sets the top bit of each byte that's above 9.
inline fn non_digits(values: u64) -> u64 {
  (((values & (each_byte * 0x7f)) +% (each_byte * 0x76)) | values) & (each_byte * 0x80)
}

// Digits at one end of a line. They take up `bits` of it, and `values` has them as eight digits.
// Eight of them count as none, which makes it some other kind of line.
data Digits { bits: u64, values: u64 }

inline fn first_digits(head: u64) -> Digits {
  values = head ^ zeros
  stops = non_digits(values)
  bits = u64(64 - ((stops -% 1) & ~stops).leading_zeros()) & 56
  Digits { bits, values: values <<% Int((64 -% bits) & 63) }
}

inline fn last_digits(tail: u64) -> Digits {
  values = tail ^ zeros
  bits = u64(non_digits(values).leading_zeros()) & 56
  Digits { bits, values: values & (~u64(1) <<% Int(63 - bits)) }
}

// Returns the last 16 bytes that come before any CR. The first of them may be lost.
inline fn without_cr(middle: u64, tail: u64) -> (u64, u64) {
  has_cr = tail >> 56 == '\r'
  (
    if has_cr { middle <<% 8 } else { middle },
    if has_cr { (tail <<% 8) | (middle >> 56) } else { tail },
  )
}

// Returns the 8 bytes that come before the operand.
inline fn word_before(middle: u64, tail: u64, operand_bits: u64) -> u64 {
  require operand_bits <= 56

  ((middle >> 1) >> Int(63 - operand_bits)) | (tail <<% Int(operand_bits))
}

data Match { kind: u64, label: Digits, operand: Digits }

// `size` includes the LF.
inline fn match_line(head: u64, raw_middle: u64, raw_tail: u64, size: u32) -> Match {
  label = first_digits(head)
  has_label = (label.bits != 0) & ((head >> Int(label.bits)) & 0xff == ' ')
  (middle, tail) = without_cr(raw_middle, raw_tail)
  operand = last_digits(tail)

  // The word has to fill the line from the space to the operand.
  word = word_before(middle, tail, operand.bits)
  line_bits = u64(size -% 2) <<% 3
  word_bits = line_bits -% label.bits -% operand.bits -% if raw_tail >> 56 == '\r' { 8 } else { 0 }
  is_forward = (word_bits == 64) & (word == forward_word)
  is_swap = (word_bits == 40) & (word >> 24 == swap_word)
  is_pop = (word_bits == 24) & (word >> 40 == pop_word)
  kind: u64 = if operand.bits == 0 {
    if is_pop { pop_line } else { other_line }
  } else {
    if is_forward { forward_line } else if is_swap { swap_line } else { other_line }
  }

  Match { kind: if has_label { kind } else { other_line }, label, operand }
}

// Finds each line's kind, and its two numbers as eight digits each.
simd fn Window.match_lines(edit self, count: LineCount) {
  claim every line in 0..count { @has_match(line, @kinds[line]) }

  for group in 0..(count + 7) / 8 {
    var kinds = [u64(0); 8]
    for k in 0..8 {
      invariant every line in 0..group * 8 { @has_match(line, @kinds[line]) }
      invariant every done in 0..k { @has_match(group * 8 + done, kinds[done]) }

      line = group * 8 + k
      found =
        match_line(@heads[line], @middles[line], @tails[line], @starts[line + 1] -% @starts[line])
      @label_digits.store_le64(line * 8, found.label.values)
      @operand_digits.store_le64(line * 8, found.operand.values)
      kinds[k] = found.kind
    }

    for k in 0..8 { @kinds[group * 8 + k] = u32.wrap(kinds[k]) }
  }
}

// Turns 16 rows of eight digits into numbers, by joining neighbors three times.
inline fn numbers_of(digits: [u8]) -> [u32; 16] {
  require digits.size == 128
  claim every k in 0..16 {
    if is_decimal(digits.load_le64(8 * k)) { result[k] == number_in(digits.load_le64(8 * k)) }
  }

  var twos = [u16(0); 64], fours = [u32(0); 32], eights = [u32(0); 16]
  for k in 0..64 { twos[k] = (digits.load_le16(2 * k) *% (10 * 256 + 1)) >> 8 }
  for k in 0..32 { fours[k] = u32(twos[2 * k]) * 100 + u32(twos[2 * k + 1]) }
  for k in 0..16 { eights[k] = fours[2 * k] *% 10_000 +% fours[2 * k + 1] }

  // The prover follows one row through each loop: pairs of digits,
  prove every k in 0..64 { twos[k] == (digits.load_le16(2 * k) *% (10 * 256 + 1)) >> 8 }

  // then fours,
  prove every k in 0..32 { fours[k] == u32(twos[2 * k]) * 100 + u32(twos[2 * k + 1]) }

  // and then all eight.
  prove every k in 0..16 { eights[k] == fours[2 * k] *% 10_000 +% fours[2 * k + 1] }
  prove every k in 0..16 {
    if is_decimal(digits.load_le64(8 * k)) { eights[k] == number_in(digits.load_le64(8 * k)) }
  } by {
    pairs_join(digits, 8 * k)
    prove fours[2 * k] == u32(twos[4 * k]) * 100 + u32(twos[4 * k + 1])
    prove fours[2 * k + 1] == u32(twos[4 * k + 2]) * 100 + u32(twos[4 * k + 3])
  }

  eights
}

// A line that isn't a common one, or has a number out of range, gets an entry that's `unmapped`.
simd fn Window.make_entries(edit self, count: LineCount) {
  claim every line in 0..count { @has_entry(line) }

  for group in 0..(count + 15) / 16 {
    labels = numbers_of(@label_digits[group * 128..group * 128 + 128])
    operands = numbers_of(@operand_digits[group * 128..group * 128 + 128])
    for k in 0..16 {
      invariant every done in 0..group * 16 + k { @has_entry(done) }

      line = group * 16 + k
      kind = @kinds[line]
      is_coded_port = (kind == forward_line) & (operands[k] < coded_ports)
      code = if is_coded_port {
        operands[k] +% first_port
      } else if kind == pop_line {
        u32(pop)
      } else {
        u32(long)
      }

      is_in_range = (labels[k] < label_count) & ((kind != swap_line) | (operands[k] < label_count))
      @operands[line] = operands[k]
      @entries[line] = if (kind != other_line) & is_in_range {
        (labels[k] <<% 8) | code
      } else {
        u32(unmapped)
      }
    }
  }
}

// Returns a bit for each of 64 lines, which is set if the line's entry has this code.
simd fn Window.lines_with(self, code: Code, group: Size, count: LineCount) -> u64 {
  require group * 64 < count
  claim every k in 0..64 {
    has_bit(result, k) == (group * 64 + k < count and entry_code(@entries[group * 64 + k]) == code)
  }

  found = masks.bitmask_x64(k => entry_code(@entries[group * 64 + k]) == code)
  found & (~u64(0) >> max(group * 64 + 64 - count, 0))
}

fn Window.gather_longs(edit self, count: LineCount) {
  proved require every line in 0..count { @has_long_action(line) }
  claim @longs == longs_before(@entries, @kinds, @operands, count)

  @longs.clear()
  for group in 0..count.ceil_div(64) {
    invariant @longs == longs_before(@entries, @kinds, @operands, min(group * 64, count))

    var lines = @lines_with(long, group, count)
    spec var from = group * 64
    while lines != 0 {
      invariant are_left(@entries, long, group, from, count, lines)
      invariant @longs == longs_before(@entries, @kinds, @operands, from)

      line = group * 64 + masks.first_set_bit(lines)
      proof next_left(@entries, long, group, from, count, lines)
      lines = masks.clear_first_set_bit(lines)
      proof no_longs_between(@entries, @kinds, @operands, from, line)
      @longs.push(@long_single(line))
      spec from = line + 1
    }

    proof no_longs_between(@entries, @kinds, @operands, from, min(group * 64 + 64, count))
  }
}

inline fn Window.long_single(self, line: Int) -> Single {
  operand = @operands[line]
  action = if @kinds[line] == swap_line {
    Action(:swap(operand))
  } else {
    Action(:forward(operand))
  }

  Single { label: entry_label(@entries[line]), action }
}
