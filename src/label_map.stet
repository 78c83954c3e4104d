// The operator's map as it's read: a byte for each label. Rules can come in any order with no sort,
// and a megabyte stays in the second-level cache, which four bytes for each label wouldn't.
part builder, proofs/builder

import masks
import ./actions { Action, Label, Page, TopIndex, drop, label_count, page_size, top_size }
import ./batches { Batch, Entry, Single, entry_code, entry_label, times_entered }
import ./codes { Code, code_of, decode, long, unmapped }
import ./long_actions { LongActions }
import ./sorted_map { Rule, SortedMap, action_in, are_apart, times_mapped }

// This takes slices, since a loop of a fixed length would be unrolled and not vectorized.
simd fn decode_all(codes: [Code], long_actions: [Action], edit actions: [Action]) {
  require long_actions.size == codes.size, actions.size == codes.size

  for at, code in codes { actions[at] = decode(code, long_actions[at]) }
}

data Range { first: Label, last: Label }

pub type LabelMap {
  codes: List<Code>,
  longs: LongActions,
  ranges: List<Range>,  // The rules that have more than one label, in any order.
  pub readonly rule_count: Int,
  pub readonly mapped_count: Int,
  pub readonly rules: ProofOnly<List<Rule>>,  // The rules that it was built from.
} where codes.size == label_count
  claim are_apart(@rules)
  claim marks(@codes, @rules) and gives(@codes, @longs, @rules) and are_from(@ranges, @rules)
  claim @rule_count == @rules.size and @mapped_count == @rules.sum(rule => rule.size())

pub fn LabelMap.from_sorted(sorted: SortedMap) -> LabelMap {
  claim result.rules == sorted.rules
  claim never panics

  var builder = Builder()
  for at, rule in sorted.rules {
    invariant builder.rules == sorted.rules[..at]

    builder.add(rule)
  }

  builder.finish() else panic("a sorted map's rules don't overlap")
}

pub fn LabelMap.has(self, label: Label) -> Bool {
  claim result == any rule in @rules { rule.covers(label) }

  @codes[label] != unmapped
}

pub const block_count = label_count / 64

pub type Block = Int where 0 <= it < block_count

// Returns a bit for each of the block's 64 labels, which is set if the label is mapped.
pub simd fn LabelMap.mapped_bits(self, block: Block) -> u64 { mapped_bits(@codes, block) }

pub fn LabelMap.action(self, label: Label) -> Action {
  claim @has(label) or result == drop
  claim every rule in @rules {
    if rule.covers(label) { result == rule.action }
  }

  claim result == action_in(@rules, label)

  decode(@codes[label], @longs.get(label))
}

pub fn LabelMap.fill_page(self, high: TopIndex, edit page: Page) {
  claim every low in 0..page_size { page[low] == @action(u32(high * page_size + low)) }

  decode_all(@codes.chunk(high, page_size), @longs.page(high), edit page)
}

// A quick test that two pages have the same actions. It may be false even if they do.
pub fn LabelMap.is_same_page(self, high: TopIndex, other: TopIndex) -> Bool {
  claim if result {
    every low in 0..page_size {
      @action(u32(high * page_size + low)) == @action(u32(other * page_size + low))
    }
  }

  @longs.share_slot(high, other) and @codes.chunk(high, page_size) == @codes.chunk(other, page_size)
}

// Returns the rules that the map was built from, in order.
pub fn LabelMap.sorted(self) -> SortedMap {
  // The binary search gives each label its rule's action, and drops the rest.
  claim every label in 0..1 << 20 { result.lookup(label) == action_in(@rules, label) }
  claim never panics
  claim terminates

  ranges = @ranges.sorted_by(range => range.first)
  var sorted = SortedMap(), next_range = 0, from: Size = 0
  while @next_mapped(from) is some(first) {
    invariant every rule in sorted.rules {
      rule.last < from and every label in rule.first..=rule.last { @action(label) == rule.action }
    }

    invariant every label in 0..min(from, label_count) {
      if @has(u32(label)) {
        any rule in sorted.rules { rule.covers(label) }
      }
    }

    var last = first
    if ranges.get(next_range) is some(range) and range.first == first {
      last = range.last
      next_range += 1

      // So all of the range's labels have one action.
      prove any rule in @rules { rule.first == first and rule.last == last }
    }

    if not sorted.append(Rule { first, last, action: @action(first) }) {
      panic("each rule begins after the one before")
    }

    from = last + 1
  }

  sorted
}

// Returns the first mapped label that's at or above `from`.
fn LabelMap.next_mapped(self, from: Size) -> Label? {
  claim if result is some(label) { from <= label and @has(label) }
  claim every label in from..(result else label_count) { not @has(u32(label)) }

  var at = from
  while at < label_count {
    if @codes[at] != unmapped { return u32(at) }
    at += if @codes.le64(at) == 0 { 8 } else { 1 }
  }

  none
}

inline fn mapped_bits(codes: [Code], block: Block) -> u64 {
  require codes.size == label_count

  masks.bitmask_x64(k => codes[block * 64 + k] != unmapped)
}
