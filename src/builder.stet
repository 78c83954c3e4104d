// Builds a LabelMap from its rules.
part of label_map

// Takes rules without looking at what they overwrite. A label that's mapped twice shows at the end,
// when fewer labels are mapped than the rules add up to.
pub type Builder {
  codes: List<Code>,
  longs: LongActions,
  ranges: List<Range> = [],
  rule_count: Int = 0,
  claimed_count: Int = 0,
} where codes.size == label_count

pub fn Builder.new() -> Builder {
  Builder { codes: List.filled(label_count, unmapped), longs: LongActions() }
}

pub fn Builder.add_batch(edit self, batch: Batch) {
  count = set_codes(batch.entries, edit @codes)
  @rule_count += count
  @claimed_count += count
  for single in batch.longs { @longs.set(single.label, single.action) }
  for rule in batch.rules { @add(rule) }
}

// Returns how many of the entries are rules.
fn set_codes(entries: [Entry], edit codes: [Code]) -> Int {
  require codes.size == label_count

  var count = entries.size
  for entry in entries {
    code = u8.wrap(entry)
    if code == unmapped { count -= 1 } else { codes[entry >> 8] = code }
  }

  count
}

pub fn Builder.add(edit self, rule: Rule) {
  @rule_count += 1
  @claimed_count += rule.size()

  // The map is already sure to be refused, and each further range could cost a megabyte of writes.
  if @claimed_count > label_count { return }

  code = code_of(rule.action)
  is_long = code == long and rule.action != drop
  if rule.first == rule.last {
    @codes[rule.first] = code
    if is_long { @longs.set(rule.first, rule.action) }
  } else {
    @ranges.push(Range { first: rule.first, last: rule.last })
    @codes[rule.first..rule.last + 1].fill(code)
    if is_long { @longs.fill(rule) }
  }
}

// Returns none if a label was mapped twice.
pub fn Builder.finish(take self) -> LabelMap? {
  Builder { codes, longs, ranges, rule_count, claimed_count } = take self
  if count_mapped(codes) != claimed_count { return none }
  LabelMap { codes, longs, ranges, rule_count, mapped_count: claimed_count }
}

simd fn count_mapped(codes: [Code]) -> Int {
  require codes.size == label_count
  claim result == mapped_in(codes)

  var count = 0
  for block in 0..block_count {
    invariant count == mapped_in(codes[..block * 64])

    bits = mapped_bits(codes, block)
    proof ones_are_mapped(bits, codes[block * 64..block * 64 + 64])
    count += bits.count_ones()
  }

  count
}

spec fn mapped_in(codes: [Code]) -> Int { codes.count(code => code != unmapped) }

proof fn ones_are_mapped(bits: u64, codes: [Code]) {
  require codes.size == 64, every k in 0..64 { has_bit(bits, k) == (codes[k] != unmapped) }
  claim bits.count_ones() == mapped_in(codes)
}
