// Builds a LabelMap from its rules.
part of label_map

// Takes rules without looking at what they overwrite. A label that's mapped twice shows at the end,
// when fewer labels are mapped than the rules add up to.
pub type Builder {
  codes: List<Code>,
  longs: LongActions,
  ranges: List<Range> = [],
  rule_count: Int = 0,
  claimed_count: Int = 0,
  pub readonly rules: ProofOnly<List<Rule>> = proof_only([]),  // All that it has been given.
} where codes.size == label_count
  // The counts show whether a label has been mapped twice.
  claim 0 <= @rule_count <= @claimed_count
  claim mapped_in(@codes) <= @claimed_count
  claim (mapped_in(@codes) == @claimed_count) == are_apart(@rules)
  // Until then, each rule is noted for just its own labels.
  claim if are_apart(@rules) {
    marks(@codes, @rules) and gives(@codes, @longs, @rules) and are_from(@ranges, @rules)
  }
  claim if are_apart(@rules) {
    @rule_count == @rules.size and @claimed_count == @rules.sum(rule => rule.size())
  }

pub fn Builder.new() -> Builder {
  claim result.rules.is_empty()
  claim never panics

  Builder { codes: List.filled(label_count, unmapped), longs: LongActions() }
}

pub fn Builder.add_batch(edit self, batch: Batch) {
  claim @rules == old @rules + batch.all_rules()
  claim never panics

  @add_singles(batch)
  for rule in batch.rules { @add(rule) }
}

fn Builder.add_singles(edit self, batch: Batch) {
  claim @rules == old @rules + batch.single_rules()

  @rules = proof_only(@rules + batch.single_rules())
  proof times_add_up(old @rules, batch.single_rules())
  if @claimed_count > label_count { return }

  proof batches.entries_match_rules(batch)
  count = set_codes(batch.entries, edit @codes)
  @rule_count += count
  @claimed_count += count
  set_longs(batch.longs, edit @longs)
  prove if are_apart(@rules) { gives(@codes, @longs, @rules) } by {
    singles_are_given(old self, @codes, @longs, batch)
  }

  prove batch.single_rules().sum(rule => rule.size()) == count
}

fn set_longs(singles: [Single], edit longs: LongActions) {
  claim if longs_fit(old longs, singles) { has_set(old longs, longs, singles) }

  for single in singles { longs.set(single.label, single.action) }
}

// Returns how many of the entries are rules.
fn set_codes(entries: [Entry], edit codes: [Code]) -> Int {
  require codes.size == label_count
  claim result == entries.count(entry => entry_code(entry) != unmapped)
  claim has_entered(old codes, codes, entries, result)

  var count = entries.size
  for at, entry in entries {
    // The entries that are left are counted as rules until they're seen.
    invariant count - (entries.size - at)
      == entries[..at].count(other => entry_code(other) != unmapped)

    // The entries so far are written, and the count shows whether any of them overlapped.
    invariant has_entered(old codes, codes, entries[..at], count - (entries.size - at))

    proof enter_one(old codes, codes, entries[..at], count - (entries.size - at), entry)
    code = entry_code(entry)
    if code == unmapped { count -= 1 } else { codes[entry_label(entry)] = code }
  }

  count
}

pub fn Builder.add(edit self, rule: Rule) {
  claim @rules == old @rules + [rule]
  claim never panics

  @rules = proof_only(@rules + [rule])
  proof times_add_up(old @rules, [rule])

  // The map is already sure to be refused, and each further range could cost a megabyte of writes.
  if @claimed_count > label_count { return }

  @rule_count += 1
  @claimed_count += rule.size()
  code = code_of(rule.action)
  is_long = code == long and rule.action != drop
  if rule.first == rule.last {
    @codes[rule.first] = code
    if is_long { @longs.set(rule.first, rule.action) }
  } else {
    @ranges.push(Range { first: rule.first, last: rule.last })
    @codes[rule.first..rule.last + 1].fill(code)
    if is_long { @longs.fill(rule) }
  }

  proof count_after_fill(old @codes, @codes, rule)
  prove if are_apart(@rules) { gives(@codes, @longs, @rules) } by {
    rule_is_given(old self, @codes, @longs, rule)
  }
}

// Returns none if a label was mapped twice.
pub fn Builder.finish(take self) -> LabelMap? {
  // It refuses exactly the rules that have a label in common.
  claim (result is not none) == are_apart(@rules)
  claim if result is some(map) { map.rules == @rules }
  claim never panics

  Builder { codes, longs, ranges, rule_count, claimed_count, rules } = take self
  if count_mapped(codes) != claimed_count { return none }
  LabelMap { codes, longs, ranges, rule_count, mapped_count: claimed_count, rules }
}

simd fn count_mapped(codes: [Code]) -> Int {
  require codes.size == label_count
  claim result == mapped_in(codes)

  var count = 0
  for block in 0..block_count {
    invariant count == mapped_in(codes[..block * 64])

    bits = mapped_bits(codes, block)
    proof ones_are_mapped(bits, codes[block * 64..block * 64 + 64])
    count += bits.count_ones()
  }

  count
}
