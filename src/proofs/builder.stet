// The terms and lemmas for the Builder's proofs.
part of label_map

spec fn mapped_in(codes: [Code]) -> Int { codes.count(code => code != unmapped) }

// The labels that have a code are those of the rules.
spec fn marks(codes: [Code], rules: [Rule]) -> Bool {
  codes.size == label_count and every label: Label {
    (codes[label] != unmapped) == (times_mapped(rules, label) > 0)
  }
}

// `codes` is `before` with the entries written to it, and `count` of those are rules. The number of
// mapped labels has grown by that many exactly if none of them landed on a label that had a code.
spec fn has_entered(before: [Code], codes: [Code], entries: [Entry], count: Int) -> Bool {
  before.size == label_count
    and codes.size == label_count
    and mapped_in(codes) <= mapped_in(before) + count
    and (mapped_in(codes) == mapped_in(before) + count) == entries_fit(before, entries)
    and every label: Label {
      if times_entered(entries, label) == 0 {
        codes[label] == before[label]
      } else {
        codes[label] != unmapped
      }
    }
}

// Each entry has a label to itself.
spec fn entries_fit(codes: [Code], entries: [Entry]) -> Bool {
  codes.size == label_count and every label: Label {
    times_entered(entries, label) + Int(codes[label] != unmapped) <= 1
  }
}

proof fn enter_one(before: [Code], codes: [Code], entries: [Entry], count: Int, entry: Entry) {
  require has_entered(before, codes, entries, count)
  claim if entry_code(entry) == unmapped {
    has_entered(before, codes, entries + [entry], count)
  } else {
    has_entered(
      before,
      codes.with_item_at(entry_label(entry), entry_code(entry)),
      entries + [entry],
      count + 1,
    )
  }

  prove every label: Label {
    times_entered(entries + [entry], label)
      == times_entered(entries, label)
        + Int(entry_code(entry) != unmapped and entry_label(entry) == label)
  }
}

proof fn times_add_up(rules: [Rule], added: [Rule]) {
  claim every label: Label {
    times_mapped(rules + added, label) == times_mapped(rules, label) + times_mapped(added, label)
  }

  claim if are_apart(rules + added) { are_apart(rules) }
}

proof fn count_after_fill(before: [Code], codes: [Code], rule: Rule) {
  require before.size == label_count, codes.size == label_count
  require every label in 0..label_count {
    if rule.covers(label) { codes[label] != unmapped } else { codes[label] == before[label] }
  }

  claim mapped_in(codes) <= mapped_in(before) + rule.size()
  claim (mapped_in(codes) == mapped_in(before) + rule.size()) == every label: Label {
    if rule.covers(label) { before[label] == unmapped }
  }

  (from, to) = (Int(rule.first), Int(rule.last) + 1)
  prove codes == before[..from] + codes[from..to] + before[to..]
  prove before == before[..from] + before[from..to] + before[to..]
  prove mapped_in(codes[from..to]) == to - from
  count_range(before[from..to], code => code != unmapped)
}

proof fn ones_are_mapped(bits: u64, codes: [Code]) {
  require codes.size == 64, every k in 0..64 { has_bit(bits, k) == (codes[k] != unmapped) }
  claim bits.count_ones() == mapped_in(codes)
}
