// The terms and lemmas for the Builder's proofs.
part of label_map

spec fn mapped_in(codes: [Code]) -> Int { codes.count(code => code != unmapped) }

// The labels that have a code are those of the rules.
spec fn marks(codes: [Code], rules: [Rule]) -> Bool {
  codes.size == label_count and every label: Label {
    (codes[label] != unmapped) == (times_mapped(rules, label) > 0)
  }
}

// Each label of each rule has that rule's action, and a label with no code has no long action.
spec fn gives(codes: [Code], longs: LongActions, rules: [Rule]) -> Bool {
  codes.size == label_count
    and (every label: Label { codes[label] != unmapped or longs.get(label) == drop })
    and every rule in rules {
      every label: Label {
        if rule.covers(label) { decode(codes[label], longs.get(label)) == rule.action }
      }
    }
}

spec fn are_from(ranges: [Range], rules: [Rule]) -> Bool {
  every range in ranges {
    any rule in rules { rule.first == range.first and rule.last == range.last }
  }
}

// Each single has a label to itself.
spec fn longs_fit(longs: LongActions, singles: [Single]) -> Bool {
  every j in 0..singles.size {
    longs.get(singles[j].label) == drop and every i in 0..j { singles[i].label != singles[j].label }
  }
}

// `longs` is `before` with the singles written to it.
spec fn has_set(before: LongActions, longs: LongActions, singles: [Single]) -> Bool {
  (every single in singles { longs.get(single.label) == single.action }) and every label: Label {
    longs.get(label) == before.get(label) or any single in singles { single.label == label }
  }
}

proof fn rule_is_given(before: Builder, codes: [Code], longs: LongActions, rule: Rule) {
  require are_apart(before.rules + [rule]), codes.size == label_count
  require every label: Label {
    codes[label] == if rule.covers(label) { code_of(rule.action) } else { before.codes[label] }
  }

  require if code_of(rule.action) == long and rule.action != drop {
    if before.longs.is_free(rule.first, rule.last + 1) {
      longs.is_edit_of(before.longs, rule.first, rule.last + 1, rule.action)
    }
  } else {
    longs == before.longs
  }

  claim gives(codes, longs, before.rules + [rule])

  prove every label: Label {
    if rule.covers(label) { before.codes[label] == unmapped }
  }

  covered_is_mapped(before.rules)
}

proof fn singles_are_given(before: Builder, codes: [Code], longs: LongActions, batch: Batch) {
  require are_apart(before.rules + batch.single_rules())
  require has_written(before.codes, codes, batch.entries)
  require if longs_fit(before.longs, batch.longs) { has_set(before.longs, longs, batch.longs) }
  claim gives(codes, longs, before.rules + batch.single_rules())

  times_add_up(before.rules, batch.single_rules())
  batches.entries_match_rules(batch)
  batches.singles_are_apart(batch)
  covered_is_mapped(before.rules)
  covered_is_mapped(batch.single_rules())
  prove entries_fit(before.codes, batch.entries)
  prove every single in batch.longs {
    before.codes[single.label] == unmapped and codes[single.label] == long
  }

  prove gives(codes, longs, before.rules)
  prove gives(codes, longs, batches.long_rules(batch.longs))

  prove gives(codes, longs, batches.coded_rules(batch.entries))
}

// `codes` is `before` with the entries written to it.
spec fn has_written(before: [Code], codes: [Code], entries: [Entry]) -> Bool {
  before.size == label_count
    and codes.size == label_count
    and (every label: Label {
      if times_entered(entries, label) == 0 {
        codes[label] == before[label]
      } else {
        codes[label] != unmapped
      }
    })
    and every entry in entries {
      if entry_code(entry) != unmapped and times_entered(entries, entry_label(entry)) <= 1 {
        codes[entry_label(entry)] == entry_code(entry)
      }
    }
}

// As well, `count` of the entries are rules. The number of mapped labels has grown by that many
// exactly if none of them landed on a label that had a code.
spec fn has_entered(before: [Code], codes: [Code], entries: [Entry], count: Int) -> Bool {
  has_written(before, codes, entries)
    and mapped_in(codes) <= mapped_in(before) + count
    and (mapped_in(codes) == mapped_in(before) + count) == entries_fit(before, entries)
}

// Each entry has a label to itself.
spec fn entries_fit(codes: [Code], entries: [Entry]) -> Bool {
  codes.size == label_count and every label: Label {
    times_entered(entries, label) + Int(codes[label] != unmapped) <= 1
  }
}

proof fn enter_one(before: [Code], codes: [Code], entries: [Entry], count: Int, entry: Entry) {
  require has_entered(before, codes, entries, count)
  claim if entry_code(entry) == unmapped {
    has_entered(before, codes, entries + [entry], count)
  } else {
    has_entered(
      before,
      codes.with_item_at(entry_label(entry), entry_code(entry)),
      entries + [entry],
      count + 1,
    )
  }

  prove every label: Label {
    times_entered(entries + [entry], label)
      == times_entered(entries, label)
        + Int(entry_code(entry) != unmapped and entry_label(entry) == label)
  }
}

proof fn times_add_up(rules: [Rule], added: [Rule]) {
  claim every label: Label {
    times_mapped(rules + added, label) == times_mapped(rules, label) + times_mapped(added, label)
  }

  claim if are_apart(rules + added) { are_apart(rules) }
}

proof fn count_after_fill(before: [Code], codes: [Code], rule: Rule) {
  require before.size == label_count, codes.size == label_count
  require every label in 0..label_count {
    if rule.covers(label) { codes[label] != unmapped } else { codes[label] == before[label] }
  }

  claim mapped_in(codes) <= mapped_in(before) + rule.size()
  claim (mapped_in(codes) == mapped_in(before) + rule.size()) == every label: Label {
    if rule.covers(label) { before[label] == unmapped }
  }

  (from, to) = (Int(rule.first), Int(rule.last) + 1)
  prove codes == before[..from] + codes[from..to] + before[to..]
}

proof fn ones_are_mapped(bits: u64, codes: [Code]) {
  require codes.size == 64, every k in 0..64 { has_bit(bits, k) == (codes[k] != unmapped) }
  claim bits.count_ones() == mapped_in(codes)
}

proof fn covered_is_mapped(rules: [Rule]) {
  claim every label: Label {
    (times_mapped(rules, label) > 0) == any rule in rules { rule.covers(label) }
  }
}
