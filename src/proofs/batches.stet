// Lemmas about batches.
part of batches

// The entries alone show which labels a batch's single rules have.
pub proof fn entries_match_rules(batch: Batch) {
  claim every label: Label {
    times_entered(batch.entries, label) == times_mapped(batch.single_rules(), label)
  }

  claim batch.entries.count(entry => entry_code(entry) != unmapped) == batch.single_rules().size

  prove every label: Label {
    times_entered(batch.entries, label) == times_mapped(batch.single_rules(), label)
  } by {
    split_entries(batch.entries, label)
    count_longs(batch.longs, label)
  }
}

proof fn split_entries(entries: [Entry], label: Label) {
  claim times_entered(entries, label)
    == times_mapped(coded_rules(entries), label)
      + long_labels(entries).count(other => other == label)
  claim entries.count(entry => entry_code(entry) != unmapped)
    == coded_rules(entries).size + long_labels(entries).size

  if entries.last() is some(last) {
    rest = entries[..entries.size - 1]
    split_entries(rest, label)
    prove entries == rest + [last]
    prove coded_rules(entries)
      == coded_rules(rest) + if entry_code(last) > long { [entry_rule(last)] } else { [] }
    prove long_labels(entries)
      == long_labels(rest) + if entry_code(last) == long { [entry_label(last)] } else { [] }
  }
}

proof fn count_longs(longs: [Single], label: Label) {
  claim times_mapped(long_rules(longs), label)
    == longs.map(single => single.label).count(other => other == label)
}

// Each of `longs` has a long entry, and no other has its label unless two rules overlap.
pub proof fn singles_are_apart(batch: Batch) {
  claim every single in batch.longs {
    any entry in batch.entries {
      entry_code(entry) == long and entry_label(entry) == single.label
    }
  }

  claim if are_apart(batch.single_rules()) {
    every j in 0..batch.longs.size {
      every i in 0..j { batch.longs[i].label != batch.longs[j].label }
    }
  }

  sorted_map.apart_in_pairs(batch.single_rules())
}
