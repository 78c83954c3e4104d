// Rules on their way from a file's text to a Builder.
part proofs/batches

import ./actions { Action, Label, drop, label_count }
import ./codes { Code, decode, long, unmapped }
import ./sorted_map { Rule, are_apart, times_mapped }

// A rule for one label, as the label above its code. One whose code is `unmapped` is no rule.
pub type Entry = u32 where it < label_count << 8

pub inline fn entry_label(entry: Entry) -> Label { entry >> 8 }

pub inline fn entry_code(entry: Entry) -> Code { u8.wrap(entry) }

pub spec fn long_labels(entries: [Entry]) -> [Label] {
  entries.filter(entry => entry_code(entry) == long).map(entry => entry_label(entry))
}

pub data Single { label: Label, action: Action } where action != drop

// The rules of a piece of a file.
pub type Batch {
  pub readonly entries: List<Entry> = [],
  pub readonly longs: List<Single> = [],
  pub readonly rules: List<Rule> = [],
}
  // Each `long` entry has its action in `longs`, and nothing else is there.
  claim long_labels(@entries) == @longs.map(single => single.label)

// What a batch stands for.
pub spec fn Batch.all_rules(self) -> [Rule] { @single_rules() + @rules }

pub spec fn Batch.single_rules(self) -> [Rule] { coded_rules(@entries) + long_rules(@longs) }

pub spec fn coded_rules(entries: [Entry]) -> [Rule] {
  entries.filter(entry => entry_code(entry) > long).map(entry => entry_rule(entry))
}

pub spec fn entry_rule(entry: Entry) -> Rule {
  label = entry_label(entry)
  Rule { first: label, last: label, action: decode(entry_code(entry), drop) }
}

pub spec fn long_rules(longs: [Single]) -> [Rule] {
  longs.map(single => Rule { first: single.label, last: single.label, action: single.action })
}

pub spec fn times_entered(entries: [Entry], label: Int) -> Int {
  entries.count(entry => entry_code(entry) != unmapped and entry_label(entry) == label)
}

pub fn Batch.new() -> Batch { Batch {} }

pub fn Batch.with_room(lines: Size) -> Batch {
  var batch = Batch {}
  batch.entries.reserve(lines)
  batch.longs.reserve(lines)
  batch
}

pub fn Batch.add_entries(edit self, entries: [Entry], longs: [Single]) {
  proved require long_labels(entries) == longs.map(single => single.label)
  claim every rule: Rule {
    @all_rules().count_of(rule)
      == (old self).all_rules().count_of(rule)
        + coded_rules(entries).count_of(rule)
        + long_rules(longs).count_of(rule)
  }

  @entries.extend(entries)
  @longs.extend(longs)
}

pub fn Batch.add_rule(edit self, rule: Rule) {
  claim @all_rules() == (old self).all_rules() + [rule]

  @rules.push(rule)
}

pub fn Batch.clear(edit self) {
  @entries.clear()
  @longs.clear()
  @rules.clear()
}
