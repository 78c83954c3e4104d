// The operator's map as a sorted list of rules. Its binary search is the reference that the table
// has to agree with, and that it's timed against.
import ./actions { Action, Label, drop, label_count }

// Gives one action to each label from first to last, including both.
pub data Rule { first: Label, last: Label, action: Action } where first <= last

pub spec fn Rule.covers(self, label: Int) -> Bool { @first <= label <= @last }

pub fn Rule.size(self) -> Int { Int(@last) - Int(@first) + 1 }

// What the rules say to do with a label.
pub spec fn action_in(rules: [Rule], label: Int) -> Action {
  if rules.first_where(rule => rule.covers(label)) is some(rule) { rule.action } else { drop }
}

pub spec fn times_mapped(rules: [Rule], label: Int) -> Int {
  rules.count(rule => rule.covers(label))
}

// No two of the rules have a label in common.
pub spec fn are_apart(rules: [Rule]) -> Bool {
  every label: Label { times_mapped(rules, label) <= 1 }
}

// That's the same as saying, of any two rules, that one ends before the other begins.
pub proof fn apart_in_pairs(rules: [Rule]) {
  claim are_apart(rules) == every j in 0..rules.size {
    every i in 0..j {
      rules[i].last < rules[j].first or rules[j].last < rules[i].first
    }
  }

  if rules.last() is some(last) {
    rest = rules[..rules.size - 1]
    apart_in_pairs(rest)

    // The last rule adds one to the count of each of its own labels.
    prove every label: Label {
      times_mapped(rules, label) == times_mapped(rest, label) + Int(last.covers(label))
    }
  }
}

pub proof fn order_is_ignored(rules: [Rule], others: [Rule]) {
  require is_permutation(rules, others)
  claim are_apart(rules) == are_apart(others)
}

pub type SortedMap { pub readonly rules: List<Rule> = [] }
  // The rules are in order, and no two have a label in common.
  claim every i in 0..@rules.size {
    every j in i + 1..@rules.size { @rules[i].last < @rules[j].first }
  }

pub fn SortedMap.new() -> SortedMap { SortedMap {} }

// Adds a rule for labels that are above all of those so far. Returns false if they aren't.
pub fn SortedMap.append(edit self, rule: Rule) -> Bool {
  claim result == every earlier in old @rules { earlier.last < rule.first }
  claim @rules == if result { old @rules + [rule] } else { old @rules }

  if @rules.last() is some(previous) and previous.last >= rule.first { return false }
  @rules.push(rule)
  true
}

// Returns the action for a value, or none if the value doesn't fit in 20 bits.
pub fn SortedMap.lookup(self, value: Int) -> Action? {
  claim (result is none) == (value < 0 or value >= 1 << 20)
  claim every rule in @rules {
    if rule.covers(value) { result == rule.action }
  }

  claim if result is some(action) and not any rule in @rules { rule.covers(value) } {
    action == drop
  }

  claim never allocates
  claim never frees
  claim never panics

  label = try Label.of(value)
  at = @rules.partition_point(rule => rule.last < label)
  if @rules.get(at) is some(rule) and rule.first <= label { rule.action } else { drop }
}
