// What a map file means, as README.md gives it. It never runs: the readers are proved against it.
import ./actions { Action, Label, Port, label_count, port_count }
import ./sorted_map { Rule, are_apart }

pub type Meaning = blank | rule(Rule) | bad

// The file is complete, every line is good, and no label is mapped twice.
pub spec fn is_valid(file: [u8]) -> Bool {
  is_complete(file) and has_good_lines(file) and are_apart(rules_in(file))
}

// It ends with LF or CR LF. Any other file may be one whose writer stopped early.
pub spec fn is_complete(file: [u8]) -> Bool { file.size > 0 and file[file.size - 1] == '\n' }

pub spec fn has_good_lines(file: [u8]) -> Bool {
  every line in file.parts('\n') { meaning_of(line) is not :bad }
}

pub spec fn rules_in(file: [u8]) -> [Rule] { file.parts('\n').flat_map(line => rules_on(line)) }

pub spec fn rules_on(line: [u8]) -> [Rule] {
  if meaning_of(line) is :rule(rule) { [rule] } else { [] }
}

pub spec fn meaning_of(line: [u8]) -> Meaning {
  if line.trim().has('\r') { return :bad }
  words = line.cut('#').0.word_list()
  if words.is_empty() { return :blank }
  (first_digits, last_digits) = words[0].cut('-')
  first = label_of(first_digits) else return :bad
  last = label_of(last_digits else first_digits) else return :bad
  action = action_of(words[1..]) else return :bad
  if first <= last { :rule(Rule { first, last, action }) } else { :bad }
}

pub spec fn action_of(words: [List<u8>]) -> Action? {
  if words.size == 1 and words[0] == "drop" { return Action(:drop) }
  if words.size == 1 and words[0] == "pop" { return Action(:pop) }
  if words.size == 2 and words[0] == "swap" { return Action(:swap(try label_of(words[1]))) }
  if words.size == 2 and words[0] == "forward" { return Action(:forward(try port_of(words[1]))) }
  none
}

pub spec fn label_of(digits: [u8]) -> Label? {
  number = try digits.parse_digits(10)
  if number < 1 << 20 { u32(number) } else { none }
}

pub spec fn port_of(digits: [u8]) -> Port? {
  number = try digits.parse_digits(10)
  if number < 1 << 30 { u32(number) } else { none }
}

pub proof fn rules_are_lines(file: [u8], rules: [Rule]) {
  require is_permutation(rules, rules_in(file))
  claim every line in file.parts('\n') {
    if meaning_of(line) is :rule(rule) { rules.has(rule) }
  }

  claim every rule in rules {
    any line in file.parts('\n') { meaning_of(line) == :rule(rule) }
  }

  prove every line in file.parts('\n') {
    if meaning_of(line) is :rule(rule) { rules_on(line)[0] == rule and rules_in(file).has(rule) }
  }

  prove every rule in rules { rules_in(file).has(rule) }
}
