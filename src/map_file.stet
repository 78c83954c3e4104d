// Reads a map file. Each line has a label or a range of labels, and then an action:
//
//     16          pop
//     100-199     swap 2000   # A comment runs to the end of its line.
//     300         forward 7
//     400         drop
//
// There are two readers. `fast_parse` only says whether a file is good, and `plain_parse` says
// what's wrong with it. `parse` uses both.
must only panic explicitly

part proofs/map_to_table

import ./actions { Action, Label, Port, label_count, port_count }
import ./batches { Batch }
import ./common_lines { Window }
import ./label_map { Builder, LabelMap }
import ./map_format { has_good_lines, is_valid, meaning_of, rules_in, rules_on }
import ./sorted_map { SortedMap, Rule, apart_in_pairs, are_apart }

pub type Problem =
  | incomplete
  | lone_cr
  | bad_label
  | bad_port
  | backward_range
  | bad_action
  | extra_words
  | mapped_twice(label: Label, earlier_line: Int)

pub data BadLine { line: Int, problem: Problem }

pub BadLine is Shown {
  fn text(self) -> Text {
    reason = match @problem {
      :incomplete => "incomplete: a map must end with a line end, LF or CR LF"
      :lone_cr => "a line has to end with LF or CR LF, and not CR alone"
      :bad_label => "expected a label from 0 to {label_count - 1}"
      :bad_port => "expected a port from 0 to {port_count - 1}"
      :backward_range => "the range ends before it begins"
      :bad_action => "expected swap LABEL, pop, forward PORT or drop"
      :extra_words => "there's more text after the action"
      :mapped_twice(label, earlier_line) => "label {label} is already mapped on line {earlier_line}"
    }

    "line {@line}: {reason}"
  }
}

// The rules may come in any order.
pub fn parse(file: [u8]) -> LabelMap fails BadLine {
  // A file is used as it's written, or refused. No line is skipped, and no rule is made up.
  claim succeeds == is_valid(file)
  claim if succeeds { is_permutation(result.rules, rules_in(file)) }
  claim never panics
  claim terminates

  fast_parse(file) else LabelMap.from_sorted(plain_parse(file))
}

// Reads the common lines with vectors, and keeps no line numbers. Returns none for a bad file.
fn fast_parse(file: [u8]) -> LabelMap? {
  claim (result is not none) == is_valid(file)
  claim if result is some(map) { is_permutation(map.rules, rules_in(file)) }

  if not file.ends_with("\n") { return none }
  var builder = Builder(), window = Window(), batch = Batch()
  parse_lines(file, edit window, edit batch) catch _ { return none }
  builder.add_batch(batch)
  proof sorted_map.order_is_ignored(builder.rules, rules_in(file))
  builder.finish()
}

pub fn parse_lines(lines: [u8], edit window: Window, edit batch: Batch) fails Problem {
  claim succeeds == has_good_lines(lines)
  claim if succeeds {
    is_permutation(batch.all_rules(), (old batch).all_rules() + rules_in(lines))
  }

  claim never panics

  window.read_lines(lines, edit batch, (line, edit found) => {
    if parse_line(line) is some(rule) { found.add_rule(rule) }
  })
}

data NumberedRule { line: Int, rule: Rule }

// Reads a line at a time and sorts the rules, which is slow, but can name a bad file's line. The
// tests compare the fast readers with it.
pub fn plain_parse(file: [u8]) -> SortedMap fails BadLine {
  claim succeeds == is_valid(file)
  claim if succeeds { is_permutation(result.rules, rules_in(file)) }
  claim never panics

  // This comes first, since a line that was cut short may look like some other mistake.
  if not file.ends_with("\n") {
    fail BadLine { line: file.count(byte => byte == '\n') + 1, problem: :incomplete }
  }

  spec lines = file.parts('\n')
  var rules = List<NumberedRule>(), line = 0
  for text in file.split('\n') {
    invariant 0 <= line <= lines.size and _rest.remaining() == lines[line..]
    invariant every done in lines[..line] { meaning_of(done) is not :bad }
    invariant rules.map(numbered => numbered.rule) == lines[..line].flat_map(done => rules_on(done))

    prove text == lines[line]
    line += 1
    found = parse_line(text) catch problem { fail BadLine { line, problem } }
    if found is some(rule) { rules.push(NumberedRule { line, rule }) }
  }

  rules.sort_by_int(numbered => numbered.rule.first)
  spec in_order = rules.map(numbered => numbered.rule)
  prove is_permutation(in_order, rules_in(file))
  proof sorted_map.order_is_ignored(in_order, rules_in(file))
  proof apart_in_pairs(in_order)

  var map = SortedMap(), previous_line = 0
  for at, numbered in rules {
    invariant map.rules == in_order[..at]

    // In this order, a rule that's refused begins inside the one before it.
    if not map.append(numbered.rule) {
      earlier_line = min(previous_line, numbered.line)
      problem = Problem.mapped_twice(numbered.rule.first, earlier_line)
      fail BadLine { line: max(previous_line, numbered.line), problem }
    }

    previous_line = numbered.line
  }

  map
}

// Returns none for a blank line.
fn parse_line(text: [u8]) -> Rule? fails Problem {
  claim match meaning_of(text) {
    :blank => succeeds and result is none
    :rule(rule) => succeeds and result == rule
    :bad => fails
  }

  // An editor may show this as two lines, and a comment on the first would hide the second.
  if text.trim().has('\r') { fail Problem.lone_cr }

  (content, _) = text.cut('#')
  var words = content.words()
  (first_digits, last_digits) = (try words.next()).cut('-')
  first = parse_label(first_digits)
  last = if last_digits is some(digits) { parse_label(digits) } else { first }
  if last < first { fail Problem.backward_range }

  name = words.next() else fail Problem.bad_action
  action = match name {
    "drop" => Action(:drop)
    "pop" => Action(:pop)
    "swap" => Action(:swap(parse_label(words.next() else fail Problem.bad_label)))
    "forward" => Action(:forward(parse_port(words.next() else fail Problem.bad_port)))
    else => fail Problem.bad_action
  }

  if words.next() is not none { fail Problem.extra_words }
  Rule { first, last, action }
}

fn parse_label(digits: [u8]) -> Label fails Problem {
  number = digits.parse_digits(10) else fail Problem.bad_label
  Label.of(number) else fail Problem.bad_label
}

fn parse_port(digits: [u8]) -> Port fails Problem {
  number = digits.parse_digits(10) else fail Problem.bad_port
  Port.of(number) else fail Problem.bad_port
}
