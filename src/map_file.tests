import random
import sim
import ./actions { Operation }
import ./sample_maps { Stretch, map_of }

// Returns the message with which a file of these lines is refused. It ends the last of them.
fn refusal(lines: Str) -> Text? {
  _ = parse("{lines}\n") catch e { return "{e}" }
  none
}

test "each kind of line, in any order" {
  map = parse("# edge router\n300 forward 7\r\n\n\t100-199  swap 2000 # core\n16 pop#x\n400 drop\n")
  expect map.sorted().rules == [
    Rule { first: 16, last: 16, action: Action(:pop) },
    Rule { first: 100, last: 199, action: Action(:swap(2000)) },
    Rule { first: 300, last: 300, action: Action(:forward(7)) },
    Rule { first: 400, last: 400, action: Action(:drop) },
  ]
}

test "a file with no rules is an empty map" {
  expect parse(each("\n", "\n \n", "# 16 pop\n")).sorted().rules.is_empty()
}

test "the largest numbers are accepted" {
  expect refusal(each("0-1048575 swap 1048575", "1048575 forward 1073741823")) is none
}

test "a label has to be a decimal number that fits in 20 bits" {
  word = each("1048576", "4294967296", "18446744073709551617", "-1", "+1", "0x10", "1.5", "x")
  file = each("{word} pop", "0-{word} pop", "{word}-9 pop", "0 swap {word}")
  expect refusal(file) == "line 1: expected a label from 0 to 1048575"
}

test "other mistakes are refused, with their line" {
  expect refusal("# a\n\n9-8 pop") == "line 3: the range ends before it begins"
  expect refusal(each("1- pop", "1-2-3 pop", "1 swap"))
    == "line 1: expected a label from 0 to 1048575"
  expect refusal(each("1 forward", "1 forward -1", "1 forward 1073741824"))
    == "line 1: expected a port from 0 to 1073741823"
  expect refusal(each("1", "1 push 2", "1 POP", "1 # pop"))
    == "line 1: expected swap LABEL, pop, forward PORT or drop"
  expect refusal(each("1 pop 2", "1 swap 2 3", "1 drop 2 drop"))
    == "line 1: there's more text after the action"
}

test "a label that's mapped twice is refused, with both lines" {
  expect refusal("5 pop\n5 pop") == "line 2: label 5 is already mapped on line 1"
  expect refusal("9-12 pop\n20 pop\n1-9 drop") == "line 3: label 9 is already mapped on line 1"
  expect refusal("0-99 pop\n200 pop\n50 drop") == "line 3: label 50 is already mapped on line 1"
}

type Small = Int where 0 <= it <= 12

test "a file is refused exactly when two of its ranges meet" (ends: List<(Small, Small)>) {
  ranges = ends.first_items(4).map(((a, b)) => (min(a, b), max(a, b)))
  file = ranges.map(((first, last)) => "{first}-{last} pop").join("\n")
  var has_overlap = false
  for label in 0..=12 {
    if ranges.count(((first, last)) => first <= label <= last) > 1 { has_overlap = true }
  }

  expect (refusal(file) is not none) == has_overlap
}

// The vectors read the first three, and the plain reader reads the rest.
table Kind   | text: Str {
  pop        | "pop"
  short_port | "forward 1"
  swap       | "swap 1"
  drop       | "drop"
  spaced     | " swap 2"
}

test "two lines of any kinds are refused exactly when they have a label in common" {
  (first, second) = (each(Kind.all), each(Kind.all))
  (labels, has_overlap) = each(("7", true), ("8", false), ("0-7", true), ("8-600", false))
  file = "7 {first.text}\n{labels} {second.text}\n"
  expect (fast_parse(file) is none) == has_overlap
}

test "any rule reads back as it was written" (label: Label, operation: Operation) {
  action = Action(operation)
  expect parse("{label} {action}\n").sorted().rules == [Rule { first: label, last: label, action }]
}

test "a map reads back from its lines in any order" (stretches: List<Stretch>, seed: u8) {
  map = map_of(stretches)
  var lines = map.rules.map(rule => "{rule.first}-{rule.last} {rule.action}")
  var rng = random.new(seed)
  rng.shuffle(edit lines)
  expect parse(lines.join("\n") + "\n").sorted().rules == map.rules
}

// The ways that editors and file transfers end a line.
table Ending | text: Str | is_usual: Bool {
  lf         | "\n"      | true
  cr_lf      | "\r\n"    | true
  cr         | "\r"      | false
  lf_cr      | "\n\r"    | false
  cr_cr_lf   | "\r\r\n"  | false
}

// A line as its writer sees it. The comment may look like a rule.
data Written { operation: Operation?, has_comment: Bool, ending: Ending }

// This starts from what the writer meant, and owes nothing to map_format or to either reader.
test "a file has every rule that was written or is refused, however its lines end" (
  lines: List<Written>,
) {
  var file = "", rules = List<Rule>()
  for at, line in lines {
    if line.operation is some(operation) {
      rules.push(Rule { first: u32(at), last: u32(at), action: Action(operation) })
      file.add("{at} {Action(operation)}")
    }

    if line.has_comment { file.add(" # {at} pop") }
    file.add(line.ending.text)
  }

  map = parse(file) catch _ {
    expect lines.is_empty() or not lines.all(line => line.ending.is_usual)
    return
  }

  expect map.sorted().rules == rules
}

// What a reader makes of a file: its rules, or the message with which it's refused.
fn outcome(read_rules: fn() -> List<Rule> fails BadLine) -> (List<Rule>, Text) {
  (read_rules(), "") catch e { ([], "{e}") }
}

// This tries the fast reader by itself too, since `parse` would hide a good file that it refused.
fn expect_same_as_plain(file: [u8]) {
  plain = outcome(() => plain_parse(file).rules)
  expect (fast_parse(file) is none) == (plain.1 != "")
  expect outcome(() => parse(file).sorted().rules) == plain
}

fn any_number() -> Text {
  number = sim.one_of([Sim.below(10), 250 + Sim.below(8), Sim.below(1 << 20), 1_048_575])
  number.zero_pad(sim.one_of([1, 1, 1, 7, 8, 17]))
}

fn any_line(label: Int) -> Text {
  gap = sim.one_of([" ", " ", " ", " ", "  ", "\t"])
  labels =
    sim.one_of(["{label}", "{label}", label.zero_pad(7), label.zero_pad(8), "{label}-{label + 2}"])
  action = sim.one_of(["pop", "drop", "swap {any_number()}", "forward {any_number()}"])
  "{labels}{gap}{action}{sim.one_of(["", "", "", "\r", " ", " # 1 pop", "\n"])}\n"
}

test "the fast reader agrees with the plain one on generated files" (size: u8) {
  step = sim.one_of([2, 3, 4000])
  var lines = List.filled_by(size, at => any_line(at * step)), rng = random.new(size)
  rng.shuffle(edit lines)
  expect_same_as_plain(lines.join(""))
}

fn batch_of(lines: [u8]) -> Batch? {
  var window = Window(), batch = Batch()
  parse_lines(lines, edit window, edit batch) catch _ { return none }
  batch
}

// Returns a batch's rules without building a map, which is too slow to do for every damaged line.
fn rules_of(batch: Batch) -> List<Rule> {
  var rules = copy batch.rules, longs = batch.longs.reversed()
  for entry in batch.entries.filter(entry => entry != 0) {
    action = match u8.wrap(entry) {
      1 => (longs.pop() else panic("each long entry has an action")).action
      2 => Action(:pop)
      else => Action(:forward((entry & 0xff) - 3))
    }

    rules.push(Rule { first: entry >> 8, last: entry >> 8, action })
  }

  rules
}

test "a common line with a byte changed, added or removed is read as the plain reader has it" {
  line = each("7 pop", "1048575 pop\r", "12 swap 1048575", "1 forward 2", "345 forward 1234567\r")
  for at in 0..=line.size {
    (before, after) = (line.bytes[..at], line.bytes[at..])
    rest = after[min(1, after.size)..]
    var damaged = [concat([before, rest])].list()
    for byte in concat(["0169/: \t\r#-pdo", [u8(0), 0x10, 0x8a, 0xa0, 0xb1, 0xff]]) {
      damaged.extend([concat([before, [byte], after]), concat([before, [byte], rest])])
    }

    for text in damaged {
      plain: List<Rule>? = plain_parse(concat([text, "\n"])).rules catch _ { none }
      expect batch_of(concat(["# 1 forward 1\n", text, "\n"])).map(rules_of) == plain
    }
  }
}

test "the readers agree on a file of 12,000 lines, and on a mistake at its end" {
  lines = List.filled_by(
    12_000,
    at => "{at * 40_503 % 65_536} {["pop", "swap {at}", "forward {at % 300}"][at % 3]}",
  )
  expect_same_as_plain(lines.join("\n") + each("", "\n", "\n0 pop\n", "\n70000 push\n"))
}
