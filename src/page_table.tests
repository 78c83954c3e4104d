import ./actions { label_count }
import ./map_file { parse, plain_parse }
import ./sample_maps { Choice, Stretch, label_map_of, map_of }
import ./sorted_map { Rule, SortedMap }

fn PageTable.pages(self) -> List<List<Action>> { @actions.chunks(page_size).map(page => copy page) }

// The page that each top entry points to.
fn PageTable.page_numbers(self) -> List<Int> { List.filled_by(top_size, high => high + @top[high]) }

// The plain version: one action for each label, with no search and no pages.
fn flat_table(map: SortedMap) -> List<Action> {
  var actions = List.filled(label_count, drop)
  for rule in map.rules {
    for label in rule.first..=rule.last { actions[label] = rule.action }
  }

  actions
}

test "every label gets the map's action, from both the table and the reference" {
  file = each(
    "",
    "0-1048575 pop",
    "0 pop\n255-256 swap 9\n511 forward 1\n512 drop\n1000-70000 forward 2\n1048575 swap 0",
    "1-1000 swap 1\n1001-2047 swap 2\n2048-9000 forward 253\n9001-9999 forward 252",
  )
  map = plain_parse("{file}\n")
  compiled = compile(parse("{file}\n"))
  for label, action in flat_table(map) {
    expect compiled.lookup(label) == action and map.lookup(label) == action
  }
}

test "the table agrees with the reference around the ends of each rule" (stretches: List<Stretch>) {
  map = map_of(stretches)
  compiled = compile(label_map_of(map.rules))
  for rule in map.rules {
    for distance in [-256, -1, 0, 1, 256] {
      for value in [rule.first + distance, rule.last + distance] {
        expect compiled.lookup(value) == map.lookup(value)
      }
    }
  }

  expect Set.of(compiled.pages()).size == compiled.pages().size

  // No page is stored in vain.
  expect Set.of(compiled.page_numbers()).size == compiled.pages().size
}

test "a value outside 20 bits is rejected, even if its low bits are mapped" {
  compiled = compile(parse("0-1048575 pop\n"))
  expect compiled.lookup(each(-1, 1 << 20, 1 << 32, Int.min_value(), Int.max_value())) is none
}

test "equal pages are stored once, however their rules are written" {
  compiled = compile(parse("0-9 pop\n256-260 pop\n261-265 pop\n512-767 drop\n"))
  expect compiled.pages().size == 2
  expect compiled.page_numbers()[..4] == [0, 0, 1, 1]
}

test "pages that differ only in their last action are kept apart" {
  compiled = compile(parse("255 forward 1\n511 forward 2\n767 swap 1\n"))
  expect compiled.pages().size == 4
}

test "every page can be different" {
  var map = SortedMap()
  for high in 0..top_size {
    label = u32(high * page_size)
    expect map.append(Rule { first: label, last: label, action: Action(:swap(label)) })
  }

  compiled = compile(label_map_of(map.rules))
  expect compiled.sharing()
    == Sharing { stored_pages: 4096, shared_pages: 0, entries_that_share: 0 }
  for rule in map.rules { expect compiled.lookup(rule.first) == rule.action }
}

test "a page counts as shared from its second top entry on" {
  expect compile(parse("\n")).sharing()
    == Sharing { stored_pages: 1, shared_pages: 1, entries_that_share: 4096 }
  expect compile(parse("0 pop\n")).sharing()
    == Sharing { stored_pages: 2, shared_pages: 1, entries_that_share: 4095 }
  expect compile(parse("0 pop\n512 pop\n")).sharing()
    == Sharing { stored_pages: 2, shared_pages: 2, entries_that_share: 4096 }
}

test "replacing an action leaves other kinds of action with the same number alone" {
  compiled = compile(parse("0 forward 0\n1 swap 0\n2 pop\n3 forward 1\n1048575 forward 0\n"))
  expect compiled.replacing(Action(:forward(0)), Action(:forward(9)))
    == compile(parse("0 forward 9\n1 swap 0\n2 pop\n3 forward 1\n1048575 forward 9\n"))
}

test "pages that become equal are stored once, and later ones move up" {
  compiled = compile(parse("0 forward 1\n256 pop\n512 forward 2\n768 swap 3\n"))
  (from, to) = each((1, 2), (2, 1))
  replaced = compiled.replacing(Action(:forward(u32(from))), Action(:forward(u32(to))))
  expect compiled.page_count() == 5 and replaced.page_count() == 4
  expect replaced.page_numbers()[..5] == [0, 1, 0, 2, 3]
}

test "replacing an action gives the table of the edited map" (
  stretches: List<Stretch>,
  to: Choice,
) {
  set_time_limit(120s)
  (rules, from) = (map_of(stretches).rules, Choice.forward.action)
  edited =
    rules.map(rule => if rule.action == from { Rule { ..rule, action: to.action } } else { rule })
  expect compile(label_map_of(rules)).replacing(from, to.action) == compile(label_map_of(edited))
}
