// The two-level table. A label's high bits choose an entry of the top array, which names a page,
// and its low bits choose an action in that page.
import ./actions { Action, Label, drop, label_count }
import ./sorted_map { SortedMap, Rule }

// With 8 low bits, the top array takes 8 KB, so it stays in the first-level cache, and a label that
// has no neighbors costs only a 1 KB page.
pub const page_size = 1 << 8
pub const top_size = label_count / page_size

pub const top_bytes = top_size * 2
pub const page_bytes = page_size * 4

type Page = [Action; page_size]
type TopIndex = Int where 0 <= it < top_size

// The unmapped parts of the label space point to an ordinary page of drops, so a lookup needs no
// test for them.
//
// The pages lie end to end in `actions`. A top entry says how many pages its page is from where it
// would be in a flat table, so a lookup adds the whole label, and needn't cut out the low bits.
// The `where` is what lets a lookup go without a test of that index.
pub type PageTable { top: [i16; top_size], actions: List<Action> }
  where every high in 0..top_size {
    0 <= high + top[high] and (high + top[high] + 1) * page_size <= actions.size
  }
  // No two stored pages have the same contents.
  tested claim every i in 0..@page_count() {
    every j in 0..i { @actions.chunk(i, page_size) != @actions.chunk(j, page_size) }
  }

fn PageTable.page_count(self) -> Int { @actions.size / page_size }

// Returns the action for a value, or none if the value doesn't fit in 20 bits.
pub fn PageTable.lookup(self, value: Int) -> Action? {
  claim (result is none) == (value < 0 or value >= 1 << 20)
  claim never allocates
  claim never frees
  claim never panics

  label = try Label.of(value)
  @actions[Int(@top[label / page_size]) * page_size + Int(label)]
}

// A page is shared if two or more top entries point to it.
pub data Sharing { stored_pages: Int, shared_pages: Int, entries_that_share: Int }

pub fn PageTable.sharing(self) -> Sharing {
  var entry_counts = List.filled(@page_count(), 0)
  for high, distance in @top { entry_counts[high + distance] += 1 }
  shared = entry_counts.filter(count => count >= 2)
  Sharing {
    stored_pages: @page_count(),
    shared_pages: shared.size,
    entries_that_share: shared.sum(),
  }
}

pub fn compile(map: SortedMap) -> PageTable {
  // The table agrees with the reference on every label.
  tested claim every label in 0..1 << 20 { result.lookup(label) == map.lookup(label) }

  // A label that isn't in the map is dropped.
  tested claim every label in 0..1 << 20 {
    if not any rule in map.rules { rule.covers(label) } { result.lookup(label) == drop }
  }

  tested claim never panics

  var top = [i16(0); top_size], actions = List<Action>(), positions = Map<Page, Int>()
  for high in 0..top_size {
    page = build_page(map, high)
    position = positions.get_or_insert(page, actions.size / page_size)
    if position == actions.size / page_size { actions.extend(page) }
    top[high] = i16(position - high)
  }

  PageTable { top, actions }
}

spec fn is_page_of(map: SortedMap, high: Int, page: Page) -> Bool {
  every low in 0..page_size { is_action_of(map.rules, high * page_size + low, page[low]) }
}

// Whether the action is that of the rule that covers the label, or a drop if none does.
spec fn is_action_of(rules: [Rule], label: Int, action: Action) -> Bool {
  (every rule in rules {
    if rule.covers(label) { action == rule.action }
  }) and (action == drop or any rule in rules { rule.covers(label) })
}

fn build_page(map: SortedMap, high: TopIndex) -> Page {
  claim is_page_of(map, high, result)

  start = high * page_size
  end = start + page_size
  var page = [drop; page_size]
  for at in map.rules.partition_point(rule => rule.last < start)..map.rules.size {
    // The page is right for the rules before this one.
    invariant every low in 0..page_size { is_action_of(map.rules[..at], start + low, page[low]) }

    rule = map.rules[at]
    if rule.first >= end { break }
    from = max(Int(rule.first), start) - start
    to = min(Int(rule.last) + 1, end) - start
    page[from..to].fill(rule.action)
  }

  page
}
