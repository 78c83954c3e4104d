// The two-level table. A label's high bits choose an entry of the top array, which names a page,
// and its low bits choose an action in that page.
part proofs/one_table

import ./actions { Action, Label, TopIndex, drop, page_size, top_size }
import ./label_map { LabelMap }
import ./page_store { PageStore }
import ./sorted_map { action_in }

pub const top_bytes = top_size * 2
pub const page_bytes = page_size * 4

// The unmapped parts of the label space point to an ordinary page of drops, so a lookup needs no
// test for them.
//
// The pages lie end to end in `actions`. A top entry says how many pages its page is from where it
// would be in a flat table, so a lookup adds the whole label, and needn't cut out the low bits.
// The `where` is what lets a lookup go without a test of that index.
pub type PageTable { top: [i16; top_size], pub readonly actions: List<Action> }
  where every high in 0..top_size {
    0 <= high + top[high] and (high + top[high] + 1) * page_size <= actions.size
  }
  // No two stored pages have the same contents.
  claim every i in 0..@page_count() {
    every j in 0..i { @actions.chunk(i, page_size) != @actions.chunk(j, page_size) }
  }
  // The pages are whole, each is used, and they're in the order that the top entries first use
  // them.
  claim @actions.size % page_size == 0 and 1 <= @page_count() <= top_size
  claim every number in 0..@page_count() { is_used(@top, top_size, number) }
  claim is_in_order(@top, top_size)

// One of the first `count` top entries points to the page.
spec fn is_used(top: [i16; top_size], count: Int, number: Int) -> Bool {
  any high in 0..top_size { high < count and high + top[high] == number }
}

// None of the first `count` top entries points to a page before all the lower pages have been used.
spec fn is_in_order(top: [i16; top_size], count: Int) -> Bool {
  every high in 0..min(count, top_size) {
    every number in 0..high + top[high] { is_used(top, high, number) }
  }
}

pub fn PageTable.page_count(self) -> Int { @actions.size / page_size }

// Which of the stored pages a top entry points to.
pub fn PageTable.page_number(self, high: TopIndex) -> Int { high + @top[high] }

// Returns the action for a value, or none if the value doesn't fit in 20 bits.
pub fn PageTable.lookup(self, value: Int) -> Action? {
  claim (result is none) == (value < 0 or value >= 1 << 20)
  claim never allocates
  claim never frees
  claim never panics

  @action(try Label.of(value))
}

pub inline fn PageTable.action(self, label: Label) -> Action {
  @actions[Int(@top[label / page_size]) * page_size + Int(label)]
}

// A page is shared if two or more top entries point to it.
pub data Sharing { stored_pages: Int, shared_pages: Int, entries_that_share: Int }

pub fn PageTable.sharing(self) -> Sharing {
  var entry_counts = List.filled(@page_count(), 0)
  for high, distance in @top { entry_counts[high + distance] += 1 }
  shared = entry_counts.filter(count => count >= 2)
  Sharing {
    stored_pages: @page_count(),
    shared_pages: shared.size,
    entries_that_share: shared.sum(),
  }
}

pub fn compile(map: LabelMap) -> PageTable {
  // The table agrees with the map's rules on every label.
  claim every label in 0..1 << 20 { result.lookup(label) == action_in(map.rules, label) }

  // No rule is overridden by another.
  claim every rule in map.rules {
    every label in rule.first..=rule.last { result.lookup(label) == rule.action }
  }

  // A label that isn't in the map is dropped.
  claim every label in 0..1 << 20 {
    if not any rule in map.rules { rule.covers(label) } { result.lookup(label) == drop }
  }

  claim never panics
  claim terminates

  var top = [i16(0); top_size], store = PageStore.with_room(top_size)
  var page = [drop; page_size], number = 0
  for high in 0..top_size {
    // The pages so far give each label below this page its action.
    invariant store.page_count() <= high
    invariant high == 0 or number == high - 1 + top[high - 1]
    invariant every done in 0..high { 0 <= done + top[done] < store.page_count() }
    invariant every stored_number in 0..store.page_count() { is_used(top, high, stored_number) }
    invariant is_in_order(top, high)
    invariant every label in 0..high * page_size {
      store.actions[Int(top[label / page_size]) * page_size + label] == map.action(u32(label))
    }

    // Most pages are the same as the one before.
    if high == 0 or not map.is_same_page(high, high - 1) {
      map.fill_page(high, edit page)
      number = store.add(page)
    }

    top[high] = i16(number - high)
  }

  PageTable { top, actions: store.into_actions() }
}

// The table in which the labels that had one action have another. Pages may become equal, so
// they're all stored afresh.
pub fn PageTable.replacing(self, from: Action, to: Action) -> PageTable {
  claim every label in 0..1 << 20 {
    result.lookup(label) == if @lookup(label) == from { to } else { @lookup(label) }
  }

  claim never panics
  claim terminates

  var top = [i16(0); top_size], store = PageStore.with_room(@page_count())
  var page = [drop; page_size]
  for high in 0..top_size {
    // The top entries so far point to stored pages, which give their labels the new actions.
    invariant store.page_count() <= high
    invariant every done in 0..high { 0 <= done + top[done] < store.page_count() }
    invariant every label in 0..high * page_size {
      store.actions[Int(top[label / page_size]) * page_size + label]
        == if @action(u32(label)) == from { to } else { @action(u32(label)) }
    }

    for low in 0..page_size {
      action = @action(u32(high * page_size + low))
      page[low] = if action == from { to } else { action }
    }

    top[high] = i16(store.add(page) - high)
  }

  PageTable { top, actions: store.into_actions() }
}

// Why pages and top entries aren't those that `compile` would make.
pub type BadPages =
  | no_page(entry: Int, number: Int)
  | out_of_order(entry: Int, number: Int)
  | unused(number: Int)
  | repeated(number: Int, earlier_number: Int)

// Puts a table together again, from each top entry's page number and the pages end to end.
pub fn from_pages(page_numbers: [u16], pages: [Action]) -> PageTable fails BadPages {
  require page_numbers.size == top_size, pages.size % page_size == 0
  claim if succeeds { result.has_parts(page_numbers, pages) }
  claim every other: PageTable {
    if other.has_parts(page_numbers, pages) { succeeds }
  }

  claim never panics
  claim terminates

  page_count = pages.size / page_size
  var top = [i16(0); top_size], used = 0
  for high, number in page_numbers {
    invariant 0 <= used <= min(high, page_count)
    invariant every done in 0..high {
      done + top[done] == page_numbers[done] and page_numbers[done] < used
    }

    invariant every number in 0..used { is_used(top, high, number) }

    if number >= page_count { fail BadPages.no_page(high, number) }
    if number > used { fail BadPages.out_of_order(high, number) }
    if number == used { used += 1 }
    top[high] = i16(Int(number) - high)
  }

  if used < page_count { fail BadPages.unused(used) }

  var store = PageStore.with_room(page_count), page = [drop; page_size]
  for number in 0..page_count {
    invariant store.actions == pages[..number * page_size]

    page.copy_from(pages.chunk(number, page_size))
    stored_number = store.add(page)

    // So a page is refused only if it's the same as an earlier one.
    prove stored_number <= number
      and pages.chunk(stored_number, page_size) == pages.chunk(number, page_size)
    if stored_number != number { fail BadPages.repeated(number, stored_number) }
  }

  PageTable { top, actions: store.into_actions() }
}

pub spec fn PageTable.has_parts(self, page_numbers: [u16], pages: [Action]) -> Bool {
  @actions == pages
    and page_numbers.size == top_size
    and every high in 0..top_size { @page_number(high) == page_numbers[high] }
}

// The table agrees with the reference on every value.
pub proof fn agrees_with_search(map: LabelMap, value: Int) {
  claim compile(map).lookup(value) == map.sorted().lookup(value)
}
