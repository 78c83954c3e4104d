// There's only one table for each way of giving the labels their actions.
part of page_table

pub spec fn have_same_answers(a: PageTable, b: PageTable) -> Bool {
  every label in 0..1 << 20 { a.lookup(label) == b.lookup(label) }
}

pub proof fn answers_fix_table(a: PageTable, b: PageTable) {
  require have_same_answers(a, b)
  claim a == b

  prove every high in 0..top_size { a.page_at(high) == b.page_at(high) } by {
    same_page(a, b, high)
  }

  same_top(a, b, top_size)
  prove is_used(a.top, top_size, a.page_count() - 1)
    and is_used(b.top, top_size, b.page_count() - 1)

  same_pages(a.actions, b.actions, a.page_count())
}

spec fn PageTable.page_at(self, high: TopIndex) -> [Action] {
  @actions.chunk(@page_number(high), page_size)
}

proof fn same_page(a: PageTable, b: PageTable, high: TopIndex) {
  require have_same_answers(a, b)
  claim a.page_at(high) == b.page_at(high)

  prove every low in 0..page_size { a.page_at(high)[low] == b.page_at(high)[low] } by {
    prove a.lookup(high * page_size + low) == b.lookup(high * page_size + low)
  }
}

proof fn same_top(a: PageTable, b: PageTable, count: Int) {
  require 0 <= count <= top_size, every high in 0..top_size { a.page_at(high) == b.page_at(high) }
  claim every high in 0..count { a.top[high] == b.top[high] }

  if count > 0 {
    same_top(a, b, count - 1)
    is_not_lower(a, b, count - 1)
    is_not_lower(b, a, count - 1)
  }
}

// If a's page number were lower, b would have used it already, for the same actions. So b would
// store them twice.
proof fn is_not_lower(a: PageTable, b: PageTable, high: TopIndex) {
  require a.page_at(high) == b.page_at(high)
  require every earlier in 0..high {
    a.top[earlier] == b.top[earlier] and a.page_at(earlier) == b.page_at(earlier)
  }

  claim a.page_number(high) >= b.page_number(high)

  spec lower = a.page_number(high)
  prove if lower < b.page_number(high) {
    b.actions.chunk(b.page_number(high), page_size) != b.actions.chunk(lower, page_size)
  } by {
    pages_differ(b, b.page_number(high), lower)
  }

  prove if lower < b.page_number(high) { is_used(b.top, high, lower) }
}

proof fn pages_differ(a: PageTable, i: Int, j: Int) {
  require 0 <= j < i < a.page_count()
  claim a.actions.chunk(i, page_size) != a.actions.chunk(j, page_size)
}

proof fn same_pages(a: [Action], b: [Action], count: Int) {
  require 0 <= count, count * page_size <= a.size, a.size == b.size
  require every number in 0..count { a.chunk(number, page_size) == b.chunk(number, page_size) }
  claim a[..count * page_size] == b[..count * page_size]

  if count > 0 { same_pages(a, b, count - 1) }
}
