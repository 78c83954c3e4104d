// The operator's map as it's read: a byte for each label. Rules can come in any order with no sort,
// and a megabyte stays in the second-level cache, which four bytes for each label wouldn't.
import masks
import ./actions { Action, Label, Page, PageNumber, drop, label_count, page_size, top_size }
import ./long_actions { LongActions }
import ./sorted_map { Rule, SortedMap }

// A label's byte. From `first_port` on, it forwards to a port. An action that has no code of its
// own is `long`, and is kept in full beside the codes.
pub type Code = u8

pub const unmapped: Code = 0
pub const long: Code = 1
pub const pop: Code = 2
pub const first_port: Code = 3
pub const coded_ports = 256 - Int(first_port)

fn code_of(action: Action) -> Code {
  claim result != unmapped and decode(result, action) == action

  match action.operation() {
    :pop => pop
    :forward(port) if port < coded_ports => u8(port + first_port)
    else => long
  }
}

inline fn decode(code: Code, long_action: Action) -> Action {
  wide = u32(code)  // Vector code is shorter if all its lanes have one width.
  if wide >= first_port {
    Action(:forward(wide - first_port))
  } else if wide == pop {
    Action(:pop)
  } else if wide == long {
    long_action
  } else {
    Action(:drop)  // The constant would be read from memory, which keeps a loop from using vectors.
  }
}

// This takes slices, since a loop of a fixed length would be unrolled and not vectorized.
simd fn decode_all(codes: [Code], long_actions: [Action], edit actions: [Action]) {
  require long_actions.size == codes.size, actions.size == codes.size

  for at, code in codes { actions[at] = decode(code, long_actions[at]) }
}

data Range { first: Label, last: Label }

pub type LabelMap {
  codes: List<Code>,
  longs: LongActions,
  ranges: List<Range>,  // The rules that have more than one label, in any order.
  pub readonly rule_count: Int,
  pub readonly mapped_count: Int,
} where codes.size == label_count

pub fn LabelMap.has(self, label: Label) -> Bool { @codes[label] != unmapped }

pub const block_count = label_count / 64

pub type Block = Int where 0 <= it < block_count

// Returns a bit for each of the block's 64 labels, which is set if the label is mapped.
pub simd fn LabelMap.mapped_bits(self, block: Block) -> u64 { mapped_bits(@codes, block) }

pub fn LabelMap.action(self, label: Label) -> Action {
  claim @has(label) or result == drop

  decode(@codes[label], @longs.get(label))
}

pub fn LabelMap.fill_page(self, high: PageNumber, edit page: Page) {
  claim every low in 0..page_size { page[low] == @action(u32(high * page_size + low)) }

  decode_all(@codes.chunk(high, page_size), @longs.page(high), edit page)
}

// A quick test that two pages have the same actions. It may be false even if they do.
pub fn LabelMap.is_same_page(self, high: PageNumber, other: PageNumber) -> Bool {
  claim if result {
    every low in 0..page_size {
      @action(u32(high * page_size + low)) == @action(u32(other * page_size + low))
    }
  }

  @longs.share_slot(high, other) and @codes.chunk(high, page_size) == @codes.chunk(other, page_size)
}

// Returns the rules that the map was built from, in order.
pub fn LabelMap.sorted(self) -> SortedMap {
  // The binary search gives each label the map's action.
  claim every label in 0..1 << 20 { result.lookup(label) == @action(u32(label)) }

  ranges = @ranges.sorted_by(range => range.first)
  var sorted = SortedMap(), next_range = 0, from: Size = 0
  while @next_mapped(from) is some(first) {
    invariant every rule in sorted.rules {
      rule.last < from and every label in rule.first..=rule.last { @action(label) == rule.action }
    }

    invariant every label in 0..min(from, label_count) {
      if @has(u32(label)) {
        any rule in sorted.rules { rule.covers(label) }
      }
    }

    var last = first
    if ranges.get(next_range) is some(range) and range.first == first {
      last = range.last
      next_range += 1

      // Building the map is only tested, so the claim above rests on this check.
      if not @is_one_action(first, last) { panic("a range's labels have its action") }
    }

    if not sorted.append(Rule { first, last, action: @action(first) }) {
      panic("each rule begins after the one before")
    }

    from = last + 1
  }

  sorted
}

fn LabelMap.is_one_action(self, first: Label, last: Label) -> Bool {
  claim result == every label in first..=last { @action(label) == @action(first) }

  for label in first..=last {
    if @action(label) != @action(first) { return false }
  }

  true
}

// Returns the first mapped label that's at or above `from`.
fn LabelMap.next_mapped(self, from: Size) -> Label? {
  claim if result is some(label) { from <= label and @has(label) }
  claim every label in from..(result else label_count) { not @has(u32(label)) }

  var at = from
  while at < label_count {
    if @codes[at] != unmapped { return u32(at) }
    at += if @codes.le64(at) == 0 { 8 } else { 1 }
  }

  none
}

// A rule for one label, as the label above its code. One whose code is `unmapped` is no rule.
pub type Entry = u32 where it < label_count << 8

pub data Single { label: Label, action: Action } where action != drop

// The rules of a piece of a file. Each `long` entry has its action in `longs`.
pub data Batch { entries: List<Entry> = [], longs: List<Single> = [], rules: List<Rule> = [] }

pub fn Batch.with_room(lines: Size) -> Batch {
  var batch = Batch {}
  batch.entries.reserve(lines)
  batch.longs.reserve(lines)
  batch
}

pub fn Batch.clear(edit self) {
  @entries.clear()
  @longs.clear()
  @rules.clear()
}

// Takes rules without looking at what they overwrite. A label that's mapped twice shows at the end,
// when fewer labels are mapped than the rules add up to.
pub type Builder {
  codes: List<Code>,
  longs: LongActions,
  ranges: List<Range> = [],
  rule_count: Int = 0,
  claimed_count: Int = 0,
} where codes.size == label_count

pub fn Builder.new() -> Builder {
  Builder { codes: List.filled(label_count, unmapped), longs: LongActions() }
}

pub fn Builder.add_batch(edit self, batch: Batch) {
  count = set_codes(batch.entries, edit @codes)
  @rule_count += count
  @claimed_count += count
  for single in batch.longs { @longs.set(single.label, single.action) }
  for rule in batch.rules { @add(rule) }
}

// Returns how many of the entries are rules.
fn set_codes(entries: [Entry], edit codes: [Code]) -> Int {
  require codes.size == label_count

  var count = entries.size
  for entry in entries {
    code = u8.wrap(entry)
    if code == unmapped { count -= 1 } else { codes[entry >> 8] = code }
  }

  count
}

pub fn Builder.add(edit self, rule: Rule) {
  @rule_count += 1
  @claimed_count += rule.size()

  // The map is already sure to be refused, and each further range could cost a megabyte of writes.
  if @claimed_count > label_count { return }

  code = code_of(rule.action)
  is_long = code == long and rule.action != drop
  if rule.first == rule.last {
    @codes[rule.first] = code
    if is_long { @longs.set(rule.first, rule.action) }
  } else {
    @ranges.push(Range { first: rule.first, last: rule.last })
    @codes[rule.first..rule.last + 1].fill(code)
    if is_long { @longs.fill(rule) }
  }
}

// Returns none if a label was mapped twice.
pub fn Builder.finish(take self) -> LabelMap? {
  Builder { codes, longs, ranges, rule_count, claimed_count } = take self
  if count_mapped(codes) != claimed_count { return none }
  LabelMap { codes, longs, ranges, rule_count, mapped_count: claimed_count }
}

simd fn count_mapped(codes: [Code]) -> Int {
  require codes.size == label_count

  var count = 0
  for block in 0..block_count { count += mapped_bits(codes, block).count_ones() }
  count
}

inline fn mapped_bits(codes: [Code], block: Block) -> u64 {
  require codes.size == label_count

  masks.bitmask_x64(k => codes[block * 64 + k] != unmapped)
}
