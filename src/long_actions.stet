// The actions that don't fit in a label's byte. A label has `drop` here until it's given another.
import ./actions { Action, Label, Page, TopIndex, drop, label_count, page_size, top_size }
import ./sorted_map { Rule }

// Each page of labels has a slot, which is the position of its actions.
pub type LongActions { slots: [u16; top_size], pages: List<Page> }
  claim @pages.size > 0 and every slot in @slots { slot < @pages.size }
  // Slot 0 is all drops.
  claim every action in @pages[0] { action == drop }
  // Any other slot is shared only if it has no drop left, so only an overlap could write to it.
  claim every high in 0..top_size {
    every other in 0..top_size {
      if high != other and @slots[high] == @slots[other] and @slots[high] != 0 {
        every action in @pages[@slots[high]] { action != drop }
      }
    }
  }
  // So a slot fits in 16 bits.
  claim @pages.size <= 1 + @slots.count(slot => slot != 0)

pub fn LongActions.new() -> LongActions {
  claim every label: Label { result.get(label) == drop }

  var pages: List<Page> = [[drop; page_size]]

  // Room that's never used costs no memory, whereas growing would leave the old copies in the heap.
  pages.reserve_exact(top_size)
  LongActions { slots: [0; top_size], pages }
}

pub inline fn LongActions.page(self, high: TopIndex) -> read Page { @pages[@slots[high]] }

pub inline fn LongActions.get(self, label: Label) -> Action {
  @page(label / page_size)[label % page_size]
}

pub inline fn LongActions.share_slot(self, high: TopIndex, other: TopIndex) -> Bool {
  @slots[high] == @slots[other]
}

// No label in `from..to` has been given an action.
pub spec fn LongActions.is_free(self, from: Int, to: Int) -> Bool {
  every label: Label {
    if from <= label < to { @get(label) == drop }
  }
}

// The labels in `from..to` have the action, and the rest have what they had before.
pub spec fn LongActions.is_edit_of(
  self,
  before: LongActions,
  from: Int,
  to: Int,
  action: Action,
) -> Bool {
  every label: Label {
    @get(label) == if from <= label < to { action } else { before.get(label) }
  }
}

// If the label already has an action, this may change other labels too.
pub inline fn LongActions.set(edit self, label: Label, action: Action) {
  proved require action != drop
  claim if (old self).get(label) == drop { @is_edit_of(old self, label, label + 1, action) }
  claim never panics

  slot = @own_slot(label / page_size)
  @pages[slot][label % page_size] = action
}

// If one of the rule's labels already has an action, this may change other labels too.
pub fn LongActions.fill(edit self, rule: Rule) {
  proved require rule.action != drop
  claim if (old self).is_free(rule.first, rule.last + 1) {
    @is_edit_of(old self, rule.first, rule.last + 1, rule.action)
  }

  claim never panics

  // The pages that the rule covers whole share a slot.
  var shared_slot: u16? = none
  for high in Int(rule.first) / page_size..Int(rule.last) / page_size + 1 {
    invariant if shared_slot is some(slot) { @is_filled(slot, rule.action) }
    invariant if (old self).is_free(rule.first, rule.last + 1) {
      @is_edit_of(old self, rule.first, min(high * page_size, rule.last + 1), rule.action)
    }

    start = high * page_size
    from = max(Int(rule.first) - start, 0)
    to = min(Int(rule.last) + 1 - start, page_size)
    is_whole = to - from == page_size
    if is_whole and shared_slot is some(slot) {
      @point_to(high, slot, rule.action)
      continue
    }

    slot = @fill_part(high, from, to, rule.action)
    if is_whole { shared_slot = slot }
  }
}

spec fn LongActions.is_filled(self, slot: Int, action: Action) -> Bool {
  0 < slot < @pages.size and every other in @pages[slot] { other == action }
}

inline fn LongActions.point_to(edit self, high: TopIndex, slot: u16, action: Action) {
  proved require action != drop and @is_filled(slot, action)
  claim @is_edit_of(old self, high * page_size, (high + 1) * page_size, action)
  claim @pages == old @pages

  @slots[high] = slot
}

// Returns the page's slot.
inline fn LongActions.fill_part(
  edit self,
  high: TopIndex,
  from: Int,
  to: Int,
  action: Action,
) -> u16 {
  proved require 0 <= from < to <= page_size and action != drop
  claim if (old self).is_free(high * page_size + from, high * page_size + to) {
    @is_edit_of(old self, high * page_size + from, high * page_size + to, action)
  }

  claim if to - from == page_size { @is_filled(result, action) }
  claim every slot: u16 {
    if (old self).is_filled(slot, action) { @is_filled(slot, action) }
  }

  slot = @own_slot(high)

  // The page has a drop left, so no other page shares its slot.
  prove if (old self).is_free(high * page_size + from, high * page_size + to) {
    @get(u32(high * page_size + from)) == drop
      and @pages[slot][from] == drop
      and every other in 0..top_size { other == high or @slots[other] != slot }
  }

  @pages[slot][from..to].fill(action)

  slot
}

inline fn LongActions.own_slot(edit self, high: TopIndex) -> u16 {
  claim result == @slots[high] and result != 0
  claim every label: Label { @get(label) == (old self).get(label) }
  claim (old @pages).is_prefix_of(@pages)

  if @slots[high] == 0 {
    @slots[high] = u16(@pages.size)
    @pages.push([drop; page_size])
  }

  @slots[high]
}
