// The pages of a table that's being built, each stored once.
import ./actions { Action, Page, page_size, top_size }

// The pages lie end to end in `actions`, and are numbered from 0 in the order that they were added.
pub type PageStore { pub readonly actions: List<Action>, digests: List<u32> }
  claim @actions.size == @digests.size * page_size
  // Each page has its digest, and no two pages are the same.
  claim every i in 0..@digests.size { @digests[i] == digest_of(@actions.chunk(i, page_size)) }
  claim every i in 0..@digests.size {
    every j in 0..i { @actions.chunk(i, page_size) != @actions.chunk(j, page_size) }
  }

pub fn PageStore.with_room(page_count: Int) -> PageStore {
  require 0 <= page_count <= top_size

  var actions = List<Action>()
  actions.reserve_exact(page_count * page_size)  // Only the part that's used takes memory.
  PageStore { actions, digests: [] }
}

pub spec fn PageStore.page_count(self) -> Int { @digests.size }

// Returns the page's number, and stores the page only if it's new. There are at most 4,096 digests,
// so a scan with vectors takes about as long as working out one of them.
pub fn PageStore.add(edit self, page: Page) -> Int {
  claim @actions == old @actions
    or (@actions == old @actions + page[..] and result == (old self).page_count())
  claim 0 <= result < @page_count() and @actions.chunk(result, page_size) == page

  digest = digest_of(page)
  var number: Size = 0
  while find_digest(@digests[number..], digest) is some(distance) {
    invariant every i in 0..number {
      @digests[i] != digest or @actions.chunk(i, page_size) != page
    }

    number += distance
    if @actions.chunk(number, page_size) == page { return number }
    number += 1
  }

  @actions.extend(page)
  @digests.push(digest)
  @digests.size - 1
}

pub fn PageStore.into_actions(take self) -> List<Action> { take @actions }

simd fn find_digest(digests: [u32], digest: u32) -> Int? {
  claim result == digests.find(digest)

  for at, other in digests {
    if other == digest { return at }
  }

  none
}

// Each action is mixed with its place, so that pages with the same actions in another order differ.
simd fn digest_of(page: [Action]) -> u32 {
  require page.size == page_size

  var digest = u32(0)
  for low in 0..page_size {
    mixed = (page[low].bits ^ place_keys[low]) *% 0x85eb_ca6b
    digest = digest +% ((mixed ^ (mixed >> 15)) *% 0xc2b2_ae35)
  }

  digest
}

const place_keys = List.filled_by(page_size, low => u32(low) *% 0x9e37_79b9)
