// The streams of labels that the benchmark looks up.
import random
import ./actions { label_bits, label_count }
import ./label_map { LabelMap, block_count }

pub table Pattern | title: Str {
  uniform         | "uniform"
  clustered       | "clustered"
  mostly_unmapped | "mostly-unmapped"
}

// A clustered stream comes in bursts, each of which is drawn from a few neighboring mapped labels.
const burst_size = 256
const cluster_size = 32

// One label in this many is mapped in a mostly-unmapped stream.
const mapped_one_in = 20

// Finds the nth mapped or unmapped label, with no list of either. Each block of 64 labels has a bit
// for each that's mapped, and the number that are mapped in the blocks before it.
pub type Source { blocks: List<u64>, mapped_before: List<u32>, mapped_count: Int }
  where blocks.size == block_count and mapped_before.size == block_count

pub fn Source.new(map: LabelMap) -> Source {
  blocks = List.filled_by(block_count, block => map.mapped_bits(block))
  var mapped_before = List.filled(block_count, u32(0)), mapped_count = 0
  for block, bits in blocks {
    mapped_before[block] = u32(mapped_count)
    mapped_count += bits.count_ones()
  }

  Source { blocks, mapped_before, mapped_count }
}

// The mapped labels or the unmapped ones, from the one that has `start` others below it.
data Choices { is_mapped: Bool, start: Int = 0, size: Int }

// The labels are plain u32s, as they'd come from a packet, so each lookup has to test its range.
pub data Stream { pattern: Pattern, labels: List<u32>, mapped_count: Int }

pub fn Source.stream(self, pattern: Pattern, size: Size, edit rng: random.Rng) -> Stream {
  mapped = Choices { is_mapped: true, size: @mapped_count }
  unmapped = Choices { is_mapped: false, size: label_count - @mapped_count }

  // An empty map has no mapped labels and a full one has no others, so the other kind stands in.
  hits = if mapped.size == 0 { unmapped } else { mapped }
  misses = if unmapped.size == 0 { mapped } else { unmapped }

  var labels = List.filled(size, u32(0)), cluster = hits, mapped_count = 0
  for at in 0..size {
    if pattern is :clustered and at % burst_size == 0 { cluster = pick_cluster(hits, edit rng) }
    choices = match pattern {
      :uniform => hits
      :clustered => cluster
      :mostly_unmapped => if rng.below(mapped_one_in) == 0 { hits } else { misses }
    }

    labels[at] = @label_at(choices.start + rng.below(choices.size), choices.is_mapped)
    mapped_count += Int(choices.is_mapped)
  }

  Stream { pattern, labels, mapped_count }
}

fn pick_cluster(all: Choices, edit rng: random.Rng) -> Choices {
  size = min(cluster_size, all.size)
  Choices { ..all, start: rng.below(all.size - size + 1), size }
}

// Returns the label that has `rank` others of its kind below it. These two binary searches, for
// the block and then the bit, have no branch to mispredict.
fn Source.label_at(self, rank: Int, is_mapped: Bool) -> u32 {
  var block = 0
  for level in reverse 0..label_bits - 6 {
    step = 1 << level
    block += step * Int(@count_before(block + step, is_mapped) <= rank)
  }

  bits = if is_mapped { @blocks[block] } else { ~@blocks[block] }
  rank_in_block = rank - @count_before(block, is_mapped)
  var bit = 0
  for level in reverse 0..6 {
    step = 1 << level
    bit += step * Int((bits <<% (64 - bit - step)).count_ones() <= rank_in_block)
  }

  u32(block * 64 + bit)
}

inline fn Source.count_before(self, block: Int, is_mapped: Bool) -> Int {
  mapped = Int(@mapped_before[block])
  if is_mapped { mapped } else { block * 64 - mapped }
}
