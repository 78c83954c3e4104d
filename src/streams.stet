// The streams of labels that the benchmark looks up.
import random
import ./actions { label_count }
import ./sorted_map { SortedMap }

pub table Pattern | title: Str {
  uniform         | "uniform"
  clustered       | "clustered"
  mostly_unmapped | "mostly-unmapped"
}

// A clustered stream comes in bursts, each of which is drawn from a few neighboring mapped labels.
const burst_size = 256
const cluster_size = 32

// One label in this many is mapped in a mostly-unmapped stream.
const mapped_one_in = 20

// Every label is in one of the two lists, and each list is in order.
pub type Source { mapped: List<u32>, unmapped: List<u32> }

pub fn Source.new(map: SortedMap) -> Source {
  var mapped = List<u32>(), unmapped = List<u32>(), next = 0
  for rule in map.rules {
    for label in next..rule.first { unmapped.push(u32(label)) }
    for label in rule.first..=rule.last { mapped.push(u32(label)) }
    next = Int(rule.last) + 1
  }

  for label in next..label_count { unmapped.push(u32(label)) }
  Source { mapped, unmapped }
}

// The labels are plain u32s, as they'd come from a packet, so each lookup has to test its range.
pub data Stream { pattern: Pattern, labels: List<u32>, mapped_count: Int }

pub fn Source.stream(self, pattern: Pattern, size: Size, edit rng: random.Rng) -> Stream {
  // An empty map has no mapped labels and a full one has no others, so the other kind stands in.
  hits = if @mapped.is_empty() { @unmapped[..] } else { @mapped[..] }
  misses = if @unmapped.is_empty() { @mapped[..] } else { @unmapped[..] }

  var labels = List<u32>(), cluster = hits
  for at in 0..size {
    if pattern is :clustered and at % burst_size == 0 { cluster = pick_cluster(hits, edit rng) }
    choices = match pattern {
      :uniform => hits
      :clustered => cluster
      :mostly_unmapped => if rng.below(mapped_one_in) == 0 { hits } else { misses }
    }

    labels.push(choices[rng.below(choices.size)])
  }

  mapped_count = labels.count(label => @is_mapped(label))
  Stream { pattern, labels, mapped_count }
}

fn pick_cluster(labels: [u32], edit rng: random.Rng) -> [u32] {
  size = min(cluster_size, labels.size)
  start = rng.below(labels.size - size + 1)
  labels[start..start + size]
}

fn Source.is_mapped(self, label: u32) -> Bool {
  @mapped.get(@mapped.partition_point(other => other < label)) == label
}
