import ./map_file { parse }
import ./page_table { compile }
import ./sample_maps { Stretch, label_map_of, map_of }
import ./sorted_map { SortedMap }

fn lines(from: Str, to: Str) -> List<Text> {
  between(compile(parse("{from}\n")), compile(parse("{to}\n"))).map(run => "{run}")
}

test "a run goes on across rules and pages, to both ends of the label space" {
  expect lines("0-99 pop\n100-1048575 pop", "") == ["0-1048575 pop -> drop"]
}

test "a run ends where either action changes, or a label stays the same" {
  expect lines("1-2 pop\n3-7 swap 1", "1-4 forward 1\n5 forward 2\n6 swap 1\n7 forward 2") == [
    "1-2 pop -> forward 1",
    "3-4 swap 1 -> forward 1",
    "5 swap 1 -> forward 2",
    "7 swap 1 -> forward 2",
  ]
}

test "an explicit drop is the same as being unmapped" {
  expect lines("5-9 drop", "7-300 drop").is_empty()
  expect lines("5 drop", "4-6 pop") == ["4-6 drop -> pop"]
}

// The slow model uses no table. It cuts the label space at the ends of all the rules, and keeps a
// cut if the labels on its two sides change in different ways.
fn plain_runs(from: SortedMap, to: SortedMap) -> List<Run> {
  var cuts: List<Int> = [0, label_count]
  for rule in from.rules + to.rules { cuts.extend([Int(rule.first), rule.last + 1]) }
  cuts.sort()
  cuts.dedup()
  cuts.retain(
    cut => from.lookup(cut) != from.lookup(cut - 1) or to.lookup(cut) != to.lookup(cut - 1)
  )

  var runs = List<Run>()
  for at in 1..cuts.size {
    first = cuts[at - 1]
    (some(was), some(now)) = (from.lookup(first), to.lookup(first)) else panic("it's a label")
    if was != now {
      runs.push(Run {
        first: u32(first),
        last: u32(cuts[at] - 1),
        change: Change { from: was, to: now },
      })
    }
  }

  runs
}

test "the runs are the slow model's" (these: List<Stretch>, those: List<Stretch>) {
  set_time_limit(120s)
  (from, to) = (map_of(these), map_of(those))
  expect between(compile(label_map_of(from.rules)), compile(label_map_of(to.rules)))
    == plain_runs(from, to)
}
