// The labels whose actions differ between two tables.
import ./actions { Action, Label, label_count }
import ./page_table { PageTable }

pub data Change { from: Action, to: Action }

// Consecutive labels that all change in the same way, including both first and last.
pub data Run { first: Label, last: Label, change: Change }

pub Run is Shown {
  fn text(self) -> Text {
    labels = if @first == @last { "{@first}" } else { "{@first}-{@last}" }
    "{labels} {@change.from} -> {@change.to}"
  }
}

// How many labels have different actions.
pub fn count(from: PageTable, to: PageTable) -> Int {
  claim result == range_list(0, 1 << 20).count(label => from.lookup(label) != to.lookup(label))
  claim (result == 0) == every label in 0..1 << 20 { from.lookup(label) == to.lookup(label) }
  claim never panics

  var changed = 0
  for label in 0..label_count {
    if from.action(u32(label)) != to.action(u32(label)) { changed += 1 }
  }

  changed
}

// Returns the longest runs, in ascending order.
pub fn between(from: PageTable, to: PageTable) -> List<Run> {
  claim are_changes(result, from, to, 1 << 20)
  claim never panics

  var runs = List<Run>()
  for label in 0..label_count {
    // The runs are right for the labels so far. Only the last can still grow.
    invariant are_changes(runs, from, to, label)

    change = Change { from: from.action(u32(label)), to: to.action(u32(label)) }
    if change.from == change.to { continue }
    if runs.last() is some(run) and run.last + 1 == label and run.change == change {
      runs[runs.size - 1].last = u32(label)
    } else {
      runs.push(Run { first: u32(label), last: u32(label), change })
    }
  }

  runs
}

// The runs have just the labels below `end` whose actions differ, in order, and no two could be
// joined.
pub spec fn are_changes(runs: [Run], from: PageTable, to: PageTable, end: Int) -> Bool {
  (every run in runs {
    run.first <= run.last < end
      and run.change.from != run.change.to
      and every label in run.first..=run.last {
        from.lookup(label) == run.change.from and to.lookup(label) == run.change.to
      }
  })
    and (every label in 0..end {
      from.lookup(label) == to.lookup(label) or any run in runs { run.first <= label <= run.last }
    })
    and every at in 1..runs.size {
      runs[at - 1].last < runs[at].first
        and (runs[at - 1].last + 1 < runs[at].first or runs[at - 1].change != runs[at].change)
    }
}
