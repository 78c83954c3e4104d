// The labels whose actions differ between two tables.
import ./actions { Action, Label, label_count }
import ./page_table { PageTable }

pub data Change { from: Action, to: Action }

// Consecutive labels that all change in the same way, including both first and last.
pub data Run { first: Label, last: Label, change: Change }

pub Run is Shown {
  fn text(self) -> Text {
    labels = if @first == @last { "{@first}" } else { "{@first}-{@last}" }
    "{labels} {@change.from} -> {@change.to}"
  }
}

// Returns the longest runs, in ascending order.
pub fn between(from: PageTable, to: PageTable) -> List<Run> {
  var runs = List<Run>()
  for label in 0..label_count {
    change = Change { from: from.action(u32(label)), to: to.action(u32(label)) }
    if change.from == change.to { continue }
    if runs.last() is some(run) and run.last + 1 == label and run.change == change {
      runs[runs.size - 1].last = u32(label)
    } else {
      runs.push(Run { first: u32(label), last: u32(label), change })
    }
  }

  runs
}
