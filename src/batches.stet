// Rules on their way from a file's text to a Builder.
import ./actions { Action, Label, drop, label_count }
import ./sorted_map { Rule }

// A rule for one label, as the label above its code. One whose code is `unmapped` is no rule.
pub type Entry = u32 where it < label_count << 8

pub data Single { label: Label, action: Action } where action != drop

// The rules of a piece of a file. Each `long` entry has its action in `longs`.
pub data Batch { entries: List<Entry> = [], longs: List<Single> = [], rules: List<Rule> = [] }

pub fn Batch.with_room(lines: Size) -> Batch {
  var batch = Batch {}
  batch.entries.reserve(lines)
  batch.longs.reserve(lines)
  batch
}

pub fn Batch.clear(edit self) {
  @entries.clear()
  @longs.clear()
  @rules.clear()
}
