// Generated maps, for the tests of several modules.
import ./actions { Action, label_count }
import ./label_map { Builder, LabelMap }
import ./sorted_map { SortedMap, Rule }

// These lengths put the ends of rules on and beside the edges of pages, and of the label space.
pub table Length | labels: Int {
  one            | 1
  two            | 2
  under_a_page   | 255
  page           | 256
  over_a_page    | 257
  many_pages     | 70_000
  all_the_rest   | label_count
}

// With so few actions, pages are often equal or nearly so.
pub table Choice | action: Action {
  drop           | Action(:drop)
  pop            | Action(:pop)
  swap           | Action(:swap(0))
  forward        | Action(:forward(0))
}

// The labels after those of the stretch before. They're unmapped if there's no choice.
pub data Stretch { length: Length, choice: Choice? }

pub fn map_of(stretches: [Stretch]) -> SortedMap {
  var map = SortedMap(), start = 0
  for stretch in stretches {
    if start == label_count { break }
    end = min(start + stretch.length.labels, label_count)
    if stretch.choice is some(choice) {
      expect map.append(Rule { first: u32(start), last: u32(end - 1), action: choice.action })
    }

    start = end
  }

  map
}

pub fn label_map_of(rules: [Rule]) -> LabelMap {
  var builder = Builder()
  for rule in rules { builder.add(rule) }
  builder.finish() else panic("the rules don't overlap")
}
