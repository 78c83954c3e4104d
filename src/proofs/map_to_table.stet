// Joins what's proved of reading a map to what's proved of compiling it.
part of map_file

import /src/actions { drop }
import /src/page_table

// From a file's text to its table: a label on a line gets that line's action, and any other drops.
pub proof fn table_follows_file(file: [u8], label: Label) {
  require parse(file) succeeds

  spec map = parse(file)

  spec answer = page_table.compile(map).lookup(label)
  claim every line in file.parts('\n') {
    if meaning_of(line) is :rule(rule) and rule.covers(label) { answer == rule.action }
  }

  claim answer == drop
    or any line in file.parts('\n') { meaning_of(line) is :rule(rule) and rule.covers(label) }

  map_format.rules_are_lines(file, map.rules)
}
